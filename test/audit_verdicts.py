#!/usr/bin/env python3
"""Runs --form and --results on random jobs, and compares them with a plain model.

The last job is far larger than a real one.
"""
import csv
import io

from support import program
from support.bench import COLUMNS, audit_random_bench, audit_results, planned_runs
from support.jobs import seeded_job
from support.verdict_model import VERDICTS


def audit_form(job, planned):
    rows = [COLUMNS.split(",")]
    for run in planned:
        rows += [[run.test, run.name, material, "", "", ""] for material in run.masses]
        rows += [[run.test, run.name, "", "", analyte, ""] for analyte in run.readings]
    expected = io.StringIO()
    csv.writer(expected, delimiter=job.separator, lineterminator="\n").writerows(rows)
    assert program.printed("--form") == "\ufeff" + expected.getvalue(), "the form isn't the sheets' samples"


def audit_job(seed, *sizes):
    """Audits one random job, and returns what came of random results."""
    with seeded_job(seed, *sizes) as (rng, job):
        planned = list(planned_runs(job, program.printed()))
        audit_form(job, planned)
        all_pass = f"0 fail, 0 retest, 0 waiting, {len(job.products)} pass."
        assert all_pass in audit_results(rng, job, planned), "the sheet's figures don't pass"
        return audit_random_bench(rng, job, planned)


if __name__ == "__main__":
    audited = [audit_job(seed, 1 + seed % 20, 1 + seed % 7, 1 + seed % 3, 1 + seed % 4) for seed in range(150)]
    assert sum(each.had_heavy_pool for each in audited) > 10, "the random pools are hardly ever too heavy"
    reports = "".join(each.report for each in audited)
    for words in [f": {verdict}\n" for verdict in VERDICTS] + ["reserve", "collect more", "None."]:
        assert reports.count(words) > 10, f"the random results hardly ever print {words!r}"
    audit_job(0, 3000, 500, 5, 19)
