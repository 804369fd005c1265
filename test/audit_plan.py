#!/usr/bin/env python3
"""Runs the built program on random labs and jobs, and audits the printed sheets.

The audit knows only the input tables and the text that a technician would read. The last job is
far larger than a real one.
"""
from support import program
from support.jobs import seeded_job
from support.plan_rules import audit_plan


def audit_job(seed, *sizes, timed_as=None):
    """Audits one random job, and returns its sheets."""
    with seeded_job(seed, *sizes) as (_, job):
        sheets = program.printed(timed_as=timed_as)
        audit_plan(job, sheets)
        return sheets


if __name__ == "__main__":
    sheets = "".join(audit_job(seed, 1 + seed % 40, 1 + seed % 7, 3, 1 + seed % 3) for seed in range(150))
    assert sheets.count("pool of") > 500, "the random jobs hardly pool anything"
    for words in ["likely failure", "no past results", "part of", "no toys"]:
        assert sheets.count(words) > 10, f"the random jobs hardly ever print {words!r}"
    audit_job(0, 3000, 500, 5, 19, timed_as="3,000 materials in 500 products")
