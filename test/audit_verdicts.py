#!/usr/bin/env python3
"""Runs --form and --results on random jobs, and compares them with a plain model.

The model follows the lab's own wording of the rules, in exact fractions. The last job is far larger
than a real one.
"""
import csv
import io
from collections import Counter, defaultdict, namedtuple
from fractions import Fraction

from support import program
from support.jobs import MG_STEP, NEVER_POOLED, NOTHING_FOUND, PPM_STEP, seeded_job
from support.sheets import cells, counted, read_sample, read_sections
from support.spreadsheet import Above, Below, retyped, shuffled, write_table

COLUMNS = "test,sample,material,weighed_mg,analyte,reading_ppm"
VERDICTS = ["fail", "retest", "waiting", "pass"]

# `masses` is keyed by material, and `readings` by analyte. A value that isn't in yet is "".
Run = namedtuple("Run", "test name masses readings")


# ## The model

def level(test, run, analyte):
    reading = run.readings[analyte]
    floor = test.detection[analyte] * max(1, test.sample / sum(run.masses.values()))
    if reading in NOTHING_FOUND:
        return floor
    return max(floor, reading.ppm if isinstance(reading, Below) else reading)


def is_too_heavy(test, run):
    return len(run.masses) >= 2 and sum(mass or 0 for mass in run.masses.values()) > test.sample * 3 / 2


def is_read(run, analyte):
    return run.readings.get(analyte, "") != ""


def clears(test, run, material, analyte, limit):
    if not is_read(run, analyte) or isinstance(run.readings[analyte], Above):
        return False
    if len(run.masses) == 1:
        return level(test, run, analyte) <= limit
    own = run.masses[material]
    worst = level(test, run, analyte) * sum(run.masses.values()) / own
    return worst < limit and worst <= limit - limit * test.margin / 100 and own >= test.min_portion


def fails(run, analyte, limit):
    reading = run.readings.get(analyte)
    return len(run.masses) == 1 and (
        isinstance(reading, Fraction) and reading > limit or isinstance(reading, Above) and reading.least >= limit
    )


def outcome(test, runs, material, kind):
    """Returns the verdict, and the analytes behind it."""
    limits = {analyte: test.limits[kind, analyte] for analyte in test.detection}
    failed = [a for a in limits if any(fails(run, a, limits[a]) for run in runs)]
    uncleared = [a for a in limits if not any(clears(test, run, material, a, limits[a]) for run in runs)]
    retested = [a for a in uncleared if runs and all(is_read(run, a) for run in runs)]
    if failed:
        return "fail", failed
    if retested:
        return "retest", retested
    return "waiting" if uncleared else "pass", []


def expected_sections(job, runs):
    """Returns each heading's blocks, as lists of each line's cells."""
    runs_of = defaultdict(list)
    for run in runs:
        for material in run.masses:
            runs_of[run.test, material].append(run)

    rows_of, retests = defaultdict(list), []
    for name, test in job.tests.items():
        for material in job.materials:
            kind, own = job.kind_of[material], runs_of[name, material]
            if kind not in test.groups:
                continue
            verdict, analytes = outcome(test, own, material, kind)
            row = [material, name, verdict, ", ".join(run.name for run in own), ", ".join(analytes)]
            rows_of[material].append([cell for cell in row if cell])
            if verdict == "retest":
                source = "reserve" if len(own) == 1 and len(own[0].masses) > 1 else "collect more"
                retests.append([name, material, row[4], f"{float(test.sample):.1f}", source])

    blocks, counts = [], Counter()
    for product in job.products:
        rows = [row for m in job.materials if (product, m) in job.per_toy for row in rows_of[m]]
        verdict = min((row[2] for row in rows), key=VERDICTS.index)
        counts[verdict] += 1
        blocks.append([[f"{product}: {verdict}"], ["Material", "Test", "Verdict", "Samples", "Analytes"], *rows])

    summary = ", ".join(f"{counts[verdict]} {verdict}" for verdict in VERDICTS)
    header = ["Test", "Material", "Analytes", "Weigh mg", "Source"]
    return {
        "Verdicts": [[[f"{counted(len(blocks), 'product')}: {summary}."]], *blocks],
        "Retests": [[header, *retests] if retests else [["None."]]],
    }


# ## The bench

def planned_runs(job, sheets):
    """The sheets' samples, weighed exactly, with each reading at the sheet's figure."""
    sections = read_sections(sheets)
    for name in job.tests:
        for number, block in enumerate(sections.get(f"Weighing sheet: {name}", []), 1):
            members, thresholds = read_sample(name, number, block)
            yield Run(name, str(number), {member.material: member.portion for member in members}, thresholds)


def audit_form(job, planned):
    rows = [COLUMNS.split(",")]
    for run in planned:
        rows += [[run.test, run.name, material, "", "", ""] for material in run.masses]
        rows += [[run.test, run.name, "", "", analyte, ""] for analyte in run.readings]
    expected = io.StringIO()
    csv.writer(expected, delimiter=job.separator, lineterminator="\n").writerows(rows)
    assert program.printed("--form") == "\ufeff" + expected.getvalue(), "the form isn't the sheets' samples"


def random_reading(rng, test, masses, kind_of, analyte):
    """Often at the edge of what would clear or fail one of the members."""
    material = rng.choice(list(masses))
    diluted = test.limits[kind_of[material], analyte] * masses[material] / sum(masses.values())
    edge = rng.choice([diluted, diluted * (100 - test.margin) / 100]) // PPM_STEP * PPM_STEP
    ppm = max(Fraction(0), edge + rng.choice([-1, 0, 0, 1]) * PPM_STEP)
    return rng.choice([ppm, ppm, ppm, ppm, Below(ppm), Above(ppm), ppm * 3, Fraction(0), *NOTHING_FOUND, ""])


def random_run(rng, job, test_name, name, materials):
    test = job.tests[test_name]
    share = test.sample / len(materials) // MG_STEP * MG_STEP
    odd = [Fraction(test.min_portion), test.min_portion - MG_STEP, share * 2, Fraction(rng.randint(1, 999), 10)]
    masses = {material: rng.choice([share] * 4 + odd) for material in materials}
    if rng.random() < 0.05:
        return Run(test_name, name, {**masses, materials[0]: ""}, dict.fromkeys(test.detection, ""))
    analytes = [analyte for analyte in test.detection if rng.random() < 0.95]
    return Run(test_name, name, masses, {a: random_reading(rng, test, masses, job.kind_of, a) for a in analytes})


def random_runs(rng, job, planned):
    """Most of the plan's samples, with retests and some pools of the bench's own."""
    share_as_planned = rng.choice([0, 0, 0.7])
    for run in planned:
        if rng.random() < share_as_planned:
            yield run
            continue
        test, members = job.tests[run.test], list(run.masses)
        if rng.random() < 0.95:
            yield random_run(rng, job, run.test, run.name, members)
        while rng.random() < 0.4:
            group = test.groups[job.kind_of[members[0]]]
            others = [m for m in rng.choices(job.materials, k=4) if test.groups.get(job.kind_of[m]) == group]
            pool = [rng.choice(members)] + (others if group not in NEVER_POOLED and rng.random() < 0.3 else [])
            name = f"Lần {rng.getrandbits(48):x}"
            yield random_run(rng, job, run.test, name, list(dict.fromkeys(pool))[:test.max_pool])


def write_results(rng, runs):
    """Saves the samples' rows in any order, with their names retyped. Returns the rows."""
    rows = [(run, material, mass, "", "") for run in runs for material, mass in run.masses.items()]
    rows += [(run, "", "", analyte, reading) for run in runs for analyte, reading in run.readings.items()]
    rows, met, typed = shuffled(rng, rows), set(), []
    for run, material, mass, analyte, reading in rows:
        name = retyped(rng, run.name) if (run.test, run.name) in met else run.name
        met.add((run.test, run.name))
        test, material, analyte = (retyped(rng, each) for each in [run.test, material, analyte])
        typed.append((test, name, material, mass, analyte, reading))
    write_table(rng, "bench.csv", COLUMNS, typed)
    return rows


def audit_results(rng, job, runs):
    """Returns the report."""
    rows = write_results(rng, runs)
    first_met = {(run.test, run.name): run for run, *_ in rows}
    timed_as = f"{len(rows):,} rows of results" if len(rows) > 100_000 else None
    report = program.printed("--results", "bench.csv", timed_as=timed_as)
    printed = {
        heading: [[cells(line) for line in block] for block in blocks]
        for heading, blocks in read_sections(report).items()
    }
    assert printed == expected_sections(job, first_met.values()), "the verdicts aren't the model's"
    return report


def audit_heavy_pool(rng, job, runs):
    """The results are refused for the pool that's the first to get too heavy. Returns the refusal."""
    so_far = {(run.test, run.name): run._replace(masses={}) for run in runs}
    for run, material, mass, _, _ in write_results(rng, runs):
        if material:
            so_far[run.test, run.name].masses[material] = mass
        if is_too_heavy(job.tests[run.test], so_far[run.test, run.name]):
            break
    refusal = program.refusal("--results", "bench.csv")
    assert f"the masses in sample {run.name} of {run.test} add up" in refusal, "a wrong refusal"
    return refusal


def audit_random_results(rng, job, planned):
    """Returns any refusal of the pools that are too heavy, and then the report without those."""
    runs = list(random_runs(rng, job, planned))
    accepted = [run for run in runs if not is_too_heavy(job.tests[run.test], run)]
    refusal = audit_heavy_pool(rng, job, runs) if accepted != runs else ""
    return refusal + audit_results(rng, job, accepted)


def audit_job(seed, *sizes):
    """Audits one random job, and returns what it prints for random results."""
    with seeded_job(seed, *sizes) as (rng, job):
        planned = list(planned_runs(job, program.printed()))
        audit_form(job, planned)
        all_pass = f"0 fail, 0 retest, 0 waiting, {len(job.products)} pass."
        assert all_pass in audit_results(rng, job, planned), "the sheet's figures don't pass"
        return audit_random_results(rng, job, planned)


if __name__ == "__main__":
    reports = "".join(audit_job(seed, 1 + seed % 20, 1 + seed % 7, 1 + seed % 3, 1 + seed % 4) for seed in range(150))
    for words in [f": {verdict}\n" for verdict in VERDICTS] + ["reserve", "collect more", "None.", "add up"]:
        assert reports.count(words) > 10, f"the random results hardly ever print {words!r}"
    audit_job(0, 3000, 500, 5, 19)
