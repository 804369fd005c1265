"""A plain model of the verdicts. It follows the lab's own wording of the rules, in exact fractions."""
from collections import Counter, defaultdict, namedtuple
from fractions import Fraction

from .jobs import NOTHING_FOUND
from .sheets import counted
from .spreadsheet import Above, Below

VERDICTS = ["fail", "retest", "waiting", "pass"]

# `masses` is keyed by material, and `readings` by analyte. A value that isn't in yet is "".
Run = namedtuple("Run", "test name masses readings")


def level(test, run, analyte):
    reading = run.readings[analyte]
    floor = test.detection[analyte] * max(1, test.sample / sum(run.masses.values()))
    if reading in NOTHING_FOUND:
        return floor
    return max(floor, reading.ppm if isinstance(reading, Below) else reading)


def is_too_heavy(test, run):
    return len(run.masses) >= 2 and sum(mass or 0 for mass in run.masses.values()) > test.sample * 3 / 2


def is_read(run, analyte):
    return run.readings.get(analyte, "") != ""


def clears(test, run, material, analyte, limit):
    if not is_read(run, analyte) or isinstance(run.readings[analyte], Above):
        return False
    if len(run.masses) == 1:
        return level(test, run, analyte) <= limit
    own = run.masses[material]
    worst = level(test, run, analyte) * sum(run.masses.values()) / own
    return worst < limit and worst <= limit - limit * test.margin / 100 and own >= test.min_portion


def fails(run, analyte, limit):
    reading = run.readings.get(analyte)
    return len(run.masses) == 1 and (
        isinstance(reading, Fraction) and reading > limit or isinstance(reading, Above) and reading.least >= limit
    )


def outcome(test, runs, material, kind):
    """Returns the verdict, and the analytes behind it."""
    limits = {analyte: test.limits[kind, analyte] for analyte in test.detection}
    failed = [a for a in limits if any(fails(run, a, limits[a]) for run in runs)]
    uncleared = [a for a in limits if not any(clears(test, run, material, a, limits[a]) for run in runs)]
    retested = [a for a in uncleared if runs and all(is_read(run, a) for run in runs)]
    if failed:
        return "fail", failed
    if retested:
        return "retest", retested
    return "waiting" if uncleared else "pass", []


def expected_sections(job, runs):
    """Returns each heading's blocks, as lists of each line's cells."""
    runs_of = defaultdict(list)
    for run in runs:
        for material in run.masses:
            runs_of[run.test, material].append(run)

    rows_of, retests = defaultdict(list), []
    for name, test in job.tests.items():
        for material in job.materials:
            kind, own = job.kind_of[material], runs_of[name, material]
            if kind not in test.groups:
                continue
            verdict, analytes = outcome(test, own, material, kind)
            row = [material, name, verdict, ", ".join(run.name for run in own), ", ".join(analytes)]
            rows_of[material].append([cell for cell in row if cell])
            if verdict == "retest":
                source = "reserve" if len(own) == 1 and len(own[0].masses) > 1 else "collect more"
                retests.append([name, material, row[4], f"{float(test.sample):.1f}", source])

    blocks, counts = [], Counter()
    for product in job.products:
        rows = [row for m in job.materials if (product, m) in job.per_toy for row in rows_of[m]]
        verdict = min((row[2] for row in rows), key=VERDICTS.index)
        counts[verdict] += 1
        blocks.append([[f"{product}: {verdict}"], ["Material", "Test", "Verdict", "Samples", "Analytes"], *rows])

    summary = ", ".join(f"{counts[verdict]} {verdict}" for verdict in VERDICTS)
    header = ["Test", "Material", "Analytes", "Weigh mg", "Source"]
    return {
        "Verdicts": [[[f"{counted(len(blocks), 'product')}: {summary}."]], *blocks],
        "Retests": [[header, *retests] if retests else [["None."]]],
    }
