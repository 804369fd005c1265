"""Makes up the bench's results for a plan, and checks what the program makes of them against the model."""
from collections import namedtuple
from fractions import Fraction

from . import program
from .jobs import MG_STEP, NEVER_POOLED, NOTHING_FOUND, PPM_STEP
from .sheets import cells, read_sample, read_sections
from .spreadsheet import Above, Below, retyped, shuffled, write_table
from .verdict_model import Run, expected_sections, is_too_heavy

COLUMNS = "test,sample,material,weighed_mg,analyte,reading_ppm"

Audited = namedtuple("Audited", "report had_heavy_pool")


def planned_runs(job, sheets):
    """The sheets' samples, weighed exactly, with each reading at the sheet's figure."""
    sections = read_sections(sheets)
    for name in job.tests:
        for number, block in enumerate(sections.get(f"Weighing sheet: {name}", []), 1):
            members, thresholds = read_sample(name, number, block)
            yield Run(name, str(number), {member.material: member.portion for member in members}, thresholds)


def random_reading(rng, test, masses, kind_of, analyte):
    """Often at the edge of what would clear or fail one of the members."""
    material = rng.choice(list(masses))
    diluted = test.limits[kind_of[material], analyte] * masses[material] / sum(masses.values())
    edge = rng.choice([diluted, diluted * (100 - test.margin) / 100]) // PPM_STEP * PPM_STEP
    ppm = max(Fraction(0), edge + rng.choice([-1, 0, 0, 1]) * PPM_STEP)
    return rng.choice([ppm, ppm, ppm, ppm, Below(ppm), Above(ppm), ppm * 3, Fraction(0), *NOTHING_FOUND, ""])


def random_run(rng, job, test_name, name, materials):
    test = job.tests[test_name]
    share = test.sample / len(materials) // MG_STEP * MG_STEP
    odd = [Fraction(test.min_portion), test.min_portion - MG_STEP, share * 2, Fraction(rng.randint(1, 999), 10)]
    masses = {material: rng.choice([share] * 4 + odd) for material in materials}
    if rng.random() < 0.05:
        return Run(test_name, name, {**masses, materials[0]: ""}, dict.fromkeys(test.detection, ""))
    analytes = [analyte for analyte in test.detection if rng.random() < 0.95]
    return Run(test_name, name, masses, {a: random_reading(rng, test, masses, job.kind_of, a) for a in analytes})


def random_runs(rng, job, planned):
    """Most of the plan's samples, with retests and some pools of the bench's own."""
    share_as_planned = rng.choice([0, 0, 0.7])
    for run in planned:
        if rng.random() < share_as_planned:
            yield run
            continue
        test, members = job.tests[run.test], list(run.masses)
        if rng.random() < 0.95:
            yield random_run(rng, job, run.test, run.name, members)
        while rng.random() < 0.4:
            group = test.groups[job.kind_of[members[0]]]
            others = [m for m in rng.choices(job.materials, k=4) if test.groups.get(job.kind_of[m]) == group]
            pool = [rng.choice(members)] + (others if group not in NEVER_POOLED and rng.random() < 0.3 else [])
            name = f"Lần {rng.getrandbits(48):x}"
            yield random_run(rng, job, run.test, name, list(dict.fromkeys(pool))[:test.max_pool])


def write_results(rng, runs):
    """Saves the samples' rows in any order, with their names retyped. Returns the rows."""
    rows = [(run, material, mass, "", "") for run in runs for material, mass in run.masses.items()]
    rows += [(run, "", "", analyte, reading) for run in runs for analyte, reading in run.readings.items()]
    rows, met, typed = shuffled(rng, rows), set(), []
    for run, material, mass, analyte, reading in rows:
        name = retyped(rng, run.name) if (run.test, run.name) in met else run.name
        met.add((run.test, run.name))
        test, material, analyte = (retyped(rng, each) for each in [run.test, material, analyte])
        typed.append((test, name, material, mass, analyte, reading))
    write_table(rng, "bench.csv", COLUMNS, typed)
    return rows


def audit_results(rng, job, runs):
    """Returns the report."""
    rows = write_results(rng, runs)
    first_met = {(run.test, run.name): run for run, *_ in rows}
    timed_as = f"{len(rows):,} rows of results" if len(rows) > 100_000 else None
    report = program.printed("--results", "bench.csv", timed_as=timed_as)
    printed = {
        heading: [[cells(line) for line in block] for block in blocks]
        for heading, blocks in read_sections(report).items()
    }
    assert printed == expected_sections(job, first_met.values()), "the verdicts aren't the model's"
    return report


def audit_heavy_pool(rng, job, runs):
    """The results are refused for the pool that's the first to get too heavy."""
    so_far = {(run.test, run.name): run._replace(masses={}) for run in runs}
    for run, material, mass, _, _ in write_results(rng, runs):
        if material:
            so_far[run.test, run.name].masses[material] = mass
        if is_too_heavy(job.tests[run.test], so_far[run.test, run.name]):
            break
    refusal = program.refusal("--results", "bench.csv")
    assert f"the masses in sample {run.name} of {run.test} add up" in refusal, "a wrong refusal"


def audit_random_bench(rng, job, planned):
    """Any pools that are too heavy have to be refused. The results are then audited, and left in bench.csv,
    without those."""
    runs = list(random_runs(rng, job, planned))
    accepted = [run for run in runs if not is_too_heavy(job.tests[run.test], run)]
    had_heavy_pool = accepted != runs
    if had_heavy_pool:
        audit_heavy_pool(rng, job, runs)
    return Audited(audit_results(rng, job, accepted), had_heavy_pool)
