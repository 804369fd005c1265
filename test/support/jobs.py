"""Draws random labs and jobs, and saves their tables."""
import os
import random
from collections import Counter, namedtuple
from contextlib import contextmanager
from fractions import Fraction

from .spreadsheet import Below, restyled, retyped, shuffled, write_table

KINDS = ["Sơn", "mực in", "PVC", "ABS", "thủy tinh"]
NOTHING_FOUND = ["ND", "nd", "<LOQ"]
NEVER_POOLED = ["", "-", "(?)", "none", "no", "n/a", "NA", "không", "khong"]
MG_STEP, PPM_STEP = Fraction(1, 10), Fraction(1, 10_000)

# `detection` is keyed by analyte, `groups` by kind, and the other three by (kind or material, analyte).
# `results` has the rows of history.csv that name the test, and `past` the highest from any test.
Test = namedtuple("Test", "sample min_portion max_pool margin alone detection groups limits results past")

# `kind_of` is keyed by material, and `per_toy` by (product, material). `order` has those pairs as job.csv
# does, `products` and `materials` are in the order that they first appear there, and `separator` is that file's.
Job = namedtuple("Job", "tests kind_of per_toy order products materials separator")


def random_past_results(rng, limit, alone, detection):
    """A few past results, of which some are at the line for a likely failure or just below it."""
    line = -(-limit * alone / 100 // PPM_STEP) * PPM_STEP
    numbers = [limit * tenths // 10 for tenths in [0, 1, 2, 4, 5, 10, 30]] + [line, line - PPM_STEP]
    bounds = [Below(ppm) for ppm in [detection, detection + PPM_STEP, line, Fraction(5), Fraction(9999)]]
    return rng.choices(numbers + bounds + NOTHING_FOUND, k=rng.choice([1, 1, 2, 4]))


def random_test(rng, kind_of, analyte_count, kinds):
    # Tests share some of their analytes, in any order.
    numbers = rng.sample(range(analyte_count * 2), analyte_count)
    detection = {f"Chất {n}": Fraction(rng.randint(1, 400), 16) for n in numbers}
    limits = {
        (kind, analyte): least * rng.choice([1, 3, 4, 5] + [10, 40] * analyte_count * 3)
        for kind in kinds
        for analyte, least in detection.items()
    }
    alone = rng.choice([20, 50, 100])

    # The lab also has results for materials outside the job, and for kinds that no longer need the test.
    results = {
        (material, analyte): random_past_results(
            rng, limits.get((kind, analyte), Fraction(90)), alone, detection[analyte]
        )
        for material, kind in {**kind_of, "Sơn cũ": kinds[0]}.items()
        if rng.random() < 0.4
        for analyte in rng.sample(list(detection), rng.randint(1, min(analyte_count, 3)))
    }
    return Test(
        sample=Fraction(rng.randint(200, 2500), 10),
        min_portion=rng.choice([1, 10, 25]),
        max_pool=rng.choice([1, 2, 3, 3, 5, 5, 10, 10]),
        margin=rng.choice([0, 20, 35]),
        alone=alone,
        detection=detection,
        groups={kind: rng.choice(["Nhóm x", "Nhóm x", "Nhóm y", rng.choice(NEVER_POOLED)]) for kind in kinds},
        limits=limits,
        results=results,
        past=None,
    )


def found_by(result, detection):
    if isinstance(result, Below):
        return result.ppm if result.ppm > detection else 0
    return 0 if result in NOTHING_FOUND else result


def with_past(tests):
    past = Counter()
    for test in tests.values():
        for (material, analyte), results in test.results.items():
            found = [found_by(result, test.detection[analyte]) for result in results]
            past[material, analyte] = max(past[material, analyte], *found)
    return {name: test._replace(past=past) for name, test in tests.items()}


def job_rows(rng, kind_of, per_toy, order):
    """The sheets print a name as it first appears, so only the later rows retype it."""
    seen = set()
    for product, material in order:
        names = [product, material, kind_of[material]]
        is_repeat = [product in seen, material in seen, material in seen]
        yield *(retyped(rng, n) if again else n for n, again in zip(names, is_repeat)), per_toy[product, material]
        seen |= {product, material}


def write_lab(rng, tests):
    def retype(*names):
        return [retyped(rng, name) for name in names]

    os.makedirs("lab", exist_ok=True)
    each = tests.items()
    write_table(rng, "lab/tests.csv", "test,sample_mg,min_portion_mg,max_pool,margin_percent,alone_percent",
                [(name, t.sample, t.min_portion, t.max_pool, t.margin, t.alone) for name, t in each])
    write_table(rng, "lab/analytes.csv", "test,analyte,detection_ppm",
                [(*retype(name), *row) for name, t in each for row in t.detection.items()])
    write_table(rng, "lab/kinds.csv", "test,kind,pool_group",
                shuffled(rng, [retype(name, *row) for name, t in each for row in t.groups.items()]))
    write_table(rng, "lab/limits.csv", "test,kind,analyte,limit_ppm",
                shuffled(rng, [(*retype(name, *key), ppm) for name, t in each for key, ppm in t.limits.items()]))
    write_table(rng, "lab/history.csv", "test,material,analyte,result_ppm", shuffled(rng, [
        (*retype(name, *key), result) for name, t in each for key, found in t.results.items() for result in found
    ]))


def random_job(rng, materials, products, test_count, analytes):
    """Draws a lab and a job of these sizes, and saves them as lab/ and job.csv."""
    kind_of = {restyled(rng, f"Màu đỏ hòa-{n}"): rng.choice(KINDS) for n in range(materials)}
    per_toy = {
        (f"Xe đua {product}", material): Fraction(rng.randint(5, 3000), 10)
        for material in kind_of
        for product in rng.sample(range(products), min(products, rng.choice([1, 2, 3, 12])))
    }
    tests = with_past({
        f"Phép thử {n}": random_test(rng, kind_of, analytes, rng.sample(KINDS, 3) if n else KINDS)
        for n in range(test_count)
    })
    write_lab(rng, tests)
    order = shuffled(rng, per_toy)
    rows = job_rows(rng, kind_of, per_toy, order)
    separator = write_table(rng, "job.csv", "product,material,kind,mg_per_toy", rows)
    return Job(tests, kind_of, per_toy, order, *(list(dict.fromkeys(names)) for names in zip(*order)), separator)


@contextmanager
def seeded_job(seed, *sizes):
    """Gives the random numbers and a job that's saved. An audit that then fails names the seed."""
    rng = random.Random(seed)
    try:
        yield rng, random_job(rng, *sizes)
    except AssertionError as error:
        raise AssertionError(f"seed {seed}: {error}") from error
