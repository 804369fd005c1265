#!/usr/bin/env python3
"""Runs the built program on random labs and jobs, and audits the printed sheets.

The audit knows only the input tables and the text that a technician would read. It follows the
rules in NOTES.md, in exact fractions. The last job is far larger than a real one.
"""
import os
import random
import re
import subprocess
import time
from collections import Counter, defaultdict, namedtuple
from fractions import Fraction

KINDS = ["paint", "ink", "pvc", "abs", "metal"]

# `detection` is keyed by analyte, `groups` by kind, and the other two by (kind or material, analyte).
Test = namedtuple("Test", "sample min_portion max_pool margin alone detection groups limits past")


def random_test(rng, kind_of, analyte_count, kinds):
    detection = {f"a{n}": Fraction(rng.randint(1, 400), 16) for n in range(analyte_count)}
    limits = {
        (kind, analyte): least * rng.choice([1, 3, 4, 5] + [10, 40] * analyte_count * 3)
        for kind in kinds
        for analyte, least in detection.items()
    }
    past = {
        (material, analyte): limits[kind, analyte] * rng.choice([0, 1, 2, 4, 5, 10, 30]) // 10
        for material, kind in kind_of.items()
        for analyte in [rng.choice(list(detection))]
        if kind in kinds and rng.random() < 0.4
    }
    return Test(
        sample=Fraction(rng.randint(200, 2500), 10),
        min_portion=rng.choice([1, 10, 25]),
        max_pool=rng.choice([2, 3, 5, 10]),
        margin=rng.choice([0, 20, 35]),
        alone=rng.choice([20, 50, 100]),
        detection=detection,
        groups={kind: rng.choice(["x", "x", "y", ""]) for kind in kinds},
        limits=limits,
        past=past,
    )


def write_table(path, header, rows):
    with open(path, "w") as file:
        print(header, file=file)
        for row in rows:
            print(*(float(c) if isinstance(c, Fraction) else c for c in row), sep=",", file=file)


def write_input(tests, kind_of, per_toy):
    os.makedirs("lab", exist_ok=True)
    each = tests.items()
    write_table("lab/tests.csv", "test,sample_mg,min_portion_mg,max_pool,margin_percent,alone_percent",
                [(name, t.sample, t.min_portion, t.max_pool, t.margin, t.alone) for name, t in each])
    write_table("lab/analytes.csv", "test,analyte,detection_ppm",
                [(name, *row) for name, t in each for row in t.detection.items()])
    write_table("lab/kinds.csv", "test,kind,pool_group",
                [(name, *row) for name, t in each for row in t.groups.items()])
    write_table("lab/limits.csv", "test,kind,analyte,limit_ppm",
                [(name, *key, limit) for name, t in each for key, limit in t.limits.items()])
    write_table("lab/history.csv", "test,material,analyte,result_ppm",
                [(name, *key, found) for name, t in each for key, found in t.past.items()])
    write_table("job.csv", "product,material,kind,mg_per_toy",
                [(product, material, kind_of[material], mg) for (product, material), mg in per_toy.items()])


def read_sheets(text):
    """Returns the toys of each product, what is collected from them, and the samples."""
    toys, collected, samples = {}, Counter(), []
    for line in text.splitlines():
        if found := re.match(r"(p\d+): (no|\d+) toy", line):
            product = found[1]
            toys[product] = 0 if found[2] == "no" else int(found[2])
        elif found := re.match(r"  (m\d+) +[\d.]+ +([\d.]+)", line):
            collected[product, found[1]] += Fraction(found[2])
        elif found := re.match(r"(t\d+) #", line):
            members, thresholds = [], {}
            samples.append((found[1], members, thresholds))
        elif found := re.match(r"  (m\d+) +[a-z]+ +([\d.]+) +([\d.]+)", line):
            members.append((found[1], Fraction(found[2]), Fraction(found[3])))
        elif found := re.match(r"  (a\d+) +([\d.]+)", line):
            thresholds[found[1]] = Fraction(found[2])
    return toys, collected, samples


def audit_sample(test, kind_of, members, thresholds):
    total = sum(portion for _, portion, _ in members)
    if len(members) == 1:
        kind = kind_of[members[0][0]]
        assert total == test.sample
        assert thresholds == {analyte: test.limits[kind, analyte] for analyte in test.detection}
        return

    groups = {test.groups[kind_of[material]] for material, _, _ in members}
    assert len(groups) == 1 and "" not in groups, "kinds that aren't allowed together"
    assert len(members) <= test.max_pool and total <= test.sample
    for material, portion, reserve in members:
        assert portion >= test.min_portion and reserve == test.sample
        for analyte, detection in test.detection.items():
            limit = test.limits[kind_of[material], analyte]
            reading = limit * portion / total
            assert reading > thresholds[analyte], "a member at its limit wouldn't be retested"
            assert reading * (100 - test.margin) / 100 >= thresholds[analyte], "too little margin"
            assert thresholds[analyte] * total >= detection * test.sample, "too dilute to detect"
            assert test.past.get((material, analyte), 0) * 100 < limit * test.alone, "a likely failure"


def audit(tests, kind_of, per_toy, text):
    toys, collected, samples = read_sheets(text)
    sampled, used = Counter(), Counter()
    for name, members, thresholds in samples:
        audit_sample(tests[name], kind_of, members, thresholds)
        for material, portion, reserve in members:
            sampled[name, material] += 1
            used[material] += portion + reserve
    assert sampled == Counter(
        (name, material) for name, test in tests.items() for material, kind in kind_of.items()
        if kind in test.groups
    ), "a material isn't in exactly one sample for each of its tests"

    in_hand = Counter()
    for (product, material), mg in collected.items():
        assert mg <= toys[product] * per_toy[product, material], "more than the toys provide"
        in_hand[material] += mg
    assert in_hand == used, "what is collected isn't what is weighed and reserved"

    supply, parts = Counter(), defaultdict(list)
    for (product, material), mg in per_toy.items():
        supply[material] += toys[product] * mg
        parts[product].append((material, mg))
    for product, count in toys.items():
        assert count == 0 or any(supply[m] - mg < used[m] for m, mg in parts[product]), "a spare toy"
    return sum(len(members) > 1 for _, members, _ in samples)


def run(seed, materials, products, test_count, analytes):
    """Audits one random job, and returns its number of pools and the seconds that it took."""
    rng = random.Random(seed)
    kind_of = {f"m{n}": rng.choice(KINDS) for n in range(materials)}
    per_toy = {
        (f"p{product}", material): Fraction(rng.randint(5, 3000), 10)
        for material in kind_of
        for product in rng.sample(range(products), min(products, rng.choice([1, 2, 3, 12])))
    }
    tests = {
        f"t{n}": random_test(rng, kind_of, analytes, rng.sample(KINDS, 3) if n else KINDS)
        for n in range(test_count)
    }
    write_input(tests, kind_of, per_toy)
    start = time.monotonic()
    text = subprocess.check_output([os.environ["PROGRAM"], "lab", "job.csv"], text=True)
    seconds = time.monotonic() - start
    try:
        return audit(tests, kind_of, per_toy, text), seconds
    except AssertionError as error:
        raise AssertionError(f"seed {seed}: {error}") from error


if __name__ == "__main__":
    pools = sum(run(seed, 1 + seed % 40, 1 + seed % 7, 3, 1 + seed % 3)[0] for seed in range(150))
    assert pools > 500, "the random jobs hardly pool anything"
    pools, seconds = run(0, materials=3000, products=500, test_count=5, analytes=19)
    print(f"3,000 materials in 500 products took {seconds:.1f} s, and made {pools} pools")
