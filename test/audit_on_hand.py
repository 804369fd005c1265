#!/usr/bin/env python3
"""Adds numbers of toys on hand to audit.py's random jobs, and compares what's printed with and without.

The last job is far larger than a real one.
"""
import csv
import math
import os
import random
import re
import subprocess
import time
from collections import Counter, defaultdict

import audit
import audit_verdicts
from audit_verdicts import toypool

OPTIONS = [[], ["--form"], ["--results", "bench.csv"]]


def add_column(rng, order, on_hand):
    """Puts each product's number on one or more of its rows in job.csv."""
    with open("job.csv", encoding="utf-8-sig", newline="") as file:
        separator = ";" if ";" in file.readline() else ","
        file.seek(0)
        header, *rows = [row for row in csv.reader(file, delimiter=separator) if any(row)]
    one_row_of = {product: at for at, (product, _) in audit.shuffled(rng, list(enumerate(order)))}
    column = rng.randint(0, len(header))
    header.insert(column, "toys_on_hand")
    for at, (product, _) in enumerate(order):
        is_filled = at == one_row_of[product] or rng.random() < 0.5
        rows[at].insert(column, on_hand.get(product, "") if is_filled else "")
    with open("job.csv", "w", encoding="utf-8", newline="") as file:
        csv.writer(file, delimiter=separator).writerows([header, *rows])


def random_numbers(rng, toys, share):
    """Numbers for about that share of the products, often just at or below their usual toys."""
    return {
        product: rng.choice([0, count // 2, max(count - 1, 0), count, count, count + 1, 1_000_000])
        for product, count in toys.items()
        if rng.random() < share
    }


def shortages(sources, needs, on_hand):
    """What all the toys on hand hold of each material, where that's too little."""
    held = {
        material: sum(on_hand[product] * mg for product, mg in yields.items())
        for material, yields in sources.items()
        if all(product in on_hand for product in yields)
    }
    return {material: mg for material, mg in held.items() if mg < needs[material]}


def top_up(rng, sources, needs, on_hand):
    """Raises the numbers until there's only just enough of each material that was short."""
    for material, yields in sources.items():
        for held in shortages({material: yields}, needs, on_hand).values():
            product = rng.choice(list(yields))
            on_hand[product] += math.ceil((needs[material] - held) / yields[product])


def audit_refusal(material, need, held):
    message = f"{material}, which needs {float(need):.1f} mg where they hold {float(held):.1f} mg"
    for options in OPTIONS:
        ran = subprocess.run([os.environ["PROGRAM"], "lab", "job.csv", *options], capture_output=True)
        assert (ran.returncode, ran.stdout) == (1, b""), "too few toys weren't refused"
        assert ran.stderr.decode() == f"toypool: job.csv: too few toys on hand for {message}\n"


def toys_in(sheets):
    return audit.read_toys(audit.read_sections(sheets)["Toys to take apart"])


def audit_plan(job, on_hand, usual, printed):
    """Returns whether the usual toys fit the numbers."""
    number = re.compile(r"^(.+)(: \d+ toys?) \((\d+) on hand\)$", re.MULTILINE)
    sheets = number.sub(r"\1\2", printed)
    audit.audit(job.tests, job.kind_of, job.per_toy, sheets)
    toys, usual_toys = toys_in(sheets)[0], toys_in(usual)[0]
    assert all(toys[product] <= count for product, count in on_hand.items()), "more toys than are on hand"
    shown = {product: int(count) for product, _, count in number.findall(printed)}
    assert shown == {product: count for product, count in on_hand.items() if toys[product]}, "a wrong heading"
    assert sheets.split("== Weighing")[1:] == usual.split("== Weighing")[1:], "the weighing sheets changed"

    fits = all(usual_toys[product] <= count for product, count in on_hand.items())
    assert not fits or sheets == usual, "a plan that fitted was changed"
    return fits


def run(seed, *sizes, tops_up=False):
    """Audits one random job, and returns what the numbers did to it."""
    rng = random.Random(seed)
    tests, kind_of, per_toy = audit.random_job(rng, *sizes)
    order = audit.write_input(rng, tests, kind_of, per_toy)
    job = audit_verdicts.Job(tests, kind_of, per_toy, *(list(dict.fromkeys(names)) for names in zip(*order)))
    planned = list(audit_verdicts.planned_runs(job, toypool()))
    audit_verdicts.audit_random_results(rng, job, planned)
    usual = [toypool(*options) for options in OPTIONS]

    toys, collected = toys_in(usual[0])
    needs, sources = Counter(), defaultdict(dict)
    for row in collected:
        needs[row.material] += row.mg
    for product, material in order:
        sources[material][product] = per_toy[product, material]

    on_hand = random_numbers(rng, toys, 1 if tops_up else rng.choice([0, 0.5, 1, 1]))
    if tops_up:
        top_up(rng, sources, needs, on_hand)
    add_column(rng, order, on_hand)

    try:
        for material, held in shortages(sources, needs, on_hand).items():
            audit_refusal(material, needs[material], held)
            return "refused"
        start = time.monotonic()
        printed = toypool()
        if len(kind_of) > 1000:
            print(f"{len(kind_of):,} materials with few toys took {time.monotonic() - start:.1f} s")
        assert [toypool(*options) for options in OPTIONS[1:]] == usual[1:], "the form or a verdict changed"
        return "kept" if audit_plan(job, on_hand, usual[0], printed) else "changed"
    except AssertionError as error:
        raise AssertionError(f"seed {seed}: {error}") from error


if __name__ == "__main__":
    outcomes = Counter(run(seed, 1 + seed % 15, 1 + seed % 7, 2, 1, tops_up=seed % 2 == 0) for seed in range(300))
    for outcome in ["refused", "kept", "changed"]:
        assert outcomes[outcome] > 30, f"the random jobs are hardly ever {outcome}: {outcomes}"
    assert run(0, 3000, 500, 5, 2, tops_up=True) == "changed"
