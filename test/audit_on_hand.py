#!/usr/bin/env python3
"""Adds numbers of toys on hand to random jobs, and compares what's printed with and without.

The last job is far larger than a real one.
"""
import csv
import math
import re
from collections import Counter, defaultdict

from support import program
from support.bench import audit_random_bench, planned_runs
from support.jobs import seeded_job
from support.plan_rules import audit_plan
from support.sheets import read_sections, read_toys
from support.spreadsheet import shuffled

OPTIONS = [[], ["--form"], ["--results", "bench.csv"]]


def add_column(rng, job, on_hand):
    """Puts each product's number on one or more of its rows in job.csv."""
    with open("job.csv", encoding="utf-8-sig", newline="") as file:
        header, *rows = [row for row in csv.reader(file, delimiter=job.separator) if any(row)]
    one_row_of = {product: at for at, (product, _) in shuffled(rng, list(enumerate(job.order)))}
    column = rng.randint(0, len(header))
    header.insert(column, "toys_on_hand")
    for at, (product, _) in enumerate(job.order):
        is_filled = at == one_row_of[product] or rng.random() < 0.5
        rows[at].insert(column, on_hand.get(product, "") if is_filled else "")
    with open("job.csv", "w", encoding="utf-8", newline="") as file:
        csv.writer(file, delimiter=job.separator).writerows([header, *rows])


def random_numbers(rng, toys, share):
    """Numbers for about that share of the products, often just at or below their usual toys."""
    return {
        product: rng.choice([0, count // 2, max(count - 1, 0), count, count, count + 1, 1_000_000])
        for product, count in toys.items()
        if rng.random() < share
    }


def shortages(sources, needs, on_hand):
    """What all the toys on hand hold of each material, where that's too little."""
    held = {
        material: sum(on_hand[product] * mg for product, mg in yields.items())
        for material, yields in sources.items()
        if all(product in on_hand for product in yields)
    }
    return {material: mg for material, mg in held.items() if mg < needs[material]}


def top_up(rng, sources, needs, on_hand):
    """Raises the numbers until there's only just enough of each material that was short."""
    for material, yields in sources.items():
        for held in shortages({material: yields}, needs, on_hand).values():
            product = rng.choice(list(yields))
            on_hand[product] += math.ceil((needs[material] - held) / yields[product])


def audit_refusal(material, need, held):
    message = f"{material}, which needs {float(need):.1f} mg where they hold {float(held):.1f} mg"
    for options in OPTIONS:
        assert program.refusal(*options) == f"toypool: job.csv: too few toys on hand for {message}\n"


def toys_in(sheets):
    return read_toys(read_sections(sheets)["Toys to take apart"])


def audit_plan_with_numbers(job, on_hand, usual, printed):
    """Returns whether the usual toys fit the numbers."""
    number = re.compile(r"^(.+)(: \d+ toys?) \((\d+) on hand\)$", re.MULTILINE)
    sheets = number.sub(r"\1\2", printed)
    audit_plan(job, sheets)
    toys, usual_toys = toys_in(sheets)[0], toys_in(usual)[0]
    assert all(toys[product] <= count for product, count in on_hand.items()), "more toys than are on hand"
    shown = {product: int(count) for product, _, count in number.findall(printed)}
    assert shown == {product: count for product, count in on_hand.items() if toys[product]}, "a wrong heading"
    assert sheets.split("== Weighing")[1:] == usual.split("== Weighing")[1:], "the weighing sheets changed"

    fits = all(usual_toys[product] <= count for product, count in on_hand.items())
    assert not fits or sheets == usual, "a plan that fitted was changed"
    return fits


def audit_job(seed, *sizes, tops_up=False, timed_as=None):
    """Audits one random job, and returns what the numbers did to it."""
    with seeded_job(seed, *sizes) as (rng, job):
        # This leaves results in bench.csv that get verdicts.
        audit_random_bench(rng, job, list(planned_runs(job, program.printed())))
        usual = [program.printed(*options) for options in OPTIONS]

        toys, collected = toys_in(usual[0])
        needs, sources = Counter(), defaultdict(dict)
        for row in collected:
            needs[row.material] += row.mg
        for product, material in job.order:
            sources[material][product] = job.per_toy[product, material]

        on_hand = random_numbers(rng, toys, 1 if tops_up else rng.choice([0, 0.5, 1, 1]))
        if tops_up:
            top_up(rng, sources, needs, on_hand)
        add_column(rng, job, on_hand)

        for material, held in shortages(sources, needs, on_hand).items():
            audit_refusal(material, needs[material], held)
            return "refused"
        printed = program.printed(timed_as=timed_as)
        assert [program.printed(*options) for options in OPTIONS[1:]] == usual[1:], "the form or a verdict changed"
        return "kept" if audit_plan_with_numbers(job, on_hand, usual[0], printed) else "changed"


if __name__ == "__main__":
    outcomes = Counter(
        audit_job(seed, 1 + seed % 15, 1 + seed % 7, 2, 1, tops_up=seed % 2 == 0) for seed in range(300)
    )
    for outcome in ["refused", "kept", "changed"]:
        assert outcomes[outcome] > 30, f"the random jobs are hardly ever {outcome}: {outcomes}"
    assert audit_job(0, 3000, 500, 5, 2, tops_up=True, timed_as="3,000 materials with few toys") == "changed"
