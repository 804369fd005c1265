#!/usr/bin/env python3
"""Runs the built program on random labs and jobs, and audits the printed sheets.

The audit knows only the input tables and the text that a technician would read. It follows the
rules in NOTES.md, in exact fractions. The last job is far larger than a real one.
"""
import csv
import os
import random
import re
import subprocess
import time
import unicodedata
from collections import Counter, defaultdict, namedtuple
from decimal import Decimal
from fractions import Fraction

KINDS = ["Sơn", "mực in", "PVC", "ABS", "thủy tinh"]
NOTHING_FOUND = ["ND", "nd", "<LOQ"]
NEVER_POOLED = ["", "-", "(?)", "none", "no", "n/a", "NA", "không", "khong"]
OTHER_SPELLINGS = [("ủy", "uỷ"), ("òa", "oà"), ("đ", "\u00f0"), ("-", "\u2013")]
MG_STEP, PPM_STEP = Fraction(1, 10), Fraction(1, 10_000)
BLANK = "_" * 10

# `detection` is keyed by analyte, `groups` by kind, and the other three by (kind or material, analyte).
# `results` has the rows of history.csv that name the test, and `past` the highest from any test.
Test = namedtuple("Test", "sample min_portion max_pool margin alone detection groups limits results past")

# Results such as <5 and >90.
Below = namedtuple("Below", "ppm")
Above = namedtuple("Above", "least")

# What the sheets say. A `note` or a `remark` is a list of one text, or empty.
Collected = namedtuple("Collected", "product material per_toy mg note")
Member = namedtuple("Member", "material kind portion reserve remark")
Sample = namedtuple("Sample", "members thresholds")


# ## Random input

def random_results(rng, limit, alone, detection):
    """A few past results, of which some are at the line for a likely failure or just below it."""
    line = -(-limit * alone / 100 // PPM_STEP) * PPM_STEP
    numbers = [limit * tenths // 10 for tenths in [0, 1, 2, 4, 5, 10, 30]] + [line, line - PPM_STEP]
    bounds = [Below(ppm) for ppm in [detection, detection + PPM_STEP, line, Fraction(5), Fraction(9999)]]
    return rng.choices(numbers + bounds + NOTHING_FOUND, k=rng.choice([1, 1, 2, 4]))


def random_test(rng, kind_of, analyte_count, kinds):
    # Tests share some of their analytes, in any order.
    numbers = rng.sample(range(analyte_count * 2), analyte_count)
    detection = {f"Chất {n}": Fraction(rng.randint(1, 400), 16) for n in numbers}
    limits = {
        (kind, analyte): least * rng.choice([1, 3, 4, 5] + [10, 40] * analyte_count * 3)
        for kind in kinds
        for analyte, least in detection.items()
    }
    alone = rng.choice([20, 50, 100])

    # The lab also has results for materials outside the job, and for kinds that no longer need the test.
    results = {
        (material, analyte): random_results(
            rng, limits.get((kind, analyte), Fraction(90)), alone, detection[analyte]
        )
        for material, kind in {**kind_of, "Sơn cũ": kinds[0]}.items()
        if rng.random() < 0.4
        for analyte in rng.sample(list(detection), rng.randint(1, min(analyte_count, 3)))
    }
    return Test(
        sample=Fraction(rng.randint(200, 2500), 10),
        min_portion=rng.choice([1, 10, 25]),
        max_pool=rng.choice([1, 2, 3, 3, 5, 5, 10, 10]),
        margin=rng.choice([0, 20, 35]),
        alone=alone,
        detection=detection,
        groups={kind: rng.choice(["Nhóm x", "Nhóm x", "Nhóm y", rng.choice(NEVER_POOLED)]) for kind in kinds},
        limits=limits,
        results=results,
        past=None,
    )


def found_by(result, detection):
    if isinstance(result, Below):
        return result.ppm if result.ppm > detection else 0
    return 0 if result in NOTHING_FOUND else result


def with_past(tests):
    past = Counter()
    for test in tests.values():
        for (material, analyte), results in test.results.items():
            found = [found_by(result, test.detection[analyte]) for result in results]
            past[material, analyte] = max(past[material, analyte], *found)
    return {name: test._replace(past=past) for name, test in tests.items()}


def restyled(rng, name):
    """The same name with other capitals, or with its accents typed another way."""
    return unicodedata.normalize(rng.choice(["NFC", "NFD"]), rng.choice([name, name.upper(), name.lower()]))


def retyped(rng, name):
    """The same name as someone else might type it, or paste it."""
    for usual, other in OTHER_SPELLINGS:
        if rng.random() < 0.3:
            name = unicodedata.normalize("NFC", name).lower().replace(usual, other)
    space = rng.choice([" ", " ", "  ", "\u00a0", " \u200b"])
    return rng.choice(["", " "]) + restyled(rng, name).replace(" ", space) + rng.choice(["", space])


def shuffled(rng, items):
    return rng.sample(list(items), len(items))


def write_table(rng, path, header, rows):
    """Saves a table as an English or a Vietnamese spreadsheet would, with its columns in any order."""
    separator, decimal_mark = rng.choice([",.", ";,"])
    names = header.split(",")
    columns = shuffled(rng, range(len(names)))

    def text(cell):
        if isinstance(cell, Below):
            return rng.choice(["<", "< "]) + text(cell.ppm)
        if isinstance(cell, Above):
            return rng.choice([">", "> "]) + text(cell.least)
        if isinstance(cell, Fraction):
            return str(Decimal(cell.numerator) / cell.denominator).replace(".", decimal_mark)
        return cell

    with open(path, "w", encoding=rng.choice(["utf-8", "utf-8-sig"]), newline="") as file:
        writer = csv.writer(file, delimiter=separator, lineterminator=rng.choice(["\n", "\r\n"]))
        for row in [names, *rows]:
            writer.writerow(text(row[column]) for column in columns)
            if rng.random() < 0.02:
                writer.writerow("" for _ in columns)


def job_rows(rng, kind_of, per_toy, order):
    """The sheets print a name as it first appears, so only the later rows retype it."""
    seen = set()
    for product, material in order:
        names = [product, material, kind_of[material]]
        is_repeat = [product in seen, material in seen, material in seen]
        yield *(retyped(rng, n) if again else n for n, again in zip(names, is_repeat)), per_toy[product, material]
        seen |= {product, material}


def write_input(rng, tests, kind_of, per_toy):
    """Returns the product and the material of each of the job's rows."""
    def retype(*names):
        return [retyped(rng, name) for name in names]

    os.makedirs("lab", exist_ok=True)
    each = tests.items()
    write_table(rng, "lab/tests.csv", "test,sample_mg,min_portion_mg,max_pool,margin_percent,alone_percent",
                [(name, t.sample, t.min_portion, t.max_pool, t.margin, t.alone) for name, t in each])
    write_table(rng, "lab/analytes.csv", "test,analyte,detection_ppm",
                [(*retype(name), *row) for name, t in each for row in t.detection.items()])
    write_table(rng, "lab/kinds.csv", "test,kind,pool_group",
                shuffled(rng, [retype(name, *row) for name, t in each for row in t.groups.items()]))
    write_table(rng, "lab/limits.csv", "test,kind,analyte,limit_ppm",
                shuffled(rng, [(*retype(name, *key), ppm) for name, t in each for key, ppm in t.limits.items()]))
    write_table(rng, "lab/history.csv", "test,material,analyte,result_ppm", shuffled(rng, [
        (*retype(name, *key), result) for name, t in each for key, found in t.results.items() for result in found
    ]))
    order = shuffled(rng, per_toy)
    write_table(rng, "job.csv", "product,material,kind,mg_per_toy", job_rows(rng, kind_of, per_toy, order))
    return order


# ## Reading the sheets. A line that isn't understood fails the audit.

def match(pattern, line):
    found = re.fullmatch(pattern, line)
    assert found, f"{line!r} isn't {pattern!r}"
    return found.groups()


def cells(line):
    return re.split(" {2,}", line.strip(" "))


def counted(count, noun):
    return f"{count} {noun}" + ("" if count == 1 else "s")


def read_sections(text):
    """Returns each heading's blocks, which are lists of lines."""
    before, *parts = re.split(r"^== (.+) ==\n", text, flags=re.MULTILINE)
    headings = parts[::2]
    assert before == "" and len(set(headings)) == len(headings)
    return {
        heading: [block.split("\n") for block in body.strip("\n").split("\n\n")]
        for heading, body in zip(headings, parts[1::2])
    }


def read_toys(blocks):
    """Returns the toys of each product, and the rows of what is collected from them."""
    toys, collected = {}, []
    for title, *lines in blocks:
        if lines:
            product, count = match(r"(.+): (\d+) toys?", title)
            assert cells(lines[0]) == ["Material", "Per toy mg", "Collect mg"]
        else:
            (product,), count = match("(.+): no toys, since its materials come from other products", title), 0
        assert product not in toys
        toys[product] = int(count)
        for material, per_toy, mg, *note in map(cells, lines[1:]):
            collected.append(Collected(product, material, Fraction(per_toy), Fraction(mg), note))
    return toys, collected


def read_sample(test_name, number, block):
    size, total = match(rf"{test_name} #{number}: (alone|pool of \d+), ([\d.]+) mg", block[0])
    header, *rows = map(cells, block[1:])
    assert header == ["Material", "Kind", "Weigh mg", "Reserve mg", "Weighed mg"]
    middle = [row[0] for row in rows].index("Analyte")
    members, thresholds = [], {}
    for material, kind, portion, reserve, blank, *remark in rows[:middle]:
        assert blank == BLANK
        members.append(Member(material, kind, Fraction(portion), Fraction(reserve), remark))
    for analyte, threshold, blank in rows[middle + 1:]:
        assert blank == BLANK and analyte not in thresholds
        thresholds[analyte] = Fraction(threshold)

    is_pool = len(members) > 1
    assert size == (f"pool of {len(members)}" if is_pool else "alone")
    assert Fraction(total) == sum(member.portion for member in members)
    title = "Retest each above ppm" if is_pool else "Fails above ppm"
    assert rows[middle] == ["Analyte", title, "Reading ppm"], "a reading has the wrong heading"
    return Sample(members, thresholds)


# ## The rules

def remark_for(test, kind, material):
    if any(test.past[material, a] * 100 >= test.limits[kind, a] * test.alone for a in test.detection):
        return ["likely failure"]
    return [] if any((material, a) in test.results for a in test.detection) else ["no past results"]


def retest_reading(test, kinds, analyte):
    """README.md's formula, rounded as NOTES.md says."""
    diluted = min(test.limits[kind, analyte] for kind in kinds) / len(kinds)
    reading = diluted * (100 - test.margin) / 100 // PPM_STEP * PPM_STEP
    return reading if reading < diluted else reading - PPM_STEP


def audit_sample(test, kind_of, sample):
    members, thresholds = sample
    assert list(thresholds) == list(test.detection), "an analyte has no reading"
    for member in members:
        assert member.kind == kind_of[member.material]
        assert member.remark == remark_for(test, member.kind, member.material), "a wrong remark"

    if len(members) == 1:
        assert members[0].portion == test.sample and members[0].reserve == 0
        assert thresholds == {analyte: test.limits[members[0].kind, analyte] for analyte in test.detection}
        return

    kinds = [member.kind for member in members]
    groups = {test.groups[kind] for kind in kinds}
    assert len(groups) == 1 and groups.isdisjoint(NEVER_POOLED), "kinds that aren't allowed together"
    total = sum(member.portion for member in members)
    assert len(members) <= test.max_pool and total <= test.sample
    for material, kind, portion, reserve, _ in members:
        assert portion >= test.min_portion and reserve == test.sample
        assert portion == test.sample / len(members) // MG_STEP * MG_STEP
        for analyte, detection in test.detection.items():
            limit = test.limits[kind, analyte]
            reading = limit * portion / total
            assert reading > thresholds[analyte], "a member at its limit wouldn't be retested"
            assert reading * (100 - test.margin) / 100 >= thresholds[analyte], "too little margin"
            assert thresholds[analyte] * total >= detection * test.sample, "too dilute to detect"
            assert test.past.get((material, analyte), 0) * 100 < limit * test.alone, "a likely failure"

    for analyte, threshold in thresholds.items():
        assert threshold == retest_reading(test, kinds, analyte), "a needlessly low retest reading"
        expected = sum(test.past.get((m.material, analyte), 0) * m.portion for m in members) / total
        assert expected <= threshold, "past results add up to a retest"


def audit_toys(per_toy, used, toys, collected):
    assert set(toys) == {product for product, _ in per_toy}, "a product isn't listed"
    assert len({(row.product, row.material) for row in collected}) == len(collected)
    in_hand = Counter()
    for product, material, each, mg, note in collected:
        assert each == per_toy[product, material]
        assert 0 < mg <= toys[product] * each, "more than the toys provide"
        assert note == ([] if mg == used[material] else [f"part of {float(used[material]):.1f} mg"])
        in_hand[material] += mg
    assert in_hand == used, "what is collected isn't what is weighed and reserved"

    supply, parts = Counter(), defaultdict(list)
    for (product, material), mg in per_toy.items():
        supply[material] += toys[product] * mg
        parts[product].append((material, mg))
    for product, count in toys.items():
        assert count == 0 or any(supply[m] - mg < used[m] for m, mg in parts[product]), "a spare toy"


def audit_summary(kind_of, toys, samples, blocks):
    (counts, _), table = blocks
    assert counts == (
        f"{counted(len(kind_of), 'material')} in {counted(len(toys), 'product')}, "
        f"with {counted(sum(toys.values()), 'toy')} to take apart."
    )
    rows = [["Test", "Materials", "Samples", "Saved"]]
    for name, of_test in [*samples.items(), ("All tests", sum(samples.values(), []))]:
        materials = sum(len(sample.members) for sample in of_test)
        rows.append([name, str(materials), str(len(of_test)), str(materials - len(of_test))])
    assert [cells(line) for line in table] == rows, "the summary's counts are wrong"


def audit(tests, kind_of, per_toy, text):
    sections = read_sections(text)
    samples, used = {}, Counter()
    for name, test in tests.items():
        blocks = sections.pop(f"Weighing sheet: {name}", [])
        samples[name] = [read_sample(name, number, block) for number, block in enumerate(blocks, 1)]
        for sample in samples[name]:
            audit_sample(test, kind_of, sample)

        members = [member for sample in samples[name] for member in sample.members]
        assert sorted(member.material for member in members) == sorted(
            material for material, kind in kind_of.items() if kind in test.groups
        ), "a material isn't in exactly one sample for each of its tests"
        for member in members:
            used[member.material] += member.portion + member.reserve

    toys, collected = read_toys(sections.pop("Toys to take apart"))
    audit_toys(per_toy, used, toys, collected)
    audit_summary(kind_of, toys, samples, sections.pop("Pooling plan"))
    assert not sections


def random_job(rng, materials, products, test_count, analytes):
    kind_of = {restyled(rng, f"Màu đỏ hòa-{n}"): rng.choice(KINDS) for n in range(materials)}
    per_toy = {
        (f"Xe đua {product}", material): Fraction(rng.randint(5, 3000), 10)
        for material in kind_of
        for product in rng.sample(range(products), min(products, rng.choice([1, 2, 3, 12])))
    }
    tests = with_past({
        f"Phép thử {n}": random_test(rng, kind_of, analytes, rng.sample(KINDS, 3) if n else KINDS)
        for n in range(test_count)
    })
    return tests, kind_of, per_toy


def run(seed, materials, products, test_count, analytes):
    """Audits one random job, and returns its sheets and the seconds that it took."""
    rng = random.Random(seed)
    tests, kind_of, per_toy = random_job(rng, materials, products, test_count, analytes)
    write_input(rng, tests, kind_of, per_toy)
    start = time.monotonic()
    text = subprocess.check_output([os.environ["PROGRAM"], "lab", "job.csv"], encoding="utf-8")
    seconds = time.monotonic() - start
    try:
        audit(tests, kind_of, per_toy, text)
    except AssertionError as error:
        raise AssertionError(f"seed {seed}: {error}") from error
    return text, seconds


if __name__ == "__main__":
    sheets = "".join(run(seed, 1 + seed % 40, 1 + seed % 7, 3, 1 + seed % 3)[0] for seed in range(150))
    assert sheets.count("pool of") > 500, "the random jobs hardly pool anything"
    for words in ["likely failure", "no past results", "part of", "no toys"]:
        assert sheets.count(words) > 10, f"the random jobs hardly ever print {words!r}"
    sheets, seconds = run(0, materials=3000, products=500, test_count=5, analytes=19)
    print(f"3,000 materials in 500 products took {seconds:.1f} s, and made {sheets.count('pool of')} pools")
