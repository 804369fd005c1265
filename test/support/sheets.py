"""Reads what the program prints. A line that isn't understood fails the audit."""
import re
from collections import namedtuple
from fractions import Fraction

BLANK = "_" * 10

# What the sheets say. A `note` or a `remark` is a list of one text, or empty.
Collected = namedtuple("Collected", "product material per_toy mg note")
Member = namedtuple("Member", "material kind portion reserve remark")
Sample = namedtuple("Sample", "members thresholds")


def match(pattern, line):
    found = re.fullmatch(pattern, line)
    assert found, f"{line!r} isn't {pattern!r}"
    return found.groups()


def cells(line):
    return re.split(" {2,}", line.strip(" "))


def counted(count, noun):
    return f"{count} {noun}" + ("" if count == 1 else "s")


def read_sections(text):
    """Returns each heading's blocks, which are lists of lines."""
    before, *parts = re.split(r"^== (.+) ==\n", text, flags=re.MULTILINE)
    headings = parts[::2]
    assert before == "" and len(set(headings)) == len(headings)
    return {
        heading: [block.split("\n") for block in body.strip("\n").split("\n\n")]
        for heading, body in zip(headings, parts[1::2])
    }


def read_toys(blocks):
    """Returns the toys of each product, and the rows of what is collected from them."""
    toys, collected = {}, []
    for title, *lines in blocks:
        if lines:
            product, count = match(r"(.+): (\d+) toys?", title)
            assert cells(lines[0]) == ["Material", "Per toy mg", "Collect mg"]
        else:
            (product,), count = match("(.+): no toys, since its materials come from other products", title), 0
        assert product not in toys
        toys[product] = int(count)
        for material, per_toy, mg, *note in map(cells, lines[1:]):
            collected.append(Collected(product, material, Fraction(per_toy), Fraction(mg), note))
    return toys, collected


def read_sample(test_name, number, block):
    size, total = match(rf"{test_name} #{number}: (alone|pool of \d+), ([\d.]+) mg", block[0])
    header, *rows = map(cells, block[1:])
    assert header == ["Material", "Kind", "Weigh mg", "Reserve mg", "Weighed mg"]
    middle = [row[0] for row in rows].index("Analyte")
    members, thresholds = [], {}
    for material, kind, portion, reserve, blank, *remark in rows[:middle]:
        assert blank == BLANK
        members.append(Member(material, kind, Fraction(portion), Fraction(reserve), remark))
    for analyte, threshold, blank in rows[middle + 1:]:
        assert blank == BLANK and analyte not in thresholds
        thresholds[analyte] = Fraction(threshold)

    is_pool = len(members) > 1
    assert size == (f"pool of {len(members)}" if is_pool else "alone")
    assert Fraction(total) == sum(member.portion for member in members)
    title = "Retest each above ppm" if is_pool else "Fails above ppm"
    assert rows[middle] == ["Analyte", title, "Reading ppm"], "a reading has the wrong heading"
    return Sample(members, thresholds)
