"""Types names and saves tables in the many ways that a lab might."""
import csv
import unicodedata
from collections import namedtuple
from decimal import Decimal
from fractions import Fraction

OTHER_SPELLINGS = [("ủy", "uỷ"), ("òa", "oà"), ("đ", "\u00f0"), ("-", "\u2013")]

# Results such as <5 and >90.
Below = namedtuple("Below", "ppm")
Above = namedtuple("Above", "least")


def restyled(rng, name):
    """The same name with other capitals, or with its accents typed another way."""
    return unicodedata.normalize(rng.choice(["NFC", "NFD"]), rng.choice([name, name.upper(), name.lower()]))


def retyped(rng, name):
    """The same name as someone else might type it, or paste it."""
    for usual, other in OTHER_SPELLINGS:
        if rng.random() < 0.3:
            name = unicodedata.normalize("NFC", name).lower().replace(usual, other)
    space = rng.choice([" ", " ", "  ", "\u00a0", " \u200b"])
    return rng.choice(["", " "]) + restyled(rng, name).replace(" ", space) + rng.choice(["", space])


def shuffled(rng, items):
    return rng.sample(list(items), len(items))


def write_table(rng, path, header, rows):
    """Saves a table as an English or a Vietnamese spreadsheet would, with its columns in any order.

    Returns the separator.
    """
    separator, decimal_mark = rng.choice([",.", ";,"])
    names = header.split(",")
    columns = shuffled(rng, range(len(names)))

    def text(cell):
        if isinstance(cell, Below):
            return rng.choice(["<", "< "]) + text(cell.ppm)
        if isinstance(cell, Above):
            return rng.choice([">", "> "]) + text(cell.least)
        if isinstance(cell, Fraction):
            return str(Decimal(cell.numerator) / cell.denominator).replace(".", decimal_mark)
        return cell

    with open(path, "w", encoding=rng.choice(["utf-8", "utf-8-sig"]), newline="") as file:
        writer = csv.writer(file, delimiter=separator, lineterminator=rng.choice(["\n", "\r\n"]))
        for row in [names, *rows]:
            writer.writerow(text(row[column]) for column in columns)
            if rng.random() < 0.02:
                writer.writerow("" for _ in columns)
    return separator
