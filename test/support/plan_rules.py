"""Checks a printed plan against its job, by the rules in NOTES.md, in exact fractions."""
from collections import Counter, defaultdict

from .jobs import MG_STEP, NEVER_POOLED, PPM_STEP
from .sheets import cells, counted, read_sample, read_sections, read_toys


def remark_for(test, kind, material):
    if any(test.past[material, a] * 100 >= test.limits[kind, a] * test.alone for a in test.detection):
        return ["likely failure"]
    return [] if any((material, a) in test.results for a in test.detection) else ["no past results"]


def retest_reading(test, kinds, analyte):
    """README.md's formula, rounded as NOTES.md says."""
    diluted = min(test.limits[kind, analyte] for kind in kinds) / len(kinds)
    reading = diluted * (100 - test.margin) / 100 // PPM_STEP * PPM_STEP
    return reading if reading < diluted else reading - PPM_STEP


def audit_sample(test, kind_of, sample):
    members, thresholds = sample
    assert list(thresholds) == list(test.detection), "an analyte has no reading"
    for member in members:
        assert member.kind == kind_of[member.material]
        assert member.remark == remark_for(test, member.kind, member.material), "a wrong remark"

    if len(members) == 1:
        assert members[0].portion == test.sample and members[0].reserve == 0
        assert thresholds == {analyte: test.limits[members[0].kind, analyte] for analyte in test.detection}
        return

    kinds = [member.kind for member in members]
    groups = {test.groups[kind] for kind in kinds}
    assert len(groups) == 1 and groups.isdisjoint(NEVER_POOLED), "kinds that aren't allowed together"
    total = sum(member.portion for member in members)
    assert len(members) <= test.max_pool and total <= test.sample
    for material, kind, portion, reserve, _ in members:
        assert portion >= test.min_portion and reserve == test.sample
        assert portion == test.sample / len(members) // MG_STEP * MG_STEP
        for analyte, detection in test.detection.items():
            limit = test.limits[kind, analyte]
            reading = limit * portion / total
            assert reading > thresholds[analyte], "a member at its limit wouldn't be retested"
            assert reading * (100 - test.margin) / 100 >= thresholds[analyte], "too little margin"
            assert thresholds[analyte] * total >= detection * test.sample, "too dilute to detect"
            assert test.past.get((material, analyte), 0) * 100 < limit * test.alone, "a likely failure"

    for analyte, threshold in thresholds.items():
        assert threshold == retest_reading(test, kinds, analyte), "a needlessly low retest reading"
        expected = sum(test.past.get((m.material, analyte), 0) * m.portion for m in members) / total
        assert expected <= threshold, "past results add up to a retest"


def audit_toys(per_toy, used, toys, collected):
    assert set(toys) == {product for product, _ in per_toy}, "a product isn't listed"
    assert len({(row.product, row.material) for row in collected}) == len(collected)
    in_hand = Counter()
    for product, material, each, mg, note in collected:
        assert each == per_toy[product, material]
        assert 0 < mg <= toys[product] * each, "more than the toys provide"
        assert note == ([] if mg == used[material] else [f"part of {float(used[material]):.1f} mg"])
        in_hand[material] += mg
    assert in_hand == used, "what is collected isn't what is weighed and reserved"

    supply, parts = Counter(), defaultdict(list)
    for (product, material), mg in per_toy.items():
        supply[material] += toys[product] * mg
        parts[product].append((material, mg))
    for product, count in toys.items():
        assert count == 0 or any(supply[m] - mg < used[m] for m, mg in parts[product]), "a spare toy"


def audit_summary(kind_of, toys, samples, blocks):
    (counts, _), table = blocks
    assert counts == (
        f"{counted(len(kind_of), 'material')} in {counted(len(toys), 'product')}, "
        f"with {counted(sum(toys.values()), 'toy')} to take apart."
    )
    rows = [["Test", "Materials", "Samples", "Saved"]]
    for name, of_test in [*samples.items(), ("All tests", sum(samples.values(), []))]:
        materials = sum(len(sample.members) for sample in of_test)
        rows.append([name, str(materials), str(len(of_test)), str(materials - len(of_test))])
    assert [cells(line) for line in table] == rows, "the summary's counts are wrong"


def audit_plan(job, text):
    sections = read_sections(text)
    samples, used = {}, Counter()
    for name, test in job.tests.items():
        blocks = sections.pop(f"Weighing sheet: {name}", [])
        samples[name] = [read_sample(name, number, block) for number, block in enumerate(blocks, 1)]
        for sample in samples[name]:
            audit_sample(test, job.kind_of, sample)

        members = [member for sample in samples[name] for member in sample.members]
        assert sorted(member.material for member in members) == sorted(
            material for material, kind in job.kind_of.items() if kind in test.groups
        ), "a material isn't in exactly one sample for each of its tests"
        for member in members:
            used[member.material] += member.portion + member.reserve

    toys, collected = read_toys(sections.pop("Toys to take apart"))
    audit_toys(job.per_toy, used, toys, collected)
    audit_summary(job.kind_of, toys, samples, sections.pop("Pooling plan"))
    assert not sections
