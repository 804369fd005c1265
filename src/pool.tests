import ./fixtures { lead_test, method, paint, paints }
import ./lab { Analyte }
import ./names { Spelling }

test "a pool has equal portions, a reserve, and a threshold below the diluted limit" {
  expect pooled(lead_test(), paints(3))
    == Sample { members: paints(3), portion: 33.3, reserve: 100, thresholds: [24] }
}

test "a single material is a full sample, judged by its own limit" {
  expect alone(lead_test(), paint(0))
    == Sample { members: paints(1), portion: 100, reserve: 0, thresholds: [90] }
}

test "the strictest member sets the threshold" {
  expect pooled(lead_test(), [paint(0, limit: 100), paint(1, limit: 40)])?.thresholds == [16]
}

test "with no margin, a member exactly at its limit still reads above the threshold" {
  exact = lead_test(how: Method { ..method, margin_percent: 0 })
  expect pooled(exact, paints(2))?.thresholds == [44.9999]
}

test "the threshold has to be a reading that the instrument can give" {
  expect pooled(lead_test(detection: 18), paints(4)) is not none
  expect pooled(lead_test(detection: 18.0001), paints(4)) is none
}

test "a pool that rounding leaves light is held to a higher detection limit" {
  expect pooled(lead_test(detection: 24), paints(3)) is none
  expect pooled(lead_test(detection: 23.976), paints(3)) is not none
}

test "any one analyte can rule a pool out" {
  member = Member {
    material: 0,
    rule: KindRule { group: "coatings", limits: [90, 25] },
    past: [0, 0],
  }

  metals = Test {
    ..lead_test(),
    analytes: [
      Analyte { name: Spelling("Pb"), detection: 5 },
      Analyte { name: Spelling("Cd"), detection: 10 },
    ],
  }

  expect pooled(metals, [member, member])?.thresholds == [36, 10]
  expect pooled(metals, [member, member, member]) is none
}

test "the method limits the pool's size and its portions" {
  expect pooled(lead_test(), paints(5)) is not none
  expect pooled(lead_test(), paints(6)) is none

  coarse = lead_test(how: Method { ..method, min_portion: 25 })
  expect pooled(coarse, paints(4)) is not none
  expect pooled(coarse, paints(5)) is none
}

test "kinds are pooled only within a group" {
  expect pooled(lead_test(), [paint(0), paint(1, group: "plastics")]) is none
  expect pooled(lead_test(), [paint(0), paint(1, group: none)]) is none
  expect pooled(lead_test(), [paint(0, group: none), paint(1, group: none)]) is none
}

test "a past result at the lab's share of the limit keeps a material out of pools" {
  expect pooled(lead_test(), [paint(0), paint(1, past: 44.9999)]) is not none
  expect pooled(lead_test(), [paint(0), paint(1, past: 45)]) is none
}

test "the largest and smallest numbers don't overflow" {
  huge = lead_test(how: Method { ..method, sample: 1_000_000_000 })
  expect pooled(huge, [paint(0, limit: 1_000_000), paint(1, limit: 1_000_000)])?.thresholds
    == [400_000]
  expect pooled(huge, [paint(0, limit: 0.0001), paint(1)]) is none
}
