// Finds each material's highest past results, which decide whether it's a likely failure.

import ./lab { Level, Limit, Test }
import ./names { Spelling, key }
import ./reading { Reading }

// history.csv takes no >.
pub type PastReading = Reading where it is not :above(_)

// One row of history.csv, as it was typed.
pub data PastResult {
  line: Size,
  material: Spelling,
  test: Spelling,
  analyte: Spelling,
  reading: PastReading,
}

// A row, and the level that it counts as in every test.
pub data Finding { row: PastResult, level: Level }

// What a result counts as, given the detection limit of its own test and analyte. A bound above
// that means that the run couldn't see as low as it should have, so the material may hold that
// much.
pub fn level_of(reading: PastReading, detection: Limit) -> Level {
  match reading {
    :exactly(number) => number
    :below(bound) => if bound <= detection { 0 } else { bound }
    :above(_) => panic("a past result has no >")
  }
}

pub type History = Map<Text, List<Level>>

// Returns each material's highest result for each of the test's analytes, from whichever test.
// A material in which none of them was found is left out.
pub fn highest(findings: [Finding], test: Test) -> History {
  claim every _, levels in result { levels.size == test.analytes.size }
  claim misses_none(result, findings, test) and adds_none(result, findings, test)

  analyte_keys = test.analytes.map(analyte => analyte.name.key)
  var history: History = Map()
  for at, finding in findings {
    invariant misses_none(history, findings[..at], test)

    if finding.level == 0 or not analyte_keys.has(finding.row.analyte.key) { continue }
    edit levels =
      history.get_or_insert(finding.row.material.key, List.filled(test.analytes.size, Level(0)))
    raise(edit levels, analyte_keys, finding.row.analyte.key, finding.level)
  }

  history
}

fn raise(edit levels: List<Level>, analyte_keys: [Text], wanted: Text, found: Level) {
  require levels.size == analyte_keys.size
  claim levels.size == old levels.size
  claim every at, level in levels {
    level
      == if analyte_keys[at] == wanted { max((old levels)[at], found) } else { (old levels)[at] }
  }

  for at, analyte_key in analyte_keys {
    if analyte_key == wanted { levels[at] = max(levels[at], found) }
  }
}

// Returns the materials that have a result from this very test.
pub fn tested_by(findings: [Finding], test: Test) -> Set<Text> {
  claim are_tested_by(result, findings, test)

  var materials = Set<Text>()
  for finding in findings {
    if finding.row.test.key == test.name.key { materials.add(finding.row.material.key) }
  }

  materials
}

// The test has the highest of these results and the materials that it has tested, and nothing else.
pub spec fn is_recorded(findings: [Finding], test: Test) -> Bool {
  misses_none(test.history, findings, test)
    and adds_none(test.history, findings, test)
    and are_tested_by(test.tested, findings, test)
}

pub spec fn misses_none(history: History, findings: [Finding], test: Test) -> Bool {
  every finding in findings {
    every at in 0..test.analytes.size {
      if finding.level > 0 and measures(finding.row, test, at) {
        history.get(finding.row.material.key) is some(levels)
          and at < levels.size
          and levels[at] >= finding.level
      }
    }
  }
}

// Each level but 0 was really found.
pub spec fn adds_none(history: History, findings: [Finding], test: Test) -> Bool {
  every material, levels in history {
    every at, level in levels {
      level == 0 or any finding in findings {
        finding.row.material.key == material
          and measures(finding.row, test, at)
          and finding.level == level
      }
    }
  }
}

pub spec fn are_tested_by(materials: Set<Text>, findings: [Finding], test: Test) -> Bool {
  (every finding in findings {
    if is_from(finding.row, test) { materials.has(finding.row.material.key) }
  })
    and every material in materials {
      any finding in findings {
        finding.row.material.key == material and is_from(finding.row, test)
      }
    }
}

// Whether the row names one of these tests and one of its analytes, and counts as `level` by that
// analyte's detection limit.
pub spec fn counts_as(row: PastResult, level: Level, tests: [Test]) -> Bool {
  any test in tests {
    is_from(row, test) and any at, analyte in test.analytes {
      measures(row, test, at)
        and level
          == if row.reading is :exactly(_) or number_in(row) > analyte.detection {
            number_in(row)
          } else {
            0
          }
    }
  }
}

// The number that was typed, with or without a < before it.
pub spec fn number_in(row: PastResult) -> Level {
  match row.reading {
    :exactly(number) | :below(number) | :above(number) => number
  }
}

pub spec fn is_from(past: PastResult, test: Test) -> Bool { past.test.key == test.name.key }

// Whether the result is for the test's analyte at this position, whichever test it's from.
pub spec fn measures(past: PastResult, test: Test, analyte: Int) -> Bool {
  0 <= analyte < test.analytes.size and past.analyte.key == test.analytes[analyte].name.key
}
