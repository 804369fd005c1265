// Finds each material's highest past results, which decide whether it's a likely failure.

import ./input { Spelling, key }
import ./lab { Level, Test }

// One row of history.csv. `is_bound` says that the result was "less than" `found`, as in <5.
pub data PastResult {
  line: Size,
  material: Spelling,
  test: Spelling,
  analyte: Spelling,
  found: Level,
  is_bound: Bool = false,
}

pub type History = Map<Text, List<Level>>

// Returns each material's highest result for each of the test's analytes, from whichever test.
// A material in which none of them was found is left out.
pub fn highest(results: [PastResult], test: Test) -> History {
  claim every _, levels in result { levels.size == test.analytes.size }
  claim misses_none(result, results, test) and adds_none(result, results, test)

  analyte_keys = test.analytes.map(analyte => key(analyte.name))
  var history: History = Map()
  for at, past in results {
    invariant misses_none(history, results[..at], test)

    if past.found == 0 or not analyte_keys.has(past.analyte.key) { continue }
    edit levels =
      history.get_or_insert(past.material.key, List.filled(test.analytes.size, Level(0)))
    raise(edit levels, analyte_keys, past.analyte.key, past.found)
  }

  history
}

fn raise(edit levels: List<Level>, analyte_keys: [Text], wanted: Text, found: Level) {
  require levels.size == analyte_keys.size
  claim levels.size == old levels.size
  claim every at, level in levels {
    level
      == if analyte_keys[at] == wanted { max((old levels)[at], found) } else { (old levels)[at] }
  }

  for at, analyte_key in analyte_keys {
    if analyte_key == wanted { levels[at] = max(levels[at], found) }
  }
}

// Returns the materials that have a result from this very test.
pub fn tested_by(results: [PastResult], test: Test) -> Set<Text> {
  claim are_tested_by(result, results, test)

  test_key = key(test.name)
  var materials = Set<Text>()
  for at, past in results {
    invariant are_tested_by(materials, results[..at], test)

    if past.test.key == test_key { materials.add(past.material.key) }
  }

  materials
}

// The test has the highest of these results and the materials that it has tested, and nothing else.
pub spec fn is_recorded(results: [PastResult], test: Test) -> Bool {
  misses_none(test.history, results, test)
    and adds_none(test.history, results, test)
    and are_tested_by(test.tested, results, test)
}

pub spec fn misses_none(history: History, results: [PastResult], test: Test) -> Bool {
  every past in results {
    every at in 0..test.analytes.size {
      if past.found > 0 and measures(past, test, at) {
        history.get(past.material.key) is some(levels)
          and at < levels.size
          and levels[at] >= past.found
      }
    }
  }
}

// Each level but 0 was really found.
pub spec fn adds_none(history: History, results: [PastResult], test: Test) -> Bool {
  every material, levels in history {
    every at, level in levels {
      level == 0 or any past in results {
        past.material.key == material and measures(past, test, at) and past.found == level
      }
    }
  }
}

pub spec fn are_tested_by(materials: Set<Text>, results: [PastResult], test: Test) -> Bool {
  (every past in results {
    if is_from(past, test) { materials.has(past.material.key) }
  })
    and every material in materials {
      any past in results { past.material.key == material and is_from(past, test) }
    }
}

// Whether the row names one of these tests and one of its analytes, and counts as `found` by that
// analyte's detection limit.
pub spec fn counts_as(row: PastResult, found: Level, tests: [Test]) -> Bool {
  any test in tests {
    is_from(row, test) and any at, analyte in test.analytes {
      measures(row, test, at)
        and found == if not row.is_bound or row.found > analyte.detection { row.found } else { 0 }
    }
  }
}

pub spec fn is_from(past: PastResult, test: Test) -> Bool { past.test.key == key(test.name) }

// Whether the result is for the test's analyte at this position, whichever test it's from.
pub spec fn measures(past: PastResult, test: Test, analyte: Int) -> Bool {
  0 <= analyte < test.analytes.size and past.analyte.key == key(test.analytes[analyte].name)
}
