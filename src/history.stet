// Finds each material's highest past results, which decide whether it's a likely failure.

import ./input { Spelling, key }
import ./lab { Level, Test }

// One row of history.csv.
pub data PastResult {
  line: Size,
  material: Spelling,
  test: Spelling,
  analyte: Spelling,
  found: Level,
}

pub type History = Map<Text, List<Level>>

// Returns each material's highest result for each of the test's analytes.
pub fn highest(results: [PastResult], test: Test) -> History {
  claim every _, levels in result { levels.size == test.analytes.size }
  claim misses_none(result, results, test) and adds_none(result, results, test)

  test_key = key(test.name)
  analyte_keys = test.analytes.map(analyte => key(analyte.name))
  var history: History = Map()
  for at, past in results {
    invariant misses_none(history, results[..at], test)
    invariant adds_none(history, results, test)

    if past.test.key != test_key { continue }
    edit levels =
      history.get_or_insert(past.material.key, List.filled(test.analytes.size, Level(0)))
    raise(edit levels, analyte_keys, past.analyte.key, past.found)
  }

  history
}

fn raise(edit levels: List<Level>, analyte_keys: [Text], wanted: Text, found: Level) {
  require levels.size == analyte_keys.size
  claim levels.size == old levels.size
  claim every at, level in levels {
    level
      == if analyte_keys[at] == wanted { max((old levels)[at], found) } else { (old levels)[at] }
  }

  for at, analyte_key in analyte_keys {
    if analyte_key == wanted { levels[at] = max(levels[at], found) }
  }
}

// The test's history has the highest of these results, and nothing else.
pub spec fn is_recorded(results: [PastResult], test: Test) -> Bool {
  misses_none(test.history, results, test) and adds_none(test.history, results, test)
}

pub spec fn misses_none(history: History, results: [PastResult], test: Test) -> Bool {
  every past in results {
    if past.test.key == key(test.name) {
      history.get(past.material.key) is some(levels) and every at, level in levels {
        if measures(past, test, at) { level >= past.found }
      }
    }
  }
}

// Each material in the history has a result for the test, and each level but 0 was really found.
pub spec fn adds_none(history: History, results: [PastResult], test: Test) -> Bool {
  every material, levels in history {
    (any past in results {
      past.material.key == material and past.test.key == key(test.name)
    })
      and every at, level in levels {
        level == 0 or any past in results {
          past.material.key == material and measures(past, test, at) and past.found == level
        }
      }
  }
}

pub spec fn counts_in(past: PastResult, tests: [Test]) -> Bool {
  any test in tests {
    any at in 0..test.analytes.size { measures(past, test, at) }
  }
}

// Whether the result is for this test, and for its analyte at this position.
pub spec fn measures(past: PastResult, test: Test, analyte: Int) -> Bool {
  past.test.key == key(test.name)
    and 0 <= analyte < test.analytes.size
    and past.analyte.key == key(test.analytes[analyte].name)
}
