// Finds each material's highest past results, which decide whether it's a likely failure.

import ./input { key }
import ./lab { Level, Test }

// One row of history.csv, with its names as they were typed.
pub data PastResult { line: Size, material: Text, test: Text, analyte: Text, found: Level }

pub type History = Map<Text, List<Level>>

// Returns each material's highest result for each of the test's analytes.
pub fn highest(results: [PastResult], test: Test) -> History {
  claim every _, levels in result { levels.size == test.analytes.size }
  claim misses_none(result, results, test) and adds_none(result, results, test)

  test_key = key(test.name)
  analyte_keys = test.analytes.map(analyte => key(analyte.name))
  var history: History = Map()
  for at, past in results {
    invariant misses_none(history, results[..at], test)
    invariant adds_none(history, results, test)

    if key(past.test) != test_key { continue }
    edit levels =
      history.get_or_insert(key(past.material), List.filled(test.analytes.size, Level(0)))
    raise(edit levels, analyte_keys, key(past.analyte), past.found)
  }

  history
}

fn raise(edit levels: List<Level>, analyte_keys: [Text], wanted: Text, found: Level) {
  require levels.size == analyte_keys.size
  claim levels.size == old levels.size
  claim every at, level in levels {
    level
      == if analyte_keys[at] == wanted { max((old levels)[at], found) } else { (old levels)[at] }
  }

  for at, analyte_key in analyte_keys {
    if analyte_key == wanted { levels[at] = max(levels[at], found) }
  }
}

// The test's history has the highest of these results, and nothing else.
pub spec fn is_recorded(results: [PastResult], test: Test) -> Bool {
  misses_none(test.history, results, test) and adds_none(test.history, results, test)
}

pub spec fn misses_none(history: History, results: [PastResult], test: Test) -> Bool {
  every past in results {
    if key(past.test) == key(test.name) {
      history.get(key(past.material)) is some(levels) and every at, level in levels {
        if measures(past, test, at) { level >= past.found }
      }
    }
  }
}

// Each material in the history has a result for the test, and each level but 0 was really found.
pub spec fn adds_none(history: History, results: [PastResult], test: Test) -> Bool {
  every material, levels in history {
    (any past in results {
      key(past.material) == material and key(past.test) == key(test.name)
    })
      and every at, level in levels {
        level == 0 or any past in results {
          key(past.material) == material and measures(past, test, at) and past.found == level
        }
      }
  }
}

pub spec fn counts_in(past: PastResult, tests: [Test]) -> Bool {
  any test in tests {
    any at in 0..test.analytes.size { measures(past, test, at) }
  }
}

// Whether the result is for this test, and for its analyte at this position.
pub spec fn measures(past: PastResult, test: Test, analyte: Int) -> Bool {
  key(past.test) == key(test.name)
    and 0 <= analyte < test.analytes.size
    and key(past.analyte) == key(test.analytes[analyte].name)
}
