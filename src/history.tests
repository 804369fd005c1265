import ./fixtures { metals_test }

fn row(material: Str, test: Str, analyte: Str, found: Level) -> PastResult {
  PastResult {
    line: 2,
    material: Spelling(material),
    test: Spelling(test),
    analyte: Spelling(analyte),
    found,
  }
}

expect highest([], metals_test()).is_empty()

test "the highest result counts, in any order and however its names are typed" {
  var rows = [
    row("Sơn đỏ", "Metals", "Cd", 80.5),
    row("SƠN ĐỎ", "metals", "CD", 12),
    row("So\u{31b}n đo\u{309}", "METALS", "cd", 0),
  ]

  rows.swap(0, each(0..3))
  expect highest(rows, metals_test()) == Map.of_pairs([("sơn đỏ", [0, 80.5])])
}

test "a result counts only for its own material and analyte, from whichever test" {
  rows = [
    row("Red", "Metals", "Pb", 7),
    row("Red", "Total lead", "Pb", 900),
    row("Blue", "Metals", "Cd", 8),
    row("Green", "Total lead", "Pb", 900),
    row("White", "Total lead", "Pb soluble", 900),
  ]

  expect highest(rows, metals_test())
    == Map.of_pairs([("red", [900, 0]), ("blue", [0, 8]), ("green", [900, 0])])
  expect tested_by(rows, metals_test()) == Set.of(["red", "blue"])
}
