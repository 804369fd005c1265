// How the rows of history.csv are read, what each counts as, and what that does to the pools.

import server/scenarios { run_command }
import ./fixtures { metals_test }
import ./lab { Limit, Ppm }
import ./lab_files
import ./main { with_tables }
import ./tables { Tables, example, metals, one_product }

// ## Finding the highest results

fn finding(material: Str, test: Str, analyte: Str, level: Level) -> Finding {
  row = PastResult {
    line: 2,
    material: Spelling(material),
    test: Spelling(test),
    analyte: Spelling(analyte),
    reading: :exactly(level),
  }

  Finding { row, level }
}

expect highest([], metals_test()).is_empty()

test "the highest result counts, in any order and however its names are typed" {
  var rows = [
    finding("Sơn đỏ", "Metals", "Cd", 80.5),
    finding("SƠN ĐỎ", "metals", "CD", 12),
    finding("So\u{31b}n đo\u{309}", "METALS", "cd", 0),
  ]

  rows.swap(0, each(0..3))
  expect highest(rows, metals_test()) == Map.of_pairs([("sơn đỏ", [0, 80.5])])
}

test "a result counts only for its own material and analyte, from whichever test" {
  rows = [
    finding("Red", "Metals", "Pb", 7),
    finding("Red", "Total lead", "Pb", 900),
    finding("Blue", "Metals", "Cd", 8),
    finding("Green", "Total lead", "Pb", 900),
    finding("White", "Total lead", "Pb soluble", 900),
  ]

  expect highest(rows, metals_test())
    == Map.of_pairs([("red", [900, 0]), ("blue", [0, 8]), ("green", [900, 0])])
  expect tested_by(rows, metals_test()) == Set.of(["red", "blue"])
}

// ## Reading the rows

// A lab that detects 5 ppm of lead and 2.5 of cadmium.
const sensitive = Tables { ..metals, analytes: "Metals,Pb,5\nMetals,Cd,2.5" }

fn highest_in(rows: Str) -> History {
  lab_files.read(sensitive.plus(history: rows).lab()).tests[0].history
}

fn plan_with(rows: Str) -> Text { sensitive.plus(history: rows).outcome(:plan) }

test "the highest past result counts, wherever it is in the file" {
  found = highest_in("Red,Metals,Pb,12\nred,Metals,Pb,80.5\nRed,Metals,Pb,3\nBlue,Metals,Cd,7")
  expect found.get("red") == [80.5, 0] and found.get("blue") == [0, 7]
}

test "a past result is found however the spaces in its names were typed" {
  name = each(
    "Sơn  cam",
    "Sơn\u{a0}cam",
    "Sơn\tcam",
    "\"Sơn \r\ncam\"",
    "\u{a0}Sơn cam",
    "Sơn \u{200b}cam\u{feff}",
  )
  expect highest_in("Sơn cam,Metals,Pb,ND\n{name},Metals,Pb,500")
    == Map.of_pairs([("sơn cam", [500, 0])])
}

test "a past result that can't be used is refused, and not skipped" {
  expect plan_with("Red,Metals,Pb,{each("FAIL", ">1000", "", "-1")}")
    .starts_with("refused: history.csv, line 2: result_ppm ")
  expect plan_with("Red,Lead,Pb,200") == "refused: history.csv, line 2: tests.csv has no test Lead"
  expect plan_with("Red,Metals,Lead,200")
    == "refused: history.csv, line 2: analytes.csv has no analyte Lead for Metals"
}

test "a damaged history is refused, so that no later row is lost" {
  expect plan_with("Red,Metals,Pb,\"<5\nBlue,Metals,Pb,500")
    == "refused: history.csv, line 2: a quote isn't closed"
  expect plan_with("Red,Metals,Pb,1\n\nRed,Lead,Pb,500")
    == "refused: history.csv, line 4: tests.csv has no test Lead"

  text =
    "material,test,analyte,result_ppm,{each("result_ppm", "Result_PPM")}\nRed,Metals,Pb,1,500\n"
  expect sensitive.with_file(:history, text).outcome(:plan)
    == "refused: history.csv, line 1: two columns have the same name"
}

test "a past result with a blank name is refused" {
  blank = each("", " ", "\u{200b}")
  expect plan_with("{blank},Metals,Pb,500")
    == "refused: history.csv, line 2: material can't be blank"
  expect plan_with("Red,{blank},Pb,500") == "refused: history.csv, line 2: test can't be blank"
  expect plan_with("Red,Metals,{blank},500")
    == "refused: history.csv, line 2: analyte can't be blank"
}

// ## Results that only give a bound

test "a result below detection counts as nothing found, and doesn't erase an earlier one" {
  reported = each("ND", "nd", "<2", " < LOQ", "<0.005", "\"< 2.5\"", "<\u{a0}2")
  found = highest_in("Red,Metals,Pb,60\nRed,Metals,Pb,{reported}\nRed,Metals,Cd,{reported}")
  expect found.get("red") == [60, 0]
}

test "a failed repeat isn't hidden by the <5 before it" {
  expect plan_with("Red,Metals,Pb,<5 / 140")
    == "refused: history.csv, line 2: result_ppm must have just one number or word after its <"
}

test "a measured result is never lost, whatever else is in its cell" (found: Limit) {
  clean = each("ND", "<5", "< 0.5", "<0,5", "<LOQ")
  between = each(" ", "/", " / ", "; ", ", ", "\n", " - ", " then ")
  cell = each("{clean}{between}{found}", "{found}{between}{clean}", "{clean} ({found})")
  expect plan_with("Red,Metals,Pb,\"{cell}\"")
    .starts_with("refused: history.csv, line 2: result_ppm ")
}

// What a history with one result for lead comes to: the level that counts, or the refusal.
fn outcome_of(result: Str, separator: Str) -> Text {
  text = "material,test,analyte,result_ppm\nRed,Metals,Pb,".replace(",", separator) + "\"{result}\""
  lab = lab_files.read(sensitive.with_file(:history, text).lab()) catch problem {
    return "{problem}"
  }

  "{lab.tests[0].history.get("red")?.first() else Level(0)}"
}

test "<N counts as N above the detection limit, and otherwise as nothing" (drawn: Level) {
  bound = each(drawn, 4.9999, 5, 5.0001)
  counted: Level = if bound > 5 { bound } else { 0 }
  expect outcome_of("<{bound}", ",") == "{counted}"
  expect outcome_of("< {bound}".replace(".", ","), ";") == "{counted}"
}

test "a number is read or refused alike, with or without a < before it" {
  separator = each(",", ";", "\t", "|")
  number = each(
    "1.200",
    "1,200",
    "45.5",
    "45,5",
    "1.200,5",
    "1,200.5",
    "1 200",
    "1_200",
    "60.",
    "060",
    "+60",
    "-60",
    "6e1",
    "6,5E1",
    "1e99",
    "60.00001",
    "60.00000",
    "0.00001",
    "1000000",
    "1000001",
    "６０",
  )
  (plain, bound) = (outcome_of(number, separator), outcome_of("<{number}", separator))
  if Ppm.read(plain) is some(level) {
    expect bound == "{if level > 5 { level } else { Ppm(0) }}"
  } else {
    expect bound.starts_with("history.csv, line 2: result_ppm ")
  }
}

test "<GHĐL and <ngưỡng count as nothing found" {
  tables = Tables { history: "Sơn đỏ,Lead,Pb,<GHĐL\nSơn vàng,Lead,Pb,<ngưỡng" }
  expect tables.samples() == ["Lead: Sơn đỏ + Sơn vàng"]
  expect highest_in("Red,Metals,Pb,<GHĐL\nRed,Metals,Cd,<ngưỡng").is_empty()
}

test "<500 isn't clean against a limit of 90, unless its own test sees no lower" {
  tables = Tables {
    has_semicolons: true,
    tests: "Lead,100,10,5,20,50\nScreen,100,10,5,20,50",
    analytes: "Lead,Pb,10\nScreen,Pb,500",
    kinds: "Lead,paint,coatings\nScreen,metal,",
    limits: "Lead,Pb,paint,90\nScreen,Pb,metal,600",
    history: """
      Sơn đỏ,Lead,Pb,<10
      Sơn trắng,Lead,Pb,<LOQ
      Sơn lam,Screen,Pb,<500
      Sơn vàng,Lead,Pb,<500
      Sơn cam,Lead,Pb,<45.5
      """,
    job: one_product(["đỏ", "trắng", "lam", "vàng", "cam"].map(color => "Sơn {color},paint")),
  }

  expect tables.samples() == [
    "Lead: Sơn đỏ + Sơn trắng + Sơn lam (no past results)",
    "Lead: Sơn vàng (likely failure)",
    "Lead: Sơn cam (likely failure)",
  ]
}

test "<1,000 between commas is refused, as 1,000 is" {
  tables = Tables { history: "Sơn đỏ,Lead,Pb,\"<1,000\"" }
  expect tables.outcome(:plan)
    == "refused: history.csv, line 2: result_ppm must be a number with at most 4 decimal places"
}

// ## What past results do to the pools

test "a past failure of thuỷ tinh counts for thủy tinh" with scenarios {
  tables = Tables {
    ..example,
    job: "Xe,Đỏ,ink,50\nXe,Thủy tinh,ink,50",
    history: "Thủy tinh,Metals,Pb,ND\nThuỷ tinh,Metals,Pb,900",
  }

  with_tables(tables, () => {
    sheets = run_command("lab job.csv").stdout
    expect sheets.contains("likely failure") and not sheets.contains("pool of")
  })
}

test "a failure for Pb in one test counts in the others that measure Pb, by their own limits" {
  tests = ["Lead", "Migration", "Export", "Soluble"]
  tables = Tables {
    tests: tests.map(test => "{test},100,10,5,20,50").join("\n"),
    analytes: "Lead,Pb,10\nMigration,Pb,2\nExport,Pb,10\nSoluble,Pb soluble,2",
    kinds: tests.map(test => "{test},paint,coatings").join("\n"),
    limits: "Lead,Pb,paint,90\nMigration,Pb,paint,90\nExport,Pb,paint,500\nSoluble,Pb soluble,paint,90",
    history: "Sơn vàng,Lead,Pb,140",
  }

  expect tables.samples() == [
    "Lead: Sơn vàng (likely failure)",
    "Lead: Sơn đỏ (no past results)",
    "Migration: Sơn vàng (likely failure)",
    "Migration: Sơn đỏ (no past results)",
    "Export: Sơn vàng (no past results) + Sơn đỏ (no past results)",
    "Soluble: Sơn đỏ (no past results) + Sơn vàng (no past results)",
  ]
}

test "past results from different tests are added up" {
  tables = Tables {
    tests: "Lead,100,10,5,20,50\nMigration,100,10,5,20,50",
    analytes: "Lead,Pb,10\nMigration,Pb,2",
    kinds: "Lead,paint,coatings\nMigration,paint,coatings",
    limits: "Lead,Pb,paint,90\nMigration,Pb,paint,90",
    history: "Sơn đỏ,Lead,Pb,40\nSơn vàng,Migration,Pb,40",
  }

  expect tables.samples() == [
    "Lead: Sơn đỏ",
    "Lead: Sơn vàng (no past results)",
    "Migration: Sơn đỏ (no past results)",
    "Migration: Sơn vàng",
  ]
}

test "<45 is a likely failure against 90, while <44.9999 and 27 just share a pool" {
  history = """
    Sơn cam,Lead,Pb,<44.9999
    Sơn đỏ,Lead,Pb,27
    Sơn đỏ,Lead,Pb,ND
    SƠN  THUỶ TINH,lead,PB,<45
    """
  job = "Xe đua,Sơn cam,paint,60\nXe đua,Sơn đỏ,paint,120\nXe đua,Sơn thủy tinh,paint,45"
  expect Tables { history, job }.printed(:plan) == """
    == Pooling plan ==

    3 materials in 1 product, with 3 toys to take apart.
    Numbers have a decimal point. A reading in ppm is mg per kg of the whole sample.

      Test       Materials  Samples  Saved
      Lead               3        2      1
      All tests          3        2      1


    == Toys to take apart ==

    Xe đua: 3 toys
      Material       Per toy mg  Collect mg
      Sơn cam              60.0       150.0
      Sơn đỏ              120.0       150.0
      Sơn thủy tinh        45.0       100.0


    == Weighing sheet: Lead ==

    Lead #1: pool of 2, 100.0 mg
      Material  Kind   Weigh mg  Reserve mg  Weighed mg
      Sơn cam   paint      50.0       100.0  __________
      Sơn đỏ    paint      50.0       100.0  __________
      Analyte  Retest each above ppm  Reading ppm
      Pb                          36  __________

    Lead #2: alone, 100.0 mg
      Material       Kind   Weigh mg  Reserve mg  Weighed mg
      Sơn thủy tinh  paint     100.0         0.0  __________  likely failure
      Analyte  Fails above ppm  Reading ppm
      Pb                    90  __________

    """
}
