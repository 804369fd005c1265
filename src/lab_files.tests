import ./lab { Ppm }
import ./tables { Tables }

// Its limits aren't in the order of its analytes, and its names aren't all typed alike.
const valid = Tables {
  tests: "Metals,100,10,5,20,50",
  analytes: "Metals,Pb,5\nMetals,Cd,2.5",
  kinds: "Metals,paint,Coatings",
  limits: "metals,cd,Paint,75\nMetals,Pb,paint,90",
}

fn refusal(tables: Tables) -> Text {
  _ = read(tables.lab()) catch problem { return "{problem}" }
  "accepted"
}

test "the tables make one test, with its limits in the order of its analytes" {
  expect read(valid.lab()).tests == [
    Test {
      name: "Metals",
      method: Method {
        sample: 100,
        min_portion: 10,
        max_pool: 5,
        margin_percent: 20,
        alone_percent: 50,
      },
      analytes: [Analyte { name: "Pb", detection: 5 }, Analyte { name: "Cd", detection: 2.5 }],
      kinds: Map.of_pairs([("paint", KindRule { group: "coatings", limits: [90, 75] })]),
      history: Map(),
    },
  ]
}

test "a kind with a blank group is never pooled" {
  tables = valid.plus(kinds: "Metals,metal, ", limits: "Metals,Pb,metal,100\nMetals,Cd,metal,2.5")
  lab = read(tables.lab())
  expect lab.tests[0].kinds.get("metal") == KindRule { group: none, limits: [100, 2.5] }
}

test "a group that only looks blank is blank" {
  limits = "Metals,Pb,metal,100\nMetals,Cd,metal,100"
  lab = read(valid.plus(kinds: "Metals,metal,{each("\u{a0}", "\u{200b}")}", limits: limits).lab())
  expect lab.tests[0].kinds.get("metal") == KindRule { group: none, limits: [100, 100] }
}

test "a row that is given twice is refused" {
  expect refusal(valid.plus(tests: "metals,50,10,5,20,50"))
    == "tests.csv, line 3: metals is listed twice"
  expect refusal(valid.plus(analytes: "Metals,PB,1"))
    == "analytes.csv, line 4: PB is listed twice for Metals"
  expect refusal(valid.plus(kinds: "Metals,paint,"))
    == "kinds.csv, line 3: paint is listed twice for Metals"
  expect refusal(valid.plus(limits: "Metals,Pb,paint,600"))
    == "limits.csv, line 4: paint has two Pb limits for Metals"
}

test "a name that its own table lacks is refused" {
  expect refusal(valid.plus(analytes: "Metal,Hg,1"))
    == "analytes.csv, line 4: tests.csv has no test Metal"
  expect refusal(valid.plus(kinds: "Metal,pvc,"))
    == "kinds.csv, line 3: tests.csv has no test Metal"
  expect refusal(valid.plus(limits: "Metals,Hg,paint,60"))
    == "limits.csv, line 4: analytes.csv has no analyte Hg for Metals"
  expect refusal(valid.plus(limits: "Metals,Pb,pvc,100"))
    == "limits.csv, line 4: kinds.csv doesn't require Metals of the kind pvc"
}

test "a table that leaves something out is refused" {
  azo = "Azo,100,10,5,20,50"
  expect refusal(Tables { ..valid, tests: "" }) == "tests.csv: there are no tests"
  expect refusal(valid.plus(tests: azo)) == "analytes.csv: Azo has no analytes"
  expect refusal(valid.plus(tests: azo, analytes: "Azo,Benzidine,5"))
    == "kinds.csv: Azo isn't required of any kind"
  expect refusal(valid.plus(kinds: "Metals,pvc,", limits: "Metals,Pb,pvc,100"))
    == "limits.csv: pvc has no Cd limit for Metals"
}

test "a limit that even an unpooled sample couldn't show is refused" {
  expect refusal(valid.plus(kinds: "Metals,pvc,", limits: "Metals,Pb,pvc,4.9999"))
    == "limits.csv, line 4: the limit is below the least Pb that Metals can detect"
}

test "a number outside its range is refused" {
  expect refusal(valid.plus(tests: "Azo,100,10,0,20,50"))
    == "tests.csv, line 3: max_pool must be at least 1"
  expect refusal(valid.plus(tests: "Azo,100,10,5,100,50"))
    == "tests.csv, line 3: margin_percent must be 0 to 99"
  expect refusal(valid.plus(tests: "Azo,100,10,5,20,101"))
    == "tests.csv, line 3: alone_percent must be 1 to 100"
  expect refusal(valid.plus(tests: "Azo,100,10,5,20,0"))
    == "tests.csv, line 3: alone_percent must be 1 to 100"
  expect refusal(valid.plus(analytes: "Metals,Hg,0"))
    == "analytes.csv, line 4: detection_ppm must be more than 0"
}

test "the highest past result counts, wherever it is in the file" {
  tables =
    valid.plus(history: "Red,Metals,Pb,12\nred,Metals,Pb,80.5\nRed,Metals,Pb,3\nBlue,Metals,Cd,7")
  lab = read(tables.lab())
  expect lab.tests[0].history.get("red") == [80.5, 0] and lab.tests[0].history.get("blue") == [0, 7]
}

test "a past result is found however the spaces in its names were typed" {
  name = each(
    "Sơn  cam",
    "Sơn\u{a0}cam",
    "Sơn\tcam",
    "\"Sơn \r\ncam\"",
    "\u{a0}Sơn cam",
    "Sơn \u{200b}cam\u{feff}",
  )
  lab = read(valid.plus(history: "Sơn cam,Metals,Pb,ND\n{name},Metals,Pb,500").lab())
  expect lab.tests[0].history == Map.of_pairs([("sơn cam", [500, 0])])
}

test "a result below detection counts as nothing found, and doesn't erase an earlier one" {
  reported = each("ND", "nd", "<2", " < LOQ", "<0.005", "\"< 2.5\"", "<\u{a0}2")
  tables =
    valid.plus(history: "Red,Metals,Pb,60\nRed,Metals,Pb,{reported}\nRed,Metals,Cd,{reported}")
  lab = read(tables.lab())
  expect lab.tests[0].history.get("red") == [60, 0]
}

test "a failed repeat isn't hidden by the <5 before it" {
  expect refusal(valid.plus(history: "Red,Metals,Pb,<5 / 140"))
    == "history.csv, line 2: result_ppm must have just one number or word after its <"
}

test "a measured result is never lost, whatever else is in its cell" (found: Limit) {
  clean = each("ND", "<5", "< 0.5", "<0,5", "<LOQ")
  between = each(" ", "/", " / ", "; ", ", ", "\n", " - ", " then ")
  cell = each("{clean}{between}{found}", "{found}{between}{clean}", "{clean} ({found})")
  expect refusal(valid.plus(history: "Red,Metals,Pb,\"{cell}\""))
    .starts_with("history.csv, line 2: result_ppm ")
}

test "a past result that can't be used is refused, and not skipped" {
  expect refusal(valid.plus(history: "Red,Metals,Pb,{each("FAIL", ">1000", "", "-1")}"))
    .starts_with("history.csv, line 2: result_ppm ")
  expect refusal(valid.plus(history: "Red,Lead,Pb,200"))
    == "history.csv, line 2: tests.csv has no test Lead"
  expect refusal(valid.plus(history: "Red,Metals,Lead,200"))
    == "history.csv, line 2: analytes.csv has no analyte Lead for Metals"
}

test "a damaged history is refused, so that no later row is lost" {
  expect refusal(valid.plus(history: "Red,Metals,Pb,\"<5\nBlue,Metals,Pb,500"))
    == "history.csv, line 2: a quote isn't closed"
  expect refusal(valid.plus(history: "Red,Metals,Pb,1\n\nRed,Lead,Pb,500"))
    == "history.csv, line 4: tests.csv has no test Lead"

  text =
    "material,test,analyte,result_ppm,{each("result_ppm", "Result_PPM")}\nRed,Metals,Pb,1,500\n"
  expect refusal(valid.with_file(:history, text))
    == "history.csv, line 1: two columns have the same name"
}

test "a past result with a blank name is refused" {
  blank = each("", " ", "\u{200b}")
  expect refusal(valid.plus(history: "{blank},Metals,Pb,500"))
    == "history.csv, line 2: material can't be blank"
  expect refusal(valid.plus(history: "Red,{blank},Pb,500"))
    == "history.csv, line 2: test can't be blank"
  expect refusal(valid.plus(history: "Red,Metals,{blank},500"))
    == "history.csv, line 2: analyte can't be blank"
}

// What a history with one result for lead comes to: the level that counts, or the refusal.
fn outcome_of(result: Str, separator: Str) -> Text {
  text = "material,test,analyte,result_ppm\nRed,Metals,Pb,".replace(",", separator) + "\"{result}\""
  lab = read(valid.with_file(:history, text).lab()) catch problem { return "{problem}" }

  "{lab.tests[0].history.get("red")?.first() else Level(0)}"
}

test "<N counts as N above the detection limit, and otherwise as nothing" (drawn: Level) {
  bound = each(drawn, 4.9999, 5, 5.0001)
  counted: Level = if bound > 5 { bound } else { 0 }
  expect outcome_of("<{bound}", ",") == "{counted}"
  expect outcome_of("< {bound}".replace(".", ","), ";") == "{counted}"
}

test "a number is read or refused alike, with or without a < before it" {
  separator = each(",", ";", "\t", "|")
  number = each(
    "1.200",
    "1,200",
    "45.5",
    "45,5",
    "1.200,5",
    "1,200.5",
    "1 200",
    "1_200",
    "60.",
    "060",
    "+60",
    "-60",
    "6e1",
    "6,5E1",
    "1e99",
    "60.00001",
    "60.00000",
    "0.00001",
    "1000000",
    "1000001",
    "６０",
  )
  (plain, bound) = (outcome_of(number, separator), outcome_of("<{number}", separator))
  if Ppm.read(plain) is some(level) {
    expect bound == "{if level > 5 { level } else { Ppm(0) }}"
  } else {
    expect bound.starts_with("history.csv, line 2: result_ppm ")
  }
}
