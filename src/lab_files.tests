import ./tables { Tables }

// Its limits aren't in the order of its analytes, and its names aren't all typed alike.
const valid = Tables {
  tests: "Metals,100,10,5,20,50",
  analytes: "Metals,Pb,5\nMetals,Cd,2.5",
  kinds: "Metals,paint,Coatings",
  limits: "metals,cd,Paint,75\nMetals,Pb,paint,90",
}

fn refusal(tables: Tables) -> Text {
  _ = read(tables.lab()) catch problem { return "{problem}" }
  "accepted"
}

test "the tables make one test, with its limits in the order of its analytes" {
  expect read(valid.lab()).tests == [
    Test {
      name: Spelling("Metals"),
      method: Method {
        sample: 100,
        min_portion: 10,
        max_pool: 5,
        margin_percent: 20,
        alone_percent: 50,
      },
      analytes: [
        Analyte { name: Spelling("Pb"), detection: 5 },
        Analyte { name: Spelling("Cd"), detection: 2.5 },
      ],
      kinds: Map.of_pairs([("paint", KindRule { group: "coatings", limits: [90, 75] })]),
      history: Map(),
    },
  ]
}

test "a kind with a blank group is never pooled" {
  tables = valid.plus(kinds: "Metals,metal, ", limits: "Metals,Pb,metal,100\nMetals,Cd,metal,2.5")
  lab = read(tables.lab())
  expect lab.tests[0].kinds.get("metal") == KindRule { group: none, limits: [100, 2.5] }
}

test "a group that only looks blank is blank" {
  limits = "Metals,Pb,metal,100\nMetals,Cd,metal,100"
  lab = read(valid.plus(kinds: "Metals,metal,{each("\u{a0}", "\u{200b}")}", limits: limits).lab())
  expect lab.tests[0].kinds.get("metal") == KindRule { group: none, limits: [100, 100] }
}

test "a row that is given twice is refused" {
  expect refusal(valid.plus(tests: "metals,50,10,5,20,50"))
    == "tests.csv, line 3: metals is listed twice"
  expect refusal(valid.plus(analytes: "Metals,PB,1"))
    == "analytes.csv, line 4: PB is listed twice for Metals"
  expect refusal(valid.plus(kinds: "Metals,paint,"))
    == "kinds.csv, line 3: paint is listed twice for Metals"
  expect refusal(valid.plus(limits: "Metals,Pb,paint,600"))
    == "limits.csv, line 4: paint has two Pb limits for Metals"
}

test "a name that its own table lacks is refused" {
  expect refusal(valid.plus(analytes: "Metal,Hg,1"))
    == "analytes.csv, line 4: tests.csv has no test Metal"
  expect refusal(valid.plus(kinds: "Metal,pvc,"))
    == "kinds.csv, line 3: tests.csv has no test Metal"
  expect refusal(valid.plus(limits: "Metals,Hg,paint,60"))
    == "limits.csv, line 4: analytes.csv has no analyte Hg for Metals"
  expect refusal(valid.plus(limits: "Metals,Pb,pvc,100"))
    == "limits.csv, line 4: kinds.csv doesn't require Metals of the kind pvc"
}

test "a table that leaves something out is refused" {
  azo = "Azo,100,10,5,20,50"
  expect refusal(Tables { ..valid, tests: "" }) == "tests.csv: there are no tests"
  expect refusal(valid.plus(tests: azo)) == "analytes.csv: Azo has no analytes"
  expect refusal(valid.plus(tests: azo, analytes: "Azo,Benzidine,5"))
    == "kinds.csv: Azo isn't required of any kind"
  expect refusal(valid.plus(kinds: "Metals,pvc,", limits: "Metals,Pb,pvc,100"))
    == "limits.csv: pvc has no Cd limit for Metals"
}

test "a limit that even an unpooled sample couldn't show is refused" {
  expect refusal(valid.plus(kinds: "Metals,pvc,", limits: "Metals,Pb,pvc,4.9999"))
    == "limits.csv, line 4: the limit is below the least Pb that Metals can detect"
}

test "a number outside its range is refused" {
  expect refusal(valid.plus(tests: "Azo,100,10,0,20,50"))
    == "tests.csv, line 3: max_pool must be at least 1"
  expect refusal(valid.plus(tests: "Azo,100,10,5,100,50"))
    == "tests.csv, line 3: margin_percent must be 0 to 99"
  expect refusal(valid.plus(tests: "Azo,100,10,5,20,101"))
    == "tests.csv, line 3: alone_percent must be 1 to 100"
  expect refusal(valid.plus(tests: "Azo,100,10,5,20,0"))
    == "tests.csv, line 3: alone_percent must be 1 to 100"
  expect refusal(valid.plus(analytes: "Metals,Hg,0"))
    == "analytes.csv, line 4: detection_ppm must be more than 0"
}
