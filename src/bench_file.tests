import ./fixtures { job_of, lead_test, method }
import ./lab { Analyte, KindRule, Method }
import ./tables { Tables }

const header = "test,sample,material,weighed_mg,analyte,reading_ppm\n"

// The job has the paints m0 to m3, the ink m4, the PVC m5 and the steels m6 and m7. Lead is
// required of them all, in pools of up to 3, and Azo only of paint.
fn read_text(text: Str) -> List<List<Run>> {
  var job = job_of(1, List.filled(8, [(0, 50)]))
  for (at, kind) in [(4, "ink"), (5, "pvc"), (6, "steel"), (7, "steel")] {
    job.materials[at].kind = Spelling(kind)
  }

  coating = KindRule { group: "coatings", limits: [90] }
  var lead = lead_test(how: Method { ..method, max_pool: 3 })
  lead.kinds = Map.of_pairs([
    ("paint", coating),
    ("ink", coating),
    ("pvc", KindRule { group: "plastics", limits: [90] }),
    ("steel", KindRule { group: none, limits: [90] }),
  ])
  var azo = Test {
    ..lead_test(),
    name: Spelling("Azo"),
    analytes: [Analyte { name: Spelling("Amine"), detection: 5 }],
  }

  azo.kinds["paint"] = coating
  read(File { name: "bench.csv", text }, [lead, azo], job)
}

// Returns the refusal from its line number on.
fn refusal(rows: Str) -> Text {
  _ = read_text(header + rows) catch problem { return "{problem}".trim_prefix("bench.csv, line ") }

  "accepted"
}

expect read_text(header) == [[], []]

test "a sample is a name within its test, and its rows may be anywhere" {
  rows = """
    Lead,1b,,,PB,12
    Azo,1B,m0,100,,
    Lead,1,m1,,,
    lead, 1B ,M4,50.1,,
    Lead,1B,m0,49.9,,
    Azo,1b,,,Amine,
    """
  portions = [Portion { material: 4, mass: 50.1 }, Portion { material: 0, mass: 49.9 }]
  expect read_text(header + rows) == [
    [
      Run { name: "1b", portions, readings: Map.of_pairs([(0, :exactly(12))]) },
      Run { name: "1", portions: [Portion { material: 1, mass: none }], readings: Map() },
    ],
    [Run { name: "1B", portions: [Portion { material: 0, mass: 100 }], readings: Map() }],
  ]
}

fn reading_of(cell: Str) -> Reading? {
  text = "{header}Lead,1,m0,99.5,,\nLead,1,,,Pb,\"{cell}\""
  with_commas = read_text(text)
  expect read_text(text.replace(",", ";").replace(".", ",")) == with_commas
  with_commas[0][0].readings.get(0)
}

test reading_of {
  "0"        => :exactly(0)
  " 90.0001" => :exactly(90.0001)
  "nd"       => :below(0)
  "<LOQ"     => :below(0)
  "< 2.5"    => :below(2.5)
  ">90"      => :above(90)
  "> 2.5"    => :above(2.5)
  ""         => none
  "\u{a0}"   => none
}

test "<GHĐL and <ngưỡng are readings of nothing found" {
  expect reading_of(each("<GHĐL", "<ngưỡng", "<ngu\u{31b}o\u{31b}\u{303}ng")) == :below(0)
}

test "a reading that can't be used is refused, and no part of it is taken for the whole" {
  start = each("", "<", ">")
  rest = each("-1", "2,5", "0.00001", "1000001", "5 ppm", "5 / 140", "5|140", "5\n140", "<>5")
  expect refusal("Lead,1,m0,100,,\nLead,1,,,Pb,\"{start}{rest}\"").starts_with("3: reading_ppm ")
}

test "a word is only a reading if it's ND or comes after <" {
  cell = each("FAIL", ">LOQ", ">inf", ">", "<", "-")
  expect refusal("Lead,1,m0,100,,\nLead,1,,,Pb,{cell}").starts_with("3: reading_ppm ")
}

test "a mass that can't be used is refused" {
  expect refusal("Lead,1,m0,{each("0", "-5", "25.03", "1.000", "ND")},,")
    .starts_with("2: weighed_mg ")
}

test "a name that's blank, unknown or not meant for the test is refused" {
  expect refusal(",1,m0,100,,") == "2: test can't be blank"
  expect refusal("Lead,,m0,100,,") == "2: sample can't be blank"
  expect refusal("Metals,1,m0,100,,") == "2: tests.csv has no test Metals"
  expect refusal("Lead,1,m8,,,") == "2: the job has no material m8"
  expect refusal("Azo,1,,,Pb,") == "2: analytes.csv has no analyte Pb for Azo"
  expect refusal("Azo,1,m4,,,") == "2: Azo isn't required of m4"
}

test "a material or an analyte that's twice in a sample is refused, even with no value" {
  (first, second) = (each("", "50"), each("", "50"))
  expect refusal("Lead,a,m0,{first},,\nLead,A,M0,{second},,") == "3: m0 is listed twice in sample a"
  expect refusal("Lead,a,m0,100,,\nLead,a,,,Pb,{first}\nLead,A,,,pb,{second}")
    == "4: Pb is listed twice in sample a"
}

test "a row is for a material or for an analyte, with its value in its own column" {
  (mass, reading) = (each("", "50"), each("", "5"))
  either = "2: a row must have either a material or an analyte"
  expect refusal("Lead,1,m0,{mass},Pb,{reading}") == either
  expect refusal("Lead,1,,{mass},,{reading}") == either
  expect refusal("Lead,1,m0,{mass},,5") == "2: a material's row can't have reading_ppm"
  expect refusal("Lead,1,,50,Pb,{reading}") == "2: an analyte's row can't have weighed_mg"
}

fn refusal_of_pool(materials: [Int]) -> Text {
  mass = each("", "25")
  refusal(materials.map(at => "Lead,1,m{at},{mass},,\n").join(""))
}

test "a pool has at most max_pool members, of one group" {
  expect refusal_of_pool([0, 4, 1]) == "accepted"
  expect refusal_of_pool([0, 1, 2, 3]) == "5: sample 1 has more members than the max_pool of Lead"
  expect refusal_of_pool([0, 1, 5]) == "4: m5 can't be pooled with m0 for Lead"
}

test "a kind with no group is only accepted alone" {
  expect refusal_of_pool([6]) == "accepted"
  (first, second) = each((6, 7), (6, 0), (0, 6))
  expect refusal_of_pool([first, second]) == "3: m{second} can't be pooled with m{first} for Lead"
}

test "a reading needs its sample's members and all their masses" {
  expect refusal("Lead,1,,,Pb,\nLead,2,m0,,,\nLead,2,,,Pb,") == "accepted"
  expect refusal("Azo,1,m0,100,,\nLead,1,,,Pb,ND") == "3: sample 1 has a reading but no members"
  expect refusal("Lead,1,m0,50,,\nLead,1,,,Pb,ND\nLead,1,m1,,,")
    == "3: sample 1 has a reading but a blank weighed_mg"
  expect refusal("Lead,1,m0,,,\nAzo,2,,,Amine,5\nLead,1,,,Pb,5")
    == "3: sample 2 has a reading but no members"
}

// ## Pools that are too heavy

const too_heavy = "the masses in sample 1 of Lead add up to more than 1.5 times its sample_mg"

// In tenths of a milligram, with 0 for a blank. A full sample is 1000.
const edge_masses: [Int] = [0, 1, 500, 750, 1000, 1499, 1500, 1501, 10_000_000_000]

test "a sample is refused at the first line where it's a pool of over 150 mg, and only then" {
  masses = List.filled_by(each(1..=3), _ => each(edge_masses))
  var rows = "", total = 0, expected = "accepted"
  for at, tenths in masses {
    cell: Text = if tenths == 0 { "" } else { "{tenths / 10}.{tenths % 10}" }

    // Neither another sample nor another test adds to this one.
    rows.add("Lead,2,m{at},50,,\nAzo,1,m{at},50,,\nLead,1,m{at},{cell},,\n")
    total += tenths
    if at > 0 and total > 1500 and expected == "accepted" {
      expected = "{rows.lines().size + 1}: {too_heavy}"
    }
  }

  if not masses.has(0) and each(true, false) { rows.add("Lead,1,,,Pb,ND") }
  expect refusal(rows) == expected
}

// The verdicts or the refusal, for a job with the paints A to E.
fn verdicts_for(results: Str) -> Text {
  job = "ABCDE".chars.map(name => "Bút,{name},paint,500").join("\n")
  Tables { job, results }.outcome(:verdicts)
}

test "a mass of 50.0 that's typed as 500 doesn't clear a member of a pool" {
  results = """
    Lead,1,A,500,,
    Lead,1,B,50,,
    Lead,1,,,Pb,60
    Lead,1b,B,100,,
    Lead,1b,,,Pb,ND
    """
  expect verdicts_for(results) == "refused: bench.csv, line 3: {too_heavy}"
}

test "a pool is refused at the line that makes it too heavy, before it's fully weighed or read" {
  results = """
    Lead,1,A,75,,
    Lead,1,B,,,
    Lead,1,C,75,,
    Lead,1,D,0.1,,
    Lead,1,E,20,,
    """
  expect verdicts_for(results) == "refused: bench.csv, line 5: {too_heavy}"
}

test "a pool of just 150 mg is judged, and so is 500 mg alone" {
  results = """
    Lead,1,A,100,,
    Lead,1,B,50,,
    Lead,1,,,Pb,30
    Lead,2,C,500,,
    Lead,2,,,Pb,ND
    Lead,3,D,50,,
    Lead,3,E,50,,
    Lead,3,,,Pb,ND
    """
  expect verdicts_for(results) == """
    == Verdicts ==

    1 product: 0 fail, 1 retest, 0 waiting, 0 pass.

    Bút: retest
      Material  Test  Verdict  Samples  Analytes
      A         Lead  pass     1
      B         Lead  retest   1        Pb
      C         Lead  pass     2
      D         Lead  pass     3
      E         Lead  pass     3


    == Retests ==

      Test  Material  Analytes  Weigh mg  Source
      Lead  B         Pb           100.0  reserve

    """
}
