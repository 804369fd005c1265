// Dropping a name's accents, and refusing the names that may be one but for them.

import server/scenarios { run_command }
import ./main { refused, with_tables }
import ./tables { Tables, example, one_product }

// ## Dropping accents

test "every Vietnamese letter loses all its accents, however it's typed" {
  (bare, accented) = each(
    ("a", "àáảãạăằắẳẵặâầấẩẫậ"),
    ("d", "đ\u{f0}"),
    ("e", "èéẻẽẹêềếểễệ"),
    ("i", "ìíỉĩị"),
    ("o", "òóỏõọôồốổỗộơờớởỡợ"),
    ("u", "ùúủũụưừứửữự"),
    ("y", "ỳýỷỹỵ"),
  )
  for letter in accented.chars {
    for cased in ["x{letter} 2", unicode.upper("x{letter} 2")] {
      expect plain(key(cased)) == "x{bare} 2" and plain(key(unicode.nfd(cased))) == "x{bare} 2"
    }
  }
}

test "a name with no accents stays as it is" {
  name = key(each("RAL 3020-b", "漆", "ガラス", "한지", "สีแดง"))
  expect plain(name) == name
}

expect plain(key("Grün \u{301} hoà")) == "grun hoa"

// ## Looking a name up

fn found_among_four(name: Str) -> Match {
  var index = Index()
  for listed in ["Tím", "Tìm", "Ban", "Tim"] { _ = index.add(Spelling(listed)) }
  index.find(Spelling(name))
}

test found_among_four {
  "TÌM" => :same(1)
  "tim" => :same(3)
  "Bán" => :twin(2)
  "Tĩm" => :twin(3)
  "Xe"  => :unknown
}

// ## Names to draw from

// Each row has a name, another way to type it, and the name with no accents.
table DrawnName | spelled: Str | retyped: Str | bare: Str {
  red           | "Sơn đỏ"     | "SƠN  ĐỎ"    | "Son do"
  half_red      | "Sơn do"     | "sơn do"     | "Son do"
  other_red     | "Son đo"     | "SON ĐO"     | "Son do"
  bare_red      | "Son do"     | "SON DO"     | "Son do"
  glass         | "Thủy"       | "Thuỷ"       | "Thuy"
  bare_glass    | "Thuy"       | "thuy"       | "Thuy"
  white         | "Sơn trắng"  | "SƠN TRẮNG"  | "Son trang"
}

type DrawnNames = List<DrawnName> where it.size <= 4

// ## The materials in history.csv

fn in_doubt(line: Int, past: Str, listed: Str) -> Text {
  "refused: history.csv, line {line}: "
    + "{past} isn't in the job, but differs from its {listed} only by accents"
}

test "a failure under Son do isn't lost for Sơn đỏ" {
  tables = Tables { history: "Sơn đỏ,Lead,Pb,ND\nSon do,Lead,Pb,500" }
  expect tables.outcome(:plan) == in_doubt(3, "Son do", "Sơn đỏ")
}

test "a failure under Sơn đỏ isn't lost for SON DO" {
  tables = Tables {
    history: "Sơn đỏ,Lead,Pb,500",
    job: one_product(["SON DO,paint", "SON TRANG,paint"]),
  }

  expect tables.outcome(:plan) == in_doubt(2, "Sơn đỏ", "SON DO")
}

test "the refusal gives the first row in doubt, even if it's clean, and the first name that fits" {
  tables = Tables {
    history: "Tìm,Lead,Pb,12\nTim,Lead,Pb,ND\nTIM,Lead,Pb,500",
    job: "Xe đua,Tím,paint,120\nXe đua,Tìm,paint,120",
  }

  expect tables.outcome(:form) == in_doubt(3, "Tim", "Tím")
}

test "names that both have accents, or are both in the job, are different materials" {
  tables = Tables {
    history: "Sơn vang,Lead,Pb,500\nTim,Lead,Pb,500\nSon lam,Lead,Pb,500",
    job: one_product(["Sơn vàng,paint", "Tím,paint", "Tim,paint"]),
  }

  expect tables.samples()
    == ["Lead: Sơn vàng (no past results) + Tím (no past results)", "Lead: Tim (likely failure)"]
}

test "a plan is refused for just the names in doubt, and for the first" (
  first: DrawnName,
  others: DrawnNames,
  past: DrawnNames,
) {
  listed = Set.of([first] + others).keys()
  result = each("ND", "500")
  tables = Tables {
    history: past.map(name => "{name.retyped},Lead,Pb,{result}").join("\n"),
    job: one_product(listed.map(name => "{name.spelled},paint")),
  }

  for at, row in past {
    if listed.has(row) { continue }
    twin =
      listed.first_where(name => name.bare == row.spelled or name.spelled == row.bare) else continue
    expect tables.outcome(:plan) == in_doubt(at + 2, row.retyped, twin.spelled)
    return
  }

  samples = tables.samples()
  expect not samples.is_empty() and samples.all(sample => sample.starts_with("Lead: "))
}

// ## Products

fn twins(line: Int, later: Str, earlier: Str) -> Text {
  "job.csv, line {line}: the product {later} differs from an earlier row's {earlier} only by accents"
}

test "Xe đua doesn't pass while its failing material is under Xe dua" {
  tables = Tables {
    job: "Xe đua,A,paint,500\nXe dua,B,paint,500",
    results: "Lead,1,A,100,,\nLead,1,,,Pb,ND\nLead,2,B,100,,\nLead,2,,,Pb,140",
  }

  expect tables.outcome(:verdicts) == "refused: {twins(3, "Xe dua", "Xe đua")}"
}

test "Ban is refused beside Bàn and Bán, and the first of those is named" {
  job = """
    Bàn,Sơn đỏ,paint,120
    Bán,Sơn đỏ,paint,120
    bàn,Sơn cam,paint,120
    Ban,Sơn cam,paint,120
    """
  expect Tables { job }.outcome(:verdicts) == "refused: {twins(5, "Ban", "Bàn")}"
}

test "the first product that's there with and without accents stops every output" with scenarios {
  option = each("", " --form", " --results bench.csv")
  job = """
    XE DUA,Sơn đỏ,paint,200
    Vịt tắm,Sơn đỏ,paint,200
    Xe đua,Sơn vàng,paint,200
    Vit tam,Sơn cam,paint,200
    """
  with_tables(Tables { ..example, job }, () => {
    expect run_command("lab job.csv{option}") == refused(twins(4, "Xe đua", "XE DUA"))
  })
}

test "a job is refused for just such pairs of products, and for the first" (
  first: DrawnName,
  others: DrawnNames,
) {
  products = [first] + others
  typed = products.map(product => Text(each(product.spelled, product.retyped)))
  job = List.filled_by(typed.size, at => "{typed[at]},m{at},paint,500").join("\n")
  printed = Tables { job }.outcome(:verdicts)

  for at, later in products {
    earlier = products[..at].find_where(
      other => other != later and (other.bare == later.spelled or other.spelled == later.bare)
    ) else continue
    expect printed == "refused: {twins(at + 2, typed[at], typed[earlier])}"
    return
  }

  expect printed.contains(" {Set.of(products).size} waiting, ")
}

test "Bàn and Bán are two products, and Tím and Tim two materials" {
  tables = Tables {
    history: "Tím,Lead,Pb,ND\nTim,Lead,Pb,ND",
    job: "Bàn,Tím,paint,200\nBán,Tim,paint,100",
  }

  expect tables.printed(:plan) == """
    == Pooling plan ==

    2 materials in 2 products, with 3 toys to take apart.
    Numbers have a decimal point. A reading in ppm is mg per kg of the whole sample.

      Test       Materials  Samples  Saved
      Lead               2        1      1
      All tests          2        1      1


    == Toys to take apart ==

    Bàn: 1 toy
      Material  Per toy mg  Collect mg
      Tím            200.0       150.0

    Bán: 2 toys
      Material  Per toy mg  Collect mg
      Tim            100.0       150.0


    == Weighing sheet: Lead ==

    Lead #1: pool of 2, 100.0 mg
      Material  Kind   Weigh mg  Reserve mg  Weighed mg
      Tím       paint      50.0       100.0  __________
      Tim       paint      50.0       100.0  __________
      Analyte  Retest each above ppm  Reading ppm
      Pb                          36  __________

    """
}
