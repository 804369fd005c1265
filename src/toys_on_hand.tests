// The job's column toys_on_hand, and what it does to each output. The search within those numbers
// is tested in toy_search.tests.

import server/scenarios { run_command }
import ./job { Job, OnHand }
import ./job_file
import ./lab_files
import ./main { refused, with_tables }
import ./tables { Asked, Tables, example, example_plan }

fn with_job(rows: Str) -> Tables { Tables { job: rows, has_on_hand: true } }

// ## Reading the numbers

fn job_in(tables: Tables) -> Job {
  job_file.read(tables.file(:job), lab_files.read(tables.lab()).tests)
}

fn on_hand_in(tables: Tables) -> List<OnHand?> {
  job_in(tables).products.map(product => product.on_hand)
}

test "a number on hand may be on any or all of its product's rows" {
  (first, last) = each(("5", ""), ("", "5"), ("5", "5"), (" 5\u{a0}", "05"))
  rows = "Car,Red,paint,1,{first}\nDuck,Red,paint,1,\nBall,Red,paint,1,0\nCAR,Tyre,paint,1,{last}"
  expect on_hand_in(with_job(rows)) == [5, none, 0]
}

test "a column of blanks is like no column" {
  blank = each("", " ", "\u{a0}", "\u{200b}")
  expect job_in(with_job("Car,Red,paint,1,{blank}")) == job_in(Tables { job: "Car,Red,paint,1" })
}

test "the column is found wherever it is, and whatever its case" {
  text = "\u{feff}Toys_On_Hand ;product;material;kind;mg_per_toy\r\n1000000;Xe;Đỏ;paint;2,5\r\n"
  expect on_hand_in(Tables {}.with_file(:job, text)) == [1_000_000]
}

test "anything but a whole number from 0 to 1000000 is refused" {
  cell = each(
    "2.5",
    "2,5",
    "5.0",
    "1.000",
    "1,000",
    "1 000",
    "1_000",
    "1e3",
    "5²",
    "5|",
    "5\n6",
    "-1",
    "+5",
    "-",
    "ND",
    "5 toys",
    "1000001",
    "99999999999999999999",
  )
  rows = "Xe đua,Sơn đỏ,paint,100,\nXe đua,Sơn xanh,paint,100,\"{cell}\""
  expect with_job(rows).outcome(:plan)
    == "refused: job.csv, line 3: toys_on_hand must be a whole number from 0 to 1000000, in digits only"
}

test "a number that differs from an earlier one for its product is refused" {
  rows = "Xe đua,Sơn đỏ,paint,100,8\nVịt tắm,Sơn đỏ,paint,40,9\nxe đua,Sơn xanh,paint,100,9"
  expect with_job(rows).outcome(:plan)
    == "refused: job.csv, line 4: xe đua has 9 on hand here, but 8 in an earlier row"
  expect with_job("Car,Red,paint,1,0\nCar,Tyre,paint,1,\nCar,Blue,paint,1,1").outcome(:plan)
    == "refused: job.csv, line 4: Car has 1 on hand here, but 0 in an earlier row"
}

test "a wrong number on hand gives its line, and no output" with scenarios {
  option = each("", " --form", " --results bench.csv")
  (cell, message) = each(
    ("9", "Xe has 9 on hand here, but 8 in an earlier row"),
    ("2.5", "toys_on_hand must be a whole number from 0 to 1000000, in digits only"),
  )
  job = "Xe,Đỏ,ink,99,8\nXe,Xanh,ink,99,{cell}"
  with_tables(Tables { ..example, job, has_on_hand: true }, () => {
    expect run_command("lab job.csv{option}") == refused("job.csv, line 3: {message}")
  })
}

// ## Too few toys

test "too few toys give no plan, no form and no verdicts" with scenarios {
  option = each("", " --form", " --results bench.csv")
  job = "Xe,Đỏ,ink,30,2\nVịt,Đỏ,ink,9.9,4"
  with_tables(Tables { ..example, job, has_on_hand: true }, () => {
    expect run_command("lab job.csv{option}") == refused(
      "job.csv: too few toys on hand for Đỏ, which needs 100.0 mg where they hold 99.6 mg"
    )
  })
}

test "a pool's reserves aren't given up to make the toys go round" {
  tables = with_job("Xe,Đỏ,paint,150,1\nXe,Xanh,paint,149.9,").with_file(:results, "no header")
  expect tables.outcome(each(Asked.all))
    == "refused: job.csv: too few toys on hand for Xanh, which needs 150.0 mg where they hold 149.9 mg"
}

test "too few toys are refused before a wrong row of the results" {
  job = "Xe đua,Sơn đỏ,paint,75,2\nXe đua,Sơn vàng,paint,45,\nVịt tắm,Sơn vàng,paint,19.9,3"
  expect Tables { ..with_job(job), results: "Lead,1,Sơn lam,100,," }.outcome(:verdicts)
    == "refused: job.csv: too few toys on hand for Sơn vàng, "
      + "which needs 150.0 mg where they hold 149.7 mg"
}

// ## The plan

test "with 5 of Xe đua on hand, the rest of the example's white paint comes from Vịt tắm" {
  var rows = example.job.lines().map(row => "{row},")
  blanks = Tables { ..example, job: rows.join("\n"), has_on_hand: true }
  expect blanks.printed(:plan) == example_plan

  rows[0].add("5")
  sheets = Tables { ..blanks, job: rows.join("\n") }.printed(:plan)
  toys = """
    Xe đua: 5 toys (5 on hand)
      Material   Per toy mg  Collect mg
      Sơn đỏ          120.0       191.6
      Sơn vàng         45.0       166.6
      Sơn trắng        30.0       150.0  part of 191.6 mg
      Mực đen          25.0       125.0
      ABS xanh      42000.0       133.3
      PVC đen        6000.0       208.3
      Trục thép      3500.0       100.0

    Vịt tắm: 5 toys
      Material   Per toy mg  Collect mg
      Sơn trắng         8.5        41.6  part of 191.6 mg
      PVC vàng      28000.0       208.3
      Sơn cam          60.0       175.0

    Xe mini: no toys, since its materials come from other products
    """
  expect sheets
    == example_plan.replace(toys_in(example_plan), toys).replace("with 9 toys", "with 10 toys")
}

fn toys_in(sheets: Str) -> Text {
  after = sheets.cut_text("== Toys to take apart ==\n\n").1 else panic("no toys in {sheets}")
  after.cut_text("\n\n\n").0
}

const job_with_no_cars = """
  Xe đua,Sơn đỏ,paint,100,
  Xe đua,Sơn xanh,paint,100,0
  Vịt tắm,Sơn đỏ,paint,40,
  Vịt tắm,Sơn xanh,paint,30,
  """

test "a product with none on hand keeps the line for no toys" {
  expect with_job(job_with_no_cars).printed(:plan) == """
    == Pooling plan ==

    2 materials in 2 products, with 5 toys to take apart.
    Numbers have a decimal point. A reading in ppm is mg per kg of the whole sample.

      Test       Materials  Samples  Saved
      Lead               2        1      1
      All tests          2        1      1


    == Toys to take apart ==

    Xe đua: no toys, since its materials come from other products

    Vịt tắm: 5 toys
      Material  Per toy mg  Collect mg
      Sơn đỏ          40.0       150.0
      Sơn xanh        30.0       150.0


    == Weighing sheet: Lead ==

    Lead #1: pool of 2, 100.0 mg
      Material  Kind   Weigh mg  Reserve mg  Weighed mg
      Sơn đỏ    paint      50.0       100.0  __________  no past results
      Sơn xanh  paint      50.0       100.0  __________  no past results
      Analyte  Retest each above ppm  Reading ppm
      Pb                          36  __________

    """
}

test "a material may take every toy on hand" {
  job = "Xe đua,Sơn đỏ,paint,40,1\nVịt tắm,Sơn đỏ,paint,25,2\nXe mini,Sơn đỏ,paint,5,2"
  expect toys_in(with_job(job).printed(:plan)) == """
    Xe đua: 1 toy (1 on hand)
      Material  Per toy mg  Collect mg
      Sơn đỏ          40.0        40.0  part of 100.0 mg

    Vịt tắm: 2 toys (2 on hand)
      Material  Per toy mg  Collect mg
      Sơn đỏ          25.0        50.0  part of 100.0 mg

    Xe mini: 2 toys (2 on hand)
      Material  Per toy mg  Collect mg
      Sơn đỏ           5.0        10.0  part of 100.0 mg
    """
}

test "a number that isn't reached is shown too" {
  job =
    "Xe mini,Sơn đỏ,paint,150.5,12\nXe mini,Sơn xanh,paint,200,12\nVịt tắm,Sơn đỏ,paint,20,1000000"
  expect toys_in(Tables { ..with_job(job), has_semicolons: true }.printed(:plan)) == """
    Xe mini: 1 toy (12 on hand)
      Material  Per toy mg  Collect mg
      Sơn đỏ         150.5       150.0
      Sơn xanh       200.0       150.0

    Vịt tắm: no toys, since its materials come from other products
    """
}

// ## The form and the verdicts

test "the numbers don't change the form" {
  expect with_job(job_with_no_cars).printed(:form) == """
    \u{feff}test,sample,material,weighed_mg,analyte,reading_ppm
    Lead,1,Sơn đỏ,,,
    Lead,1,Sơn xanh,,,
    Lead,1,,,Pb,

    """
}

test "a product with none on hand still gets the verdict of its materials" {
  results = """
    Lead,1,Sơn đỏ,50,,
    Lead,1,Sơn xanh,50,,
    Lead,1,,,Pb,70
    Lead,1a,Sơn đỏ,100,,
    Lead,1a,,,Pb,138
    Lead,1b,Sơn xanh,100,,
    Lead,1b,,,Pb,ND
    """
  expect Tables { ..with_job(job_with_no_cars), results }.printed(:verdicts) == """
    == Verdicts ==

    2 products: 2 fail, 0 retest, 0 waiting, 0 pass.

    Xe đua: fail
      Material  Test  Verdict  Samples  Analytes
      Sơn đỏ    Lead  fail     1, 1a    Pb
      Sơn xanh  Lead  pass     1, 1b

    Vịt tắm: fail
      Material  Test  Verdict  Samples  Analytes
      Sơn đỏ    Lead  fail     1, 1a    Pb
      Sơn xanh  Lead  pass     1, 1b


    == Retests ==

    None.

    """
}
