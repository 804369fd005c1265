// However a spreadsheet saves a table, no row or number is lost or misread.

import server/scenarios { run_command }
import ./main { refused, with_tables }
import ./tables { Table, Tables, example, example_plan }

// The cells of one of the example's tables, with the decimal mark that goes with the separator.
fn example_cells(table: Table, separator: Str) -> List<List<Text>> {
  mark = if separator == ";" { "," } else { "." }
  example.file(table).text.lines().map(line => line.split(',').map(cell => cell.replace(".", mark)))
}

// The example's plan, or its refusal, with these cells as one of its tables.
fn outcome_with_cells(table: Table, rows: [List<Text>], separator: Str) -> Text {
  example.with_file(table, rows.map(row => row.join(separator)).join("\n")).outcome(:plan)
}

fn each_table() -> Table {
  each(Table.job, :tests, :analytes, :kinds, :limits, :history)
}

// ## Thousands marks

const may_be_thousands =
  "may have a thousands mark, so write it with none, and with at most 1 decimal place"

test "a sample of 1.000 mg, which is a gram in Vietnam, isn't weighed as one milligram"
    with scenarios {
  tables = Tables { ..example, tests: example.tests.replace("Metals,100", "Metals,1.000") }
  with_tables(tables, () => {
    expect run_command("lab job.csv")
      == refused("lab/tests.csv, line 2: sample_mg {may_be_thousands}")
  })
}

// Puts a mass in the first row of one of the example's tables.
fn with_mass(table: Table, column: Str, mass: Str, separator: Str) -> Text {
  var rows = example_cells(table, separator)
  at = rows[0].find(column) else panic("{table.file_name} has {column}")
  rows[1][at] = "\"{mass}\""
  outcome_with_cells(table, rows, separator)
}

type Hundreds = Int where 10 <= it <= 20_000

test "a mass is read at its true size or refused, however it's written" (hundreds: Hundreds) {
  (table, column) =
    each((Table.tests, "sample_mg"), (Table.tests, "min_portion_mg"), (Table.job, "mg_per_toy"))
  separator = each(",", ";", "\t")
  mg = hundreds * 100
  plain = with_mass(table, column, "{mg}", separator)
  expect plain.starts_with("== Pooling plan ==")

  for zeros in ["0", "00"] {
    mark = if separator == ";" { "," } else { "." }
    expect with_mass(table, column, "{mg}{mark}{zeros}", separator) == plain
  }

  for mark in [".", ",", " "] {
    marked = with_mass(table, column, " {mg.with_commas().replace(",", mark)} ", separator)
    expect marked == plain or marked.starts_with("refused: {table.file_name}, line 2: {column} ")
  }
}

// ## Quotes

test "ditto marks in a column of notes don't drop a material from the plan" {
  job = """
    product,material,kind,mg_per_toy,note
    Xe,Đỏ,paint,120,new supplier
    Xe,Vàng,paint,45,"
    Xe,Cam,paint,60,"
    """
  expect example.with_file(:job, job).outcome(:plan)
    == "refused: job.csv, line 3: a cell in quotes seems to run on into a later row"
}

test "ditto marks in a column of notes don't drop a failure from the history" {
  history = """
    material,test,analyte,result_ppm,note
    Sơn đỏ,Lead,Pb,ND,lot 7
    Sơn đỏ,Lead,Pb,12,"
    Sơn cam,Lead,Pb,140,"
    """
  expect Tables {}.with_file(:history, history).outcome(:plan)
    == "refused: history.csv, line 3: a cell in quotes seems to run on into a later row"
}

test "no row of any table is lost between two stray quotes" {
  (table, separator) = (each_table(), each(",", ";"))
  rows = example_cells(table, separator).map(row => row + ["note"])
  first = each(0..2)
  for last in first + 1..min(rows.size, 5) {
    for opens in 0..rows[0].size {
      for closes in 0..rows[0].size {
        var stray = copy rows
        stray[first][opens] = "\"{rows[first][opens]}"
        stray[last][closes] = "{rows[last][closes]}\""
        expect outcome_with_cells(table, stray, separator).starts_with("refused: {table.file_name}")
      }
    }
  }
}

test "a note in quotes changes nothing, even with several lines" {
  (table, separator) = (each_table(), each(",", ";"))
  note = each("\"\"", "lot 7\r\ndried, ground; sieved\n")
  var rows = example_cells(table, separator)
  at = each(0, 2, rows[0].size)
  for edit row in rows { row.insert(at, "\"{note}\"") }
  expect outcome_with_cells(table, rows, separator) == example_plan
}

// ## Separators

test "commas in the heading of a note don't hide the semicolons between the columns" {
  history = """
    material;test;analyte;result_ppm;ghi chú (ngày, lô, người, máy, mẻ, ca)
    Sơn cam;Metals;Pb;900,5;
    """
  expect example.with_file(:history, history).printed(:plan).contains("likely failure")
}

test "another column changes nothing, whichever separators are in its cells" {
  (table, separator) = (each_table(), each(",", ";", "\t", "|"))
  note = "a{each(",", ";", "\t", "|")}".repeat(each(1, 12))
  cell: Text = if note.contains(separator) or each(true, false) { "\"{note}\"" } else { note }
  var rows = example_cells(table, separator)
  at = each(0, 2, rows[0].size)
  for edit row in rows { row.insert(at, cell) }
  expect outcome_with_cells(table, rows, separator) == example_plan
}
