// Whatever is in a name, it's written on one line, and the form that has it reads back.

import csv
import ./tables { Table, Tables }

test "a name can't add a line or an escape code to the verdicts" {
  name = "\"A\n\u{1b}[2J\""
  rows = "Lead,{name},{name},100,,\nLead,{name},,,Pb,<500"
  odd = Tables { job: "{name},{name},paint,5", results: rows }.printed(:verdicts)
  plain = Tables { job: "A,A,paint,5", results: rows.replace(name, "A") }.printed(:verdicts)
  expect odd.contains("collect more") and odd.lines().size == plain.lines().size
  expect not odd.has('\u{1b}')
}

test "a material with a line break and many commas is on one line, and its form reads back" {
  row = "Gấu,\"Sơn đỏ, cam, vàng, nâu \n(đầu, thân, chân)\",paint,500,,"
  tables = Tables {}.with_file(:job, "{Table.job.header},toys_on_hand,note\n{row}\n")
  blank_form = tables.printed(:form)
  expect tables.with_file(:results, blank_form).printed(:verdicts) == """
    == Verdicts ==

    1 product: 0 fail, 0 retest, 1 waiting, 0 pass.

    Gấu: waiting
      Material                                  Test  Verdict  Samples  Analytes
      Sơn đỏ, cam, vàng, nâu (đầu, thân, chân)  Lead  waiting  1


    == Retests ==

    None.

    """
  expect blank_form == """
    \u{feff}test,sample,material,weighed_mg,analyte,reading_ppm
    Lead,1,"Sơn đỏ, cam, vàng, nâu (đầu, thân, chân)",,,
    Lead,1,,,Pb,

    """
  expect tables.printed(:plan).count("  Sơn đỏ, cam, vàng, nâu (đầu, thân, chân)  ") == 2
}

test "a form between tabs has its names on one line, and quotes only where they're needed" {
  tables = Tables {
    tests: "\"Total \r\n\r\n lead\",100,10,5,20,50",
    analytes: "Total lead,\"Pb\ntotal\",10",
    kinds: "Total lead,paint,coatings",
    limits: "Total lead,Pb total,paint,90",
  }

  job = """
    product\tmaterial\tkind\tmg_per_toy
    Xe đua\tSơn đỏ, bóng\tpaint\t120
    Xe đua\t"Sơn ""A""\"\tpaint\t30.5
    """
  expect tables.with_file(:job, job).printed(:form) == """
    \u{feff}test\tsample\tmaterial\tweighed_mg\tanalyte\treading_ppm
    Total lead\t1\tSơn đỏ, bóng\t\t\t
    Total lead\t1\t"Sơn ""A""\"\t\t\t
    Total lead\t1\t\t\tPb total\t

    """
}

// Tables in which a test, an analyte, a kind, a product, a material and a sample all have this
// name. The sample calls for a retest.
fn all_named(name: Str, separator: csv.Separator) -> Tables {
  var tables = Tables {
    tests: "@,100,10,5,20,50",
    analytes: "@,@,10",
    kinds: "@,@,coatings",
    limits: "@,@,@,90",
    job: "@,@,@,500\n@,@2,@,500\n@2,@,@,1",
    results: "@,@,@,100,,\n@,@,,,@,<500",
  }

  for table in Table.all {
    tables = tables.with_file(table, with_name(tables.file(table).text, name, separator))
  }

  tables
}

// Takes a table with @ for the name. It gets enough blank columns that no cell seems to run on.
fn with_name(text: Str, name: Str, separator: csv.Separator) -> Text {
  var table = csv.Writer.for_programs(separator)
  for line in text.lines() {
    cells = line.split(',').map(cell => cell.replace("@", name))
    table.write_row(cells + List.filled(name.size, Text("")))
  }

  table.take_text()
}

// What may come between two parts of a name.
table Gap             | typed: Str           | written: Str {
  nothing             | ""                   | ""
  spaces              | " \u{a0} "           | " \u{a0} "
  tab                 | "\t"                 | "\t"
  line_feed           | "\n"                 | " "
  windows             | "\r\n"               | " "
  carriage_return     | "\r"                 | " "
  spaced_lines        | "\u{a0} \n\t\r\n\n " | " "
  vertical_tab        | "\u{b}"              | " "
  form_feed           | "\u{c}"              | " "
  next_line           | "\u{85}"             | " "
  line_separator      | "\u{2028}"           | " "
  paragraph_separator | "\u{2029}"           | " "
}

const name_parts: [Str] = [
  "đỏ",
  "\"",
  ",,,,,",
  ";;;;;",
  "|||||",
  "a\t\t\t\t\tb",
  "\u{200b}",
  "\u{301}",
]

type NamePart = Int where 0 <= it < name_parts.size
type NameParts = List<(Gap, NamePart)> where it.size <= 6

fn each_separator() -> csv.Separator { each(',', ';', '\t', '|') }

test "any form is accepted back untouched" (start: Text, parts: NameParts, end: Text) {
  middle = parts.map(((gap, part)) => gap.typed + name_parts[part]).join("")
  tables = all_named("{start}{middle}x{end}", each_separator())
  verdicts = tables.with_file(:results, tables.printed(:form)).printed(:verdicts)
  expect verdicts.contains("0 fail, 0 retest, 2 waiting, 0 pass.")
}

test "every name is written as if it had been typed on one line" (parts: NameParts) {
  typed = "Sơn" + parts.map(((gap, part)) => gap.typed + name_parts[part]).join("")
  written = "Sơn" + parts.map(((gap, part)) => gap.written + name_parts[part]).join("")
  separator = each_separator()
  (broken, whole) = (all_named(typed, separator), all_named(written, separator))
  expect broken.printed(:plan) == whole.printed(:plan)
  expect broken.printed(:form) == whole.printed(:form)
  expect csv.rows(broken.printed(:form), separator)[1] == [written, "1", written, "", "", ""]
  expect broken.printed(:verdicts) == whole.printed(:verdicts)
}
