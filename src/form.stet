// Writes the table in which the bench fills in a plan's masses and readings.

import csv { Csv }
import ./job { Job }
import ./lab { Test }
import ./layout { on_one_line }
import ./plan { Plan, in_sheet_order }

// A row is for one member of a sample or for one analyte. The two cells for the other are blank.
pub data Row {
  test: Text,
  sample: Text,
  material: Text,
  weighed_mg: Text,
  analyte: Text,
  reading_ppm: Text,
}

pub Row is Csv

// Without this, a spreadsheet garbles the accents.
const byte_order_mark = "\u{feff}"

pub fn text(tests: [Test], job: Job, plan: Plan, separator: csv.Separator) -> Text {
  // A cell of several lines could be read back as two stray quotes. Otherwise names are written
  // unaltered, so that they still match.
  var table = csv.Writer.for_programs(separator, line_ending: :lf)
  table.write_header<Row>()
  for test_at, test in tests {
    test_name = on_one_line(test.name.typed)
    for at, sample in in_sheet_order(plan.samples[test_at]) {
      number = "{at + 1}"
      for member in sample.members {
        material = on_one_line(job.materials[member.material].name.typed)
        table.write_row([test_name, number, material, "", "", ""])
      }

      for analyte in test.analytes {
        table.write_row([test_name, number, "", "", on_one_line(analyte.name.typed), ""])
      }
    }
  }

  byte_order_mark + table.take_text()
}
