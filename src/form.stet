// Writes the table in which the bench fills in a plan's masses and readings.

import csv { Csv }
import ./job { Job }
import ./lab { Test }
import ./plan { Plan }
import ./report

// A row is for one member of a sample or for one analyte. The two cells for the other are blank.
pub data Row {
  test: Text,
  sample: Text,
  material: Text,
  weighed_mg: Text,
  analyte: Text,
  reading_ppm: Text,
}

pub Row is Csv

// Without this, a spreadsheet garbles the accents.
const byte_order_mark = "\u{feff}"

pub fn text(tests: [Test], job: Job, plan: Plan, separator: csv.Separator) -> Text {
  // Names are written unaltered, so that they match when they're read back.
  var table = csv.Writer.for_programs(separator, line_ending: :lf)
  table.write_header<Row>()
  for test_at, test in tests {
    for at, sample in report.in_sheet_order(plan.samples[test_at]) {
      number = "{at + 1}"
      for member in sample.members {
        table.write_row([test.name, number, job.materials[member.material].name, "", "", ""])
      }

      for analyte in test.analytes {
        table.write_row([test.name, number, "", "", analyte.name, ""])
      }
    }
  }

  byte_order_mark + table.take_text()
}
