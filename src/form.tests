import server/scenarios { CommandResult, run_command, write_file }
import ./main { with_tables }
import ./tables { Tables, metals_and_phthalates, one_product }

test "the form has the sheets' samples, with a row for each member and then each analyte" {
  tables = Tables {
    ..metals_and_phthalates,
    history: "Sơn vàng,Metals,Pb,140",
    job: one_product([
      "Sơn vàng,paint",
      "\"Sơn đỏ, bóng\",paint",
      "Mực đen,ink",
      "Trục thép,steel",
    ]),
  }

  expect tables.printed(:form) == """
    \u{feff}test,sample,material,weighed_mg,analyte,reading_ppm
    Metals,1,"Sơn đỏ, bóng",,,
    Metals,1,Mực đen,,,
    Metals,1,,,Pb,
    Metals,1,,,Cd,
    Metals,2,Sơn vàng,,,
    Metals,2,,,Pb,
    Metals,2,,,Cd,
    Metals,3,Trục thép,,,
    Metals,3,,,Pb,
    Metals,3,,,Cd,
    Phthalates,1,Sơn vàng,,,
    Phthalates,1,"Sơn đỏ, bóng",,,
    Phthalates,1,,,DEHP,

    """
}

test "the form has the job's separator, and pools the group 0 but not khong or NA" with scenarios {
  tables = Tables {
    kinds: "Lead,steel,khong\nLead,zinc,NA\nLead,paint,0",
    limits: "Lead,Pb,steel,90\nLead,Pb,zinc,90\nLead,Pb,paint,90",
  }

  job = """
    product;material;kind;mg_per_toy
    Xe đua;Trục;steel;3500
    Xe đua;Ốc;steel;800
    Xe đua;Vỏ;zinc;9000
    Xe đua;Gầm;zinc;7000
    Xe đua;Sơn đỏ;paint;120
    Xe đua;Sơn trắng;paint;30,5
    """
  blank_form = """
    \u{feff}test;sample;material;weighed_mg;analyte;reading_ppm
    Lead;1;Sơn đỏ;;;
    Lead;1;Sơn trắng;;;
    Lead;1;;;Pb;
    Lead;2;Trục;;;
    Lead;2;;;Pb;
    Lead;3;Ốc;;;
    Lead;3;;;Pb;
    Lead;4;Vỏ;;;
    Lead;4;;;Pb;
    Lead;5;Gầm;;;
    Lead;5;;;Pb;

    """
  with_tables(tables, () => {
    for (separator, mark) in [(";", ","), (",", "."), ("\t", "."), ("|", ".")] {
      write_file("job.csv", job.replace(",", mark).replace(";", separator))
      expect run_command("lab job.csv --form")
        == CommandResult { stdout: blank_form.replace(";", separator) }
    }
  })
}

test "the form reads back once it's filled in, whatever is in a name" {
  name = each("Đỏ, bóng", "Đỏ; mờ", "Đỏ \"\"A\"\"", "Đỏ\nlô 2", "=A1", "'007", "a|b\tc")
  tables = Tables { job: "Xe đua,\"{name}\",paint,200", has_semicolons: each(true, false) }
  mark = if tables.has_semicolons { ";" } else { "," }
  filled = tables.printed(:form)
    .replace("{mark.repeat(3)}\n", "{mark}100{mark}{mark}\n")
    .replace("Pb{mark}\n", "Pb{mark}90\n")
  expect tables.with_file(:results, filled).printed(:verdicts).contains("1 pass.")
}
