// The command line, the files and the exit codes. These run the real main on a simulated machine.

import server/scenarios { CommandResult, remove_file, run_command, start_command, write_file }
import ./tables { Asked, Table, Tables, example, example_files, example_plan, example_text }

// Runs the scene on a simulated machine that has the program, lab/, job.csv and bench.csv.
pub fn with_tables(tables: Tables, scene: fn()) {
  scenarios.run(main, autostart: false, () => {
    for table in Table.all {
      folder = if table is :job | :results { "" } else { "lab/" }
      write_file("{folder}{table.file_name}", tables.file(table).text)
    }

    scene()
  })
}

pub fn refused(message: Str) -> CommandResult {
  CommandResult { exit_code: 1, stderr: "toypool: {message}\n" }
}

// ## The example

test "the example gives its plan and its verdicts" with scenarios {
  scenarios.run(main, autostart: false, files: example_files, () => {
    expect run_command("lab job.csv") == CommandResult { stdout: example_plan }
    expect run_command("lab job.csv --results bench.csv")
      == CommandResult { stdout: example_text("verdicts.txt") }
  })
}

test "the example's results are its form, filled in" {
  blanked = example_text("bench.csv").lines()[1..].map(line => {
    cells = line.split(',').list()
    "{cells[0]},{cells[1]},{cells[2]},,{cells[4]},"
  })

  expect example.printed(:form).lines()[1..].join("\n") == blanked.join("\n")
}

test "a blank form leaves everything waiting, and a failure still exits with 0" with scenarios {
  with_tables(example, () => {
    blank_form = run_command("lab job.csv --form").stdout
    write_file("bench.csv", blank_form)
    expect run_command("lab job.csv --results bench.csv").stdout
      .contains("3 products: 0 fail, 0 retest, 3 waiting, 0 pass.")

    write_file("bench.csv", "{blank_form}Metals,x,Sơn cam,100,,\nMetals,x,,,Cd,76\n")
    failing = run_command("lab job.csv --results bench.csv")
    expect failing.exit_code == 0 and failing.stdout.contains("Vịt tắm: fail")
  })
}

// ## Refusals

test "a mistake in a table gives its place, and no plan" with scenarios {
  with_tables(example, () => {
    write_file("job.csv", "product,material,kind,mg_per_toy\nXe,Đỏ,paint,5\nXe,Gỗ,gỗ,900\n")
    expect run_command("lab job.csv")
      == refused("job.csv, line 3: no test is required of the kind gỗ")

    write_file("lab/history.csv", "Đỏ,Metals,Pb,500\n")
    expect run_command("lab/ job.csv")
      == refused("lab/history.csv: the header has no column material")
  })
}

test "a mistake in the results gives its line, and no verdicts" with scenarios {
  with_tables(example, () => {
    readings = "Metals,1,,,Pb,ND\nMetals,1,,,Cd,"
    first = "{Table.results.header}\nMetals,1,Sơn đỏ,50,,"
    write_file("bench.csv", "{first}\nMetals,1,PVC vàng,50,,\n{readings}ND\n")
    expect run_command("lab job.csv --results bench.csv")
      == refused("bench.csv, line 3: PVC vàng can't be pooled with Sơn đỏ for Metals")

    write_file("bench.csv", "{first}\nMetals,1,Sơn cam,,,\n{readings}\n")
    expect run_command("lab job.csv --results bench.csv")
      == refused("bench.csv, line 4: sample 1 has a reading but a blank weighed_mg")
  })
}

test "a file that can't be read gives no plan" with scenarios {
  with_tables(example, () => {
    expect run_command("lab other.csv") == refused("other.csv: no such file or folder")

    write_file("job.csv", [0x53, 0xf5, 0x6e])
    expect run_command("lab job.csv")
      == refused("job.csv: isn't UTF-8, so save it as \"CSV UTF-8\"")
  })
}

test "a missing or empty table gives no plan, even if it's only the history" with scenarios {
  with_tables(example, () => {
    for name in ["history", "limits", "kinds", "analytes", "tests"] {
      column = if name == "history" { "material" } else { "test" }
      write_file("lab/{name}.csv", "")
      expect run_command("lab job.csv")
        == refused("lab/{name}.csv: the header has no column {column}")

      remove_file("lab/{name}.csv")
      expect run_command("lab job.csv") == refused("lab/{name}.csv: no such file or folder")
      write_file("lab/{name}.csv", "")
    }
  })
}

test "tables that get no plan get no form and no verdicts" {
  tables = each(
    Tables { limits: "" },
    Tables { history: "Sơn đỏ,Lead,Hg,5" },
    Tables { history: "Son do,Lead,Pb,500" },
    Tables { job: "Xe đua,Gỗ,wood,200" },
  )
  refusal = tables.outcome(:plan)
  expect refusal.starts_with("refused: ") and tables.outcome(each(Asked.form, :verdicts)) == refusal
}

// ## Output that is lost

test "a plan that couldn't be written isn't taken for a whole one" with scenarios {
  with_tables(example, () => {
    command = start_command("lab job.csv")
    command.close_output()
    expect command.wait_for_exit(10s) == 3
    expect command.stderr().starts_with("toypool: the plan is incomplete: ")
  })
}

test "a form or a report that couldn't be written isn't taken for a whole one" with scenarios {
  (option, what) = each(("--form", "form"), ("--results bench.csv", "report"))
  with_tables(example, () => {
    command = start_command("lab job.csv {option}")
    command.close_output()
    expect command.wait_for_exit(10s) == 3
    expect command.stderr().starts_with("toypool: the {what} is incomplete: ")
  })
}

// ## The command line

test "the command line" with scenarios {
  with_tables(example, () => {
    expect run_command("lab").exit_code == 2
    expect run_command("--help").stdout.starts_with("usage: toypool [options] LAB JOB")
  })
}

test "--results needs a file that can be read, and can't be given with --form" with scenarios {
  with_tables(example, () => {
    expect run_command("lab job.csv --results other.csv")
      == refused("other.csv: no such file or folder")

    both = run_command("lab job.csv --form --results bench.csv")
    expect both.exit_code == 2 and both.stdout == ""
    expect both.stderr.contains("--form and --results can't be given together")
  })
}

const results_twice =
  "toypool: --results can only be given once, so put all the rows in one file (see --help)\n"

test "a failure in Monday's results isn't lost behind Tuesday's" with scenarios {
  with_tables(Tables { ..example, job: "Bút,A,ink,500" }, () => {
    write_file("monday.csv", "{Table.results.header}\nMetals,1,A,100,,\nMetals,1,,,Pb,140")
    write_file(
      "tuesday.csv",
      "{Table.results.header}\nMetals,2,A,100,,\nMetals,2,,,Pb,80\nMetals,2,,,Cd,ND",
    )
    expect run_command("lab job.csv --results monday.csv --results tuesday.csv")
      == CommandResult { exit_code: 2, stderr: results_twice }
  })
}

table Argument | typed: Str {
  form         | "--form"
  monday       | "--results monday.csv"
  joined       | "--results=monday.csv"
  tuesday      | "--results tuesday.csv"
  missing      | "--results missing.csv"
}

test "every file of results that's named is read, or the command line is refused" with scenarios {
  options = List.filled_by(each(1..=3), _ => each(Argument.all))
  var words = options.map(option => option.typed)
  words.insert(each(0, 1), "lab job.csv")
  with_tables(example, () => {
    for name in ["monday.csv", "tuesday.csv"] { write_file(name, "no header") }
    ran = run_command(words.join(" "))
    match options.filter(option => option != :form) {
      [] => expect ran == run_command("lab job.csv --form")
      [_] if options.has(:form) => expect ran.exit_code == 2 and ran.stdout == ""
      [only] => {
        name = only.typed.trim_prefix("--results")[1..]
        expect ran.exit_code == 1 and ran.stderr.starts_with("toypool: {name}: ")
      }
      else => expect ran == CommandResult { exit_code: 2, stderr: results_twice }
    }
  })
}
