// toypool LAB JOB [--form | --results FILE]
//
// Reads the lab's tables and a job's materials, and prints a plan of pooled samples, the form for
// its masses and readings, or the verdicts from a form that has been filled in.

import cli
import io
import system
import ./input { File, Problem }
import ./lab_files
import ./output { Output }

// Pools toy materials into lab samples, and prints the toys to take apart and the weighing sheets.
data Options {
  lab: cli.File,  // a folder with tests.csv, analytes.csv, kinds.csv, limits.csv and history.csv
  // a CSV file with the columns product, material, kind, mg_per_toy and any toys_on_hand
  job: cli.File,
  form: Bool,          // print only a table in which to fill in the masses and readings
  results: cli.File?,  // read that table, and print the verdicts and the retests
} where not form or results is none, "--form and --results can't be given together"

Options is cli.Cli { lab as "LAB", job as "JOB", results as "--results FILE" }

fn read_file(path: Path, name: Str) -> File {
  text = io.read_text(path) catch e {
    message: Text = if e.reason is :not_utf8 {
      "isn't UTF-8, so save it as \"CSV UTF-8\""
    } else {
      "{e.reason}"
    }

    fail Problem { file: name, line: none, message }
  }

  File { name, text }
}

fn read_table(lab: cli.File, name: Str) -> File {
  read_file("{lab.path()}/{name}", "{lab.text().trim_suffix("/")}/{name}")
}

fn read_lab(lab: cli.File) -> lab_files.Files {
  lab_files.Files {
    tests: read_table(lab, "tests.csv"),
    analytes: read_table(lab, "analytes.csv"),
    kinds: read_table(lab, "kinds.csv"),
    limits: read_table(lab, "limits.csv"),
    history: read_table(lab, "history.csv"),
  }
}

fn requested_output(options: Options) -> Output {
  if options.results is some(file) { return :verdicts(read_file(file.path(), file.text())) }
  if options.form { :form } else { :plan }
}

// Returns the exit code, or fails if a table can't be read or is refused.
fn print_output(options: Options) -> u8 {
  lab = read_lab(options.lab)
  job = read_file(options.job.path(), options.job.text())
  output = requested_output(options)
  text = output.text(lab, job)
  io.write_stdout(text) catch e {
    return io.report(3, "toypool: the {output.noun()} is incomplete: {e}")
  }

  0
}

fn main() -> u8 {
  options = cli.read<Options>("toypool", reject_repeats: true) catch e {
    if e.reason is not :repeated { return cli.report(e) }

    // Only an option that takes a value counts as repeated, and --results is the only one.
    return cli.report(
      cli.invalid("toypool", "--results can only be given once, so put all the rows in one file")
    )
  }

  print_output(options) catch problem {
    io.report(1, "toypool: {system.unquoted_line("{problem}")}")
  }
}
