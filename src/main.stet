// toypool LAB JOB
//
// Reads the lab's tables and a job's materials, and prints a plan of pooled samples.

import cli
import io
import system
import ./accents
import ./input { File, Problem }
import ./job_file
import ./lab_files
import ./plan
import ./report

// Pools toy materials into lab samples, and prints the toys to take apart and the weighing sheets.
data Options {
  lab: cli.File,  // a folder with tests.csv, analytes.csv, kinds.csv, limits.csv and history.csv
  job: cli.File,  // a CSV file with the columns product, material, kind and mg_per_toy
}

Options is cli.Cli { lab as "LAB", job as "JOB" }

fn read_file(path: Path, name: Str) -> File {
  text = io.read_text(path) catch e {
    message: Text = if e.reason is :not_utf8 {
      "isn't UTF-8, so save it as \"CSV UTF-8\""
    } else {
      "{e.reason}"
    }

    fail Problem { file: name, line: none, message }
  }

  File { name, text }
}

fn read_table(lab: cli.File, name: Str) -> File {
  read_file("{lab.path()}/{name}", "{lab.text().trim_suffix("/")}/{name}")
}

fn planned_sheets(options: Options) -> Text {
  files = lab_files.Files {
    tests: read_table(options.lab, "tests.csv"),
    analytes: read_table(options.lab, "analytes.csv"),
    kinds: read_table(options.lab, "kinds.csv"),
    limits: read_table(options.lab, "limits.csv"),
    history: read_table(options.lab, "history.csv"),
  }

  sheets_for(files, read_file(options.job.path(), options.job.text()))
}

fn sheets_for(files: lab_files.Files, job_table: File) -> Text {
  // No plan is written out that pools a material against a row of history.csv.
  claim before report.text(planned_tests, planned_job, planned) {
    lab_files.past_results(files.history) returns results
      and planned.samples.size == planned_tests.size
      and every at, test in planned_tests {
        plan.pools_no_likely_failure(results, planned_tests, test, planned_job, planned.samples[at])
      }
  }

  // Nor while a row may be for one of the job's materials, under a name with or without accents.
  claim before report.text(_, planned_job, _) {
    lab_files.past_results(files.history) returns results
      and every past in results { not accents.is_in_doubt(past, planned_job) }
  }

  lab = lab_files.read(files)
  job = job_file.read(job_table, lab.tests)
  accents.check(files.history, lab.results, job)
  report.text(lab.tests, job, plan.make(lab.tests, job))
}

fn main() -> u8 {
  options = cli.read<Options>("toypool") catch e { return cli.report(e) }
  sheets = planned_sheets(options) catch problem {
    return io.report(1, "toypool: {system.unquoted_line("{problem}")}")
  }

  io.write_stdout(sheets) catch e { return io.report(3, "toypool: the plan is incomplete: {e}") }

  0
}
