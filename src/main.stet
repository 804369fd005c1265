// toypool LAB JOB [--form | --results FILE]
//
// Reads the lab's tables and a job's materials, and prints a plan of pooled samples, the form for
// its masses and readings, or the verdicts from a form that has been filled in.

import cli
import io
import system
import ./accents
import ./bench_file
import ./form
import ./input { File, Problem }
import ./job { Job }
import ./job_file
import ./lab { Test, is_complete }
import ./lab_files
import ./plan
import ./report
import ./shortage { Shortage }
import ./supply
import ./verdict
import ./verdict_report

// Pools toy materials into lab samples, and prints the toys to take apart and the weighing sheets.
data Options {
  lab: cli.File,  // a folder with tests.csv, analytes.csv, kinds.csv, limits.csv and history.csv
  // a CSV file with the columns product, material, kind, mg_per_toy and any toys_on_hand
  job: cli.File,
  form: Bool,          // print only a table in which to fill in the masses and readings
  results: cli.File?,  // read that table, and print the verdicts and the retests
} where not form or results is none, "--form and --results can't be given together"

Options is cli.Cli { lab as "LAB", job as "JOB", results as "--results FILE" }

// What the command line asks for.
pub type Output = plan | form | verdicts(results: File)

fn read_file(path: Path, name: Str) -> File {
  text = io.read_text(path) catch e {
    message: Text = if e.reason is :not_utf8 {
      "isn't UTF-8, so save it as \"CSV UTF-8\""
    } else {
      "{e.reason}"
    }

    fail Problem { file: name, line: none, message }
  }

  File { name, text }
}

fn read_table(lab: cli.File, name: Str) -> File {
  read_file("{lab.path()}/{name}", "{lab.text().trim_suffix("/")}/{name}")
}

fn requested_sheets(options: Options) -> Text {
  files = lab_files.Files {
    tests: read_table(options.lab, "tests.csv"),
    analytes: read_table(options.lab, "analytes.csv"),
    kinds: read_table(options.lab, "kinds.csv"),
    limits: read_table(options.lab, "limits.csv"),
    history: read_table(options.lab, "history.csv"),
  }

  job_table = read_file(options.job.path(), options.job.text())
  sheets_for(files, job_table, requested_output(options))
}

fn requested_output(options: Options) -> Output {
  if options.results is some(file) { return :verdicts(read_file(file.path(), file.text())) }
  if options.form { :form } else { :plan }
}

pub fn sheets_for(files: lab_files.Files, job_table: File, output: Output = :plan) -> Text {
  // No plan or form is written out that pools a material against a row of history.csv.
  claim before report.text(planned_tests, planned_job, planned) {
    heeds_history(files.history, planned_tests, planned_job, planned)
  }

  claim before form.text(planned_tests, planned_job, planned, _) {
    heeds_history(files.history, planned_tests, planned_job, planned)
  }

  // Nothing is while a row may be for one of the job's materials, under a name with or without
  // accents.
  claim before report.text(_, planned_job, _) { has_no_doubt(files.history, planned_job) }
  claim before form.text(_, planned_job, _, _) { has_no_doubt(files.history, planned_job) }
  claim before verdict_report.text(_, judged_job, _) { has_no_doubt(files.history, judged_job) }

  // Nor while the job has a product both with its accents and without them.
  claim before report.text(_, planned_job, _) { not accents.has_twins(planned_job.products) }
  claim before form.text(_, planned_job, _, _) { not accents.has_twins(planned_job.products) }
  claim before verdict_report.text(_, judged_job, _) { not accents.has_twins(judged_job.products) }

  // No plan asks for more toys than the job has on hand, and too few of them stop the rest too.
  claim before report.text(planned_tests, _, planned) {
    job_file.read(job_table, planned_tests) returns read_job
      and supply.is_on_hand(read_job, planned.teardown.toys)
  }

  claim before form.text(planned_tests, planned_job, _, _) {
    not plan.lacks_toys(planned_tests, planned_job)
  }

  claim before verdict_report.text(judged_tests, judged_job, _) {
    not plan.lacks_toys(judged_tests, judged_job)
  }

  // The verdicts that are written out follow the rules for the samples that were read, so those in
  // promises.stet hold of them.
  claim before verdict_report.text(judged_tests, judged_job, verdicts) {
    output is :verdicts(table)
      and bench_file.read(table, judged_tests, judged_job) returns read_runs
      and verdict.follow_the_rules(judged_tests, judged_job, read_runs, verdicts)
      and every test in judged_tests { is_complete(test) }
  }

  // None of those samples is a pool that weighs more than 1.5 full samples.
  claim before verdict_report.text(judged_tests, judged_job, _) {
    output is :verdicts(table)
      and bench_file.read(table, judged_tests, judged_job) returns read_runs
      and every at, test in judged_tests {
        every run in read_runs[at] { not bench_file.is_heavy_pool(test, run.portions) }
      }
  }

  lab = lab_files.read(files)
  job = job_file.read(job_table, lab.tests)
  accents.check(files.history, lab.findings, job)
  match output {
    :plan => report.text(lab.tests, job, plan.make(lab.tests, job))
    :form => form.text(lab.tests, job, plan.make(lab.tests, job), job_file.separator(job_table))
    :verdicts(results) => {
      plan.check_toys(lab.tests, job)
      runs = bench_file.read(results, lab.tests, job)
      verdict_report.text(lab.tests, job, verdict.decide(lab.tests, job, runs))
    }
  } catch Shortage(short) {
    fail job_table.problem("{short}")
  }
}

spec fn heeds_history(history: File, tests: [Test], job: Job, planned: plan.Plan) -> Bool {
  lab_files.past_results(history) returns results
    and planned.samples.size == tests.size
    and every at, test in tests {
      plan.pools_no_likely_failure(results, tests, test, job, planned.samples[at])
    }
}

spec fn has_no_doubt(history: File, job: Job) -> Bool {
  lab_files.past_results(history) returns results
    and every past in results { not accents.is_in_doubt(past, job) }
}

fn main() -> u8 {
  options = cli.read<Options>("toypool", reject_repeats: true) catch e {
    if e.reason is not :repeated { return cli.report(e) }

    // Only an option that takes a value counts as repeated, and --results is the only one.
    return cli.report(
      cli.invalid("toypool", "--results can only be given once, so put all the rows in one file")
    )
  }

  sheets = requested_sheets(options) catch problem {
    return io.report(1, "toypool: {system.unquoted_line("{problem}")}")
  }

  io.write_stdout(sheets) catch e {
    what = if options.form { "form" } else if options.results is none { "plan" } else { "report" }
    return io.report(3, "toypool: the {what} is incomplete: {e}")
  }

  0
}
