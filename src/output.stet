// Turns the tables into one of the program's three outputs, and claims what holds of each.

import ./accents
import ./bench_file
import ./form
import ./input { File }
import ./job { Job }
import ./job_file
import ./lab { Test, is_complete }
import ./lab_files
import ./plan { Plan }
import ./report
import ./shortage { Shortage }
import ./supply
import ./verdict { Verdicts }
import ./verdict_report

pub type Output = plan | form | verdicts(results: File)

// What a message calls it.
pub fn Output.noun(self) -> Str {
  match self {
    :plan => "plan"
    :form => "form"
    :verdicts(_) => "report"
  }
}

// Fails if the tables are refused.
pub fn Output.text(self, files: lab_files.Files, job_table: File) -> Text {
  claim before report.text(tests, planned_job, planned) {
    has_no_name_in_doubt(files.history, planned_job)
      and heeds_history(files.history, tests, planned_job, planned)
      and fits_toys_on_hand(job_table, tests, planned)
  }

  claim before form.text(tests, planned_job, planned, _) {
    has_no_name_in_doubt(files.history, planned_job)
      and heeds_history(files.history, tests, planned_job, planned)
      and not plan.lacks_toys(tests, planned_job)
  }

  claim before verdict_report.text(tests, judged_job, verdicts) {
    has_no_name_in_doubt(files.history, judged_job)
      and not plan.lacks_toys(tests, judged_job)
      and self is :verdicts(table)
      and are_sound_verdicts(table, tests, judged_job, verdicts)
  }

  lab = lab_files.read(files)
  job = job_file.read(job_table, lab.tests)
  accents.check(files.history, lab.findings, job)
  match self {
    :plan => report.text(lab.tests, job, plan.make(lab.tests, job))
    :form => form.text(lab.tests, job, plan.make(lab.tests, job), job_file.separator(job_table))
    :verdicts(results) => {
      plan.check_toys(lab.tests, job)
      runs = bench_file.read(results, lab.tests, job)
      verdict_report.text(lab.tests, job, verdict.decide(lab.tests, job, runs))
    }
  } catch Shortage(short) {
    fail job_table.problem("{short}")
  }
}

// ## The terms of those claims

// No row of history.csv may be for one of the job's materials under a name with or without accents,
// and the job has no product both with its accents and without them.
spec fn has_no_name_in_doubt(history: File, job: Job) -> Bool {
  lab_files.past_results(history) returns rows
    and (every past in rows { not accents.is_in_doubt(past, job) })
    and not accents.has_twins(job.products)
}

// No material is pooled against a row of history.csv.
spec fn heeds_history(history: File, tests: [Test], job: Job, planned: Plan) -> Bool {
  lab_files.past_results(history) returns rows
    and planned.samples.size == tests.size
    and every at, test in tests {
      plan.pools_no_likely_failure(rows, tests, test, job, planned.samples[at])
    }
}

// The plan asks for no more toys than the job's file has on hand.
spec fn fits_toys_on_hand(job_table: File, tests: [Test], planned: Plan) -> Bool {
  job_file.read(job_table, tests) returns job and supply.is_on_hand(job, planned.teardown.toys)
}

// The verdicts follow the rules for the samples in the results, so those in promises.stet hold of
// them. None of those samples is a pool that weighs more than 1.5 full samples.
spec fn are_sound_verdicts(results: File, tests: [Test], job: Job, verdicts: Verdicts) -> Bool {
  bench_file.read(results, tests, job) returns runs
    and verdict.follow_the_rules(tests, job, runs, verdicts)
    and every at, test in tests {
      is_complete(test)
        and every run in runs[at] { not bench_file.is_heavy_pool(test, run.portions) }
    }
}
