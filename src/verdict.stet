// Gives each material a verdict for each of its tests, and each product the worst of those.

import ./bench { Run }
import ./job { Job }
import ./lab { Limit, Test }

// The worst comes first.
pub table Verdict | word: Str {
  failed          | "fail"
  retest          | "retest"
  waiting         | "waiting"
  passed          | "pass"
}

// How one material did in one test. `runs` has the samples that it was in, and `analytes` has the
// positions of those behind a fail or a retest.
pub data Outcome { verdict: Verdict, runs: List<Run>, analytes: List<Size> }

// Only the members of a pool have a reserve, and any other sample is taken to have used it.
pub fn Outcome.has_reserve(self) -> Bool { @runs is [only] and only.is_pool() }

// `outcomes` has a list for each material. That has an item for each test, which is none if the
// test isn't required of it.
pub data Verdicts { outcomes: List<List<Outcome?>>, products: List<Verdict> }

// `runs` has a list for each test.
pub fn decide(tests: [Test], job: Job, runs: [List<Run>]) -> Verdicts {
  require runs.size == tests.size

  outcomes = List.filled_by(job.materials.size, at => outcomes_of(tests, job, runs, at))
  products = List.filled_by(job.products.size, product => worst_in(job, outcomes, product))
  Verdicts { outcomes, products }
}

fn outcomes_of(tests: [Test], job: Job, runs: [List<Run>], material: Size) -> List<Outcome?> {
  var outcomes = List<Outcome?>()
  for at, test in tests {
    rule = test.kinds.get(job.materials[material].kind_key)
    outcomes.push(rule.map(each => outcome_of(test, runs[at], material, each.limits)))
  }

  outcomes
}

fn outcome_of(test: Test, all_runs: [Run], material: Size, limits: [Limit]) -> Outcome {
  runs = all_runs.filter(run => run.has(material))
  var failed = List<Size>(), in_doubt = List<Size>(), is_waiting = false
  for at, limit in limits {
    if runs.any(run => run.condemns(material, at, limit)) { failed.push(at) }
    if runs.any(run => run.clears(test, material, at, limit)) { continue }
    if not runs.is_empty() and runs.all(run => run.readings.has(at)) {
      in_doubt.push(at)
    } else {
      is_waiting = true
    }
  }

  if not failed.is_empty() { return Outcome { verdict: :failed, runs, analytes: failed } }
  if not in_doubt.is_empty() {
    return Outcome { verdict: :retest, runs, analytes: in_doubt }
  }

  Outcome { verdict: if is_waiting { :waiting } else { :passed }, runs, analytes: [] }
}

fn worst_in(job: Job, outcomes: [List<Outcome?>], product: Size) -> Verdict {
  var worst = Verdict.passed
  for at, material in job.materials {
    if not material.is_in(product) { continue }
    for outcome in outcomes[at] {
      if outcome is some(each) and Int(each.verdict) < Int(worst) { worst = each.verdict }
    }
  }

  worst
}
