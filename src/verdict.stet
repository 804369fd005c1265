// Gives each material a verdict for each of its tests, and each product the worst of those.

import ./bench { Run, is_cleared, is_failed, is_member }
import ./job { Job, Material }
import ./lab { Limit, Test }

// The worst comes first.
pub table Verdict | word: Str {
  failed          | "fail"
  retest          | "retest"
  waiting         | "waiting"
  passed          | "pass"
}

// A product's verdict and the claim on it both go by this order.
claim Int(Verdict.failed) < Int(Verdict.retest) < Int(Verdict.waiting) < Int(Verdict.passed)

// How one material did in one test. `runs` has the samples that it was in, and `analytes` has the
// positions of those behind a fail or a retest.
pub data Outcome { verdict: Verdict, runs: List<Run>, analytes: List<Size> }

// Only the members of a pool have a reserve, and any other sample is taken to have used it.
pub fn Outcome.has_reserve(self) -> Bool { @runs is [only] and only.is_pool() }

// `outcomes` has a list for each material. That has an item for each test, which is none if the
// test isn't required of it.
pub data Verdicts { outcomes: List<List<Outcome?>>, products: List<Verdict> }

// `runs` has a list for each test.
pub fn decide(tests: [Test], job: Job, runs: [List<Run>]) -> Verdicts {
  require runs.size == tests.size
  claim follow_the_rules(tests, job, runs, result)

  outcomes = List.filled_by(job.materials.size, at => outcomes_of(tests, job, runs, at))
  products = List.filled_by(job.products.size, product => worst_in(job, outcomes, product))
  Verdicts { outcomes, products }
}

fn outcomes_of(tests: [Test], job: Job, runs: [List<Run>], material: Size) -> List<Outcome?> {
  require material < job.materials.size and runs.size == tests.size
  claim are_right(tests, job, runs, material, result)

  var outcomes = List<Outcome?>()
  for at, test in tests {
    rule = test.kinds.get(job.materials[material].kind.key)
    outcomes.push(rule.map(each => outcome_of(test, runs[at], material, each.limits)))
  }

  outcomes
}

fn outcome_of(test: Test, all_runs: [Run], material: Size, limits: [Limit]) -> Outcome {
  claim result.verdict == verdict_for(test, all_runs, material, limits)

  runs = all_runs.filter(run => run.has(material))
  var failed = List<Size>(), in_doubt = List<Size>(), is_waiting = false
  for at, limit in limits {
    invariant failed.is_empty() == not has_failure(all_runs, material, limits[..at])
    invariant in_doubt.is_empty() == not needs_retest(test, all_runs, material, limits[..at])
    invariant (in_doubt.is_empty() and not is_waiting)
      == is_all_cleared(test, all_runs, material, limits[..at])

    if runs.any(run => run.condemns(material, at, limit)) { failed.push(at) }
    if runs.any(run => run.clears(test, material, at, limit)) { continue }
    if not runs.is_empty() and runs.all(run => run.readings.has(at)) {
      in_doubt.push(at)
    } else {
      is_waiting = true
    }
  }

  if not failed.is_empty() { return Outcome { verdict: :failed, runs, analytes: failed } }
  if not in_doubt.is_empty() {
    return Outcome { verdict: :retest, runs, analytes: in_doubt }
  }

  Outcome { verdict: if is_waiting { :waiting } else { :passed }, runs, analytes: [] }
}

fn worst_in(job: Job, outcomes: [List<Outcome?>], product: Size) -> Verdict {
  require outcomes.size == job.materials.size
  claim is_worst(job, outcomes, product, result)

  var worst = Verdict.passed
  for at, material in job.materials {
    if not material.is_in(product) { continue }
    for outcome in outcomes[at] {
      if outcome is some(each) and Int(each.verdict) < Int(worst) { worst = each.verdict }
    }
  }

  worst
}

// ## The rules for a verdict

pub spec fn follow_the_rules(
  tests: [Test],
  job: Job,
  runs: [List<Run>],
  verdicts: Verdicts,
) -> Bool {
  runs.size == tests.size
    and verdicts.outcomes.size == job.materials.size
    and verdicts.products.size == job.products.size
    and (every material, outcomes in verdicts.outcomes {
      are_right(tests, job, runs, material, outcomes)
    })
    and every product, given in verdicts.products {
      is_worst(job, verdicts.outcomes, product, given)
    }
}

// The material has the right verdict for each test that its kind requires, and none for the others.
pub spec fn are_right(
  tests: [Test],
  job: Job,
  runs: [List<Run>],
  material: Size,
  outcomes: [Outcome?],
) -> Bool {
  kind = job.materials.get(material)?.kind.key else return false
  outcomes.size == tests.size and runs.size == tests.size and every at, test in tests {
    match test.kinds.get(kind) {
      some(rule) => outcomes[at] is some(outcome)
        and outcome.verdict == verdict_for(test, runs[at], material, rule.limits)
      none => outcomes[at] is none
    }
  }
}

pub spec fn verdict_for(test: Test, runs: [Run], material: Size, limits: [Limit]) -> Verdict {
  if has_failure(runs, material, limits) { return :failed }
  if needs_retest(test, runs, material, limits) { return :retest }
  if is_all_cleared(test, runs, material, limits) { :passed } else { :waiting }
}

pub spec fn has_failure(runs: [Run], material: Size, limits: [Limit]) -> Bool {
  any at, limit in limits {
    any run in runs { is_failed(run, material, at, limit) }
  }
}

pub spec fn needs_retest(test: Test, runs: [Run], material: Size, limits: [Limit]) -> Bool {
  (any run in runs { is_member(run, material) }) and any at, limit in limits {
    every run in runs {
      if is_member(run, material) {
        run.readings.has(at) and not is_cleared(test, run, material, at, limit)
      }
    }
  }
}

pub spec fn is_all_cleared(test: Test, runs: [Run], material: Size, limits: [Limit]) -> Bool {
  every at, limit in limits {
    any run in runs { is_cleared(test, run, material, at, limit) }
  }
}

pub spec fn is_part_of(material: Material, product: Int) -> Bool {
  any source in material.sources { source.product == product }
}

// None of the product's materials has a worse verdict, and one has this one unless it's a pass.
pub spec fn is_worst(job: Job, outcomes: [List<Outcome?>], product: Int, given: Verdict) -> Bool {
  outcomes.size == job.materials.size
    and (every at, material in job.materials {
      if is_part_of(material, product) {
        every outcome in outcomes[at] {
          if outcome is some(each) { Int(given) <= Int(each.verdict) }
        }
      }
    })
    and (given == :passed or any at, material in job.materials {
      is_part_of(material, product) and any outcome in outcomes[at] { outcome?.verdict == given }
    })
}
