// What always holds of verdicts that follow the rules, as those of `verdict.decide` are proved to.

import ./bench { Run, is_cleared, is_failed, is_member, shows_within }
import ./job { Job }
import ./lab { Level, Limit, Method, Test }
import ./plan
import ./pool { Sample }
import ./verdict { Verdicts, follow_the_rules, is_part_of }

// A material passes a test only if, for every analyte, some sample shows it within its limit, even
// if all that the sample held came from it.
pub proof fn a_pass_is_shown(
  tests: [Test],
  job: Job,
  runs: [List<Run>],
  verdicts: Verdicts,
  material: Size,
  test: Size,
) {
  require follow_the_rules(tests, job, runs, verdicts)
  require material < job.materials.size and test < tests.size and lab.is_complete(tests[test])
  require verdicts.outcomes[material][test]?.verdict == :passed

  claim tests[test].kinds.get(job.materials[material].kind.key) is some(rule)
    and every at in 0..tests[test].analytes.size {
      any run in runs[test] {
        shows_within(tests[test], run, material, at, rule.limits[at])
      }
    }
}

// A product passes only if each of its materials passes every test that its kind requires.
pub proof fn a_product_needs_every_pass(
  tests: [Test],
  job: Job,
  runs: [List<Run>],
  verdicts: Verdicts,
  product: Size,
) {
  require follow_the_rules(tests, job, runs, verdicts)
  require verdicts.products.get(product) == :passed

  claim every material_at, material in job.materials {
    every test_at, test in tests {
      if is_part_of(material, product) and test.kinds.has(material.kind.key) {
        verdicts.outcomes[material_at][test_at]?.verdict == :passed
      }
    }
  }
}

// Whatever samples are added, and in whatever order, a material or a product that failed still
// does.
pub proof fn no_sample_cancels_a_failure(
  tests: [Test],
  job: Job,
  runs: [List<Run>],
  before: Verdicts,
  more_runs: [List<Run>],
  after: Verdicts,
) {
  require follow_the_rules(tests, job, runs, before)
    and follow_the_rules(tests, job, more_runs, after)
  require every at, of_test in runs {
    every run in of_test {
      any kept in more_runs[at] { identical(kept, run) }
    }
  }

  claim every material, outcomes in before.outcomes {
    every test, outcome in outcomes {
      if outcome?.verdict == :failed { after.outcomes[material][test]?.verdict == :failed }
    }
  }

  claim every product, given in before.products {
    if given == :failed { after.products[product] == :failed }
  }
}

// With the plan's samples and masses, plain readings at or below the sheet's figures pass
// everything. `plan.make` proves what this requires of the samples.
pub proof fn the_sheets_figures_pass(
  tests: [Test],
  job: Job,
  samples: [List<Sample>],
  runs: [List<Run>],
  verdicts: Verdicts,
) {
  require follow_the_rules(tests, job, runs, verdicts) and samples.size == tests.size
  require every at, test in tests {
    plan.covers(test, job, samples[at])
      and plan.is_safe(test, job, samples[at])
      and are_as_planned(runs[at], samples[at])
  }

  claim every outcomes in verdicts.outcomes {
    every outcome in outcomes { outcome is none or outcome?.verdict == :passed }
  }

  claim every given in verdicts.products { given == :passed }

  prove every material, outcomes in verdicts.outcomes {
    every at, outcome in outcomes { outcome is none or outcome?.verdict == :passed }
  } by {
    a_planned_material_passes(tests[at], job, samples[at], runs[at], material)
  }
}

proof fn a_planned_material_passes(
  test: Test,
  job: Job,
  samples: [Sample],
  runs: [Run],
  material: Size,
) {
  require plan.covers(test, job, samples) and plan.is_safe(test, job, samples)
  require are_as_planned(runs, samples) and material < job.materials.size

  claim if test.kinds.get(job.materials[material].kind.key) is some(rule) {
    verdict.verdict_for(test, runs, material, rule.limits) == :passed
  }

  rule = test.kinds.get(job.materials[material].kind.key) else return
  prove any sample in samples {
    any member in sample.members { member.material == material }
  }

  prove any run in runs { is_member(run, material) }
  prove every run in runs {
    if is_member(run, material) { is_clean(test, run, material, rule.limits) }
  } by {
    prove every sample in samples {
      if is_as_planned(run, sample) and is_member(run, material) {
        is_clean(test, run, material, rule.limits)
      }
    } by {
      if is_as_planned(run, sample) and is_member(run, material) {
        a_planned_sample_is_clean(test, sample, run, material, rule.limits)
      }
    }
  }
}

proof fn a_planned_sample_is_clean(
  test: Test,
  sample: Sample,
  run: Run,
  material: Size,
  limits: [Limit],
) {
  require pool.is_sound(test, sample) and is_as_planned(run, sample)
  require any member in sample.members {
    member.material == material and member.rule.limits == limits
  }

  claim is_clean(test, run, material, limits)

  prove bench.total_mass(run) == sample.portion.units * sample.members.size

  if sample.members.size == 1 { return }
  prove every at, limit in limits { is_cleared(test, run, material, at, limit) } by {
    if run.readings.get(at) is some(:exactly(number)) {
      the_figure_clears(
        test.method,
        test.analytes[at].detection,
        limit,
        number,
        sample.thresholds[at],
        sample.portion.units,
        sample.members.size,
      )
    }
  }
}

// A pool's figure is never below its floor, so the level is at most that figure.
proof fn the_figure_clears(
  method: Method,
  detection: Limit,
  limit: Limit,
  number: Level,
  figure: Level,
  portion: Int,
  count: Int,
) {
  require portion > 0 and count > 0 and portion * count <= method.sample.units
  require figure.units * (portion * count) >= detection.units * method.sample.units
  require number <= figure and pool.catches(method, figure.units, count, limit)

  spec amount = bench.level_times_mass(method, detection, number, portion * count)
  claim amount < limit.units * portion
  claim amount * 100 <= limit.units * portion * (100 - method.margin_percent)
}

spec fn is_clean(test: Test, run: Run, material: Size, limits: [Limit]) -> Bool {
  every at, limit in limits {
    is_cleared(test, run, material, at, limit) and not is_failed(run, material, at, limit)
  }
}

// Each of the plan's samples was run, and no others were, in any order.
pub spec fn are_as_planned(runs: [Run], samples: [Sample]) -> Bool {
  (every sample in samples {
    any run in runs { is_as_planned(run, sample) }
  })
    and every run in runs {
      any sample in samples { is_as_planned(run, sample) }
    }
}

pub spec fn is_as_planned(run: Run, sample: Sample) -> Bool {
  run.portions.size == sample.members.size
    and (every member in sample.members { is_member(run, member.material) })
    and (every portion in run.portions {
      portion.mass == sample.portion
        and any member in sample.members { member.material == portion.material }
    })
    and every at, figure in sample.thresholds {
      run.readings.get(at) is some(:exactly(number)) and number <= figure
    }
}
