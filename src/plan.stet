// Puts a whole plan together: the samples for every test, and the toys that they come from.

import ./grouping { is_worth_running, times_in, times_sampled }
import ./history { PastResult }
import ./job { Job, Material }
import ./lab { Level, Mg, Test }
import ./names { key }
import ./pool { Member, Sample }
import ./shortage
import ./supply
import ./teardown { Teardown }
import ./toy_search

// `samples` has a list for each test.
pub data Plan { samples: List<List<Sample>>, teardown: Teardown }

// A test's samples are numbered from 1 in this order, which puts the pools first.
pub fn in_sheet_order(samples: [Sample]) -> List<Sample> {
  samples.sorted_by(sample => not sample.is_pool())
}

// Fails if the toys on hand are too few.
pub fn make(tests: [Test], job: Job) -> Plan {
  proved require every test in tests { lab.is_complete(test) }
  claim if succeeds { result.samples.size == tests.size }
  claim if succeeds {
    every at, test in tests { covers(test, job, result.samples[at]) }
  }

  claim if succeeds {
    every at, test in tests { is_safe(test, job, result.samples[at]) }
  }

  claim if succeeds {
    every of_test in result.samples {
      every sample in of_test { is_worth_running(sample) }
    }
  }

  // What is collected is what the samples and their reserves use, and the toys provide it.
  claim if succeeds {
    every at, material in job.materials {
      result.teardown.taken[at].sum().units == used(result.samples, at)
        and teardown.provides(result.teardown.toys, material.sources, result.teardown.taken[at])
    }
  }

  claim if succeeds {
    result.teardown.toys.size == job.products.size and needs_every_toy(job, result)
  }

  // There's a plan unless the toys on hand are too few, and it asks for no more than those.
  claim fails == lacks_toys(tests, job)
  claim if succeeds { supply.is_on_hand(job, result.teardown.toys) }

  samples = all_samples(tests, job)
  needs = needs_of(job, samples)
  shortage.check(job, needs)
  suggested = toy_search.suggest(job, needs)
  collected = teardown.collect(job, needs, suggested)
  prove every material in job.materials {
    supply.total(collected.toys, material.sources) <= supply.total(suggested, material.sources)
  }

  Plan { samples, teardown: collected }
}

// Fails as `make` would, without the time that it takes to choose the toys.
pub fn check_toys(tests: [Test], job: Job) {
  proved require every test in tests { lab.is_complete(test) }
  claim fails == lacks_toys(tests, job)

  if job.products.any(product => product.on_hand is not none) {
    shortage.check(job, needs_of(job, all_samples(tests, job)))
  }
}

// All the toys on hand hold less of some material than the samples use.
pub spec fn lacks_toys(tests: [Test], job: Job) -> Bool {
  (every test in tests { lab.is_complete(test) })
    and all_samples(tests, job) returns _
    and any at, material in job.materials {
      supply.is_short(job, material.sources, used(all_samples(tests, job), at))
    }
}

// With one toy fewer of any product, all the toys together would hold less of some material than
// the samples use.
pub spec fn needs_every_toy(job: Job, plan: Plan) -> Bool {
  toys = plan.teardown.toys
  every product, count in toys {
    count == 0
      or count > 0 and any at, material in job.materials {
        supply.total(toys, material.sources) - supply.per_toy(material.sources, product)
          < used(plan.samples, at)
      }
  }
}

// Each material is in one sample if its kind requires the test, and otherwise in none.
pub spec fn covers(test: Test, job: Job, samples: [Sample]) -> Bool {
  every at, material in job.materials {
    times_sampled(samples, at) == if test.kinds.has(material.kind.key) { 1 } else { 0 }
  }
}

// Each sample follows the rules, by its materials' own limits and past results.
pub spec fn is_safe(test: Test, job: Job, samples: [Sample]) -> Bool {
  every sample in samples {
    pool.is_sound(test, sample) and every member in sample.members { is_true_to(test, job, member) }
  }
}

pub spec fn is_true_to(test: Test, job: Job, member: Member) -> Bool {
  material = job.materials.get(member.material) else return false
  test.kinds.get(material.kind.key) == member.rule and match test.history.get(material.name.key) {
    some(past) => member.past == past
    none => member.past.all(level => level == 0)
  }
}

// The harm, in terms of the rows of history.csv: whichever row names a pooled material and one of
// the test's analytes, its result is below the lab's share of that material's limit. The row may be
// from any of `tests`. It's only let off if it counts as nothing found in its own.
pub spec fn pools_no_likely_failure(
  results: [PastResult],
  tests: [Test],
  test: Test,
  job: Job,
  samples: [Sample],
) -> Bool {
  every sample in samples {
    sample.members.size == 1 or every member in sample.members {
      job.materials.get(member.material) is some(material)
        and has_low_results(results, tests, test, material)
    }
  }
}

pub spec fn has_low_results(
  results: [PastResult],
  tests: [Test],
  test: Test,
  material: Material,
) -> Bool {
  rule = test.kinds.get(material.kind.key) else return false
  rule.limits.size == test.analytes.size and every past in results {
    every at, limit in rule.limits {
      if past.material.key == material.name.key and history.measures(past, test, at) {
        history.number_in(past).units * 100 < limit.units * test.method.alone_percent
          or history.counts_as(past, 0, tests)
      }
    }
  }
}

// The tenths of a milligram that all the samples weigh out or keep back of one material.
pub spec fn used(samples: [List<Sample>], material: Int) -> Int {
  samples.sum(of_test => used_by(of_test, material))
}

pub spec fn used_by(samples: [Sample], material: Int) -> Int {
  samples.sum(
    sample => times_in(sample.members, material) * (sample.portion.units + sample.reserve.units)
  )
}

fn all_samples(tests: [Test], job: Job) -> List<List<Sample>> {
  proved require every test in tests { lab.is_complete(test) }

  tests.map(test => samples_for(test, job))
}

fn samples_for(test: Test, job: Job) -> List<Sample> {
  proved require lab.is_complete(test)
  claim covers(test, job, result) and is_safe(test, job, result)
  claim every sample in result { is_worth_running(sample) }

  grouping.group(test, members_for(test, job))
}

fn members_for(test: Test, job: Job) -> List<Member> {
  claim every member in result { is_true_to(test, job, member) }
  claim every at, material in job.materials {
    times_in(result, at) == if test.kinds.has(material.kind.key) { 1 } else { 0 }
  }

  clean = List.filled(test.analytes.size, Level(0))
  var members = List<Member>()
  for at, material in job.materials {
    invariant every other, each in job.materials {
      times_in(members, other) == if other < at and test.kinds.has(each.kind.key) { 1 } else { 0 }
    }

    rule = test.kinds.get(material.kind.key) else continue
    members.push(Member {
      material: at,
      rule,
      past: test.history.get(material.name.key) else clean,
    })
  }

  members
}

fn needs_of(job: Job, samples: [List<Sample>]) -> List<Mg> {
  claim result.size == job.materials.size
  claim every material, need in result { need.units == used(samples, material) }

  var needs = List.filled(job.materials.size, Mg(0))
  for of_test in samples {
    for sample in of_test {
      for member in sample.members { needs[member.material] += sample.portion + sample.reserve }
    }
  }

  needs
}
