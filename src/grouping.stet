// Divides the materials that need a test into few samples.

import ./lab { Test }
import ./pool { Member, Sample }

// A pool can be no larger than its least tolerant member allows, so those members go first, and
// each joins the first sample that can take it. Without past results, that gives the fewest
// samples.
pub fn group(test: Test, members: [Member]) -> List<Sample> {
  proved require pool.have_limits(test, members)
  claim every material: Size {
    times_sampled(result, material) == times_in(members, material)
  }

  claim every sample in result { pool.is_sound(test, sample) and is_worth_running(sample) }
  claim every sample in result {
    every member in sample.members { members.has(member) }
  }

  queue = members.sorted_by(member => (tolerance(test, member), -past_share(member)))
  var samples = List<Sample>()
  for at, member in queue {
    invariant every material: Size {
      times_sampled(samples, material) == times_in(queue[..at], material)
    }

    place(test, edit samples, member)
  }

  samples
}

pub spec fn times_sampled(samples: [Sample], material: Int) -> Int {
  samples.sum(sample => times_in(sample.members, material))
}

pub spec fn times_in(members: [Member], material: Int) -> Int {
  members.count(member => member.material == material)
}

// If every member of a pool repeated its highest past results, no analyte would call for retests.
pub spec fn is_worth_running(sample: Sample) -> Bool {
  sample.members.size == 1 or every analyte, threshold in sample.thresholds {
    past_total(sample.members, analyte) <= threshold.units * sample.members.size
  }
}

pub spec fn past_total(members: [Member], analyte: Int) -> Int {
  members.sum(member => member.past.get(analyte)?.units else 0)
}

fn place(test: Test, edit samples: List<Sample>, member: Member) {
  proved require pool.have_limits(test, [member])
  proved require every sample in samples {
    pool.is_sound(test, sample) and is_worth_running(sample)
  }

  claim every material: Size {
    times_sampled(samples, material)
      == times_sampled(old samples, material) + times_in([member], material)
  }

  claim every sample in samples { pool.is_sound(test, sample) and is_worth_running(sample) }
  claim every sample in samples {
    every each in sample.members {
      each == member or (old samples).any(before => before.members.has(each))
    }
  }

  for at in 0..samples.size {
    if samples[at].members.size == test.method.max_pool { continue }
    larger = pool.pooled(test, samples[at].members + [copy member]) else continue
    if expects_retest(larger) { continue }
    samples[at] = larger
    return
  }

  samples.push(pool.alone(test, member))
}

// Whether the members' past results would add up to a reading above a threshold. Such a pool is
// safe, but it costs a test and saves none.
fn expects_retest(sample: Sample) -> Bool {
  proved require sample.members.size > 1
  proved require every member in sample.members { member.past.size == sample.thresholds.size }
  claim result == not is_worth_running(sample)

  for analyte, threshold in sample.thresholds {
    total = sample.members.sum(member => member.past[analyte])
    if total > threshold * sample.members.size { return true }
  }

  false
}

// How many times the member could be diluted before one of its limits could no longer be detected.
fn tolerance(test: Test, member: Member) -> F64 {
  var lowest = F64.infinity()
  for analyte, limit in member.rule.limits {
    lowest = min(lowest, F64(limit) / F64(test.analytes[analyte].detection))
  }

  lowest
}

// How near the member has come to a limit, from 0 for clean to 1 for at the limit.
fn past_share(member: Member) -> F64 {
  var highest = 0.0
  for analyte, limit in member.rule.limits {
    highest = max(highest, F64(member.past[analyte]) / F64(limit))
  }

  highest
}
