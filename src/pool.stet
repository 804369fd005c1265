// Decides which materials may share a sample, what is weighed, and which reading calls for retests.

import ./lab { KindRule, Level, Method, Mg, Ppm, Test, are_detectable }

// A material as one test sees it. `material` is its position in the job, and `past` has its highest
// past result for each analyte, or 0.
pub data Member { material: Size, rule: KindRule, past: List<Level> }
  where past.size == rule.limits.size

// One run of a test. Each member gives `portion` to it, and `reserve` more is kept back from each.
// A reading above an analyte's threshold calls for retests of a pool, and fails a single material.
pub data Sample { members: List<Member>, portion: Mg, reserve: Mg, thresholds: List<Level> }

pub fn Sample.is_pool(self) -> Bool { @members.size > 1 }

pub fn is_likely_failure(method: Method, member: Member) -> Bool {
  claim result == has_high_result(method, member)

  for analyte, limit in member.rule.limits {
    if member.past[analyte] * 100 >= limit * method.alone_percent { return true }
  }

  false
}

pub fn alone(test: Test, member: Member) -> Sample {
  proved require are_detectable(member.rule.limits, test.analytes)
  claim is_sound(test, result) and result.members == [member]

  Sample {
    members: [member],
    portion: test.method.sample,
    reserve: 0,
    thresholds: member.rule.limits,
  }
}

// Returns a sample with equal portions of the members, or none if they may not be pooled.
pub fn pooled(test: Test, take members: List<Member>) -> Sample? {
  require members.size >= 2
  proved require have_limits(test, members)
  claim if result is some(sample) { is_sound(test, sample) and sample.members == old members }

  // A pool is only refused if no choice of portions and thresholds would follow the rules.
  claim if result is none {
    every other: Sample { other.members != old members or not is_sound(test, other) }
  }

  method = test.method
  count = members.size
  portion = method.sample.div(count, :down)
  if count > method.max_pool or portion < method.min_portion { return none }

  group = try members[0].rule.group
  if members.any(member => member.rule.group != group) { return none }
  if members.any(member => is_likely_failure(method, member)) { return none }

  var thresholds = List<Level>()
  for at, analyte in test.analytes {
    threshold = retest_threshold(method, members, at)
    if not is_readable(threshold, analyte.detection, portion * count, method.sample) { return none }
    thresholds.push(threshold)
  }

  Sample { members, portion, reserve: method.sample, thresholds }
}

// The pool's reading if its strictest member were at its limit and the others were clean, less the
// margin. Even with no margin it stays below that reading, since only a higher one is retested.
fn retest_threshold(method: Method, members: [Member], analyte: Size) -> Level {
  require members.size >= 1
  claim every member in members {
    analyte < member.rule.limits.size
      and catches(method, result.units, members.size, member.rule.limits[analyte])
  }

  claim is_highest(method, result, members, analyte)

  var strictest = members[0].rule.limits[analyte]
  for member in members { strictest = min(strictest, member.rule.limits[analyte]) }

  with_margin = (strictest * (100 - method.margin_percent)).div(100, :down)
  threshold = min(with_margin, strictest - 0.0001).div(members.size, :down)

  // It's enough to catch the strictest member.
  prove every member in members {
    member.rule.limits.get(analyte) is some(limit) and limit >= strictest
  }

  // The threshold does.
  prove catches(method, threshold.units, members.size, strictest)

  // A higher one wouldn't.
  prove not catches(method, threshold.units + 1, members.size, strictest)
  threshold
}

// Rounding the portions down can leave a pool lighter than a full sample, which puts less of the
// analyte in front of the instrument. So this compares amounts, and not concentrations.
fn is_readable(reading: Ppm, detection: Ppm, weighed: Mg, full_sample: Mg) -> Bool {
  i128(reading.units) * weighed.units >= i128(detection.units) * full_sample.units
}

// ## The rules for a sample

pub spec fn is_sound(test: Test, sample: Sample) -> Bool {
  have_limits(test, sample.members)
    and if sample.members.size == 1 {
      sample.portion == test.method.sample
        and sample.reserve == 0
        and sample.thresholds == sample.members[0].rule.limits
    } else {
      fits_method(test.method, sample)
        and is_one_group(sample.members)
        and (every member in sample.members { not has_high_result(test.method, member) })
        and hides_nothing(test, sample)
        and retests_no_sooner(test.method, sample)
        and sample.reserve == test.method.sample
    }
}

pub spec fn have_limits(test: Test, members: [Member]) -> Bool {
  every member in members { are_detectable(member.rule.limits, test.analytes) }
}

pub spec fn fits_method(method: Method, sample: Sample) -> Bool {
  2 <= sample.members.size <= method.max_pool
    and sample.portion >= method.min_portion
    and sample.portion.units * sample.members.size <= method.sample.units
    and (sample.portion.units + 1) * sample.members.size > method.sample.units
}

pub spec fn is_one_group(members: [Member]) -> Bool {
  every member in members {
    member.rule.group is not none and member.rule.group == members[0].rule.group
  }
}

pub spec fn has_high_result(method: Method, member: Member) -> Bool {
  any at, limit in member.rule.limits {
    member.past[at].units * 100 >= limit.units * method.alone_percent
  }
}

pub spec fn hides_nothing(test: Test, sample: Sample) -> Bool {
  count = sample.members.size
  sample.thresholds.size == test.analytes.size and every at, threshold in sample.thresholds {
    threshold.units * (sample.portion.units * count)
        >= test.analytes[at].detection.units * test.method.sample.units
      and every member in sample.members {
        at < member.rule.limits.size
          and catches(test.method, threshold.units, count, member.rule.limits[at])
      }
  }
}

// A threshold that is lower than it has to be is safe, but calls for needless retests.
pub spec fn retests_no_sooner(method: Method, sample: Sample) -> Bool {
  every at, threshold in sample.thresholds { is_highest(method, threshold, sample.members, at) }
}

// Whether a threshold that is 0.0001 ppm higher would miss one of the members.
pub spec fn is_highest(method: Method, threshold: Ppm, members: [Member], analyte: Int) -> Bool {
  any member in members {
    member.rule.limits.get(analyte) is some(limit)
      and not catches(method, threshold.units + 1, members.size, limit)
  }
}

// Whether a material at `limit`, diluted `count` times, reads above the threshold by the margin.
pub spec fn catches(method: Method, threshold_units: Int, count: Int, limit: Ppm) -> Bool {
  threshold_units * count < limit.units
    and threshold_units * count * 100 <= limit.units * (100 - method.margin_percent)
}

// The harm that must never happen. Whatever the members really contain, if one is at or over its
// limit, then the sample holds enough of the analyte to detect, and reads above its threshold. The
// one exception is a single material that is exactly at its limit, which passes.
pub proof fn no_failure_hides(
  test: Test,
  sample: Sample,
  analyte: Size,
  contents: [Level],
  failing: Size,
) {
  require is_sound(test, sample)
  require analyte < test.analytes.size and failing < contents.size == sample.members.size
  require contents[failing] >= sample.members[failing].rule.limits[analyte]

  spec amount = contents.sum(content => content.units) * sample.portion.units
  spec weighed = sample.members.size * sample.portion.units
  claim amount >= test.analytes[analyte].detection.units * test.method.sample.units
  claim amount > sample.thresholds[analyte].units * weighed
    or (contents.size == 1 and contents[failing] == sample.members[failing].rule.limits[analyte])
}
