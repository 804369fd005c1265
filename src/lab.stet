// What the lab knows about each test: its method, its limits and its past results.

import unicode
import ./names { Spelling }

// The balance reads to 0.1 mg.
pub type Mg = Decimal(1)

// A mass that the lab states. The bound is a tonne, which keeps the arithmetic exact.
pub type Mass = Mg where 0.1 <= it <= 1_000_000_000

// Milligrams of an analyte in a kilogram of sample.
pub type Ppm = Decimal(4)
pub type Level = Ppm where 0 <= it <= 1_000_000
pub type Limit = Level where it > 0

pub type PoolSize = Int where it >= 1
pub type Margin = Int where 0 <= it <= 99
pub type Percent = Int where 1 <= it <= 100

// How the samples of one test are prepared and judged.
pub data Method {
  sample: Mass,       // what one run takes
  min_portion: Mass,  // the least that may be weighed into a pool
  max_pool: PoolSize,
  margin_percent: Margin,  // how far a retest reading is lowered, for error in measuring
  alone_percent: Percent,  // the share of a limit at which a past result marks a likely failure
}

// A substance that a test measures. `detection` is the least that the instrument reliably reads in
// a full sample.
pub data Analyte { name: Spelling, detection: Limit }

// The key of a group's name. It's never one of the ways in which a lab says that there is no group.
pub type PoolGroup = Text where is_group_name(it)

const words_for_no_group: [Str] = ["none", "no", "n/a", "na", "không", "khong"]

fn is_group_name(key: Str) -> Bool {
  key.chars.any(c => unicode.is_letter(c) or unicode.is_digit(c))
    and not words_for_no_group.has(key)
}

// What one test asks of one kind of material. Kinds with the same `group` may be pooled, and a kind
// with none is never pooled. `limits` has an item for each of the test's analytes.
pub data KindRule { group: PoolGroup?, limits: List<Limit> }

// The test is required of exactly the kinds in `kinds`. `history` has each material's highest past
// result for each analyte, from whichever test, unless all are 0. `tested` has the materials with a
// result from this test.
pub data Test {
  name: Spelling,
  method: Method,
  analytes: List<Analyte>,
  kinds: Map<Text, KindRule>,
  history: Map<Text, List<Level>>,
  tested: Set<Text> = Set(),
}

// No list of the test falls short, and each limit can be seen in a full sample.
pub spec fn is_complete(test: Test) -> Bool {
  test.analytes.size > 0
    and has_every_limit(test)
    and every _, past in test.history { past.size == test.analytes.size }
}

pub spec fn has_every_limit(test: Test) -> Bool {
  every _, rule in test.kinds { are_detectable(rule.limits, test.analytes) }
}

// Whether each analyte has a limit, and one that the instrument can detect.
pub spec fn are_detectable(limits: [Limit], analytes: [Analyte]) -> Bool {
  limits.size == analytes.size and every at, limit in limits { limit >= analytes[at].detection }
}
