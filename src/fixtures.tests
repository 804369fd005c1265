// Values that the tests of several modules start from.

import ./bench { Portion, Run }
import ./job { Job, Material, OnHand, Product, Source }
import ./lab { Analyte, KindRule, Level, Limit, Mass, Method, PoolGroup, Test }
import ./names { Spelling }
import ./pool { Member }
import ./reading { Reading }

pub const method = Method {
  sample: 100,
  min_portion: 10,
  max_pool: 5,
  margin_percent: 20,
  alone_percent: 50,
}

pub fn lead_test(detection: Limit = 5, take how: Method = method) -> Test {
  Test {
    name: Spelling("Lead"),
    method: how,
    analytes: [Analyte { name: Spelling("Pb"), detection }],
    kinds: Map(),
    history: Map(),
  }
}

// It measures Pb and Cd in paint, whose limits are 90 and 75.
pub fn metals_test() -> Test {
  analytes = ["Pb", "Cd"].map(name => Analyte { name: Spelling(name), detection: 5 })
  var test = Test { ..lead_test(), name: Spelling("Metals"), analytes }
  test.kinds["paint"] = KindRule { group: "coatings", limits: [90, 75] }
  test
}

pub fn paint(
  material: Size,
  limit: Limit = 90,
  past: Level = 0,
  take group: PoolGroup? = "coatings",
) -> Member {
  Member { material, rule: KindRule { group, limits: [limit] }, past: [past] }
}

pub fn paints(count: Size) -> List<Member> { List.filled_by(count, material => paint(material)) }

// A job of paints named m0, m1 and so on, with these sources among the products p0, p1 and so on.
pub fn job_of(product_count: Size, sources: [List<(Size, Mass)>]) -> Job {
  Job {
    products: List.filled_by(product_count, at => Product { name: Spelling("p{at}") }),
    materials: List.filled_by(sources.size, at => Material {
      name: Spelling("m{at}"),
      kind: Spelling("paint"),
      sources: sources[at].map(((product, per_toy)) => Source { product, per_toy }),
    }),
  }
}

pub fn with_on_hand(take job: Job, counts: [OnHand?]) -> Job {
  products = List.filled_by(counts.size, at => Product { ..job.products[at], on_hand: counts[at] })
  Job { ..job, products }
}

// A sample with these materials and masses, and a reading or none for each analyte.
pub fn run_of(portions: [(Size, Mass)], readings: [Reading?], name: Str = "1") -> Run {
  var read = Map<Size, Reading>()
  for analyte, reading in readings { read[analyte] = reading else continue }
  Run {
    name,
    portions: portions.map(((material, mass)) => Portion { material, mass }),
    readings: read,
  }
}
