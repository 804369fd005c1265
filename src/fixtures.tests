// Values that the tests of several modules start from.

import ./lab { Analyte, KindRule, Level, Limit, Method, Test }
import ./pool { Member }

pub const method = Method {
  sample: 100,
  min_portion: 10,
  max_pool: 5,
  margin_percent: 20,
  alone_percent: 50,
}

pub fn lead_test(detection: Limit = 5, take how: Method = method) -> Test {
  Test {
    name: "Lead",
    method: how,
    analytes: [Analyte { name: "Pb", detection }],
    kinds: Map(),
    history: Map(),
  }
}

pub fn paint(
  material: Size,
  limit: Limit = 90,
  past: Level = 0,
  take group: Text? = "coatings",
) -> Member {
  Member { material, rule: KindRule { group, limits: [limit] }, past: [past] }
}

pub fn paints(count: Size) -> List<Member> { List.filled_by(count, material => paint(material)) }
