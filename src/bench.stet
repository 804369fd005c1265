// The samples that the bench really weighed and read, which needn't be the plan's, and what each
// one shows about its members.

import ./lab { Level, Limit, Mass, Method, Test }

// ND and <LOQ are `below(0)`, since they have no number and so leave the level at the floor.
pub type Reading = exactly(Level) | below(Level) | above(Level)

// `material` is a position in the job. `mass` is none until it has been weighed.
pub data Portion { material: Size, mass: Mass? }

// One sample of a test. `readings` has those that are in, by the analyte's position in the test.
pub data Run { name: Text, portions: List<Portion>, readings: Map<Size, Reading> }
  where readings.is_empty() or every portion in portions { portion.mass is not none }

pub fn Run.is_pool(self) -> Bool { @portions.size > 1 }

pub fn Run.has(self, material: Size) -> Bool {
  @portions.any(portion => portion.material == material)
}

// Whether the sample shows that this member is within its limit for the analyte.
pub fn Run.clears(self, test: Test, material: Size, analyte: Size, limit: Limit) -> Bool {
  some(:exactly(number) | :below(number)) = @readings.get(analyte) else return false
  portion = @portions.first_where(each => each.material == material) else return false

  // Amounts of the analyte are compared, and not concentrations, so that nothing is rounded. `held`
  // is the sample's level times its mass.
  total = @portions.sum(each => each.weighed())
  at_floor = i128(test.analytes[analyte].detection.units) * max(total, test.method.sample.units)
  held = max(at_floor, i128(number.units) * total)
  allowed = i128(limit.units) * portion.weighed()
  if not @is_pool() { return held <= allowed }

  held < allowed
    and held * 100 <= allowed * (100 - test.method.margin_percent)
    and portion.weighed() >= test.method.min_portion.units
}

// In tenths of a milligram.
fn Portion.weighed(self) -> Int {
  (@mass else panic("a sample that was read is weighed")).units
}

// Whether the sample shows that this member is over its limit for the analyte.
pub fn Run.condemns(self, material: Size, analyte: Size, limit: Limit) -> Bool {
  if @is_pool() or not @has(material) { return false }
  match @readings.get(analyte) {
    some(:exactly(number)) => number > limit
    some(:above(number)) => number >= limit
    some(:below(_)) | none => false
  }
}
