// The samples that the bench really weighed and read, which needn't be the plan's, and what each
// one shows about its members.

import ./lab { Level, Limit, Mass, Method, Test }
import ./reading { Reading }

// `material` is a position in the job. `mass` is none until it has been weighed.
pub data Portion { material: Size, mass: Mass? }

// One sample of a test. `readings` has those that are in, by the analyte's position in the test.
pub data Run { name: Text, portions: List<Portion>, readings: Map<Size, Reading> }
  where readings.is_empty() or every portion in portions { portion.mass is not none }

pub fn Run.is_pool(self) -> Bool { @portions.size > 1 }

pub fn Run.has(self, material: Size) -> Bool {
  @portions.any(portion => portion.material == material)
}

// Whether the sample shows that this member is within its limit for the analyte.
pub fn Run.clears(self, test: Test, material: Size, analyte: Size, limit: Limit) -> Bool {
  claim result == is_cleared(test, self, material, analyte, limit)
  claim if result { shows_within(test, self, material, analyte, limit) }

  some(:exactly(number) | :below(number)) = @readings.get(analyte) else return false
  portion = @portions.first_where(each => each.material == material) else return false

  // Amounts of the analyte are compared, and not concentrations, so that nothing is rounded. `held`
  // is the sample's level times its mass.
  total = @portions.sum(each => each.weighed())
  at_floor = i128(test.analytes[analyte].detection.units) * max(total, test.method.sample.units)
  held = max(at_floor, i128(number.units) * total)
  allowed = i128(limit.units) * portion.weighed()
  if not @is_pool() { return held <= allowed }

  held < allowed
    and held * 100 <= allowed * (100 - test.method.margin_percent)
    and portion.weighed() >= test.method.min_portion.units
}

// In tenths of a milligram.
fn Portion.weighed(self) -> Int {
  (@mass else panic("a sample that was read is weighed")).units
}

// Whether the sample shows that this member is over its limit for the analyte.
pub fn Run.condemns(self, material: Size, analyte: Size, limit: Limit) -> Bool {
  claim result == is_failed(self, material, analyte, limit)

  if @is_pool() or not @has(material) { return false }
  match @readings.get(analyte) {
    some(:exactly(number)) => number > limit
    some(:above(number)) => number >= limit
    some(:below(_)) | none => false
  }
}

// ## The rules for a sample

pub spec fn is_member(run: Run, material: Int) -> Bool {
  any portion in run.portions { portion.material == material }
}

pub spec fn mass_of(portion: Portion) -> Int { portion.mass?.units else 0 }
pub spec fn total_mass(run: Run) -> Int { run.portions.sum(portion => mass_of(portion)) }

// The level is the higher of the floor and the reading's number. This is that level times the
// sample's total mass, which is always a whole number of units.
pub spec fn level_times_mass(method: Method, detection: Limit, number: Level, total: Int) -> Int {
  floor = detection.units * if total < method.sample.units { method.sample.units } else { total }
  max(floor, number.units * total)
}

pub spec fn is_cleared(test: Test, run: Run, material: Size, analyte: Size, limit: Limit) -> Bool {
  some(:exactly(number) | :below(number)) = run.readings.get(analyte) else return false
  portion = run.portions.first_where(each => each.material == material) else return false
  detection = test.analytes.get(analyte)?.detection else return false
  amount = level_times_mass(test.method, detection, number, total_mass(run))
  if run.portions.size == 1 { return amount <= limit.units * total_mass(run) }

  amount < limit.units * mass_of(portion)
    and amount * 100 <= limit.units * mass_of(portion) * (100 - test.method.margin_percent)
    and mass_of(portion) >= test.method.min_portion.units
}

pub spec fn is_failed(run: Run, material: Size, analyte: Size, limit: Limit) -> Bool {
  run.portions.size == 1
    and run.portions[0].material == material
    and ((run.readings.get(analyte) is some(:exactly(number)) and number > limit)
      or (run.readings.get(analyte) is some(:above(least)) and least >= limit))
}

// The harm, without the rule's terms. The reading puts a ceiling on what the sample held, and so
// does the least that the instrument could have missed. If all of it came from this material, the
// material would still be within its limit.
pub spec fn shows_within(
  test: Test,
  run: Run,
  material: Size,
  analyte: Size,
  limit: Limit,
) -> Bool {
  some(:exactly(number) | :below(number)) = run.readings.get(analyte) else return false
  detection = test.analytes.get(analyte)?.detection else return false
  (every portion in run.portions { portion.mass is not none }) and any portion in run.portions {
    portion.material == material
      and number.units * total_mass(run) <= limit.units * mass_of(portion)
      and detection.units * total_mass(run) <= limit.units * mass_of(portion)
      and detection.units * test.method.sample.units <= limit.units * mass_of(portion)
  }
}
