// The samples that the bench really weighed and read, which needn't be the plan's.

import ./lab { Level, Mass }

// ND and <LOQ are `below(0)`, since they have no number and so leave the level at the floor.
pub type Reading = exactly(Level) | below(Level) | above(Level)

// `material` is a position in the job. `mass` is none until it has been weighed.
pub data Portion { material: Size, mass: Mass? }

// One sample of a test. `readings` has those that are in, by the analyte's position in the test.
pub data Run { name: Text, portions: List<Portion>, readings: Map<Size, Reading> }

pub fn Run.is_pool(self) -> Bool { @portions.size > 1 }

pub fn Run.has(self, material: Size) -> Bool {
  @portions.any(portion => portion.material == material)
}
