// Finds a material that all the toys on hand together hold too little of.

import ./job { Job, Source }
import ./lab { Mg }
import ./supply
import ./teardown

pub data Shortage { material: Text, need: Mg, held: Mg }

pub Shortage is Shown {
  fn text(self) -> Text {
    "too few toys on hand for {@material}, which needs {@need} mg where they hold {@held} mg"
  }
}

// Fails at the first such material. `needs` has a mass for each of the job's.
pub fn check(job: Job, needs: [Mg]) {
  require needs.size == job.materials.size and needs.all(need => need >= 0)
  claim fails == supply.has_shortage(job, needs)

  for at, material in job.materials {
    need = needs[at]
    held = held_up_to(need, job, material.sources)
    if held < need { fail Shortage { material: material.name.typed, need, held } }
  }
}

// How much of `need` the toys on hand yield. A product with no number yields all of it.
fn held_up_to(need: Mg, job: Job, sources: [Source]) -> Mg {
  require need >= 0
  claim (result < need) == supply.is_short(job, sources, need.units)
  claim if result < need { result.units == supply.held(job, sources) }

  var held = Mg(0)
  for at, source in sources {
    invariant held.units == min(need.units, supply.held(job, sources[..at]))

    toys = job.products[source.product].on_hand else return need
    held += teardown.yield_up_to(need - held, source, toys)
  }

  held
}
