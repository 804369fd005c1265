// What it means for a choice of toys to be enough, and to have none to spare. Only claims use this.
// Masses here are in tenths of a milligram.

import ./job { Job, Source }
import ./lab { Mg }

// `toys` has a count for each product, and `needs` has a mass for each material.
pub spec fn is_enough(job: Job, needs: [Mg], toys: [Int]) -> Bool {
  needs.size == job.materials.size
    and every at, material in job.materials { total(toys, material.sources) >= needs[at].units }
}

// With one toy fewer of any product, some material would be short, wherever it was collected.
pub spec fn has_no_spare(job: Job, needs: [Mg], toys: [Int]) -> Bool {
  needs.size == job.materials.size and every product, count in toys {
    count == 0
      or count > 0 and any at, material in job.materials {
        total(toys, material.sources) - per_toy(material.sources, product) < needs[at].units
      }
  }
}

// All that the toys yield of one material.
pub spec fn total(toys: [Int], sources: [Source]) -> Int {
  sources.sum(source => (toys.get(source.product) else 0) * source.per_toy.units)
}

// What one toy of the product yields of one material, which may be nothing.
pub spec fn per_toy(sources: [Source], product: Int) -> Int {
  sources.sum(source => if source.product == product { source.per_toy.units } else { 0 })
}

pub proof fn total_after_change(before: [Int], after: [Int], product: Size, sources: [Source]) {
  require product < before.size == after.size
  require every other, count in after { other == product or count == before[other] }
  claim total(after, sources)
    == total(before, sources) + (after[product] - before[product]) * per_toy(sources, product)

  if sources.size > 0 {
    total_after_change(before, after, product, sources[..sources.size - 1])
  }
}

// A product is only once among a material's sources.
pub proof fn per_toy_of_source(sources: [Source], at: Size) {
  require at < sources.size
  require every next in 1..sources.size { sources[next - 1].product < sources[next].product }
  claim per_toy(sources, sources[at].product) == sources[at].per_toy.units
}
