// What it means for a choice of toys to be enough, and to have none to spare. Only claims use this.
// Masses here are in tenths of a milligram.

import ./job { Job, Source }
import ./lab { Mg }

// `toys` has a count for each product, and `needs` has a mass for each material.
pub spec fn is_enough(job: Job, needs: [Mg], toys: [Int]) -> Bool {
  needs.size == job.materials.size
    and every at, material in job.materials { total(toys, material.sources) >= needs[at].units }
}

// With one toy fewer of any product, some material would be short, wherever it was collected.
pub spec fn has_no_spare(job: Job, needs: [Mg], toys: [Int]) -> Bool {
  needs.size == job.materials.size and every product, count in toys {
    count == 0
      or count > 0 and any at, material in job.materials {
        total(toys, material.sources) - per_toy(material.sources, product) < needs[at].units
      }
  }
}

// No count is above its product's number on hand.
pub spec fn is_on_hand(job: Job, toys: [Int]) -> Bool {
  toys.size == job.products.size and every at, product in job.products {
    if product.on_hand is some(limit) { toys[at] <= limit }
  }
}

// Every product that has the material has a number on hand, and all those toys yield less than
// `need`.
pub spec fn is_short(job: Job, sources: [Source], need: Int) -> Bool {
  (every source in sources { job.products.get(source.product)?.on_hand is not none })
    and held(job, sources) < need
}

// All that the toys on hand yield of one material, from the products that have a number.
pub spec fn held(job: Job, sources: [Source]) -> Int {
  sources.sum(source => (job.products.get(source.product)?.on_hand else 0) * source.per_toy.units)
}

pub spec fn has_shortage(job: Job, needs: [Mg]) -> Bool {
  needs.size == job.materials.size
    and any at, material in job.materials { is_short(job, material.sources, needs[at].units) }
}

// The harm of a refusal: if a material is short, no choice of the toys on hand would have been
// enough.
pub proof fn no_toys_would_do(job: Job, sources: [Source], need: Int, toys: [Int]) {
  require is_short(job, sources, need) and is_on_hand(job, toys)
  claim total(toys, sources) < need
}

// All that the toys yield of one material.
pub spec fn total(toys: [Int], sources: [Source]) -> Int {
  sources.sum(source => (toys.get(source.product) else 0) * source.per_toy.units)
}

// What one toy of the product yields of one material, which may be nothing.
pub spec fn per_toy(sources: [Source], product: Int) -> Int {
  sources.sum(source => if source.product == product { source.per_toy.units } else { 0 })
}

pub proof fn total_after_change(before: [Int], after: [Int], product: Size, sources: [Source]) {
  require product < before.size == after.size
  require every other, count in after { other == product or count == before[other] }
  claim total(after, sources)
    == total(before, sources) + (after[product] - before[product]) * per_toy(sources, product)

  if sources.size > 0 {
    total_after_change(before, after, product, sources[..sources.size - 1])
  }
}

// A product is only once among a material's sources.
pub proof fn per_toy_of_source(sources: [Source], at: Size) {
  require at < sources.size
  require every next in 1..sources.size { sources[next - 1].product < sources[next].product }
  claim per_toy(sources, sources[at].product) == sources[at].per_toy.units
}
