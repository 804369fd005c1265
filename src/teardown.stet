// Decides which toys each material is collected from, and so how many have to be taken apart.

import ./job { Job, Source, Sources }
import ./lab { Mg }
import ./supply

// `toys` has a count for each product. `taken` has a list for each material, which says how much to
// collect from each of its sources.
pub data Teardown { toys: List<Int>, taken: List<List<Mg>> }

// Collects what's needed of each material. `suggested` has a count of toys for each product,
// which are enough. The counts in the result come from what is really taken, and are no higher.
pub fn collect(job: Job, needs: [Mg], suggested: [Int]) -> Teardown {
  require needs.size == job.materials.size and needs.all(need => need >= 0)
  require suggested.size == job.products.size and suggested.all(count => count >= 0)
  proved require supply.is_enough(job, needs, suggested)
  claim result.taken.size == needs.size
  claim every at, material in job.materials {
    result.taken[at].sum() == needs[at]
      and provides(result.toys, material.sources, result.taken[at])
  }

  claim result.toys.size == job.products.size
  claim every product, count in result.toys { 0 <= count <= suggested[product] }

  var toys = List.filled(job.products.size, 0), taken = List<List<Mg>>()
  for at, material in job.materials {
    amounts = split(needs[at], material.sources, suggested)
    add_toys(edit toys, material.sources, amounts)
    taken.push(amounts)
  }

  Teardown { toys, taken }
}

// Whether the toys yield the amount that is taken from each source.
pub spec fn provides(toys: [Int], sources: [Source], amounts: [Mg]) -> Bool {
  amounts.size == sources.size and every at, source in sources {
    source.product < toys.size
      and 0 <= amounts[at].units <= toys[source.product] * source.per_toy.units
  }
}

// Takes from the largest supply first, so that a material comes from few products.
fn split(need: Mg, sources: Sources, suggested: [Int]) -> List<Mg> {
  require need >= 0
  proved require supply.total(suggested, sources) >= need.units
  claim result.size == sources.size and result.sum() == need
  claim every amount in result { amount >= 0 }
  claim provides(suggested, sources, result)

  supplies = sources.map(source => yield_up_to(need, source, suggested[source.product]))
  var amounts = List.filled(sources.size, Mg(0)), left = need
  order = List.filled_by(sources.size, at => at).sorted_by(at => -supplies[at])
  for turn, at in order {
    invariant every other, taken in amounts { 0 <= taken <= supplies[other] }
    invariant every other, taken in amounts { taken == 0 or order[..turn].has(other) }
    invariant left == 0 or every other in order[..turn] { amounts[other] == supplies[other] }
    invariant amounts.size == sources.size and left >= 0 and amounts.sum() + left == need

    amount = min(left, supplies[at])
    amounts[at] += amount
    left -= amount
  }

  prove left == 0 or every at, source in sources {
    amounts[at].units == suggested[source.product] * source.per_toy.units
  }

  prove left == 0 or amounts.sum().units == supply.total(suggested, sources)
  amounts
}

fn add_toys(edit toys: List<Int>, sources: [Source], amounts: [Mg]) {
  require amounts.size == sources.size and amounts.all(amount => amount >= 0)
  claim provides(toys, sources, amounts)
  claim toys.size == old toys.size and every product, count in toys { count >= (old toys)[product] }
  claim every product, count in toys {
    count == (old toys)[product] or any at, source in sources {
      source.product == product and (count - 1) * source.per_toy.units < amounts[at].units
    }
  }

  for at, source in sources {
    toys[source.product] = max(toys[source.product], toys_for(amounts[at], source))
  }
}

// The fewest toys that yield `amount`.
pub fn toys_for(amount: Mg, source: Source) -> Int { amount.units.ceil_div(source.per_toy.units) }

// How much of `need` the toys yield. Stopping there keeps the product from overflowing.
pub fn yield_up_to(need: Mg, source: Source, toys: Int) -> Mg {
  require need >= 0 and toys >= 0
  claim 0 <= result <= need
  claim result.units == min(need.units, toys * source.per_toy.units)

  if toys >= toys_for(need, source) { need } else { source.per_toy * toys }
}
