// Looks for a small number of toys that yield what's needed of every material. Finding the smallest
// is as hard as set cover, so this makes a greedy choice and then improves it. teardown.stet then
// decides how much is collected from each product.

import ./job { Job, OnHand }
import ./lab { Mg }
import ./supply
import ./teardown

// Masses here are in tenths of a milligram, and wide enough for any count of toys times any yield.
type Part { material: Size, per_toy: i128 }

// The job turned around, with a list of parts and a limit for each product. Only proofs read the
// other fields.
type Catalog {
  products: List<List<Part>>,
  on_hand: List<OnHand?>,
  job: ProofOnly<Job>,
  needs: ProofOnly<List<Mg>>,
}
  claim @needs.size == @job.materials.size
  claim @on_hand.size == @products.size == @job.products.size
  claim every at, product in @job.products { @on_hand[at] == product.on_hand }
  claim every product, parts in @products { lists(parts, product, @job) }

// `surplus` is what the toys yield of each material beyond its need, and is negative for a
// shortage.
type Choice { toys: List<Int>, surplus: List<i128> }

// Later rounds seldom save anything, and the limit bounds the time.
const max_rounds = 8

// Returns a count for each product. The toys are on hand, they are enough, and none of them could
// be left out.
pub fn suggest(job: Job, needs: [Mg]) -> List<Int> {
  require needs.size == job.materials.size
  proved require not supply.has_shortage(job, needs)
  claim supply.is_on_hand(job, result)
  claim supply.is_enough(job, needs, result) and supply.has_no_spare(job, needs, result)
  claim if search(job.without_numbers(), needs) returns toys and supply.is_on_hand(job, toys) {
    result == toys
  }

  // A limit can steer the search even if it's never reached in the end, so try without them first.
  usual = search(job.without_numbers(), needs)
  if are_on_hand(job, usual) { usual } else { search(job, needs) }
}

fn are_on_hand(job: Job, toys: [Int]) -> Bool {
  proved require toys.size == job.products.size
  claim result == supply.is_on_hand(job, toys)

  for at, product in job.products {
    if product.on_hand is some(limit) and toys[at] > limit { return false }
  }

  true
}

fn search(job: Job, needs: [Mg]) -> List<Int> {
  require needs.size == job.materials.size
  proved require not supply.has_shortage(job, needs)
  claim supply.is_on_hand(job, result)
  claim supply.is_enough(job, needs, result) and supply.has_no_spare(job, needs, result)

  catalog = Catalog {
    products: parts_by_product(job),
    on_hand: job.products.map(product => product.on_hand),
    job: proof_only(job),
    needs: proof_only(needs),
  }

  var choice = Choice {
    toys: List.filled(catalog.products.size, 0),
    surplus: needs.map(need => -i128(need.units)),
  }

  // A material that only one product has leaves no choice, so those toys come first.
  for at, material in job.materials {
    invariant is_tallied(choice, catalog)

    [source] = material.sources else continue
    lacking = teardown.toys_for(needs[at], source) - choice.toys[source.product]
    if lacking > 0 { choice.add(catalog, source.product, lacking) }
  }

  richest = job.materials.map(
    material => material.sources.map(source => source.per_toy.units).max()
      else panic("a material has a source")
  )
  choice.fill(catalog, richest)
  for product in 0..catalog.products.size {
    invariant every done in 0..product { is_trimmed(choice, catalog, done) }

    choice.trim(catalog, product)
  }

  for _ in 0..max_rounds {
    invariant is_lean(choice, catalog)

    before = choice.toys.sum()
    for product in 0..catalog.products.size { choice.trade_for(catalog, product) }

    if choice.toys.sum() == before { break }
  }

  choice.toys
}

fn parts_by_product(job: Job) -> List<List<Part>> {
  claim result.size == job.products.size
  claim every product, parts in result { lists(parts, product, job) }

  var products = List.filled(job.products.size, List<Part>())
  for at, material in job.materials {
    invariant every product, parts in products {
      every part in parts { is_part_of(part, product, job) }
    }

    for source_at, source in material.sources {
      invariant every product, parts in products {
        every other, each in job.materials {
          yield_of(parts, other)
            == if other < at {
              supply.per_toy(each.sources, product)
            } else if other == at {
              supply.per_toy(material.sources[..source_at], product)
            } else {
              0
            }
        }
      }

      proof supply.per_toy_of_source(material.sources, source_at)
      products[source.product].push(Part { material: at, per_toy: source.per_toy.units })
    }
  }

  products
}

fn Choice.add(edit self, catalog: Catalog, product: Size, count: Int) {
  proved require is_tallied(self, catalog) and product < @toys.size and @toys[product] + count >= 0
  proved require if catalog.on_hand[product] is some(limit) { @toys[product] + count <= limit }
  claim is_tallied(self, catalog)
  claim @toys == (old @toys).with_item_at(product, old @toys[product] + count)
  claim every material, amount in @surplus {
    amount == (old @surplus)[material] + yield_of(catalog.products[product], material) * count
  }

  @toys[product] += count
  for at, part in catalog.products[product] {
    invariant every material, amount in @surplus {
      amount
        == (old @surplus)[material] + yield_of(catalog.products[product][..at], material) * count
    }

    @surplus[part.material] += part.per_toy * count
  }

  prove every material in catalog.job.materials {
    supply.total(@toys, material.sources)
      == supply.total(old @toys, material.sources)
        + count * supply.per_toy(material.sources, product)
  } by {
    supply.total_after_change(old @toys, @toys, product, material.sources)
  }
}

// How many of `wanted` more toys of the product are on hand.
fn Choice.available(self, catalog: Catalog, product: Size, wanted: Int) -> Int {
  limit = catalog.on_hand[product] else return wanted
  min(wanted, limit - @toys[product])
}

// Adds the most useful toys until nothing is short.
fn Choice.fill(edit self, catalog: Catalog, richest: [Int]) {
  proved require is_tallied(self, catalog)
  claim is_met(self, catalog)

  var candidates = List.filled_by(@toys.size, product => product)
  while @surplus.any(amount => amount < 0) {
    candidates.retain(product => @available(catalog, product, 1) > 0)
    best = candidates.max_by(product => @usefulness(catalog.products[product], richest))
      else panic("a shortage has a source with toys left")

    // The product stays just as useful until one of its materials is within a toy of enough.
    whole_toys = catalog.products[best]
        .filter(part => @surplus[part.material] < 0)
        .map(part => -@surplus[part.material] / part.per_toy)
        .min()
      else panic("a useful product eases a shortage")
    @add(catalog, best, @available(catalog, best, max(Int(whole_toys), 1)))
  }
}

// How much one toy eases the shortages, counting each in toys of that material's richest product.
fn Choice.usefulness(self, parts: [Part], richest: [Int]) -> F64 {
  var total = 0.0
  for part in parts {
    shortage = -@surplus[part.material]
    if shortage > 0 {
      total += F64(min(shortage, part.per_toy)) / F64(richest[part.material])
    }
  }

  total
}

// Leaves out as many of the product's toys as can be spared.
fn Choice.trim(edit self, catalog: Catalog, product: Size) {
  proved require is_met(self, catalog) and product < @toys.size
  claim is_met(self, catalog) and is_trimmed(self, catalog, product)
  claim every other in 0..@toys.size {
    if is_trimmed(old self, catalog, other) { is_trimmed(self, catalog, other) }
  }

  var spare = i128(@toys[product])
  for at, part in catalog.products[product] {
    invariant 0 <= spare <= @toys[product]
    invariant every each in catalog.products[product][..at] {
      spare * each.per_toy <= @surplus[each.material]
    }

    invariant spare == @toys[product] or any each in catalog.products[product] {
      @surplus[each.material] - spare * each.per_toy < each.per_toy
    }

    if spare == 0 { return }
    spare = min(spare, @surplus[part.material] / part.per_toy)
  }

  @add(catalog, product, -Int(spare))
}

// Tries more of this product's toys, in ever smaller steps, and keeps each step that frees a
// greater number of other toys.
fn Choice.trade_for(edit self, catalog: Catalog, product: Size) {
  proved require is_lean(self, catalog) and product < @toys.size
  claim is_lean(self, catalog)

  var step = @toys.max() else return
  while step > 0 {
    invariant is_lean(self, catalog)

    step = @available(catalog, product, step)
    if step == 0 { return }

    var trial = copy self
    trial.add(catalog, product, step)
    for other in 0..catalog.products.size {
      invariant every done in 0..other { done == product or is_trimmed(trial, catalog, done) }

      if other != product { trial.trim(catalog, other) }
    }

    trial.trim(catalog, product)
    if trial.toys.sum() < @toys.sum() { self = trial }
    step /= 2
  }
}

// ## What the search keeps true

// The parts are exactly what one toy of the product yields.
spec fn lists(parts: [Part], product: Int, job: Job) -> Bool {
  (every part in parts { is_part_of(part, product, job) }) and every at, material in job.materials {
    yield_of(parts, at) == supply.per_toy(material.sources, product)
  }
}

spec fn is_part_of(part: Part, product: Int, job: Job) -> Bool {
  part.material < job.materials.size
    and 0 < part.per_toy == supply.per_toy(job.materials[part.material].sources, product)
}

spec fn yield_of(parts: [Part], material: Int) -> Int {
  parts.sum(part => if part.material == material { part.per_toy } else { 0 })
}

// The toys are on hand, and the surplus is right for them.
spec fn is_tallied(choice: Choice, catalog: Catalog) -> Bool {
  choice.toys.size == catalog.products.size
    and choice.surplus.size == catalog.needs.size
    and (every count in choice.toys { count >= 0 })
    and supply.is_on_hand(catalog.job, choice.toys)
    and every at, material in catalog.job.materials {
      choice.surplus[at] == supply.total(choice.toys, material.sources) - catalog.needs[at].units
    }
}

spec fn is_met(choice: Choice, catalog: Catalog) -> Bool {
  is_tallied(choice, catalog) and every amount in choice.surplus { amount >= 0 }
}

// None of the product's toys can be spared.
spec fn is_trimmed(choice: Choice, catalog: Catalog, product: Int) -> Bool {
  is_tallied(choice, catalog)
    and 0 <= product < choice.toys.size
    and (choice.toys[product] == 0
      or any part in catalog.products[product] { choice.surplus[part.material] < part.per_toy })
}

spec fn is_lean(choice: Choice, catalog: Catalog) -> Bool {
  is_met(choice, catalog)
    and every product in 0..choice.toys.size { is_trimmed(choice, catalog, product) }
}
