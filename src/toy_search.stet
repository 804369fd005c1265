// Looks for a small number of toys that yield what's needed of every material. Finding the smallest
// is as hard as set cover, so this makes a greedy choice and then improves it. Nothing here decides
// whether a plan is safe, since teardown.stet takes the answer only as a suggestion.

import ./job { Job }
import ./lab { Mg }
import ./teardown

// Masses here are in tenths of a milligram, and wide enough for any count of toys times any yield.
type Part { material: Size, per_toy: i128 }

// `surplus` is what the toys yield of each material beyond its need, and is negative for a
// shortage.
type Choice { toys: List<Int>, surplus: List<i128> }

// Later rounds seldom save anything, and the limit bounds the time.
const max_rounds = 8

// Returns a count for each product. The toys are enough, and none of them could be left out.
pub fn suggest(job: Job, needs: [Mg]) -> List<Int> {
  products = parts_by_product(job)
  var choice = Choice {
    toys: List.filled(products.size, 0),
    surplus: needs.map(need => -i128(need.units)),
  }

  // A material that only one product has leaves no choice, so those toys come first.
  for at, material in job.materials {
    [source] = material.sources else continue
    lacking = teardown.toys_for(needs[at], source) - choice.toys[source.product]
    if lacking > 0 { choice.add(products, source.product, lacking) }
  }

  richest = job.materials.map(
    material => material.sources.map(source => source.per_toy.units).max()
      else panic("a material has a source")
  )
  choice.fill(products, richest)
  for product in 0..products.size { choice.trim(products, product) }
  for _ in 0..max_rounds {
    before = choice.toys.sum()
    for product in 0..products.size { choice.trade_for(products, product) }
    if choice.toys.sum() == before { break }
  }

  choice.toys
}

fn parts_by_product(job: Job) -> List<List<Part>> {
  var products = List.filled(job.products.size, List<Part>())
  for at, material in job.materials {
    for source in material.sources {
      products[source.product].push(Part { material: at, per_toy: source.per_toy.units })
    }
  }

  products
}

fn Choice.add(edit self, products: [List<Part>], product: Size, count: Int) {
  @toys[product] += count
  for part in products[product] { @surplus[part.material] += part.per_toy * count }
}

// Adds the most useful toys until nothing is short.
fn Choice.fill(edit self, products: [List<Part>], richest: [Int]) {
  while @surplus.any(amount => amount < 0) {
    best = products.find_max_by(parts => @usefulness(parts, richest))
      else panic("a shortage has a source")

    // The product stays just as useful until one of its materials is within a toy of enough.
    whole_toys = products[best]
        .filter(part => @surplus[part.material] < 0)
        .map(part => -@surplus[part.material] / part.per_toy)
        .min()
      else panic("a useful product eases a shortage")
    @add(products, best, max(Int(whole_toys), 1))
  }
}

// How much one toy eases the shortages, counting each in toys of that material's richest product.
fn Choice.usefulness(self, parts: [Part], richest: [Int]) -> F64 {
  var total = 0.0
  for part in parts {
    shortage = -@surplus[part.material]
    if shortage > 0 {
      total += F64(min(shortage, part.per_toy)) / F64(richest[part.material])
    }
  }

  total
}

// Leaves out as many of the product's toys as can be spared.
fn Choice.trim(edit self, products: [List<Part>], product: Size) {
  var spare = i128(@toys[product])
  for part in products[product] {
    if spare == 0 { return }
    spare = min(spare, @surplus[part.material] / part.per_toy)
  }

  @add(products, product, -Int(spare))
}

// Tries more of this product's toys, in ever smaller steps, and keeps each step that frees a
// greater number of other toys.
fn Choice.trade_for(edit self, products: [List<Part>], product: Size) {
  var step = @toys.max() else return
  while step > 0 {
    var trial = copy self
    trial.add(products, product, step)
    for other in 0..products.size {
      if other != product { trial.trim(products, other) }
    }

    trial.trim(products, product)
    if trial.toys.sum() < @toys.sum() { self = trial }
    step /= 2
  }
}
