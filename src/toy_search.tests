import random
import ./fixtures { job_of, with_on_hand }
import ./lab { Mass }

expect suggest(job_of(0, []), []) == []

test "toys that are needed anyway supply the materials that they share" {
  job = job_of(2, [[(0, 10)], [(0, 20), (1, 500)]])
  expect suggest(job, [100, 150]) == [10, 0]
}

test "one product that has everything beats two that are richer in one material each" {
  job = job_of(3, [[(0, 50), (2, 40)], [(1, 50), (2, 40)]])
  expect suggest(job, [200, 200]) == [0, 0, 5]
}

test "billions of toys take no longer to count" {
  job = job_of(3, [[(0, 0.1), (1, 0.2)], [(1, 0.1), (2, 0.2)], [(0, 1_000_000_000), (2, 0.1)]])
  expect suggest(job, [2_000_000_000, 2_000_000_000, 100]).sum() == 15_000_000_000
}

fn is_enough(job: Job, needs: [Mg], toys: [Int]) -> Bool {
  for at, material in job.materials {
    if material.sources.sum(source => source.per_toy * toys[source.product]) < needs[at] {
      return false
    }
  }

  true
}

// Six materials among four products. Ten toys of each product are always enough.
fn small_job(seed: Int) -> (Job, List<Mg>) {
  var rng = random.new(seed)
  sources = List.filled_by(6, _ => {
    products = rng.sample([0, 1, 2, 3], rng.between(1, 4)).sorted()
    products.map(product => (Size(product), Mass(rng.between(15, 120))))
  })

  (job_of(4, sources), List.filled_by(6, _ => Mg(rng.between(100, 150))))
}

test "the toys are enough, and none can be left out" (seed: Int) {
  (job, needs) = small_job(seed)
  toys = suggest(job, needs)
  expect is_enough(job, needs, toys)
  for product, count in toys {
    var fewer = copy toys
    fewer[product] -= 1
    expect count == 0 or not is_enough(job, needs, fewer)
  }
}

fn fewest_toys(job: Job, needs: [Mg]) -> Int {
  var fewest = 40
  for digits in 0..11.pow(4) {
    toys = [digits % 11, digits / 11 % 11, digits / 121 % 11, digits / 1331]
    if toys.sum() < fewest and is_enough(job, needs, toys) and fits(job, toys) {
      fewest = toys.sum()
    }
  }

  fewest
}

test "on these small jobs, the search does as well as trying every count" {
  var found = 0, fewest = 0
  for seed in 0..200 {
    (job, needs) = small_job(seed)
    found += suggest(job, needs).sum()
    fewest += fewest_toys(job, needs)
  }

  expect found == fewest
}

// ## Toys on hand

fn fits(job: Job, toys: [Int]) -> Bool {
  for at, count in toys {
    if count > (job.products[at].on_hand else count) { return false }
  }

  true
}

test "what a product's toys on hand lack comes from the next best" {
  job = job_of(3, [[(0, 50), (1, 10), (2, 20)]])
  expect suggest(with_on_hand(job, [1, none, none]), [110]) == [1, 0, 3]
  expect suggest(with_on_hand(job, [0, none, 2]), [110]) == [0, 7, 2]
}

test "a trade doesn't take more toys than are on hand" {
  job = job_of(3, [[(0, 50), (2, 40)], [(1, 50), (2, 40)]])
  expect suggest(with_on_hand(job, [none, none, 4]), [200, 200]) == [1, 1, 4]
}

test "a million toys on hand take no longer to count" {
  job = with_on_hand(job_of(2, [[(0, 1), (1, 0.1)]]), [1_000_000, none])
  expect suggest(job, [2_000_000_000]) == [1_000_000, 19_990_000_000]
}

// A small job in which some products have few toys. Those are topped up until they're enough.
fn scarce_job(seed: Int) -> (Job, List<Mg>) {
  (job, needs) = small_job(seed)
  var rng = random.new(seed ^ 1)
  var counts = List.filled_by(4, _ => if rng.below(3) == 0 { 10 } else { rng.below(3) })
  while not is_enough(job, needs, counts) { counts[rng.below(4)] += 1 }
  (with_on_hand(job, counts.map(count => if count >= 10 { none } else { OnHand.of(count) })), needs)
}

test "the toys are on hand and enough, and none can be left out" (seed: Int) {
  (job, needs) = scarce_job(seed)
  toys = suggest(job, needs)
  expect fits(job, toys) and is_enough(job, needs, toys)
  for product, count in toys {
    var fewer = copy toys
    fewer[product] -= 1
    expect count == 0 or not is_enough(job, needs, fewer)
  }
}

test "numbers that the usual toys fit change nothing, even if they only just fit" (seed: Int) {
  (job, needs) = small_job(seed)
  (usual, spare) = (suggest(job, needs), each(0, 1))
  expect suggest(with_on_hand(job, usual.map(count => OnHand.of(count + spare))), needs) == usual
}

test "on 200 small jobs whose usual toys don't fit, it does as well as trying every count" {
  var found = 0, fewest = 0, tried = 0, seed = 0
  while tried < 200 {
    (job, needs) = scarce_job(seed)
    seed += 1
    if fits(job, suggest(job.without_numbers(), needs)) { continue }
    tried += 1
    found += suggest(job, needs).sum()
    fewest += fewest_toys(job, needs)
  }

  expect found == fewest
}
