import ./fixtures { job_of, with_on_hand }
import ./lab { Mass }

test "every product's toys count, and just enough is enough" {
  job = with_on_hand(job_of(3, [[(0, 40), (1, 25), (2, 5)]]), [1, 2, 2])
  check(job, [100])
  expect check(job, [100.1]) fails Shortage { material: "m0", need: 100.1, held: 100 }
}

test "a product with no number supplies its own materials, but no others" {
  job = with_on_hand(job_of(2, [[(0, 50), (1, 0.1)], [(0, 50)], [(0, 1)]]), [0, none])
  expect check(job, [2_000_000_000, 100, 100]) fails Shortage { material: "m1", need: 100, held: 0 }
}

test "a million toys of a tonne each, in many products, don't overflow" {
  sources = List.filled_by(2000, product => (Size(product), Mass(1_000_000_000)))
  check(with_on_hand(job_of(2000, [sources]), List.filled(2000, 1_000_000)), [2_000_000_000])
}
