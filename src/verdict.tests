import ./fixtures { job_of, lead_test, metals_test, run_of }
import ./reading { Reading }

fn alone(lead: Reading?, cadmium: Reading?, material: Size = 0) -> Run {
  run_of([(material, 100)], [lead, cadmium])
}

fn pooled(lead: Reading?, cadmium: Reading?) -> Run { run_of([(0, 50), (1, 50)], [lead, cadmium]) }

const clean = Reading.below(0)
const high = Reading.exactly(500)

// The first material's verdict and the analytes behind it, which don't depend on the samples'
// order.
fn judged(runs: [Run]) -> (Verdict, List<Size>) {
  ordered: List<Run> = if each(true, false) { runs } else { runs.reversed() }
  outcome = outcome_of(metals_test(), ordered, 0, [90, 75])
  (outcome.verdict, outcome.analytes)
}

test "a material passes once each analyte is cleared, by whichever sample" {
  expect judged([pooled(clean, clean)]) == (:passed, [])
  expect judged([pooled(high, clean), alone(clean, none)]) == (:passed, [])
}

test "a material waits if it has no sample, or one that may yet clear it" {
  expect judged([]) == (:waiting, [])
  expect judged([alone(high, high, material: 1)]) == (:waiting, [])
  expect judged([pooled(clean, none)]) == (:waiting, [])
  expect judged([pooled(high, clean), alone(none, clean)]) == (:waiting, [])
}

test "a retest is for the analytes that all its samples have read and none has cleared" {
  expect judged([pooled(high, high)]) == (:retest, [0, 1])
  expect judged([pooled(none, high)]) == (:retest, [1])
  expect judged([pooled(high, high), alone(:below(500), none)]) == (:retest, [0])
}

test "a failure stands whatever else was read, and names only the analytes that failed" {
  other = each(alone(clean, clean), pooled(high, high), alone(none, none))
  expect judged([alone(none, high), other]) == (:failed, [1])
  expect judged([alone(none, high), other, alone(:above(90), none)]) == (:failed, [0, 1])
}

fn has_reserve(runs: [Run]) -> Bool { outcome_of(metals_test(), runs, 0, [90, 75]).has_reserve() }

test "only a material whose one sample is a pool still has its reserve" {
  (pool, unclear) = (pooled(high, high), alone(:below(500), none))
  expect has_reserve([pool]) and has_reserve([pool, alone(clean, clean, material: 1)])
  expect not has_reserve([unclear])
  expect not has_reserve([pool, unclear]) and not has_reserve([pool, pool])
}

// Samples that give a material this verdict.
fn giving(verdict: Verdict, material: Size) -> List<Run> {
  match verdict {
    :failed => [alone(high, clean, material)]
    :retest => [alone(:below(500), clean, material)]
    :waiting => []
    :passed => [alone(clean, clean, material)]
  }
}

test "a product gets the worst verdict of its own materials, in any of their tests" {
  (first, second, shared) = (each(Verdict.all), each(Verdict.all), each(Verdict.all))
  job = job_of(3, [[(0, 50)], [(0, 50), (1, 50)], [(2, 50)]])
  runs = [
    giving(first, 0) + giving(:passed, 1) + giving(:passed, 2),
    giving(second, 0) + giving(shared, 1) + giving(:passed, 2),
    [],
  ]

  verdicts = decide([metals_test(), metals_test(), lead_test()], job, runs)
  expect verdicts.outcomes[0].map(outcome => outcome?.verdict) == [first, second, none]
  worst = [Verdict.failed, :retest, :waiting, :passed].first_where(
    verdict => [first, second, shared].has(verdict)
  ) else panic("it's one of them")
  expect verdicts.products == [worst, shared, :passed]
}
