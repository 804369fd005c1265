import ./fixtures { lead_test, method, run_of }

// What a sample with these masses shows about its first member. The limit is 90, and the detection
// limit is 10.
fn shown(masses: [Mass], reading: Reading?, margin: lab.Margin = 20) -> Str {
  lead = lead_test(detection: 10, how: Method { ..method, margin_percent: margin })
  run = run_of(List.filled_by(masses.size, at => (at, masses[at])), [reading])
  match (run.clears(lead, 0, 0, 90), run.condemns(0, 0, 90)) {
    (true, true) => "both"
    (true, false) => "cleared"
    (false, true) => "failed"
    (false, false) => "neither"
  }
}

fn alone(mass: Mass, reading: Reading?) -> Str { shown([mass], reading) }

test alone {
  100, none              => "neither"
  100, :exactly(90)      => "cleared"
  100, :exactly(90.0001) => "failed"
  100, :below(90)        => "cleared"
  100, :below(90.0001)   => "neither"
  100, :above(0)         => "neither"
  100, :above(89.9999)   => "neither"
  100, :above(90)        => "failed"
}

test "a light sample has a higher floor, but its number stands" {
  expect alone(11.2, :below(0)) == "cleared"
  expect alone(11.1, each(:below(0), :exactly(0), :exactly(90))) == "neither"
  expect alone(11.2, :exactly(90)) == "cleared"
  expect alone(0.1, :exactly(90.0001)) == "failed"
}

test "a heavy sample has no lower floor" {
  expect shown([100, 620], :below(0)) == "cleared"
  expect shown([100, 620.1], :below(0)) == "neither"
}

test "a member of a pool is judged by its own mass, with the margin" {
  expect shown([25, 75], :exactly(18)) == "cleared"
  expect shown([25, 75], :exactly(18.0001)) == "neither"
  expect shown([24.9, 75.1], :exactly(18)) == "neither"
  expect shown([13.9, 13.8], :below(0)) == "cleared"
  expect shown([13.8, 13.9], :below(0)) == "neither"
}

test "with no margin, a member of a pool that may be at its limit isn't cleared" {
  expect shown([50, 50], :exactly(44.9999), margin: 0) == "cleared"
  expect shown([50, 50], :exactly(45), margin: 0) == "neither"
}

test "only a member of a pool has to weigh the least portion" {
  lead = lead_test(detection: 0.0001)
  expect run_of([(0, 9.9)], [:below(0)]).clears(lead, 0, 0, 90)
  run = run_of([(0, 9.9), (1, 10)], [:below(0)])
  expect not run.clears(lead, 0, 0, 90) and run.clears(lead, 1, 0, 90)
}

test "a pool fails nobody, and >N clears nobody" {
  expect shown([50, 50], each(:exactly(1_000_000), :above(1_000_000), :above(0))) == "neither"
}

test "a sample shows nothing about a material that isn't in it" {
  run = run_of([(0, 100)], [each(:exactly(0), :exactly(500))])
  expect not run.clears(lead_test(), 1, 0, 90) and not run.condemns(1, 0, 90)
}

test "the largest numbers don't overflow" {
  run = run_of([(0, 1_000_000_000), (1, 1_000_000_000)], [:exactly(400_000)])
  expect run.clears(lead_test(), 0, 0, 1_000_000)
    and not run.clears(lead_test(), 0, 0, 999_999.9999)
}
