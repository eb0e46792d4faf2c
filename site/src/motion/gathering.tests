import ./helpers { littered }

// How many fibers there are after dust has had a minute to drift in.
fn a_minute_later(fibers: Int) -> Int {
  var litter = littered(fibers), rng = random.new(1)
  for _ in 0..3600 { drift_in(edit litter, Room(1.6, 0), edit rng, 1.0 / 60.0) }
  litter.ledger.fibers_on_floor()
}

test "dust drifts in until the floor has 1,700 fibers" {
  expect a_minute_later(1650) == 1700
  expect a_minute_later(1701) == 1701
}
