import ./helpers { littered }

test "a sock sheds a fiber for each stretch of rubbing, and the hand takes the opposite charge" {
  var litter = Litter()
  var rng = random.new(1)
  var sock = Sock { dye: :blue, at: vec2(300, 300), angle: 0 }
  litter.admit_sock(:blue)
  for _ in 0..56 { sock.rub(edit litter, :hand, sock.at, 10, edit rng) }
  expect litter.ledger.sock(:blue).fibers.size == 150 and litter.bodies.size == 10
  expect litter.ledger.floor.all(
    (_, fluff) => fluff.clump.seed.kind == :blue_wool and fluff.charge == -3
  )
  expect (litter.ledger.charge(:hand), litter.ledger.charge(:sock(:blue))) == (120, -90)
}

test "a sock covers its leg and its toe, but not the crook between them" {
  sock = Sock { dye: :red, at: vec2(300, 300), angle: 1.5708 }
  expect sock.covers(vec2(314, 200)) and sock.covers(vec2(242, 388))
  expect not sock.covers(vec2(230, 260))
}

// Rubs a red sock for so many stretches, and returns the floor's fibers and the rubber's charge.
fn after_rubbing(fibers: Int, is_by_hand: Bool, stretches: F32) -> (Int, Int) {
  var litter = littered(fibers), rng = random.new(1)
  var sock = Sock { dye: :red, at: vec2(300, 300), angle: 0 }
  rubber = if is_by_hand { Holder.hand } else { :ferret }
  litter.admit_sock(:red)
  sock.rub(edit litter, rubber, sock.at, stretches * rub_length, edit rng)
  (litter.ledger.fibers_on_floor(), litter.ledger.charge(rubber))
}

test "a sock stops shedding when the floor is full, and sooner for the ferret, but still charges" {
  expect after_rubbing(2590, true, 20) == (2600, -240)
  expect after_rubbing(1840, false, 20) == (1850, -240)
  expect after_rubbing(2000, false, 20) == (2000, -240)
}

test "a sock that has been rubbed bare gives no more wool or charge" {
  expect after_rubbing(0, true, 200) == (160, -1920)
}
