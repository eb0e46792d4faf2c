test "a sock sheds a fiber for each stretch of rubbing, and the hand takes the opposite charge" {
  var litter = Litter()
  var rng = random.new(1)
  var sock = Sock { dye: :blue, at: vec2(300, 300), angle: 0 }
  litter.admit_sock(:blue)
  for _ in 0..56 { sock.rub(edit litter, :hand, sock.at, 10, edit rng) }
  expect litter.ledger.sock(:blue).fibers.size == 150 and litter.bodies.size == 10
  expect litter.ledger.floor.all(
    (_, fluff) => fluff.clump.seed.kind == :blue_wool and fluff.charge == -3
  )
  expect (litter.ledger.charge(:hand), litter.ledger.charge(:sock(:blue))) == (120, -90)
}

test "a sock covers its leg and its toe, but not the crook between them" {
  sock = Sock { dye: :red, at: vec2(300, 300), angle: 1.5708 }
  expect sock.covers(vec2(314, 200)) and sock.covers(vec2(242, 388))
  expect not sock.covers(vec2(230, 260))
}
