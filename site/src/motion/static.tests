import shading { vec2 }

fn source(holder: Holder, x: F32, charge: Int) -> Source {
  Source { holder, at: vec2(x, 300), radius: 30, charge }
}

// How fast a wool fiber is sent toward a charge that's 120 mm away.
fn approach(own: Int, other: Int) -> F32 {
  var litter = Litter()
  litter.drop(:red_wool, vec2(300, 300))
  litter.conduct(:ground, :fluff(0), own)
  pull(edit litter, [source(:hand, 420, other)], 0.1)
  litter.bodies[0].velocity.x
}

test "like charges repel, unlike ones attract, and either draws neutral fluff" {
  expect approach(3, 200) < 0 and approach(-3, -200) < 0
  expect approach(3, -200) > approach(0, -200) > 0
  expect approach(0, 200) == approach(0, -200)
}

test "every charge leaks away in the end" {
  var litter = Litter(), rng = random.new(1)
  litter.drop(:lint, vec2(300, 300))
  litter.rub(:red, :hand, 200)
  litter.conduct(:hand, :fluff(0), -50)
  for _ in 0..10 { leak(edit litter, edit rng) }
  expect 110 < litter.ledger.charge(:sock(:red)) < 140

  for _ in 0..400 { leak(edit litter, edit rng) }
  expect [Holder.hand, :sock(:red), :fluff(0), :ground].all(
    holder => litter.ledger.charge(holder) == 0
  )
}

test "a spark jumps only between large and opposite charges that are near each other" {
  var litter = Litter()
  litter.rub(:red, :hand, 300)
  sock = source(:sock(:red), 300, 300)
  expect discharge(edit litter, [sock, source(:hand, 600, -300)]) is none
  expect discharge(edit litter, [sock, source(:hand, 400, -100)]) is none
  expect discharge(edit litter, [sock, source(:hand, 400, 300)]) is none
  expect discharge(edit litter, [sock, source(:hand, 400, -300)]) is not none
  expect (litter.ledger.charge(:sock(:red)), litter.ledger.charge(:hand)) == (255, -255)
}
