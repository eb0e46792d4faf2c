fn run(edit air: Air, steps: Int) {
  for _ in 0..steps { air.step(0, 1.0 / 60.0) }
}

// How much a push to the right has changed the air at a place, some steps later.
fn change_at(at: Vec2, steps: Int) -> Vec2 {
  var stirred = Air(vec2(1440, 720)), still = Air(vec2(1440, 720))
  stirred.stir(vec2(400, 360), vec2(900, 0), 80, 1)
  run(edit stirred, steps)
  run(edit still, steps)
  stirred.velocity_at(at) - still.velocity_at(at)
}

test "a draft travels on ahead, curls back at its sides, and dies down" {
  expect change_at(vec2(520, 360), 20).x > 150
  expect change_at(vec2(440, 500), 10).x < -20
  expect change_at(vec2(1300, 100), 10).length() < 10
  expect change_at(vec2(520, 360), 400).length() < 10
}

test "a draft that's aimed at the wall turns aside along it" {
  var air = Air(vec2(1440, 720))
  air.stir(vec2(720, 600), vec2(0, 900), 80, 1)
  run(edit air, 25)
  expect air.velocity_at(vec2(720, 755)).y < 60
  expect air.velocity_at(vec2(810, 730)).x - air.velocity_at(vec2(630, 730)).x > 150
}
