import shading { vec2 }
import ../rules/snag { Spot }

const space = Room(1.6, 0)

// How far a fiber goes in a second of steady wind.
fn blown(kind: Kind, wind: F32) -> F32 {
  var litter = Litter {}, air = Air(space.size)
  litter.drop(kind, vec2(300, 300))
  air.stir(vec2(300, 300), vec2(wind, 0), 1e6, 1)
  for _ in 0..60 { litter.step(space, air, 1.0 / 60.0) }
  litter.bodies[0].at.x - 300
}

test "lint outruns hair in a draft, and a crumb needs a gale" {
  expect blown(:lint, 300) > blown(:hair, 300) + 50
  expect blown(:hair, 300) > 100
  expect blown(:crumb, 300) == 0 and blown(:crumb, 900) > 50
}

test "no draft blows fluff out of the picture" {
  for wind in [F32(-2000), 2000] { expect 0 < 300 + blown(:lint, wind) < space.size.x }
}

// Rolls a hair and ten of something else into a clump, and returns its number.
fn roll(edit litter: Litter, kind: Kind, at: Vec2) -> Number {
  litter.drop(:hair, at)
  host = litter.bodies.keys().max() else 0
  for number in host + 1..=host + 10 {
    litter.drop(kind, at + vec2(3, 0))
    (hook, caught) = (litter.clump(host).seed, litter.clump(number).seed)
    spot = Spot { x: 0, y: 0 }
    litter.join(host, number, Snag { hook, hook_at: spot, caught, caught_at: spot, second: 0 })
  }

  litter.wind_up(1)
  host
}

test "an airy clump catches more wind than a dense one" {
  var litter = Litter {}, air = Air(space.size)
  (airy, dense) =
    (roll(edit litter, :lint, vec2(300, 200)), roll(edit litter, :crumb, vec2(300, 500)))
  air.stir(vec2(300, 300), vec2(400, 0), 1e6, 1)
  for _ in 0..60 { litter.step(space, air, 1.0 / 60.0) }
  expect litter.bodies[airy].at.x - 300 > (litter.bodies[dense].at.x - 300) * 3 > 0
}

test "the pieces that are picked off a clump scatter, and the rest stays as it was" {
  var litter = Litter {}
  number = roll(edit litter, :lint, vec2(600, 300))
  litter.ledger.conduct(:ground, :fluff(number), 33)
  pieces = litter.pick_apart(number, 4)
  expect pieces.all(piece => litter.ledger.charge(:fluff(piece)) == 3)
  expect pieces.map(piece => litter.clump(piece).seed.id) == [10, 9, 8, 7]
  expect (litter.clump(number).size(), litter.bodies[number].curls.size) == (7, 7)

  for _ in 0..60 { litter.step(space, Air(space.size), 1.0 / 60.0) }
  expect pieces.all(piece => (litter.bodies[piece].at - litter.bodies[number].at).length() > 60)
  expect litter.pick_apart(number, 99).size == 6 and litter.bodies.size == 11
}
