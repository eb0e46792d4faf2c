import shading { direction, vec2 }
import ../rules/helpers as clumps {
  Recipe, featherweight, only_third, second_prize, snag_between, third_prize,
}
import ./helpers { drop, roll, tie }

const space = Room(1.6, 0)

// Nothing is let through the gap.
fn Litter.run(edit self, steps: Int, air: Air = Air(space.size)) {
  for _ in 0..steps { @step(space, air, 1.0 / 60.0, (_, _) => false) }
}

// How far a fiber goes in a second of steady wind.
fn blown(kind: Kind, wind: F32) -> F32 {
  var litter = Litter(), air = Air(space.size)
  litter.drop(kind, vec2(300, 300))
  air.stir(vec2(300, 300), vec2(wind, 0), 1e6, 1)
  litter.run(60, air: air)
  litter.bodies[0].at.x - 300
}

test "lint outruns hair in a draft, and a crumb needs a gale" {
  expect blown(:lint, 300) > blown(:hair, 300) + 50
  expect blown(:hair, 300) > 100
  expect blown(:crumb, 300) == 0 and blown(:crumb, 900) > 50
}

test "no draft blows fluff out of the picture" {
  for wind in [F32(-2000), 2000] { expect 0 < 300 + blown(:lint, wind) < space.size.x }
}

test "an airy clump catches more wind than a dense one" {
  var litter = Litter(), air = Air(space.size)
  (airy, dense) = (
    roll(edit litter, [(:hair, 1), (:lint, 10)], vec2(300, 200)),
    roll(edit litter, [(:hair, 1), (:crumb, 10)], vec2(300, 500)),
  )
  air.stir(vec2(300, 300), vec2(400, 0), 1e6, 1)
  litter.run(60, air: air)
  expect litter.bodies[airy].at.x - 300 > (litter.bodies[dense].at.x - 300) * 3 > 0
}

// Where a hair with all this on it has got to after a third of a second, and its airiness.
fn carried(recipe: Recipe, wind: Vec2) -> (Vec2, F64) {
  var litter = Litter(), air = Air(space.size)
  start = vec2(720, 360)
  number = roll(edit litter, [(Kind.hair, 1)] + recipe, start)
  litter.set_places(_ => start)
  air.stir(start, wind, 1e6, 1)
  litter.run(20, air: air)
  clump = litter.clump(number)
  (litter.bodies[number].at - start, F64(clump.bulk) / F64(clump.weight))
}

type Amount = Int where 1 <= it <= 150

test "of any two clumps, large or small, the airier goes further in any draft" (
  one: [(Kind, Amount); 3],
  other: [(Kind, Amount); 3],
  heading: u8,
  strength: u8,
) {
  downwind = direction(F32(heading) / 40)
  wind = downwind * (150 + F32(strength) * 2)
  [(dense_moved, dense), (airy_moved, airy)] = [one, other]
      .map(recipe => carried(recipe.map(((kind, amount)) => (kind, Int(amount))), wind))
      .sorted_by(outcome => outcome.1)
    else panic("there are two")

  expect dense_moved.dot(downwind) > 0
  expect airy < dense * 1.01 or airy_moved.dot(downwind) > dense_moved.dot(downwind)
}

test "lint makes the airiest clump, and then fur, wool, hair and crumbs" {
  distances =
    [Kind.lint, :fur, :red_wool, :hair, :crumb].map(kind => carried([(kind, 30)], vec2(400, 0)).0.x)
  for k in 1..distances.size { expect distances[k - 1] > distances[k] + 3 }
}

test "the pieces that are picked off a clump scatter, and the rest stays as it was" {
  var litter = Litter()
  number = roll(edit litter, [(:hair, 1), (:lint, 10)], vec2(600, 300))
  litter.conduct(:ground, :fluff(number), 33)
  pieces = litter.pick_apart(number, 4)
  expect pieces.all(piece => litter.ledger.charge(:fluff(piece)) == 3)
  expect pieces.map(piece => litter.clump(piece).seed.id) == [10, 9, 8, 7]
  expect (litter.clump(number).size(), litter.bodies[number].curls.size) == (7, 7)

  litter.run(60)
  expect pieces.all(piece => (litter.bodies[piece].at - litter.bodies[number].at).length() > 60)
  expect litter.pick_apart(number, 99).size == 6 and litter.bodies.size == 11
}

test "a burst leaves a tuft of 8 whole, and undoes everything larger" {
  var litter = Litter()
  at = vec2(600, 300)
  number = roll(edit litter, [(:hair, 280)], at)
  for size in [8, 9] {
    tie(edit litter, number, roll(edit litter, [(:hair, size)], at))
  }

  tuft = copy litter.clump(number).arrivals[279].clump

  litter.burst(number)
  left = litter.ledger.floor.values().map(fluff => fluff.clump)
  expect left.count(clump => clump.is_loose()) == 289
  expect tuft.size() == 8 and left.filter(clump => not clump.is_loose()) == [tuft]
}

// A hair snags 4 lint, a tuft of 3 wool and 2 fur. Then the tuft's wool snags a crumb, and the hair
// another lint.
fn roll_around_a_tuft(edit litter: Litter) -> Number {
  at = vec2(600, 300)
  number = roll(edit litter, [(:hair, 1), (:lint, 4)], at)
  tuft = roll(edit litter, [(:red_wool, 3)], at)
  hook = litter.clump(tuft).seed
  tie(edit litter, number, tuft)
  for _ in 0..2 { tie(edit litter, number, drop(edit litter, :fur, at)) }

  crumb = drop(edit litter, :crumb, at)
  litter.join(number, crumb, snag_between(hook, litter.clump(crumb).seed))
  tie(edit litter, number, drop(edit litter, :lint, at))
  litter.wind_up(1)
  number
}

test "what's plucked takes its own shapes and its share of the charge, and is thrown clear" {
  var litter = Litter()
  number = roll_around_a_tuft(edit litter)
  litter.conduct(:ground, :fluff(number), 120)
  before = copy litter.bodies[number]
  litter.pluck(number, 4)
  [tuft, crumb] = litter.ledger.floor.keys().filter(other => other != number).sorted()
    else panic("two pieces came off")
  expect [number, tuft, crumb].map(each => litter.ledger.charge(:fluff(each))) == [80, 30, 10]

  kept = [0, 1, 2, 3, 4, 8, 9, 11]
  expect litter.clump(number).fibers.map(fiber => Int(fiber.id)) == kept
  expect litter.bodies[number].curls == kept.map(k => before.curls[k])
  expect litter.bodies[number].sides == kept.map(k => before.sides[k])
  expect litter.bodies[tuft].curls.map(curl => curl.along)
    == before.curls[5..8].map(curl => curl.along)

  litter.run(60)
  for piece in [tuft, crumb] {
    body = litter.bodies[piece]
    expect (body.at - before.at).length() > before.radius + body.radius and body.shy_seconds > 1
  }
}

test "even a crumb from deep in a large bunny comes to rest outside it" {
  var whole = Litter()
  number = roll(edit whole, [(:hair, 1), (:crumb, 30), (:red_wool, 370)], vec2(720, 360))
  for position in 0..30 {
    var litter = copy whole
    litter.pluck(number, position)
    litter.run(150)
    [bunny, crumb] = litter.bodies.values() else panic("one piece came off")
    expect (crumb.at - bunny.at).length() > bunny.radius + crumb.radius
  }
}

test "plucking the last piece is just like picking it, but for where the piece sets off from" {
  var plucked = Litter()
  number = roll_around_a_tuft(edit plucked)
  plucked.conduct(:ground, :fluff(number), 100)
  var picked = copy plucked
  while not plucked.clump(number).is_loose() {
    plucked.pluck(number, plucked.clump(number).arrivals.size - 1)
    [piece] = picked.pick_apart(number, 1) else panic("one piece came off")
    thrown = copy picked.bodies[piece]
    picked.set_places(body => if body == thrown { plucked.bodies[piece].at } else { body.at })
    expect plucked == picked
  }
}

test "a bunny wears a ribbon and pricks up its ears only while it has earned them" {
  var litter = Litter()
  number = roll(edit litter, only_third, vec2(600, 300))
  expect (litter.bodies[number].awards.ribbon, litter.bodies[number].perk) == (:third, 1)

  [lint] = litter.pick_apart(number, 1) else panic("one piece came off")
  litter.wind_up(1)
  expect (litter.bodies[number].awards.ribbon, litter.bodies[number].perk) == (none, 0)

  tie(edit litter, number, lint)
  expect litter.bodies[number].awards.ribbon == :third
}

test "a prize that's picked off a larger one has its own ribbon again" {
  var litter = Litter()
  host = roll(edit litter, second_prize, vec2(600, 300))
  guest = roll(edit litter, third_prize, vec2(700, 300))
  tie(edit litter, guest, host)
  [piece] = litter.pick_apart(host, 1) else panic("one piece came off")
  expect (litter.bodies[host].awards.ribbon, litter.bodies[piece].awards.ribbon)
    == (:second, :third)
}

test "a rosette alone raises a bunny's ears, for as long as it's held" {
  var litter = Litter()
  number = roll(edit litter, featherweight, vec2(600, 300))
  expect litter.bodies[number].awards == Awards { rosettes: [:featherweight] }
  expect litter.bodies[number].perk == 1

  hair = drop(edit litter, :hair, vec2(600, 300))
  tie(edit litter, number, hair)
  litter.wind_up(1)
  expect litter.bodies[number].awards.is_empty() and litter.bodies[number].perk == 0
}
