import shading { vec2 }
import ./motion/body { Body }
import ./rules/judging

fn World.run(edit self, seconds: F32) {
  for _ in 0..(seconds * 60).to_int_clamped() { @step() }
}

// Moves the pointer steadily to a place.
fn World.glide(edit self, to: Vec2, seconds: F32) {
  (from, steps) = (@hand.at, (seconds * 60).to_int_clamped(1, 9999))
  for k in 1..=steps {
    @touch(:move(@room.to_window(from.mix(to, F32(k) / F32(steps)))))
    @step()
  }
}

fn World.scrub(edit self, dye: Dye, strokes: Int) {
  at = @socks.first_where(sock => sock.dye == dye)?.at else panic("that sock is here")
  @glide(at, 2.5)
  @touch(:press(@room.to_window(at)))
  for k in 0..strokes {
    @glide(at + vec2(if k % 2 == 0 { -65 } else { 65 }, 0), 0.13)
  }

  @touch(:release)
}

fn World.leader(self) -> Body {
  @litter.bodies[@litter.largest() else panic("there's a bunny")]
}

// Presses just behind the largest bunny, and sweeps through it toward a place.
fn World.herd(edit self, toward: Vec2) {
  from = @leader().at
  heading = (toward - from).normalize_or_zero()
  @touch(:press(@room.to_window(from - heading * 60)))
  @glide(from + heading * 200, 0.6)
  @touch(:release)
}

// Rubs two socks, and then herds the largest bunny into the others.
fn grow_a_prize() -> World {
  var world = World(1.6)
  world.touch(:move(world.room.to_window(vec2(360, 370))))
  world.scrub(:red, 36)
  world.scrub(:gold, 36)
  for _ in 0..20 {
    if world.leader().ribbon is not none { break }
    others = world.litter.bunnies().filter(number => number != world.litter.largest())
    next = others.max_by(number => world.litter.clump(number).size()) else break
    world.herd(world.litter.bodies[next].at)
  }

  world
}

test "a viewer can grow a prize specimen, and roll it out through the gap" {
  var world = grow_a_prize()
  expect world.litter.bodies.any((_, body) => body.ribbon is not none)
  expect world.litter.ledger.shelf.is_empty()

  for _ in 0..12 {
    if world.litter.ledger.shelf.is_empty() { world.herd(vec2(720, -60)) }
  }

  [specimen] = world.litter.ledger.shelf else panic("one specimen was rolled out")
  expect judging.count(specimen.clump, :red_wool) >= 25
  expect world.litter.shelved[0].curls.size == specimen.clump.size()
}

test "the gap lets nothing out but a prize, and only while the viewer is steering" {
  var world = grow_a_prize()
  world.touch(:leave)
  world.run(5)
  for _, edit body in world.litter.bodies {
    if body.ribbon is not none { (body.at, body.velocity) = (vec2(720, 30), vec2(0, -900)) }
  }

  world.run(1)
  expect world.litter.ledger.shelf.is_empty()

  var young = World(1.6)
  young.touch(:move(young.room.to_window(vec2(700, 600))))
  for _ in 0..4 {
    young.glide(vec2(720, -90), 1)
    young.touch(:press(young.room.to_window(vec2(700, 600))))
  }

  expect young.litter.ledger.shelf.is_empty()
    and young.litter.bodies.all((_, body) => body.at.y >= 0)
}
