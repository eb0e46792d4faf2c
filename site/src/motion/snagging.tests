import shading { vec2 }
import ../rules/fiber { Kind }
import ../world { World }

// Two fibers lie this far apart, and the second is moving. Returns how many things there are then.
fn after_meeting(one: Kind, other: Kind, apart: F32, speed: F32) -> Int {
  var litter = Litter()
  litter.drop(one, vec2(303, 303))
  litter.drop(other, vec2(303 + apart, 303), velocity: vec2(speed, 0))
  for round in 0..89 { tangle(edit litter, Room(1.6, 0), round) }
  litter.bodies.size
}

test "a hair snags lint that's blown across it" {
  expect after_meeting(:hair, :lint, 0, 200) == 1
  expect after_meeting(:lint, :hair, 0, 200) == 1
}

test "nothing joins without a hook, a touch and some motion" {
  expect after_meeting(:fur, :lint, 0, 200) == 2
  expect after_meeting(:hair, :lint, 70, 200) == 2
  expect after_meeting(:hair, :lint, 0, 0) == 2
}

// How far a spot is from a fiber, along the curve that it's drawn with.
fn distance_to(litter: Litter, fiber: Fiber, from: Spot) -> F32 {
  for number, body in litter.bodies {
    k = litter.clump(number).fibers.find(fiber) else continue
    drawn = body.curls[k].turned(body.turn)
    points = List.filled_by(201, step => body.at + drawn.point(F32(step) / 100 - 1).xy())
    return points.map(point => (point - vec2(F32(from.x), F32(from.y))).length()).min() else 999
  }

  panic("the fiber is on the floor")
}

test "the spots where a snag is recorded lie on the two fibers" {
  var world = World(1.6), checked = 0
  world.touch(:press(vec2(0.1, 0.4)))
  for round in 0..90 {
    world.touch(:move(vec2(0.1 + F32(round) * 0.009, 0.5)))
    for _ in 0..3 { world.step() }
    var litter = copy world.litter
    tangle(edit litter, Room(1.6, 77), round)
    for _, fluff in litter.ledger.floor {
      for arrival in fluff.clump.arrivals.filter(arrival => arrival.snag.second == 77) {
        expect distance_to(world.litter, arrival.snag.hook, arrival.snag.hook_at) < 1
        expect distance_to(world.litter, arrival.snag.caught, arrival.snag.caught_at) < 1
        checked += 1
      }
    }
  }

  expect checked > 10
}
