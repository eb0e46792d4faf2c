import shading { vec2 }
import ../rules/fiber { Kind }

// Two fibers lie this far apart, and the second is moving. Returns how many things there are then.
fn after_meeting(one: Kind, other: Kind, apart: F32, speed: F32) -> Int {
  var litter = Litter {}
  litter.drop(one, vec2(303, 303))
  litter.drop(other, vec2(303 + apart, 303), velocity: vec2(speed, 0))
  for round in 0..89 { tangle(edit litter, Room(1.6, 0), round) }
  litter.bodies.size
}

test "a hair snags lint that's blown across it" {
  expect after_meeting(:hair, :lint, 0, 200) == 1
  expect after_meeting(:lint, :hair, 0, 200) == 1
}

test "nothing joins without a hook, a touch and some motion" {
  expect after_meeting(:fur, :lint, 0, 200) == 2
  expect after_meeting(:hair, :lint, 70, 200) == 2
  expect after_meeting(:hair, :lint, 0, 0) == 2
}
