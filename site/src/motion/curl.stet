// The shape of one fiber, which is a short curve in the frame of its clump.
import math { tau }
import shading { Vec3, direction, mix, random, sin, sqrt, vec3 }
import ../rules/fiber { Fiber, Kind }
import ./turn { Turn }

// The curve is middle + along * t + bend * t², as t goes from -1.0 to 1.0.
pub data Curl { middle: Vec3, along: Vec3, bend: Vec3 }

table usual_half_length(kind: Kind) -> F32 {
  :hair  => 36
  :fur   => 13
  :lint  => 5
  :crumb => 3
  else   => 16
}

// A number from 0.0 to 1.0 that's always the same for this fiber and the same `which`.
pub fn quirk(fiber: Fiber, which: Int) -> F32 { random(fiber.id * 8 + which) }

fn half_length(fiber: Fiber) -> F32 {
  usual_half_length(fiber.kind) * (0.7 + quirk(fiber, 0) * 0.6)
}

// How a fiber lies by itself on the floor.
pub fn Curl.flat(fiber: Fiber) -> Curl {
  (length, bow) = (half_length(fiber), quirk(fiber, 1) * 1.5 - 0.75)
  Curl { middle: Vec3.zero(), along: vec3(length, 0, 0), bend: vec3(0, length * bow, 0) }
}

pub fn Curl.point(self, t: F32) -> Vec3 { @middle + (@along + @bend * t) * t }

pub fn Curl.turned(self, turn: Turn) -> Curl {
  Curl { middle: turn.apply(@middle), along: turn.apply(@along), bend: turn.apply(@bend) }
}

// A direction of this fiber's own, which is as likely to be any one as any other.
pub fn leaning(fiber: Fiber) -> Vec3 {
  up = quirk(fiber, 6) * 2 - 1
  Vec3.of(direction(quirk(fiber, 7) * tau) * sqrt(1 - up * up), up)
}

// How this fiber would lie if it were wound onto a ball, on the side `outward`. `order` runs from
// 0.0 for the first fiber in the ball to 1.0 for the last, and later ones tend to lie further out.
pub fn Curl.wound(
  self,
  fiber: Fiber,
  outward: Vec3,
  radius: F32,
  order: F32,
  bristle: F32,
) -> Curl {
  lumps = sin(outward.x * 3.4 + radius * 0.05) * sin(outward.y * 2.7 + outward.z * 3.1 + 1)
  layer = radius * sqrt(mix(quirk(fiber, 3), order, 0.35)) * (1.06 + lumps * 0.2)
  around = (@along - outward * @along.dot(outward)).normalize_or_zero()
  length = min(half_length(fiber) * (1 + radius / 90), layer * 0.8 + 9)

  // A few fibers stick out, which makes the ball fuzzy. The more it bristles, the more of them do.
  sticking = mix(quirk(fiber, 1).powi(3), 1.3, bristle * quirk(fiber, 2))
  Curl {
    middle: outward * layer,
    along: around.mix(outward, sticking * 0.6).normalize_or_zero() * length,
    bend: outward * (length * length / (layer + 8) * (sticking - 0.6)),
  }
}

pub fn Curl.mix(self, other: Curl, t: F32) -> Curl {
  Curl {
    middle: @middle.mix(other.middle, t),
    along: @along.mix(other.along, t),
    bend: @bend.mix(other.bend, t),
  }
}

// The same curve in a frame whose origin is `offset` away, and which is turned.
pub fn Curl.reframed(self, offset: Vec3, turn: Turn) -> Curl {
  Curl { middle: turn.undo(@middle - offset), along: turn.undo(@along), bend: turn.undo(@bend) }
}
