// A bunny that has earned an award pricks up two ears, of its own fibers, whenever it sits still.
import shading { Vec2, Vec3, direction, sin, vec2 }
import ../rules/fiber { Fiber }
import ./curl { Curl, quirk }

// The side, -1.0 or 1.0, of the ear that this fiber helps to make, if it's one of those that do.
pub fn side_of(fiber: Fiber) -> F32? {
  if fiber.id % 5 != 0 or fiber.kind is :crumb | :hair { return none }
  if fiber.id % 2 == 0 { -1 } else { 1 }
}

// The middle line of an ear, in radii from the bunny's center. `along` is 1.0 at the tip.
pub fn line(side: F32, along: F32) -> Vec2 {
  vec2(side * (0.3 + along * 0.16 + along * along * (0.2 + side * 0.08)), -0.7 - along * 1.2)
}

pub fn half_width(along: F32) -> F32 { 0.07 + sin(along * 2.6 + 0.3) * 0.17 }

// How a fiber lies in an ear, as it's seen from above.
pub fn curl_in(side: F32, fiber: Fiber, radius: F32) -> Curl {
  along = quirk(fiber, 6)
  across = sin(quirk(fiber, 7) * 6.3) * half_width(along)
  heading = (line(side, along + 0.1) - line(side, along)).normalize_or_zero()
  Curl {
    middle: Vec3.of(line(side, along) + vec2(across, 0), 0.2) * radius,
    along: Vec3.of(heading.rotate(direction(quirk(fiber, 2) * 0.6 - 0.3)), 0) * 16,
    bend: Vec3.zero(),
  }
}
