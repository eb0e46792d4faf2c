// Which way up a clump is. The world is flat, but a clump is a ball, and rolling turns it over.
import shading { Vec3, direction, vec3 }

// Where the clump's own three axes point. z is up from the floor.
pub data Turn { x: Vec3, y: Vec3, z: Vec3 }

// Lying flat, and turned by an angle in radians.
pub fn Turn.flat(angle: F32) -> Turn {
  heading = direction(angle)
  Turn { x: Vec3.of(heading, 0), y: Vec3.of(heading.perpendicular(), 0), z: vec3(0, 0, 1) }
}

pub fn Turn.apply(self, own: Vec3) -> Vec3 {
  vec3(
    @x.x * own.x + @y.x * own.y + @z.x * own.z,
    @x.y * own.x + @y.y * own.y + @z.y * own.z,
    @x.z * own.x + @y.z * own.y + @z.z * own.z,
  )
}

pub fn Turn.undo(self, seen: Vec3) -> Vec3 { vec3(@x.dot(seen), @y.dot(seen), @z.dot(seen)) }

// Turns a little further about an axis, whose length is the angle.
pub fn Turn.spun(self, axis: Vec3) -> Turn {
  x = (@x + axis.cross(@x)).normalize_or_zero()
  z = x.cross(@y + axis.cross(@y)).normalize_or_zero()
  Turn { x, y: z.cross(x), z }
}
