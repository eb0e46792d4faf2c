// Specks that hang in the air. They glitter in the sunbeams and streak in a draft, which is how the
// viewer sees the wind. They're too fine to be fibers, and live on the GPU alone.
import gpu
import graphics { RenderPass }
import shading { Quad, Vec2, direction, random, rgb, saturate, sin, smoothstep, vec2 }
import ../motion/air { Air }
import ../room { Room }

const lifetime: F32 = 7.0

// `home` and `uv` run from (0, 0) to (1, 1) across the floor, and `size` and `age` from 0.0 to 1.0.
pub data Mote { home: Vec2, uv: Vec2, velocity: Vec2 = Vec2.zero(), size: F32, age: F32 }

pub fn new() -> gpu.Buffer<Mote> {
  gpu.Buffer.of(List.filled_by(5000, k => {
    home = vec2(random(k * 4), random(k * 4 + 1))
    Mote { home, uv: home, size: random(k * 4 + 2), age: random(k * 4 + 3) }
  }))
}

pub fn drift(edit motes: gpu.Buffer<Mote>, air: Air, room: Room, seconds: F32) {
  motes.each((_, edit mote) => {
    wander = direction(mote.size * 900 + room.time * 0.2) * 7
    mote.velocity = air.velocity_at(mote.uv * room.size) * (0.6 + mote.size * 0.5) + wander

    mote.uv += mote.velocity * seconds / room.size

    // Each one settles after a while and rises again where it began, so no draft clears the air.
    mote.age += seconds / lifetime
    if mote.age >= 1 { (mote.uv, mote.age) = (mote.home, 0) }
  })
}

pub fn draw(edit pass: RenderPass, motes: gpu.Buffer<Mote>, room: Room) {
  pass.draw_quads(
    motes,
    :add,
    mote => {
      at = mote.uv * room.size
      Quad.stroke(at - mote.velocity * 0.055, at, 0.8 + mote.size.powi(12) * 1.3)
    },
    (pixel, mote) => {
      glint = saturate(sin(room.time * (1 + mote.size) + mote.size * 700)).powi(4)
      rush = smoothstep(70, 500, mote.velocity.length())
      sunlit = room.sunlight * (room.beam(pixel.position_2d()) * (0.04 + glint * mote.size * 0.6))
      shape = smoothstep(0.5, 0.1, (pixel.uv - 0.5).length())
      (sunlit + rgb(0.2, 0.2, 0.22) * (rush * mote.size)).with_alpha(
        shape * smoothstep(0.5, 0.4, (mote.age - 0.5).abs())
      )
    },
  )
}
