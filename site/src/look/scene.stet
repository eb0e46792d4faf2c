// Draws the world, from the floor up.
import browser
import gpu
import graphics { Frame, RenderPass, Sampler, Texture }
import shading { tanh, Quad, Rgb, Vec2, black, exp, smoothstep, transparent, vec2 }
import ../motion/air { Air }
import ../room { Room, sofa_height }
import ../world { World }
import ./floorboards
import ./motes
import ./sofa

// The smaller copies of a picture are its blurs.
const with_blurs = Sampler { repeats: false, most_mipmaps: 6 }

// What the picture keeps on the GPU from one frame to the next.
pub type Scene { motes: gpu.Buffer<motes.Mote>, drawn_at: F32 }

pub fn Scene.new(world: World) -> Scene { Scene { motes: motes.new(), drawn_at: world.room.time } }

pub fn Scene.draw(edit self, world: World, canvas: HTMLCanvasElement) {
  var frame = Frame.new(canvas)
  room = world.room
  motes.drift(edit @motes, world.air, room, room.time - @drawn_at)
  @drawn_at = room.time
  picture = frame.render_to_texture(
    frame.width,
    frame.height,
    transparent,
    sampler: with_blurs,
    (edit pass) => {
      pass.camera = room.camera()
      draw_floor(edit pass, room)
      draw_sofa(edit pass, room, world.air)
      motes.draw(edit pass, @motes, room)
    },
  )

  frame.render_to_screen(black, (edit pass) => pass.fill(pixel => develop(picture, pixel.uv)))
}

fn draw_floor(edit pass: RenderPass, room: Room) {
  pass.fill(pixel => {
    at = pixel.position_2d()
    floorboards.color_at(room, at, 0).mix(sofa.beyond(room, at), smoothstep(4, -34, at.y))
  })
}

fn draw_sofa(edit pass: RenderPass, room: Room, air: Air) {
  band = Quad.rectangle(vec2(room.size.x / 2, -60), vec2(room.size.x, sofa_height + 60), 0)
  pass.draw_quads(
    gpu.Buffer.of([band]),
    :premultiplied,
    quad => quad,
    (pixel, _) => {
      at = pixel.position_2d()
      sofa.color_at(room, at, tanh(air.velocity_at(vec2(at.x, 20)).x / 300) * 30)
    },
  )
}

// Adds a glow around the highlights, darkens the corners, and lets bright colors fade to white.
fn develop(picture: Texture, uv: Vec2) -> Rgb {
  glow = (picture.sample(uv, 3.5) + picture.sample(uv, 5.5)).rgb()
  vignette = 1.15 - (uv - vec2(0.5, 0.4)).length_squared() * 0.9
  ((picture.sample(uv).rgb() + glow * glow * 0.06 + glow * 0.04) * vignette).map(
    amount => 1 - exp(amount * -1.35)
  )
}
