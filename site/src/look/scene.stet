// Draws the world, from the floor up.
import browser
import gpu
import graphics { Mesh, Frame, RenderPass, Sampler, Texture }
import shading { log2, tanh, Quad, Rgb, Vec2, black, exp, smoothstep, transparent, vec2 }
import ../motion/air { Air }
import ../room { Room, sofa_height }
import ../world { World }
import ./charges
import ./faces
import ./floorboards
import ./knitting
import ./motes
import ./fluff
import ./puffs
import ./sofa
import ./strands

// The smaller copies of a picture are its blurs.
const with_blurs = Sampler { repeats: false, most_mipmaps: 6 }

// What the picture keeps on the GPU from one frame to the next.
pub type Scene { motes: gpu.Buffer<motes.Mote>, ribbons: Mesh<strands.Corner>, drawn_at: F32 }

pub fn Scene.new(world: World) -> Scene {
  Scene { motes: motes.new(), ribbons: strands.ribbons(), drawn_at: world.room.time }
}

pub fn Scene.draw(edit self, world: World, canvas: HTMLCanvasElement) {
  var frame = Frame.new(canvas)
  room = world.room
  motes.drift(edit @motes, world.air, room, room.time - @drawn_at)
  @drawn_at = room.time
  pixel_size = room.size.x / F32(frame.width)
  layers = fluff.layers(world.litter, room)
  shadows = frame.render_to_texture(480, 480, transparent, format: :r8, (edit pass) => {
    pass.camera = room.camera()
    puffs.draw_shadows(edit pass, layers.shadows + knitting.shadows(world.socks, room))
  })

  picture = frame.render_to_texture(
    frame.width,
    frame.height,
    transparent,
    sampler: with_blurs,
    (edit pass) => {
      pass.camera = room.camera()
      draw_floor(edit pass, room, shadows)
      knitting.draw(edit pass, world.socks, world.litter.ledger, room)
      strands.draw(edit pass, @ribbons, layers.loose, pixel_size)
      draw_sofa(edit pass, room, world.air)
      puffs.draw(edit pass, layers.puffs)
      strands.draw(edit pass, @ribbons, layers.wound, pixel_size)
      faces.draw(edit pass, layers.faces, room.time)
      motes.draw(edit pass, @motes, room)
      charges.draw(edit pass, world.sources(), room.time)
      charges.draw_sparks(edit pass, world.sparks)
    },
  )

  frame.render_to_screen(
    black,
    (edit pass) => pass.fill(pixel => develop(picture, pixel.uv, pixel_size)),
  )
}

fn draw_floor(edit pass: RenderPass, room: Room, shadows: Texture) {
  pass.fill(pixel => {
    at = pixel.position_2d()
    floorboards.color_at(room, at, shadows.sample(pixel.uv).r)
      .mix(sofa.beyond(room, at), smoothstep(4, -34, at.y))
  })
}

fn draw_sofa(edit pass: RenderPass, room: Room, air: Air) {
  band = Quad.rectangle(vec2(room.size.x / 2, -60), vec2(room.size.x, sofa_height + 60), 0)
  pass.draw_quads(
    gpu.Buffer.of([band]),
    :premultiplied,
    quad => quad,
    (pixel, _) => {
      at = pixel.position_2d()
      sofa.color_at(room, at, tanh(air.velocity_at(vec2(at.x, 20)).x / 300) * 30)
    },
  )
}

// Adds a glow around the highlights, darkens the corners, and lets bright colors fade to white.
fn develop(picture: Texture, uv: Vec2, pixel_size: F32) -> Rgb {
  glow =
    (picture.sample(uv, log2(10 / pixel_size)) + picture.sample(uv, log2(32 / pixel_size))).rgb()
  vignette = 1.15 - (uv - vec2(0.5, 0.4)).length_squared() * 0.9
  ((picture.sample(uv).rgb() + glow * glow * 0.06 + glow * 0.04) * vignette).map(
    amount => (1 - exp(amount * -1.6)).pow(1.22)
  )
}
