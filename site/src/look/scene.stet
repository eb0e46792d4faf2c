// Draws the world from the floor up, and then any exhibit in front of it.
import browser
import gpu
import graphics { Frame, Mesh, RenderPass, Sampler, Texture }
import shading { Quad, Rgb, Vec2, black, exp, log2, smoothstep, tanh, transparent, vec2 }
import ../history/exhibit { Exhibit, Stand }
import ../motion/air { Air }
import ../motion/ferret { Ferret }
import ../room { Room, sofa_height }
import ../visit { Visit }
import ../world { World }
import ./badges { Badge }
import ./boughs
import ./charges
import ./display
import ./faces
import ./floorboards
import ./fluff { Layers }
import ./knitting
import ./motes { Mote }
import ./pelt
import ./puffs
import ./showcase
import ./sofa
import ./strands { Corner }

// The smaller copies of a picture are its blurs.
const with_blurs = Sampler { repeats: false, most_mipmaps: 6 }

// What the picture keeps from one frame to the next. `pixel_size` is in millimeters.
pub type Scene {
  motes: gpu.Buffer<Mote>,
  wispy_strip: Mesh<Corner>,
  plain_strip: Mesh<Corner>,
  drawn_at: F32,
  pixel_size: F32 = 1,
}

pub fn Scene.new(time: F32) -> Scene {
  Scene {
    motes: motes.new(),
    wispy_strip: strands.strips(5),
    plain_strip: strands.strips(1),
    drawn_at: time,
  }
}

pub fn Scene.draw(edit self, visit: Visit, canvas: HTMLCanvasElement) {
  var frame = Frame.new(canvas)
  (world, room) = (visit.world, visit.world.room)
  motes.drift(edit @motes, world.air, room, room.time - @drawn_at)
  (@drawn_at, @pixel_size) = (room.time, room.size.x / F32(frame.width))

  is_curtained = visit.exhibit is some(shown) and shown.lifted() == 1
  layers = if is_curtained { Layers {} } else { fluff.layers(world.litter, room) }
  shadows = frame.render_to_texture(480, 480, transparent, format: :r8, (edit pass) => {
    pass.camera = room.camera()
    puffs.draw_shadows(
      edit pass,
      layers.shadows
        + knitting.shadows(world.socks, room)
        + pelt.shadows(world.rounds.ferret, room),
    )
  })

  (width, height) = (frame.width, frame.height)
  picture = frame.render_to_texture(
    width,
    height,
    transparent,
    sampler: with_blurs,
    (edit pass) => {
      pass.camera = room.camera()
      if not is_curtained { @draw_world(edit pass, world, layers, shadows) }
      if visit.exhibit is some(shown) { @draw_exhibit(edit pass, shown, room) }
    },
  )

  pixel_size = @pixel_size
  frame.render_to_screen(
    black,
    (edit pass) => pass.fill(pixel => develop(picture, pixel.uv, pixel_size)),
  )
}

fn Scene.draw_world(self, edit pass: RenderPass, world: World, layers: Layers, shadows: Texture) {
  room = world.room
  draw_floor(edit pass, room, shadows)
  knitting.draw(edit pass, world.socks, world.litter.ledger, room)
  strands.draw(edit pass, @wispy_strip, layers.loose, @pixel_size)
  if not world.rounds.is_away() { @draw_ferret(edit pass, world.rounds.ferret, room) }
  draw_sofa(edit pass, room, world.air)
  @draw_clumps(edit pass, layers, room.time)
  motes.draw(edit pass, @motes, room)
  charges.draw(edit pass, world.sources(), room.time)
  charges.draw_sparks(edit pass, world.sparks)
}

fn Scene.draw_ferret(self, edit pass: RenderPass, ferret: Ferret, room: Room) {
  pelt.draw_body(edit pass, ferret, room)
  strands.draw(edit pass, @wispy_strip, pelt.fur(ferret, room), @pixel_size)
  pelt.draw_head(edit pass, ferret, room)
}

fn Scene.draw_clumps(self, edit pass: RenderPass, layers: Layers, time: F32) {
  puffs.draw(edit pass, layers.puffs)
  strands.draw(edit pass, @wispy_strip, layers.wound, @pixel_size)
  faces.draw(edit pass, layers.faces, time)
  badges.draw(edit pass, layers.badges)
}

fn Scene.draw_exhibit(self, edit pass: RenderPass, shown: Exhibit, room: Room) {
  (stand, radius) = (shown.stand(room), shown.body.radius)
  layers = display.layers(shown, stand)
  showcase.draw_curtain(edit pass, stand, radius, shown.lifted())
  boughs.draw(edit pass, @plain_strip, display.boughs_of(shown), stand, shown.seconds, @pixel_size)
  @draw_clumps(edit pass, layers, shown.seconds)
  strands.draw(edit pass, @wispy_strip, layers.loose, @pixel_size)
  if shown.origin.is_prize() { draw_awards(edit pass, shown, stand) }
}

fn draw_awards(edit pass: RenderPass, shown: Exhibit, stand: Stand) {
  for k, award in shown.awards().list() {
    (at, size) = (shown.place_of_award(stand, k), 1 + 44 * shown.lifted())
    match award {
      :ribbon(ribbon) => showcase.draw_ribbon(edit pass, ribbon, at, size)
      :rosette(rosette) => badges.draw(edit pass, [Badge { rosette, at, radius: size }])
    }
  }
}

fn draw_floor(edit pass: RenderPass, room: Room, shadows: Texture) {
  pass.fill(pixel => {
    at = pixel.position_2d()
    floorboards.color_at(room, at, shadows.sample(pixel.uv).r)
      .mix(sofa.beyond(room, at), smoothstep(4, -34, at.y))
  })
}

fn draw_sofa(edit pass: RenderPass, room: Room, air: Air) {
  band = Quad.rectangle(vec2(room.size.x / 2, -60), vec2(room.size.x, sofa_height + 60), 0)
  pass.draw_quads(
    gpu.Buffer.of([band]),
    :premultiplied,
    quad => quad,
    (pixel, _) => {
      at = pixel.position_2d()
      sofa.color_at(room, at, tanh(air.velocity_at(vec2(at.x, 20)).x / 300) * 30)
    },
  )
}

// Adds a glow around the highlights, darkens the corners, and lets bright colors fade to white.
fn develop(picture: Texture, uv: Vec2, pixel_size: F32) -> Rgb {
  glow =
    (picture.sample(uv, log2(10 / pixel_size)) + picture.sample(uv, log2(32 / pixel_size))).rgb()
  vignette = 1.15 - (uv - vec2(0.5, 0.4)).length_squared() * 0.9
  ((picture.sample(uv).rgb() + glow * glow * 0.06 + glow * 0.04) * vignette).map(
    amount => (1 - exp(amount * -1.6)).pow(1.22)
  )
}
