// Turns the fluff on the floor into things to draw.
import shading { Rgb, Vec2, Vec3, black, direction, smoothstep }
import ../motion/body { Body }
import ../motion/ears
import ../motion/litter { Litter }
import ../room { Room }
import ../rules/clump { Clump }
import ../rules/fiber { Kind }
import ./badges { Badge }
import ./faces { Face }
import ./puffs { Puff, Shadow }
import ./strands { Strand }

// The lists are drawn in this order, so that clumps roll over what lies flat.
pub data Layers {
  shadows: List<Shadow> = [],
  loose: List<Strand> = [],
  puffs: List<Puff> = [],
  wound: List<Strand> = [],
  faces: List<Face> = [],
  badges: List<Badge> = [],
}

pub fn layers(litter: Litter, room: Room) -> Layers {
  var found = Layers {}
  for number, body in litter.bodies {
    clump = litter.ledger.floor[number].clump
    if clump.is_loose() {
      found.add_loose(clump, body, room)
    } else {
      found.add_clump(clump, body, room)
    }
  }

  found
}

fn Layers.add_loose(edit self, clump: Clump, body: Body, room: Room) {
  (at, light, downlight) = (body.at, room.light(body.at), room.downlight(body.at))
  (kind, curl) = (clump.seed.kind, body.curls[0].turned(body.turn))
  opacity: F32 = if kind == :lint { 0.36 } else { 0.8 }
  fray: F32 = if kind is :hair | :fur { 0 } else { 3.5 }
  @loose.push(Strand(clump.seed, curl, at, light, opacity, fray))
  if kind == :lint {
    color = strands.color_of(kind) * light
    @puffs.push(Puff { at, radius: 9, color, opacity: 0.07, downlight })
  } else if kind == :crumb {
    @shadows.push(Shadow { at, radius: 4, length: 18, darkness: 0.9, downlight })
  }
}

fn Layers.add_clump(edit self, clump: Clump, body: Body, room: Room) {
  (at, radius, downlight) = (body.at, body.radius, room.downlight(body.at))

  // A ball is wider than a sunbeam, so it's lit by the light at several places.
  aside = downlight.perpendicular() * (radius * 0.6)
  light =
    (room.light(at) + room.light(at + aside) + room.light(at - aside)) * 0.28 + room.shade * 0.9
  darkness = thickness(clump).sqrt()
  @shadows.push(Shadow { at, radius, length: radius * 3.4, darkness, downlight })

  @add_ball(clump, body, light, downlight)
  @add_badges(body)
}

// Rosettes are pinned to a bunny's right and left in turn, clear of its face, its ears and its tag.
fn Layers.add_badges(edit self, body: Body) {
  for k, rosette in body.awards.rosettes {
    radius = 17 + body.radius * 0.1
    var offset = direction(0.35 - F32(k / 2) * 0.85) * (body.radius * 0.8 + radius)
    if k % 2 == 1 { offset.x = -offset.x }
    @badges.push(Badge { rosette, at: body.at + offset, radius })
  }
}

pub fn Layers.add_ball(edit self, clump: Clump, body: Body, light: Rgb, downlight: Vec2) {
  (at, radius, opacity) = (body.at, body.radius, thickness(clump))
  core = Puff { at, radius, color: felt_color(clump) * light, opacity, downlight }
  if body.perk > 0.02 { @add_features(core, body.perk) }
  @puffs.push(core)
  for k, fiber in clump.fibers {
    curl = body.curls[k].turned(body.turn)
    (lit, showing) = exposure(curl.middle / radius, downlight)
    strength = boldness(fiber.kind, clump) * (1 - (1 - showing) * opacity)
    @wound.push(Strand(fiber, curl, at, light * lit, strength, fray_of(radius)))
  }
}

// A bunny's ears are hazy inside, like the rest of it.
fn Layers.add_features(edit self, core: Puff, perk: F32) {
  @faces.push(Face { at: core.at, radius: core.radius, opacity: perk })
  for side in [F32(-1), 1] {
    for k in 0..7 {
      along = F32(k) / 6.5
      at = core.at + ears.line(side, along * perk) * core.radius
      @puffs.push(Puff {
        ..core,
        at,
        radius: ears.half_width(along) * core.radius * 1.15,
        opacity: perk * 0.7,
      })
    }
  }
}

// In a large bunny the gray dust is drawn faintly, or it would bury the wool's colors.
fn boldness(kind: Kind, clump: Clump) -> F32 {
  if kind is :lint | :fur | :hair { 0.38 + 110 / F32(clump.size() + 210) } else { 0.9 }
}

fn fray_of(radius: F32) -> F32 { min(3 + radius * 0.3, 17.0) }

// How much a clump hides what's behind it, from 0.0 to 1.0.
fn thickness(clump: Clump) -> F32 { F32(clump.size()) / F32(clump.size() + 9) }

// The color that a clump's fibers blend into.
fn felt_color(clump: Clump) -> Rgb {
  var sum = black
  for fiber in clump.fibers { sum += strands.color_of(fiber.kind) }
  sum / F32(clump.size())
}

// How brightly a fiber is lit, and how much of it shows, at a place in a ball whose radius is 1.0.
fn exposure(place: Vec3, downlight: Vec2) -> (F32, F32) {
  facing = place.z * 0.14 - place.xy().dot(downlight) * 0.5
  at_the_edge = smoothstep(0.6, 0.95, place.xy().length())
  (
    max(0.3 + min(place.length_squared(), 1.0) * 0.6 + min(facing, 0.5), 0.15),
    max(smoothstep(-0.35, 0.3, place.z), at_the_edge),
  )
}
