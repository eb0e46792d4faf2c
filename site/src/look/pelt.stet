// Draws the ferret: a sable coat, dark legs and tail, and a bandit's mask.
import gpu
import graphics { RenderPass }
import shading {
  Quad, Rgb, Rgba, Vec2, direction, fract, mix, noise, random, rgb, saturate, sin, smoothstep, sqrt,
  vec2,
}
import ../motion/ferret { Ferret, joint_count, radii }
import ../room { Room }
import ./puffs { Shadow }
import ./strands { Strand, Style }

const cream = rgb(0.74, 0.62, 0.44)
const sable = rgb(0.035, 0.017, 0.01)
const guard_hair = Style { width: 0.6, coil: 0.5, turns: 1, wisps: 0.55 }
const hair_count = 700

// The coat's color, `along` the spine in joints and `across` it from -1.0 to 1.0.
fn coat(along: F32, across: F32) -> Rgb {
  saddle =
    smoothstep(0.8, 3, along) * (0.88 - across * across * 0.4 - sin(along * 0.95 - 3.6) * 0.1)
  cream.mix(sable, max(saddle, smoothstep(7.5, 10, along) * 0.995))
}

pub fn shadows(ferret: Ferret, room: Room) -> List<Shadow> {
  List.filled_by(joint_count, k => {
    (at, radius) = (ferret.spine[k], radii[k] + 4)
    Shadow { at, radius, length: radius * 3, darkness: 0.7, downlight: room.downlight(at) }
  })
}

// A tapering piece of the body or of a leg, with round ends.
pub data Part { from: Vec2, to: Vec2, from_radius: F32, to_radius: F32, color: Rgb }

fn parts(ferret: Ferret) -> List<Part> {
  var found = ferret.legs()
    .map(((from, to)) => Part { from, to, from_radius: 19, to_radius: 9, color: sable * 0.6 })
  for k in reverse 1..joint_count {
    (from, to) = (ferret.spine[k], ferret.spine[k - 1])
    found.push(Part {
      from,
      to,
      from_radius: radii[k],
      to_radius: radii[k - 1],
      color: coat(F32(k), 0.6),
    })
  }

  found
}

pub fn draw_body(edit pass: RenderPass, ferret: Ferret, room: Room) {
  pass.draw_quads(
    gpu.Buffer.of(parts(ferret)),
    :alpha,
    part => Quad.stroke(part.from, part.to, max(part.from_radius, part.to_radius) + 2),
    (pixel, part) => {
      (at, span) = (pixel.position_2d(), part.to - part.from)
      along = saturate((at - part.from).dot(span) / span.length_squared())
      outward = (at - part.from - span * along) / mix(part.from_radius, part.to_radius, along)
      (part.color * room.light(at) * 0.7).with_alpha(smoothstep(1, 0.9, outward.length()))
    },
  )
}

// The fur is laid from the tail to the head, so that each hair covers the root of the one behind
// it.
pub fn fur(ferret: Ferret, room: Room) -> List<Strand> {
  lights = List.filled_by(joint_count, k => room.light(ferret.spine[k]) + room.shade * 0.6)
  breath = 1 + sin(room.time * 2.6) * 0.045 * ferret.drowsiness
  List.filled_by(hair_count, k => {
    along = F32(hair_count - 1 - k) / hair_count * (joint_count - 1)
    joint = along.to_int_clamped(0, joint_count - 2)
    (front, back, across) = (ferret.spine[joint], ferret.spine[joint + 1], sin(F32(k) * 2.4))
    (center, backward) = (front.mix(back, fract(along)), (back - front).normalize_or_zero())
    outward = backward.perpendicular() * across
    radius = mix(radii[joint], radii[joint + 1], fract(along)) * breath
    roundness = 0.5 + sqrt(1 - across * across) * 0.3 - outward.dot(room.downlight(center)) * 0.4
    light = lights[joint].mix(lights[joint + 1], fract(along)) * roundness
    Strand {
      middle: center + outward * (radius * 0.92),
      along: (backward + outward * 0.3) * (10 + random(k) * 7),
      bend: outward * -1.5,
      color: (coat(along, across) * light * (0.55 + random(k + hair_count) * 0.9)).with_alpha(0.85),
      style: guard_hair,
      seed: random(k),
      fray: 2.5,
    }
  })
}

pub fn draw_head(edit pass: RenderPass, ferret: Ferret, room: Room) {
  (center, facing, drowsiness) = (ferret.head(), direction(ferret.heading), ferret.drowsiness)
  (light, downlight) = (room.light(center) * 0.6 + room.shade, room.downlight(center))
  pass.draw_quads(
    gpu.Buffer.of([Quad.square(center, 95)]),
    :alpha,
    quad => quad,
    (pixel, _) => {
      offset = pixel.position_2d() - center
      color = face(vec2(offset.dot(facing), offset.cross(facing).abs()) / 1.15, drowsiness)
      (color.rgb() * light * (0.72 - offset.dot(downlight) * 0.006)).with_alpha(color.a)
    },
  )
}

fn oval(at: Vec2, center: Vec2, radius: Vec2, softness: F32) -> F32 {
  smoothstep(1 + softness, 1 - softness, ((at - center) / radius).length())
}

// Half of the face, which is mirrored. x runs toward the nose, and y out from the middle.
fn face(at: Vec2, drowsiness: F32) -> Rgba {
  from_nose = at - vec2(56, 0)
  grain = noise(vec2(from_nose.y.atan2(-from_nose.x) * 60, from_nose.length() * 0.13))
  furry = at + vec2(grain - 0.5, grain - 0.5) * 3

  skull = oval(furry, vec2(4, 0), vec2(40, 30 - saturate(at.x / 44) * 9), 0.04)
  outline = max(skull * smoothstep(-34, -16, furry.x), oval(at, vec2(33, 0), vec2(15, 13), 0.06))
  crown = smoothstep(6, -12, furry.x + at.y * 0.2) * 0.7
  mask = oval(furry, vec2(21 - at.y * 0.3, 13), vec2(10.5, 17), 0.22)
  var color = rgb(1, 0.86, 0.64).mix(sable * 3, crown).mix(sable, mask * 0.97)
  color *= (0.78 + grain * 0.3) * (1.05 - (at.y / 34).powi(2) * 0.5)

  ear = oval(furry, vec2(-13, 27), vec2(10, 12), 0.08)
  inside_ear = oval(at, vec2(-10, 26), vec2(6.5, 8), 0.3)
  color = color.mix(rgb(0.95, 0.8, 0.6).mix(rgb(0.2, 0.09, 0.07), inside_ear), ear)

  eye = oval(at, vec2(19, 14), vec2(mix(4.6, 0.9, drowsiness), 4.4), 0.15)
  glint = oval(at, vec2(17.6, 13), vec2(1.4, 1.4), 0.4) * (1 - drowsiness)
  nose = oval(at, vec2(46, 0), vec2(4.6, 6), 0.15)
  color =
    color.mix(rgb(0.002, 0.002, 0.003), eye).mix(rgb(3, 3, 3), glint).mix(rgb(0.85, 0.3, 0.3), nose)
  solid = max(max(outline, ear), nose)
  cream.mix(color, solid).with_alpha(max(solid, whiskers(at - vec2(39, 4))))
}

fn whiskers(from_muzzle: Vec2) -> F32 {
  fan = from_muzzle.x.atan2(from_muzzle.y) + from_muzzle.y * 0.006
  lines = smoothstep(0.88, 1, sin(fan * 24)) * smoothstep(0.6, 0.5, (fan + 0.05).abs())
  lines * smoothstep(50, 15, from_muzzle.length()) * 0.5
}
