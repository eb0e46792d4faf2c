// The top of the picture: the sofa's rail, legs and fringe, and the bright room beyond them.
import math { tau }
import shading {
  Rgb, Rgba, Vec2, cos, direction, floor, fract, noise, rgb, sin, smoothstep, transparent, vec2,
}
import ../passer_by { Slipper }
import ../room { Room, gap_radius, leg_radius, tassel_spacing }

// The fringe hangs from the rail, whose lower edge is here.
const rail_y: F32 = -112.0

// The room is out of focus and dazzling. A patterned rug lies on its floor.
pub fn beyond(room: Room, at: Vec2) -> Rgb {
  on_rug = vec2((at.x - room.gap().x) / (at.y + 330), at.y / 26)
  pattern = smoothstep(-0.9, 0.9, sin(on_rug.x * 11) * sin(on_rug.y * 2.6))
  rug = rgb(0.42, 0.15, 0.11).mix(rgb(0.5, 0.4, 0.3), pattern)
  surface = rgb(0.34, 0.24, 0.17).mix(rug, smoothstep(-44, -60, at.y))
  glare = 1 / (1 + ((at.x - room.gap().x) / 330).powi(2))
  empty = surface * room.sunlight * (0.3 + glare * 0.75) + room.sunlight * (glare * 0.06)
  (far, near) = (slipper(room, room.left, at + vec2(0, 10)), slipper(room, room.right, at))
  empty.mix(far.rgb(), far.a).mix(near.rgb(), near.a)
}

// A tartan slipper, seen from the side, with an ankle in it.
fn slipper(room: Room, worn: Slipper, at: Vec2) -> Rgba {
  own = vec2((at.x - worn.x) * worn.facing, -14 - at.y - worn.lift)
    .rotate(direction(worn.lift * 0.005))
  upper = smoothstep(1.06, 0.94, (own / vec2(125, 62 - own.x * 0.14) - vec2(0, 0.15)).length())
  ankle = smoothstep(40, 32, (own.x + 62).abs())
  tartan = rgb(0.16, 0.02, 0.02) * (1 + sin(own.x * 0.16) * 0.35 + sin(own.y * 0.16) * 0.35)
  shoe = rgb(0.2, 0.15, 0.1).mix(tartan, smoothstep(8, 14, own.y))
  color = rgb(0.06, 0.07, 0.1).mix(shoe, upper) * (room.shade + room.sunlight * 0.18)
  color.with_alpha(max(upper, ankle) * smoothstep(-3, 3, own.y))
}

// The sofa itself, premultiplied. `sway` is how far the draft has blown the fringe's tips.
pub fn color_at(room: Room, at: Vec2, sway: F32) -> Rgba {
  over(rail(room, at), over(leg(room, at), fringe(room, at, sway)))
}

fn over(front: Rgba, back: Rgba) -> Rgba { front + back * (1 - front.a) }

// The rail is covered in green velvet, with a row of brass tacks along its braid.
fn rail(room: Room, at: Vec2) -> Rgba {
  above = rail_y - at.y
  if above < -2 { return transparent }

  weave = 0.8 + noise(at * vec2(0.5, 0.9)) * 0.25 + noise(at * 0.015) * 0.3
  velvet = rgb(0.006, 0.036, 0.034) * (weave * (0.3 + smoothstep(75, 10, above)))
  braid = rgb(0.1, 0.07, 0.022) * (0.65 + sin(at.x * 0.7 + above * 0.6) * 0.35)
  from_tack =
    vec2((fract((at.x - room.gap().x) / tassel_spacing + 0.5) - 0.5) * tassel_spacing, above - 7)
  brass = rgb(0.6, 0.38, 0.12) * (0.15 + smoothstep(4, 0, (from_tack + vec2(0, 1.5)).length()))
  cloth = velvet.mix(braid, smoothstep(14, 12.5, above))
  color = cloth.mix(brass, smoothstep(4.6, 3.6, from_tack.length()))
  (color * (room.shade + room.sunlight * 0.13)).opaque() * smoothstep(-1, 0.5, above)
}

// A turned wooden leg, whose edges catch the light from behind.
fn leg(room: Room, at: Vec2) -> Rgba {
  offset = at - room.leg_near(at.x)
  height = 14 - offset.y
  turning = max(
    max(bulge(height, 14, 20) * 0.72, bulge(height, 44, 8) * 0.74),
    max(max(bulge(height, 100, 52) * 1.12, bulge(height, 142, 9) * 1.2), 0.5),
  )
  across = offset.x / (leg_radius * turning)
  foot = smoothstep(-1, 1, height - across * across * 12)
  rim = smoothstep(0.55, 1, across.abs()).powi(2) + smoothstep(0.25, 0, (across - 0.35).abs()) * 0.1
  color = rgb(0.075, 0.028, 0.014) * (room.shade + room.sunlight * (0.04 + rim * 1.3))
  color.opaque() * (smoothstep(1, 0.95, across.abs()) * foot)
}

// The outline of one of a leg's beads, which is 1.0 at its middle and 0.0 beyond its ends.
fn bulge(height: F32, middle: F32, reach: F32) -> F32 {
  max(1 - ((height - middle) / reach).powi(2), 0.0).sqrt()
}

// Each tassel is a cord, a knot and a skirt of threads. Those at the gap are chewed short.
fn fringe(room: Room, at: Vec2, sway: F32) -> Rgba {
  drop = (at.y - rail_y) / -rail_y
  x = at.x - room.gap().x - (sway + sin(room.time * 0.9 + at.x * 0.013) * 1.5) * drop * drop
  center = floor(x / tassel_spacing + 0.5) * tassel_spacing
  is_chewed = center.abs() < gap_radius
  length = (if is_chewed { 0.09 } else { 0.93 }) + noise(vec2(center, 0)) * 0.1
  across = x - center

  knot = 7.5 * smoothstep(0.1, 0.02, (drop - 0.3).abs())
  skirt = smoothstep(0.3, 0.42, drop) * (5 + drop * 9)
  half_width = max(max(knot, skirt), 2.4)
  threads = cos(across / half_width * tau * 2.5) * 0.5 + 0.5
  tip = smoothstep(0, 0.03, length - drop - threads * 0.05 * drop)
  rim = smoothstep(0.4, 1, across.abs() / half_width) + threads * drop * 0.45
  color = rgb(0.15, 0.085, 0.025) * (room.shade + room.sunlight * (0.04 + rim * rim * 0.45))
  color.opaque() * (smoothstep(0.8, -0.8, across.abs() - half_width) * tip)
}
