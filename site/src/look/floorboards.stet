// The floor: old oak boards that run out toward the room, under a film of dust.
import shading { Rgb, Vec2, floor, fract, noise, random, rgb, sin, smoothstep, vec2 }
import ../room { Room }

const board_width: F32 = 118.0
const board_length: F32 = 1100.0

// `shadow` is how much of the light is blocked by whatever lies on the floor, from 0.0 to 1.0.
pub fn color_at(room: Room, at: Vec2, shadow: F32) -> Rgb {
  // The boards converge a little toward the room, which makes the floor look as if it lies flat.
  nearness = 1 + at.y / 1500
  on_floor = vec2((at.x - room.gap().x) / nearness + 4000, at.y * 2 / (1 + nearness) + 4000)
  dust = smoothstep(0.35, 1.1, noise(at * 0.006) * 0.6 + noise(at * 0.45) * 0.25 + at.y * 0.0004)
  surface = wood(on_floor).mix(rgb(0.055, 0.055, 0.065), dust * 0.3)

  // The varnish mirrors the bright room, where the dust hasn't dulled it.
  gloss = smoothstep(300, -80, at.y).powi(2) * (1 - dust) * 0.16
  sun = room.sunlight * (room.beam(at) * (1 - shadow * 0.92))
  ambient = (room.shade + room.sunlight * room.bounce(at)) * (1 - shadow * 0.62)
  surface * (ambient + sun * 1.25) + sun * gloss
}

fn wood(at: Vec2) -> Rgb {
  column = floor(at.x / board_width)
  along = at.y / board_length + random(column.to_int_clamped(0, 999))
  tone = random((column * 7 + floor(along) * 131).to_int_clamped(0, 9999))
  across = fract(at.x / board_width)

  // The grain is the contour lines of a smooth hill that's stretched along the board.
  hill = noise(vec2(across * 1.3 + tone * 40, at.y * 0.0022 + tone * 90))
  rings = sin(hill * 46 + across * 20) * 0.5 + 0.5
  pores = noise(vec2(at.x * 0.7, at.y * 0.02))
  color = rgb(0.045, 0.025, 0.017).mix(rgb(0.074, 0.043, 0.027), tone)

  from_side = (0.5 - (across - 0.5).abs()) * board_width
  from_end = (0.5 - (fract(along) - 0.5).abs()) * board_length
  seam = smoothstep(0.3, 2.2, min(from_side, from_end))
  color * ((0.95 - rings * rings * 0.2 + pores * 0.22) * (0.25 + seam * 0.75))
}
