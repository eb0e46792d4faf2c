// Draws the socks, stitch by stitch.
import gpu
import graphics { RenderPass }
import shading {
  Quad, Rgb, Rgba, Vec2, cos, direction, floor, fract, modulo, noise, rgb, sin, smoothstep, sqrt,
  step, vec2,
}
import ../motion/socks { Sock, cuff, heel, thickness, toe }
import ../room { Room }
import ../rules/ledger { Ledger, fibers_per_sock }
import ./puffs { Shadow }
import ./strands

const stitch = vec2(5.2, 6.4)
const undyed = rgb(0.72, 0.66, 0.54)

// `wear` runs from 0.0 for a new sock to 1.0 for one that has shed every fiber.
pub data Knit { at: Vec2, angle: F32, color: Rgb, pattern: u32, wear: F32, ruffle: F32 }

fn Knit.new(sock: Sock, ledger: Ledger) -> Knit {
  Knit {
    at: sock.at,
    angle: sock.angle,
    color: strands.color_of(sock.dye.wool),
    pattern: u32(Int(sock.dye) % 3),
    wear: 1 - F32(ledger.sock(sock.dye).fibers.size) / fibers_per_sock,
    ruffle: sock.ruffle,
  }
}

pub fn shadows(socks: [Sock], room: Room) -> List<Shadow> {
  socks.flat_map(sock => List.filled_by(7, k => {
    own = if k < 5 { cuff.mix(heel, (F32(k) + 0.4) / 4.4) } else { heel.mix(toe, F32(k - 4) / 2) }
    at = sock.place_of(own)
    Shadow {
      at,
      radius: thickness * 1.1,
      length: 42,
      darkness: 0.75,
      downlight: room.downlight(at),
    }
  }))
}

pub fn draw(edit pass: RenderPass, socks: [Sock], ledger: Ledger, room: Room) {
  pass.draw_quads(
    gpu.Buffer.of(socks.map(sock => Knit(sock, ledger))),
    :alpha,
    knit => Quad.rectangle(knit.at, vec2(300, 230), knit.angle),
    (pixel, knit) => knit.color_at(pixel.position_2d(), room),
  )
}

// Straightens the sock out. Returns how far a point is past the heel and to one side of the middle
// line, and the direction of that side.
fn unbend(own: Vec2) -> (Vec2, Vec2) {
  foot = (toe - heel).normalize_or_zero()
  bend = foot.y.atan2(foot.x)
  pivot = heel + vec2(-23, 46)
  offset = own - pivot
  angle = offset.x.atan2(-offset.y)
  turned = if offset.x < 0 { 0.0 } else { min(angle, bend) }
  along = direction(turned)
  (
    vec2(offset.dot(along) + (turned - bend / 2) * 46, offset.dot(along.perpendicular()) + 46),
    along.perpendicular(),
  )
}

fn Knit.color_at(self, at: Vec2, room: Room) -> Rgba? {
  own = (at - @at).rotate(direction(-@angle))
  shiver =
    vec2(sin(own.y * 0.09 + room.time * 31), sin(own.x * 0.06 + room.time * 27)) * @ruffle * 3
  (flat, sideways) = unbend(own + shiver + vec2(0, sin(own.x * 0.035 + F32(@pattern) * 2) * 4))
  heel_bulge = smoothstep(45, 0, flat.x.abs()) * step(flat.y, 0) * 8
  half_width =
    thickness - 2 + heel_bulge - smoothstep(-105, -118, flat.x) * 3 + sin(flat.x * 0.17) * 0.9
  across = vec2(max(flat.x - 84, 0.0) * 0.9, flat.y).length() / half_width
  fuzz = noise(own * 0.7) * 0.05
  coverage = smoothstep(1.04, 0.99, across + fuzz)
    * smoothstep(-152, -150, flat.x - (1 - across * across) * 5)
  if coverage == 0 { return none }

  // Holes open as it wears, until only a net of threads is left.
  relief = stitch_relief(flat)
  thinness = smoothstep(0, 0.25, @wear * 1.05 - noise(flat * 0.04 + 9) * 0.85 - 0.1)
  threads = smoothstep(thinness * 1.1 - 0.35, thinness * 1.1 - 0.15, relief)

  wrinkle = sin(flat.x * 0.17 + noise(flat * 0.025) * 7) * smoothstep(30, -50, flat.x)
  facing = (sideways * (flat.y / half_width) + sideways.perpendicular() * (wrinkle * 0.3)).rotate(
    direction(@angle)
  )
  roundness =
    0.3 + sqrt(max(1 - across * across, 0.0)) * 0.5 - facing.dot(room.downlight(at)) * 0.32
  color = @yarn_at(flat) * room.light(at) * (max(roundness, 0.06) * (0.42 + relief * 0.6))
  color.with_alpha(coverage * threads)
}

// Rows of little Vs, and ribs at the cuff. It's 1.0 on top of the yarn and 0.0 in the grooves.
fn stitch_relief(flat: Vec2) -> F32 {
  side = (fract(flat.y / stitch.y) - 0.5).abs() * 2
  if flat.x < -116 { return 1 - side * side }
  (0.62 + cos((flat.x / stitch.x + side * 0.7) * 6.283) * 0.38) * (1 - side.powi(3) * 0.7)
}

// Each stitch is of one yarn, so the patterns have stepped edges.
fn Knit.yarn_at(self, flat: Vec2) -> Rgb {
  side = (fract(flat.y / stitch.y) - 0.5).abs() * 2
  (row, column) = (floor(flat.x / stitch.x + side * 0.7 + 0.5), floor(flat.y / stitch.y))
  is_heel = (vec2(row, column) * stitch - vec2(0, -46)).length() < 38
  if is_heel or row > 16 { return undyed }
  if flat.x < -116 { return @color * 0.7 }

  zigzag = (modulo(column, 4) - 2).abs()
  is_undyed = match @pattern {
    0 => modulo(row, 7) < 2
    1 => modulo(row + zigzag, 8) < 1
    else => modulo(row, 4) < 1 and modulo(column + floor(row / 4) * 2, 4) < 1
  }

  if is_undyed { undyed } else { @color * 0.85 }
}
