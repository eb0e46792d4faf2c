// What's around an exhibit: a velvet curtain, a cushion, and the ribbon that it has won.
import gpu
import graphics { RenderPass }
import shading {
  Quad, Rgb, Rgba, Vec2, cos, direction, exp, noise, rgb, sin, smoothstep, sqrt, vec2,
}
import ../history/exhibit { Stand }
import ../rules/judging { Ribbon }

// `radius` is the exhibit's.
pub fn draw_curtain(edit pass: RenderPass, stand: Stand, radius: F32, opacity: F32) {
  pass.fill_with_alpha(:alpha, pixel => {
    at = pixel.position_2d()
    folds = 0.75 + sin(at.x * 0.035 + noise(at * vec2(0.006, 0.001)) * 7) * 0.25
    spotlight = exp(((at - stand.root + vec2(0, stand.size.y * 0.4)) / 560).length_squared() * -1.4)
    velvet = rgb(0.007, 0.03, 0.032) * (folds * (0.3 + spotlight))
    under = cushion(
      (at - stand.ball - vec2(0, radius * 0.82)) / vec2(radius * 1.2 + 60, radius * 0.22 + 28)
    )
    velvet.mix(under.rgb(), under.a).with_alpha(opacity)
  })
}

// `at` is 1.0 from the middle at the cushion's edge.
fn cushion(at: Vec2) -> Rgba {
  plumpness = sqrt(max(1 - at.length_squared(), 0.0))
  dimple = smoothstep(0.1, 0.8, (at * vec2(1, 0.9) + vec2(0, 0.1)).length())
  creases = 0.85 + cos(at.y.atan2(at.x) * 16) * 0.15 * (1 - plumpness)
  plush = rgb(0.2, 0.012, 0.025)
    * ((0.25 + plumpness * 0.8 - at.y * 0.2) * (0.3 + dimple * 0.7) * creases)
  cord = rgb(0.5, 0.3, 0.07) * (0.7 + sin(at.x * 90 + at.y * 20) * 0.3)
  plush.mix(cord, smoothstep(0.93, 0.95, at.length()) * smoothstep(-0.4, 0, at.y))
    .with_alpha(smoothstep(1.01, 0.99, at.length()))
}

table color_of(ribbon: Ribbon) -> Rgb {
  :first  => rgb(1, 0.62, 0.1)
  :second => rgb(0.6, 0.66, 0.78)
  :third  => rgb(0.72, 0.25, 0.07)
}

pub fn draw_ribbon(edit pass: RenderPass, ribbon: Ribbon, at: Vec2, radius: F32) {
  (color, rank) = (color_of(ribbon), F32(3 - Int(ribbon)))
  pass.draw_quads(
    gpu.Buffer.of([Quad.square(at, radius * 2.3)]),
    :alpha,
    quad => quad,
    (pixel, _) => ribbon_at((pixel.position_2d() - at) / radius, color, rank),
  )
}

// A pleated disc with two tails. Its button has the rank that was won, in Roman numerals.
fn ribbon_at(at: Vec2, color: Rgb, rank: F32) -> Rgba {
  pleats = cos(at.y.atan2(at.x) * 20)
  disc = smoothstep(0.02, 0, at.length() - 0.95 - pleats * 0.04)
  frills = color * (0.62 + pleats * 0.2 + smoothstep(0.78, 0.74, at.length()) * 0.3 - at.y * 0.15)

  stroke = smoothstep(0.3, 0.6, cos((at.x / 0.2 + (rank - 1) / 2) * 6.283))
    * smoothstep(0.25, 0.23, at.y.abs())
  serifs = smoothstep(0.04, 0.025, (at.y.abs() - 0.24).abs())
  numeral = max(stroke, serifs) * smoothstep(0.01, -0.01, at.x.abs() - rank * 0.1)
  button = rgb(1.1, 1, 0.8).mix(color * 0.08, numeral)
  face = frills.mix(button, smoothstep(0.52, 0.5, at.length()))
  (color * (0.2 + at.y * 0.22)).mix(face, disc).with_alpha(max(disc, tails(at)))
}

// How much an award's two tails cover a place, from 0.0 to 1.0.
pub fn tails(at: Vec2) -> F32 {
  on_tail = vec2(at.x.abs(), at.y).rotate(direction(0.24)) - vec2(0.06, 0)
  smoothstep(0.26, 0.24, on_tail.x.abs()) * smoothstep(0.02, 0, on_tail.y - 1.8 - on_tail.x.abs())
    * smoothstep(0, 0.1, at.y)
}
