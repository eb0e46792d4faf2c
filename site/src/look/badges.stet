// The four rosettes. Each has its own outline and emblem, as well as its own color.
import gpu
import graphics { RenderPass }
import shading { Quad, Rgb, Rgba, Vec2, cos, direction, fract, rgb, smoothstep, sqrt, vec2 }
import ../rules/rosettes { Rosette }
import ./showcase { tails }

pub data Badge { rosette: Rosette, at: Vec2, radius: F32 }

pub fn draw(edit pass: RenderPass, badges: [Badge]) {
  pass.draw_quads(
    gpu.Buffer.of(badges),
    :alpha,
    badge => Quad.square(badge.at, badge.radius * 2.3),
    (pixel, badge) => color_at(badge.rosette, (pixel.position_2d() - badge.at) / badge.radius),
  )
}

table color_of(rosette: Rosette) -> Rgb {
  :featherweight => rgb(0.08, 0.42, 1)
  :crumb_catcher => rgb(0.07, 0.55, 0.08)
  :purebred      => rgb(1, 0.1, 0.3)
  :dynasty       => rgb(0.4, 0.12, 1)
}

// `at` is in radii from the middle. The dark rim sets it off from a bunny of the same color.
fn color_at(rosette: Rosette, at: Vec2) -> Rgba {
  (color, outside) = (color_of(rosette), outside_frills(rosette, at))
  pleats = 0.8 + cos(at.y.atan2(at.x) * 20) * 0.15 - at.y * 0.15
  frills = color * (pleats * (0.12 + smoothstep(-0.05, -0.1, outside) * 0.88))
  button = rgb(1.1, 1, 0.8).mix(color * 0.08, smoothstep(0.02, -0.02, outside_emblem(rosette, at)))
  face = frills.mix(button, smoothstep(0.6, 0.57, at.length()))
  cover = smoothstep(0.02, -0.02, outside)
  (color * (0.2 + at.y * 0.22)).mix(face, cover).with_alpha(max(cover, tails(at * 1.2)))
}

// A flower, a square, a diamond or a star. This and those below are negative inside their shapes.
fn outside_frills(rosette: Rosette, at: Vec2) -> F32 {
  angle = at.x.atan2(-at.y)
  match rosette {
    :featherweight => at.length() - 0.8 - cos(angle * 4).abs() * 0.26
    :crumb_catcher => max(at.x.abs(), at.y.abs()) - 0.86
    :purebred => (at.x.abs() + at.y.abs()) * 0.7 - 0.82
    :dynasty => at.length() - 1 / (1.5 - (fract(angle * 0.796) - 0.5).abs() * 1.4)
  }
}

fn outside_emblem(rosette: Rosette, at: Vec2) -> F32 {
  match rosette {
    :featherweight => feather(at.rotate(direction(0.8)))
    :crumb_catcher => cookie(at)
    :purebred => vec2(at.x, at.y * 1.15 + sqrt(at.x.abs()) * 0.45 - 0.17).length() - 0.34
    :dynasty => crown(at)
  }
}

// It lies along x, with its quill to the left.
fn feather(at: Vec2) -> F32 {
  vane = vec2(at.x - 0.1, at.y.abs() + 0.3).length() - 0.49
  quill = max(at.y.abs() - 0.03, (at.x + 0.32).abs() - 0.17)
  split = max(at.y.abs() - 0.02, at.x - 0.25)
  min(max(vane, -split), quill)
}

fn cookie(at: Vec2) -> F32 {
  var outside = max(at.length() - 0.41, 0.22 - (at - vec2(0.3, -0.28)).length())
  for chip in [vec2(-0.15, -0.15), vec2(-0.13, 0.17), vec2(0.16, 0.13)] {
    outside = max(outside, 0.07 - (at - chip).length())
  }

  outside
}

fn crown(at: Vec2) -> F32 {
  points = -0.02 - (fract(at.x / 0.36) - 0.5).abs() * 0.62
  max(max(at.x.abs() - 0.33 + at.y * 0.12, at.y - 0.26), (points - at.y) * 0.5)
}
