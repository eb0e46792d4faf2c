// Draws fibers. Each is a strip along its curve, with a crimp of its own, and finer wisps beside
// it.
import gpu
import graphics { Fragment, Mesh, PipelineOptions, RenderPass }
import shading {
  Camera2d, Rgb, Rgba, Vec2, Vertex, direction, fract, rgb, saturate, sin, smoothstep, sqrt, vec2,
}
import ../motion/curl { Curl, quirk }
import ../rules/fiber { Fiber, Kind }

// `coil` is how far the fiber winds from its curve, and `turns` how tightly, in radians. `wisps` is
// the opacity of the finer threads beside it.
pub data Style { width: F32, coil: F32, turns: F32, wisps: F32, hook: F32 = 0 }

table style_of(kind: Kind) -> Style {
  :hair  => Style { width: 0.42, coil: 2.6, turns: 3.2, wisps: 0, hook: 2.6 }
  :fur   => Style { width: 0.42, coil: 0.8, turns: 1.5, wisps: 0.25 }
  :lint  => Style { width: 0.36, coil: 3, turns: 4, wisps: 0.55 }
  :crumb => Style { width: 2.3, coil: 0.5, turns: 1, wisps: 1 }
  else   => Style { width: 0.62, coil: 2, turns: 8, wisps: 0.2, hook: 2 }
}

pub table color_of(kind: Kind) -> Rgb {
  :hair        => rgb(0.62, 0.4, 0.22)
  :fur         => rgb(0.8, 0.7, 0.52)
  :lint        => rgb(0.5, 0.52, 0.58)
  :crumb       => rgb(0.7, 0.36, 0.09)
  :red_wool    => rgb(0.8, 0.04, 0.035)
  :gold_wool   => rgb(1, 0.46, 0.025)
  :green_wool  => rgb(0.07, 0.58, 0.2)
  :blue_wool   => rgb(0.04, 0.33, 0.95)
  :violet_wool => rgb(0.36, 0.11, 0.9)
  :pink_wool   => rgb(0.98, 0.24, 0.5)
}

// A fiber as it's seen from above. Its curve is as a Curl's, and its color is already lit.
// `fray` is how far its wisps have been teased away from it.
pub data Strand {
  middle: Vec2,
  along: Vec2,
  bend: Vec2,
  color: Rgba,
  style: Style,
  seed: F32,
  fray: F32,
}

pub fn Strand.new(
  fiber: Fiber,
  curl: Curl,
  origin: Vec2,
  light: Rgb,
  opacity: F32,
  fray: F32,
) -> Strand {
  Strand {
    middle: origin + curl.middle.xy(),
    along: curl.along.xy(),
    bend: curl.bend.xy(),
    color: (color_of(fiber.kind) * light * (0.6 + quirk(fiber, 4) * 0.6)).with_alpha(opacity),
    style: style_of(fiber.kind),
    seed: quirk(fiber, 5),
    fray: if fiber.kind == :crumb { 0 } else { fray },
  }
}

// `t` runs from -1.0 to 1.0 along a strip, and `side` across it. Wisp 0 is the fiber itself.
pub data Corner { t: F32, side: F32, wisp: F32 }

const segments = 20

pub fn strips(wisps: Int) -> Mesh<Corner> {
  var corners = List<Corner>(), indices = List<u32>()
  for wisp in reverse 0..wisps {
    for joint in 0..=segments {
      first = u32(corners.size)
      if joint < segments {
        indices.extend([first, first + 1, first + 2, first + 2, first + 1, first + 3])
      }

      t = F32(joint * 2) / F32(segments) - 1
      corners.extend([
        Corner { t, side: -1, wisp: F32(wisp) },
        Corner { t, side: 1, wisp: F32(wisp) },
      ])
    }
  }

  Mesh { vertices: gpu.Buffer.of(corners), indices: gpu.Buffer.of(indices) }
}

// `pixel` is the size of one of the picture's pixels, in the camera's units.
pub fn draw(edit pass: RenderPass, mesh: Mesh<Corner>, strands: [Strand], pixel: F32) {
  camera = pass.camera
  pass.draw_triangles(
    mesh,
    gpu.Buffer.of(strands),
    PipelineOptions { blend: :alpha, depth: :ignore, cull: :neither, smooth_edges: false },
    (corner, strand) => strand.vertex(corner, camera, pixel),
    (fragment, _) => shade(fragment),
  )
}

fn Strand.point(self, t: F32, wisp: F32) -> Vec2 {
  heading = @along.normalize_or_zero()
  phase = @seed * 60 + wisp * 2.3
  coil = direction(t * @style.turns * (0.7 + fract(phase) * 0.6) + phase)
    * (0.8 + sin(t * 2.7 + phase * 3) * 0.4)
  straying = min(wisp, 1.0) * (2 + @fray * (0.5 + fract(phase * 3)))
  stray = (direction(phase * 5) * t + direction(phase * 11 + t * 1.6) * 0.55) * straying

  // A hooked fiber ends in a crook.
  crook = saturate(t * 3.6 - 2.6)
  hook =
    (direction(crook * 4.2 - 1.57) + vec2(crook * -2.5, 1)) * (@style.hook * saturate(1 - wisp))
  @middle + (@along + @bend * t) * t + (coil * @style.coil + stray + hook).rotate(heading)
}

fn Strand.vertex(self, corner: Corner, camera: Camera2d, pixel: F32) -> Vertex {
  at = @point(corner.t, corner.wisp)
  ahead = @point(corner.t + 0.04, corner.wisp) - @point(corner.t - 0.04, corner.wisp)
  is_wisp = corner.wisp > 0
  width = @style.width * (1 + @fray * 0.025) * sqrt(1.02 - corner.t.powi(4))
    * (if is_wisp { 0.65 } else { 1.0 })

  // A fiber glints where it crosses the light, which comes from the top of the picture.
  glint = 0.75 + ahead.normalize_or_zero().x.powi(6) * 0.7
  opacity = @color.a * (if is_wisp { @style.wisps + min(@fray * 0.02, 0.2) } else { 1.0 })
  offset = corner.side * (width + pixel)
  Vertex {
    clip_position: camera.project(at + ahead.perpendicular().normalize_or_zero() * offset),
    uv: vec2(offset, width) / pixel,
    color: (@color.rgb() * glint).with_alpha(opacity),
  }
}

// `uv` has the pixel's distance from the strip's middle, and the strip's half width, in pixels.
// A fiber that's thinner than a pixel is drawn fainter, and not narrower.
fn shade(fragment: Fragment) -> Rgba {
  (offset, width) = (fragment.uv.x.abs(), fragment.uv.y)
  coverage = smoothstep(width + 0.8, width - 0.6, offset) * min(width * 2.2, 1.0)
  fragment.color.rgb().with_alpha(fragment.color.a * coverage)
}
