// Draws the limbs of a history's tree, as twisted yarn.
import gpu
import graphics { Fragment, Mesh, PipelineOptions, RenderPass }
import shading { Camera2d, Rgba, Vec2, Vertex, mix, sin, smoothstep, sqrt, vec2, vec4 }
import ../history/exhibit { Stand }
import ./strands { Corner }

// `from` and `to` are places in the tree, and `grown` runs from 0.0 to 1.0.
pub data Bough { from: Vec2, to: Vec2, half_width: F32, color: Rgba, grown: F32 }

pub fn draw(
  edit pass: RenderPass,
  mesh: Mesh<Corner>,
  boughs: [Bough],
  stand: Stand,
  time: F32,
  pixel: F32,
) {
  camera = pass.camera
  pass.draw_triangles(
    mesh,
    gpu.Buffer.of(boughs),
    PipelineOptions { blend: :alpha, depth: :ignore, cull: :neither, smooth_edges: false },
    (corner, bough) => bough.vertex(corner, stand, time, camera, pixel),
    (fragment, bough) => bough.shade(fragment, pixel),
  )
}

// A limb leaves its fork heading up the tree, swings across, and arrives heading up again.
fn Bough.point(self, t: F32, stand: Stand, time: F32) -> Vec2 {
  stand.place_of(vec2(mix(@from.x, @to.x, smoothstep(0, 1, t)), mix(@from.y, @to.y, t)), time)
}

fn Bough.vertex(
  self,
  corner: Corner,
  stand: Stand,
  time: F32,
  camera: Camera2d,
  pixel: F32,
) -> Vertex {
  t = (corner.t + 1) / 2 * @grown
  at = @point(t, stand, time)
  heading = (@point(t + 0.1, stand, time) - @point(t - 0.1, stand, time)).normalize_or_zero()

  // Each limb overlaps the next a little, so that no crack shows between them.
  overlap = heading * (corner.t.powi(15) * @half_width * 0.4 * @grown)
  offset = corner.side * (@half_width + pixel)
  Vertex {
    clip_position: camera.project(at + overlap + heading.perpendicular() * offset),
    uv: vec2(offset, (at - stand.root).length()),
  }
}

// `uv` has the pixel's distance from the limb's middle, and from the tree's root.
fn Bough.shade(self, fragment: Fragment, pixel: F32) -> Rgba {
  across = (fragment.uv.x / @half_width).clamp(-1, 1)
  plies = sin(fragment.uv.y * 0.42 + across * 4.5) * smoothstep(1, 3, @half_width)
  roundness = (0.35 + sqrt(1 - across * across) * 0.6 - across * 0.15) * (0.85 + plies * 0.2)
  coverage = smoothstep(pixel * 0.7, pixel * -0.7, fragment.uv.x.abs() - @half_width)
  emerging = smoothstep(0, 30, fragment.uv.y) * smoothstep(0, 0.1, @grown)
  (@color.rgb() * roundness).with_alpha(@color.a * coverage * emerging)
}
