// The eyes and the nose of a bunny that has earned an award.
import gpu
import graphics { RenderPass }
import shading { Quad, Rgba, Vec2, fract, rgb, sin, smoothstep, vec2 }

pub data Face { at: Vec2, radius: F32, opacity: F32 }

pub fn draw(edit pass: RenderPass, faces: [Face], time: F32) {
  pass.draw_quads(
    gpu.Buffer.of(faces),
    :alpha,
    face => Quad.square(face.at, face.radius * 0.6),
    (pixel, face) => {
      color = color_at((pixel.position_2d() - face.at) / face.radius, time)
      color.rgb().with_alpha(color.a * face.opacity)
    },
  )
}

// `at` is in radii from the bunny's center.
fn color_at(at: Vec2, time: F32) -> Rgba {
  openness = 0.12 + smoothstep(0, 0.025, (fract(time * 0.23) - 0.5).abs()) * 0.88
  from_eye = vec2(at.x - (if at.x < 0 { -0.3 } else { 0.3 }), (at.y - 0.02) / (openness * 1.2))
  eye = smoothstep(0.088, 0.074, from_eye.length())
  glint = smoothstep(0.032, 0.018, (from_eye + vec2(0.022, 0.028)).length())

  from_nose = vec2(at.x, at.y - 0.2 + sin(time * 11) * 0.004)
  nose = smoothstep(
    0.062,
    0.046,
    vec2(from_nose.x * (0.85 + from_nose.y * 8), from_nose.y * 1.3).length(),
  ) * smoothstep(0.1, 0.08, from_nose.length())
  rgb(0.006, 0.005, 0.008)
    .mix(rgb(1.6, 1.5, 1.4), glint)
    .mix(rgb(0.75, 0.2, 0.24), nose)
    .with_alpha(max(eye, nose))
}
