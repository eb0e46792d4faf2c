// Soft round things: the haze of fine dust in a clump, and the shadows on the floor.
import gpu
import graphics { RenderPass }
import shading { Quad, Rgb, Vec2, exp, noise, smoothstep, white }

// `downlight` is the way that the light travels, and `color` is already lit.
pub data Puff { at: Vec2, radius: F32, color: Rgb, opacity: F32, downlight: Vec2 }

pub fn draw(edit pass: RenderPass, puffs: [Puff]) {
  pass.draw_quads(
    gpu.Buffer.of(puffs),
    :alpha,
    puff => Quad.square(puff.at, puff.radius * 1.3),
    (pixel, puff) => {
      offset = (pixel.uv - 0.5) * 2.6
      raggedness = noise(offset * 2.5 + puff.at * 0.02) * 0.26
      body = smoothstep(1.25, 0.5, offset.length() + raggedness)
      (puff.color * max(0.28 - offset.dot(puff.downlight) * 0.3, 0.04)).with_alpha(
        body * puff.opacity
      )
    },
  )
}

// The light is low, so a shadow is long.
pub data Shadow { at: Vec2, radius: F32, length: F32, darkness: F32, downlight: Vec2 }

pub fn draw_shadows(edit pass: RenderPass, shadows: [Shadow]) {
  pass.draw_quads(
    gpu.Buffer.of(shadows),
    :alpha,
    shadow => Quad {
      center: shadow.at + shadow.downlight * (shadow.length / 2),
      across: shadow.downlight * (shadow.length / 2 + shadow.radius * 1.4),
      down: shadow.downlight.perpendicular() * (shadow.radius * 1.4),
    },
    (pixel, shadow) => {
      offset = pixel.position_2d() - shadow.at
      along = offset.dot(shadow.downlight).clamp(0, shadow.length)
      distance = (offset - shadow.downlight * along).length() / shadow.radius
      fade = smoothstep(shadow.length + shadow.radius, shadow.length * 0.35, offset.length())
      white.with_alpha(smoothstep(1.35, 0.65, distance) * fade * shadow.darkness)
    },
  )
}
