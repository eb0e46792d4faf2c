// Makes static visible. A charge has a glow and a swarm of little signs, which are amber for plus
// and blue for minus.
import gpu
import graphics { RenderPass }
import shading {
  Quad, Rgb, Vec2, direction, exp, fract, noise, random, rgb, saturate, sin, smoothstep, vec2,
}
import ../motion/static { Source, Spark }

const plus_color = rgb(1, 0.5, 0.12)
const minus_color = rgb(0.16, 0.55, 1)

// There's one sign for this many units of charge.
const charge_per_sign = 16

// A mark with no arms is just a glow.
pub data Mark { at: Vec2, radius: F32, color: Rgb, arms: u32 }

fn marks_of(source: Source, time: F32) -> List<Mark> {
  (color, arms) = if source.charge > 0 { (plus_color, u32(2)) } else { (minus_color, u32(1)) }
  strength = saturate(F32(source.charge.abs()) / 300)
  var marks = List.filled_by(min(source.charge.abs() / charge_per_sign, 20), k => {
    age = time * 0.55 + random(k)
    outward = direction(F32(k) * 2.4 + age.floor() * 1.3)
    at = source.at + outward * (source.radius * (0.5 + random(k + 50) * 0.6) + fract(age) * 34)
    Mark { at, radius: 9, color: color * (sin(fract(age) * 3.14) * 2), arms }
  })

  marks.push(Mark {
    at: source.at,
    radius: source.radius + 90,
    color: color * (strength * 0.09),
    arms: 0,
  })

  marks
}

pub fn draw(edit pass: RenderPass, sources: [Source], time: F32) {
  pass.draw_quads(
    gpu.Buffer.of(sources.flat_map(source => marks_of(source, time))),
    :add,
    mark => Quad.square(mark.at, mark.radius),
    (pixel, mark) => {
      offset = (pixel.uv * 2 - 1).abs()
      level = if mark.arms > 0 { arm(offset) } else { 0.0 }
      upright = if mark.arms > 1 { arm(vec2(offset.y, offset.x)) } else { 0.0 }
      glow = smoothstep(1, 0, offset.length()).powi(2) * (if mark.arms > 0 { 0.15 } else { 1.0 })
      mark.color.with_alpha(max(max(level, upright), glow))
    },
  )
}

fn arm(offset: Vec2) -> F32 {
  smoothstep(0.62, 0.5, offset.x) * smoothstep(0.18, 0.06, offset.y)
}

pub fn draw_sparks(edit pass: RenderPass, sparks: [Spark]) {
  pass.draw_quads(
    gpu.Buffer.of(sparks),
    :add,
    spark => Quad.stroke(spark.from, spark.to, 70),
    (pixel, spark) => {
      (span, offset) = (spark.to - spark.from, pixel.position_2d() - spark.from)
      along = saturate(offset.dot(span) / max(span.length_squared(), 1.0))
      flicker = (spark.life * 4).floor() * 7 + spark.to.x
      jag = noise(vec2(along * 5, flicker)) * 46 + noise(vec2(along * 19, flicker)) * 18 - 32
      bolt = span * along + span.perpendicular().normalize_or_zero() * (jag * sin(along * 3.14))
      distance = (offset - bolt).length()
      halo = smoothstep(40, 0, distance).powi(3) * 0.07
      (rgb(4, 4.4, 9) * spark.life).with_alpha(saturate(exp(distance * -0.5) + halo))
    },
  )
}
