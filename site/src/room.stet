// The space under the sofa, and the light in it. We look out from the wall, toward the room. Places
// are in millimeters: x runs to the right, and y from the sofa's fringe toward the viewer.
import math { tau }
import shading { Camera2d, Rgb, Vec2, cos, exp, mix, noise, rgb, sin, smoothstep, sqrt, vec2 }
import ./passer_by { Slipper, slipper }

// The window shows about this many square millimeters, whatever its shape.
const window_area: F32 = 1440.0 * 900.0

// How much of the picture the sofa's rail and its fringe take up, above the floor.
pub const sofa_height: F32 = 180.0

// The ferret has chewed a gap in the middle of the fringe.
pub const gap_radius: F32 = 168.0

pub const leg_radius: F32 = 34.0
pub const tassel_spacing: F32 = 44.0
pub const day_seconds: F32 = 300.0

// The conditions at one moment. At night, the sun is the moon.
pub data Room {
  size: Vec2,
  time: F32,
  left: Slipper,
  right: Slipper,
  sun: Vec2,
  sunlight: Rgb,
  shade: Rgb,
}

// `aspect` is the window's width over its height.
pub fn Room.new(aspect: F32, time: F32) -> Room {
  width = sqrt(window_area * aspect.clamp(0.3, 3.5))
  size = vec2(width, window_area / width - sofa_height)
  hour = time / day_seconds * tau - 0.5
  (day, night) = (smoothstep(-0.3, 0.7, cos(hour)), smoothstep(-0.4, -0.8, cos(hour)))
  Room {
    size,
    time,
    left: slipper(0, width, time),
    right: slipper(1, width, time),
    sun: vec2(width * (0.5 + sin(hour) * 0.25), -520),
    sunlight: rgb(3.2, 1.15, 0.6).mix(rgb(3.3, 2.3, 1.25), day).mix(rgb(0.55, 0.95, 1.9), night),
    shade: rgb(0.3, 0.24, 0.38).mix(rgb(0.3, 0.31, 0.4), day).mix(rgb(0.16, 0.19, 0.34), night),
  }
}

pub fn Room.camera(self) -> Camera2d {
  Camera2d { top_left: vec2(0, -sofa_height), size: @size + vec2(0, sofa_height) }
}

// The place for a point in the window, which runs from (0, 0) to (1, 1).
pub fn Room.from_window(self, uv: Vec2) -> Vec2 { @camera().top_left + uv * @camera().size }

pub fn Room.to_window(self, at: Vec2) -> Vec2 { (at - @camera().top_left) / @camera().size }

pub fn Room.gap(self) -> Vec2 { vec2(@size.x / 2, 0) }

// Where the nearer of the sofa's two front legs stands.
pub fn Room.leg_near(self, x: F32) -> Vec2 {
  vec2(@size.x * (if x < @size.x / 2 { 0.11 } else { 0.89 }), 26)
}

// The direction in which the light travels here, and so in which shadows fall.
pub fn Room.downlight(self, at: Vec2) -> Vec2 { (at - @sun).normalize_or_zero() }

// How much of the sun reaches this place through the fringe, from 0.0 to 1.0.
pub fn Room.beam(self, at: Vec2) -> F32 {
  depth = max(at.y, 0.0)
  x = mix(at.x, @sun.x, depth / (depth - @sun.y))
  blur = 5 + depth * 0.035
  in_gap = smoothstep(gap_radius + blur, gap_radius - blur, (x - @gap().x).abs())
  slats = smoothstep(-blur, blur, cos((x - @gap().x) / tassel_spacing * tau) * -16 - 3)
  past_leg = smoothstep(leg_radius - blur, leg_radius + blur, (x - @leg_near(x).x).abs())

  past_feet = 1 - max(@left.shadow_at(x, blur), @right.shadow_at(x, blur)) * 0.9

  // There's a tree outside the window, whose leaves dapple the light.
  leaves = 0.3 + noise(vec2(x * 0.011 + sin(@time * 0.31) * 0.4, @time * 0.12)) * 0.9
  max(in_gap * (0.6 + leaves * 0.4), slats * leaves * 0.62) * past_leg * past_feet
    * exp(depth / @size.y * -2.3)
}

pub fn Room.light(self, at: Vec2) -> Rgb { @shade + @sunlight * (@beam(at) * 0.8 + @bounce(at)) }

// The share of the sunlight that has scattered off the floor.
pub fn Room.bounce(self, at: Vec2) -> F32 { 0.1 * exp((at - @gap()).length() / -600) }
