// Now and then someone walks past the sofa. All that we see is their slippers.
import math { pi }
import shading { floor, fract, modulo, sin, smoothstep }

const seconds_between_walks: F32 = 38.0
const first_walk: F32 = 24.0
const stride: F32 = 620.0
const strides_a_second: F32 = 0.75

// `lift` is its height off the floor, and `facing` is 1.0 if it points right and -1.0 if left.
pub data Slipper { x: F32, lift: F32, facing: F32 }

// `foot` is 0 or 1. Between walks, the slippers are far off to one side.
pub fn slipper(foot: Int, width: F32, time: F32) -> Slipper {
  since = time - first_walk
  facing: F32 = if modulo(since / seconds_between_walks, 2) < 1 { 1 } else { -1 }
  strides = modulo(since, seconds_between_walks) * strides_a_second + F32(foot) * 0.5
  swing = smoothstep(0, 0.5, fract(strides))
  walked = (floor(strides) + swing - F32(foot) * 0.5 - 1.2) * stride
  Slipper { x: width / 2 + (walked - width / 2) * facing, lift: sin(swing * pi) * 46, facing }
}

// How much of the sun it blocks at a place along the fringe, from 0.0 to 1.0.
pub fn Slipper.shadow_at(self, x: F32, blur: F32) -> F32 {
  smoothstep(125 + blur, 95 - blur, (x - @x).abs()) * (1 - @lift / 90)
}
