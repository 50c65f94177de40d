// The light, from noon through sunset to a lamplit night and back. It makes no odds to the ducks.
import math { tau }
import shading { Quad, Rgb, Rgba, Vec2, cos, direction, exp, rgb, sin, smoothstep, vec2, white }
import ./trees { Tree }

pub const day_seconds = 240

const sunset: Rgb = rgb(1.3, 0.78, 0.56)
const sunrise: Rgb = rgb(1.1, 0.74, 0.72)
const moonlight: Rgb = rgb(0.085, 0.13, 0.3)
const lamplight: Rgb = rgb(1.7, 1.0, 0.42)
const firefly: Rgb = rgb(1.6, 1.7, 0.35)

// `night` goes from 0 to 1, and `shadow` is where the shadow of something a foot high falls.
pub data Daylight { color: Rgb, night: F32, shadow: Vec2 }

// Time begins in the late morning, and the nights are short.
pub fn at_time(seconds: F32) -> Daylight {
  hour = seconds / F32(day_seconds) * tau - 0.4
  height = cos(hour) + 0.6
  night = smoothstep(0.15, -0.22, height)
  low_sun = if sin(hour) > 0 { sunset } else { sunrise }
  color = low_sun.mix(white, smoothstep(0.2, 1.1, height)).mix(moonlight, night)
  shadow = direction(1.05 + sin(hour) * 0.6) * (0.75 + smoothstep(1.4, 0.2, height) * 0.8)
  Daylight { color, night, shadow }
}

// The light that falls on a place. At night, each person has a lamp.
pub fn Daylight.falling_on(self, at: Vec2, lamps: [Vec2]) -> Rgb {
  var glow: F32 = 0
  for lamp in lamps { glow += 1 / (1 + (at - lamp).length_squared() / 900).powi(2) }
  @color + lamplight * (glow * @night * 0.8)
}

// Something that's painted this much brighter still shows at night, as if it glowed.
pub fn Daylight.luminous(self) -> Rgb {
  white.mix(rgb(0.55, 0.65, 0.85).over(@color.max(moonlight * 2)), @night)
}

// A firefly wanders round each tree and bush.
pub fn firefly_quad(tree: Tree, time: F32) -> Quad {
  wander = vec2(sin(time * 0.31 + tree.twist * 9), sin(time * 0.23 + tree.twist * 17))
  Quad.square(tree.at + wander * (tree.radius + 5), 1.6)
}

pub fn Daylight.firefly_at(self, tree: Tree, uv: Vec2, time: F32) -> Rgba {
  out = (uv - 0.5).length() * 2
  blink = smoothstep(-0.2, 0.9, sin(time * 1.3 + tree.twist * 31))
  firefly.with_alpha((exp(-out * out * 40) + smoothstep(1, 0, out).powi(3) * 0.1) * blink * @night)
}
