// A bank's terrace, and the pair of rings that's set in it. The outer, green ring is the bank's
// share of the food and the inner, white one is its share of the ducks. A full turn is all of
// either.
import math { tau }
import shading {
  Quad, Rgb, Rgba, Vec2, abs, direction, floor, fract, noise, saturate, smoothstep, srgb,
  transparent, vec2,
}
import lake/shore { Bank, terrace_radius }
import ../tally { Counts }
import ./brush { Brush, facing, paint }

const stone: Rgb = srgb(0xcfc6b4)
const slate: Rgb = srgb(0x12262b)
const shade: Rgb = srgb(0x04140f)
const food_color: Rgb = srgb(0xa4e83c)
const duck_color: Rgb = srgb(0xfff6e6)

pub const food_radius: F32 = 7.35
pub const duck_radius: F32 = 5.55
const ring_width: F32 = 1.4

// The shares go from 0 to 1. `ducks` includes those on their way, and `arrived` doesn't.
pub data Sprite { at: Vec2, food: F32, ducks: F32, arrived: F32, is_occupied: Bool }

pub fn Sprite.of(bank: Bank, counts: Counts, is_occupied: Bool) -> Sprite {
  flock = F32(max(counts.ducks.sum(), 1))
  Sprite {
    at: shore.terrace(bank),
    food: F32(counts.peas[bank]) / F32(max(counts.peas.sum(), 1)),
    ducks: F32(counts.ducks[bank]) / flock,
    arrived: F32(counts.arrived[bank]) / flock,
    is_occupied,
  }
}

pub fn Sprite.quad(self) -> Quad { Quad.square(@at, terrace_radius + 2) }

// Flagstones, laid in circles.
pub fn Sprite.paving_at(self, at: Vec2, brush: Brush) -> Rgba {
  offset = at - @at
  course = offset.length() / 1.5
  flags = turn_of(offset) * (floor(course) * 5 + 1)
  along_gap = min(fract(flags), 1 - fract(flags)) * 1.8
  joint = min(min(fract(course), 1 - fract(course)) * 1.5, if course < 1 { 1 } else { along_gap })
  tone = 0.78 + noise(vec2(floor(course) * 7, floor(flags) * 3) + @at) * 0.3
  color = stone * (tone * (1 - brush.cover(joint - 0.02) * 0.3))

  cast = (offset - brush.shadow).length() - terrace_radius
  shadow = paint(transparent, shade, smoothstep(0.9, -0.5, cast) * 0.5)
  paint(shadow, color, brush.cover(offset.length() - terrace_radius))
}

pub fn Sprite.rings_at(self, at: Vec2, brush: Brush) -> Rgba {
  offset = facing(at - @at, brush.up.perpendicular())
  band = abs(offset.length() - (food_radius + duck_radius) / 2) - ring_width - 0.6
  var color = paint(transparent, slate, brush.cover(band))
  color = paint(color, food_color, brush.cover(arc(offset, food_radius, 1)) * 0.025)
  color = paint(color, duck_color, brush.cover(arc(offset, duck_radius, 1)) * 0.025)
  color = paint(color, food_color, brush.cover(arc(offset, food_radius, @food)))
  color = paint(color, duck_color, brush.cover(arc(offset, duck_radius, @ducks)) * 0.3)
  color = paint(color, duck_color, brush.cover(arc(offset, duck_radius, @arrived)))

  // The rings of a deserted bank fade away.
  color * (if @is_occupied { 1 } else { smoothstep(0.01, 0.03, max(@food, @ducks)) })
}

// How far round from the top an offset is, going clockwise, from 0 to 1.
fn turn_of(offset: Vec2) -> F32 { fract(offset.x.atan2(-offset.y) / tau) }

// How far a point is outside an arc that goes clockwise from the top for a share of a full turn.
fn arc(offset: Vec2, radius: F32, share: F32) -> F32 {
  from_middle = abs(fract(turn_of(offset) - share / 2 + 0.5) - 0.5)
  past_end = if 0 < share < 1 { (from_middle - share / 2) * tau * radius } else { 1 - share * 2 }
  max(abs(offset.length() - radius) - ring_width / 2, past_end)
}
