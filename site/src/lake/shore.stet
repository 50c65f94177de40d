// The shape of the lake, and the banks where people can stand. Places are in feet from the middle
// of the lake, with y running down. The ducks and the shaders both go by this one outline.
pub module

import math { tau }
import random { Rng }
import shading { Vec2, direction, sin, sqrt, vec2 }

pub const bank_count = 8

pub type Bank = Int where 0 <= it < bank_count

pub const radii: Vec2 = vec2(107, 53)

// Each bank is a round terrace that just touches the water.
pub const terrace_radius: F32 = 9

// Nearer the edge than this, the water is too shallow for a duck to get at a pea.
const wading_feet: F32 = 1.2

// Roughly how far a place is from the water's edge. It's negative on the water.
pub fn inland(at: Vec2) -> F32 {
  scaled = at / radii

  // Dividing by the slope turns an ellipse's own measure into something near to feet.
  slope = max((scaled / radii).length(), 0.0001) / max(scaled.length(), 0.01)
  bays = sin(at.x * 0.075 + 1.3) * 2.2 + sin(at.y * 0.11 + at.x * 0.045) * 1.8
  (scaled.length() - 1) / slope + bays
}

// The direction that leads away from the water.
pub fn uphill(at: Vec2) -> Vec2 { (at / radii / radii).normalize_or_zero() }

// The same place if it's at least `margin` out on the water, and otherwise one nearby that is.
pub fn afloat(at: Vec2, margin: F32) -> Vec2 {
  var place = at
  loop {
    excess = inland(place) + margin
    if not (excess > 0) { return place }
    place -= uphill(place) * (excess * 0.7 + 0.01)
  }
}

// A random place on the water within `radius` of `center`, or the nearest water if there's little.
pub fn water_near(center: Vec2, radius: F32, edit rng: Rng) -> Vec2 {
  for _ in 0..16 {
    (turn, area) = rng.float32_pair()
    at = center + direction(turn * tau) * (sqrt(area) * radius)
    if inland(at) < -wading_feet { return at }
  }

  afloat(center, wading_feet)
}

// The place that's `feet` inland, at an angle that goes clockwise round the lake from the east.
pub fn around(angle: F32, feet: F32) -> Vec2 {
  var place = direction(angle) * radii
  for _ in 0..8 { place += uphill(place) * (feet - inland(place)) }
  place
}

// The banks go clockwise round the lake, from the east.
pub const boathouse: Bank = 0
pub const reed_bed: Bank = 1
pub const mill_steps: Bank = 2
pub const old_ferry: Bank = 3
pub const willows: Bank = 4
pub const bandstand: Bank = 5
pub const orchard: Bank = 6
pub const heron_point: Bank = 7

const names: List<Text> = [
  "Boathouse",
  "Reed Bed",
  "Mill Steps",
  "Old Ferry",
  "Willows",
  "Bandstand",
  "Orchard",
  "Heron Point",
]

const angles: [F32; bank_count] = [0.42, 1.2, 1.94, 2.72, 3.56, 4.34, 5.08, 5.86]
const waterlines: List<Vec2> = angles.map(angle => around(angle, 0))

pub fn name(bank: Bank) -> Str { names[bank] }

// Where someone stands to throw from this bank.
pub fn terrace(bank: Bank) -> Vec2 { offshore(bank, 1.5 - terrace_radius) }

// The water that's `feet` out from the edge, in front of this bank.
pub fn offshore(bank: Bank, feet: F32) -> Vec2 {
  waterlines[bank] - uphill(waterlines[bank]) * feet
}

pub fn banks() -> List<Bank> { List.filled_by(bank_count, bank => Bank(bank)) }

pub fn nearest_bank(at: Vec2) -> Bank {
  banks().min_by(bank => (terrace(bank) - at).length()) else panic("there are no banks")
}
