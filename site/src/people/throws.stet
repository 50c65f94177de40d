// Peas on their way from a hand to the water.
import math { tau }
import random { Rng }
import shading { Vec2, direction, sqrt }
import lake/clock
import lake/shore { Bank }

// How far from the edge a pea has to land, in feet, for the ducks to be able to get at it.
const margin: F32 = 1.2

// A handful of peas, which will scatter up to `spread` feet from `aim`.
pub data Throw { bank: Bank, aim: Vec2, spread: F32, peas: Size }

// One pea in the air. `left` and `lands` are ticks.
pub data Flight { bank: Bank, from: Vec2, to: Vec2, left: Int, lands: Int }

pub fn Throw.release(self, tick: Int, edit rng: Rng) -> List<Flight> {
  from = shore.terrace(@bank)
  List.filled_by(@peas, _ => {
    to = water_near(@aim, @spread, edit rng)
    airtime = (0.35 + (to - from).length() * 0.012) * (0.85 + F32(rng.float()) * 0.4)
    Flight { bank: @bank, from, to, left: tick, lands: tick + clock.ticks(airtime) }
  })
}

// A random place on the water within `radius` of `center`, or the nearest water if there's little.
pub fn water_near(center: Vec2, radius: F32, edit rng: Rng) -> Vec2 {
  for _ in 0..8 {
    (turn, area) = rng.float32_pair()
    at = center + direction(turn * tau) * (sqrt(area) * radius)
    if shore.inland(at) < -margin { return at }
  }

  shore.afloat(center, margin)
}
