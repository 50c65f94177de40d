// Peas on their way from a hand to the water.

import random { Rng }
import shading { Vec2 }
import lake/clock
import lake/shore { Bank }

const arm_feet: F32 = 4

// A handful of peas, which will scatter up to `spread` feet from `aim`.
pub data Throw { bank: Bank, aim: Vec2, spread: F32, peas: Size }

// One pea in the air. `left` and `lands` are ticks.
pub data Flight { bank: Bank, from: Vec2, to: Vec2, left: Int, lands: Int }

pub fn Throw.release(self, tick: Int, edit rng: Rng) -> List<Flight> {
  claim result.size == @peas and every pea in result { pea.bank == @bank }

  from = shore.terrace(@bank) + (@aim - shore.terrace(@bank)).normalize_or_zero() * arm_feet
  List.filled_by(@peas, _ => {
    to = shore.water_near(@aim, @spread, edit rng)
    airtime = (0.35 + (to - from).length() * 0.012) * (0.85 + F32(rng.float()) * 0.4)
    Flight { bank: @bank, from, to, left: tick, lands: tick + clock.ticks(airtime) }
  })
}
