// Someone who stands on a bank and throws peas. Their settings are private to this file.
import random { Rng }
import lake/clock { ticks_per_second }
import lake/shore { Bank }
import ./throws { Throw }

pub type Temper = generous | stingy | erratic

// A feeder throws `handful` peas every `pause` ticks. An erratic one only does so in fits, and the
// present fit or lull lasts until the tick `mood_ends`.
pub type Feeder {
  pub readonly temper: Temper,
  handful: Size,
  pause: Int,
  next_throw: Int = 0,
  is_in_lull: Bool = true,
  mood_ends: Int = 0,
}

// No two feeders are quite alike, even if they have the same temper.
pub fn Feeder.new(temper: Temper, edit rng: Rng) -> Feeder {
  (handful, pause) = match temper {
    :generous => (60, 12)
    :stingy => (34, 22)
    :erratic => (66, 11)
  }

  Feeder { temper, handful: handful + rng.below(7), pause }
}

// What they throw at this tick, if anything. They share it round a crowd of the given radius.
pub fn Feeder.act(edit self, bank: Bank, crowd_radius: F32, tick: Int, edit rng: Rng) -> Throw? {
  if @is_distracted(tick, edit rng) or tick < @next_throw { return none }
  @next_throw = tick + @pause + rng.between(-2, 2)
  aim = throws.water_near(shore.offshore(bank, crowd_radius * 0.4 + 2), crowd_radius, edit rng)
  Throw { bank, aim, spread: 3 + crowd_radius * 0.3, peas: @handful }
}

fn Feeder.is_distracted(edit self, tick: Int, edit rng: Rng) -> Bool {
  if @temper != :erratic { return false }
  if tick >= @mood_ends {
    @is_in_lull = not @is_in_lull
    @mood_ends = tick + rng.between(10, 35) * ticks_per_second
  }

  @is_in_lull
}
