// Someone who stands on a bank and throws peas. Their settings are private to this file.
import random { Rng }
import shading { Vec2 }
import lake/clock { ticks_per_second }
import lake/lake { Lake }
import lake/shore { Bank }
import ./throws { Throw }

pub type Temper = generous | stingy | erratic

// A feeder throws `handful` peas every `pause` ticks. An erratic one only does so in fits, and the
// present fit or lull lasts until the tick `mood_ends`.
pub type Feeder {
  pub readonly temper: Temper,
  handful: Size,
  pause: Int,
  next_throw: Int = 0,
  is_in_lull: Bool = true,
  mood_ends: Int = 0,
}

// No two feeders are quite alike, even if they have the same temper.
pub fn Feeder.new(temper: Temper, edit rng: Rng) -> Feeder {
  (handful, pause) = match temper {
    :generous => (104, 12)
    :stingy => (58, 19)
    :erratic => (112, 11)
  }

  Feeder { temper, handful: handful + rng.below(9), pause }
}

// What they throw at this tick, if anything.
pub fn Feeder.act(edit self, bank: Bank, lake: Lake, edit rng: Rng) -> Throw? {
  peas = try @scoop(lake.tick, edit rng)
  spread = 3 + lake.crowds[bank].radius() * 0.38
  Throw { bank, aim: take_aim(bank, lake, edit rng), spread, peas }
}

// The peas that they take from the bag, if it's time for a throw.
fn Feeder.scoop(edit self, tick: Int, edit rng: Rng) -> Size? {
  if @is_distracted(tick, edit rng) or tick < @next_throw { return none }
  @next_throw = tick + @pause + rng.between(-2, 2)
  @handful
}

// People throw to one of the ducks that have come to them, which shares the food out. They throw as
// if the crowd were just in front of them, which soon brings it there. A duck that's left
// behind isn't in that crowd, and would send their aim wide.
fn take_aim(bank: Bank, lake: Lake, edit rng: Rng) -> Vec2 {
  in_front = shore.offshore(bank, 3 + lake.crowds[bank].radius() * 0.65)
  begging = lake.ducks.filter_map(bird => {
    if bird.is_at(bank) and not lake.is_left_behind(bird) { bird.at } else { none }
  })

  chosen = rng.choice(begging) else return in_front
  var sum = Vec2.zero()
  for at in begging { sum += at }
  in_front + chosen - sum / F32(begging.size)
}

fn Feeder.is_distracted(edit self, tick: Int, edit rng: Rng) -> Bool {
  if @temper != :erratic { return false }
  if tick >= @mood_ends {
    @is_in_lull = not @is_in_lull
    @mood_ends = tick + rng.between(15, 40) * ticks_per_second
  }

  @is_in_lull
}
