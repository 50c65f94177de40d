// Someone who stands on a bank and throws peas. Their settings are private to this file.
import random { Rng }
import shading { Vec2 }
import lake/clock { ticks_per_second }
import lake/lake { Lake }
import lake/shore { Bank }
import ./throws { Throw }

// The peas that a steady feeder throws in each second.
pub type Rate = Int where 10 <= it <= 400 and it % 10 == 0

pub const first_rate: Rate = 100
pub const rates: List<Rate> = List.filled_by(40, k => Rate((k + 1) * 10))

// A steady feeder's peas go in this many equal handfuls, which any rate divides into.
const throws_per_second = 5
const steady_pause = ticks_per_second / throws_per_second

pub type Temper = generous | stingy | erratic | steady(Rate)

pub fn Temper.rate(self) -> Rate? {
  if self is :steady(rate) { rate } else { none }
}

// Someone who goes by feel throws `handful` peas about every `pause` ticks.
type Rhythm { handful: Size, pause: Int, next_throw: Int = 0 }

// An erratic feeder only throws during a flood. Each flood or lull lasts until a tick.
type Mood = just_come | flood(until: Int) | lull(until: Int)

// A temper, with all that it takes to throw in that way. A steady feeder goes by the clock.
type Style = generous(Rhythm) | stingy(Rhythm) | erratic(Rhythm, Mood) | steady(Rate)

// Until the run's second number `first_second`, their bank's steady rate is `earlier_rate`. Only a
// steady feeder throws that, but any other hands it on if they're replaced within the second.
pub type Feeder { style: Style, earlier_rate: Rate? = none, first_second: Int = 0 }

// No two feeders are quite alike, even if they have the same temper, unless they're steady.
pub fn Feeder.new(temper: Temper, edit rng: Rng) -> Feeder {
  style: Style = match temper {
    :generous => :generous(Rhythm(104, 12, edit rng))
    :stingy => :stingy(Rhythm(58, 19, edit rng))
    :erratic => :erratic(Rhythm(112, 11, edit rng), :just_come)
    :steady(rate) => :steady(rate)
  }

  Feeder { style }
}

pub fn Feeder.temper(self) -> Temper {
  match @style {
    :generous(_) => :generous
    :stingy(_) => :stingy
    :erratic(_, _) => :erratic
    :steady(rate) => :steady(rate)
  }
}

// They come at this tick, in place of whoever was there before. A steady feeder finishes the second
// at the rate that it began with, which is nothing unless a steady feeder began it.
pub fn Feeder.take_over(edit self, before: Feeder?, tick: Int) {
  require tick >= 0
  claim @temper() == old @temper()
  claim every second: Int {
    if second * 30 >= tick { @rate_in(second) == @temper().rate() }
  }

  claim if tick % 30 != 0 { @rate_in(tick / 30) == before?.rate_in(tick / 30) }

  @earlier_rate = before?.rate_in(tick / ticks_per_second)
  @first_second = tick.ceil_div(ticks_per_second)
}

fn Feeder.rate_in(self, second: Int) -> Rate? {
  if second < @first_second { @earlier_rate } else { @temper().rate() }
}

// What they throw at this tick, if anything.
pub fn Feeder.act(edit self, bank: Bank, lake: Lake, edit rng: Rng) -> Throw? {
  // A steady feeder's handful is the same from any bank, so a move can't alter its rate.
  claim if old @temper() is :steady(_) { result?.peas == @steady_scoop(lake.tick) }
  claim if result is some(throw) { throw.bank == bank }

  peas = try @scoop(lake.tick, edit rng)
  spread = 3 + lake.crowds[bank].radius() * 0.38
  Throw { bank, aim: take_aim(bank, lake, edit rng), spread, peas }
}

// The peas that they take from the bag, if it's time for a throw.
fn Feeder.scoop(edit self, tick: Int, edit rng: Rng) -> Size? {
  // Nothing that a steady feeder does or misses at one tick changes what it throws at another.
  claim if old @temper() is :steady(_) {
    identical(self, old self) and result == @steady_scoop(tick)
  }

  match edit @style {
    :generous(rhythm) | :stingy(rhythm) => rhythm.scoop(tick, edit rng)
    :erratic(rhythm, mood) => {
      mood.move_on(tick, edit rng)
      if mood is :flood(_) { rhythm.scoop(tick, edit rng) } else { none }
    }
    :steady(_) => @steady_scoop(tick)
  }
}

fn Rhythm.new(least_handful: Size, pause: Int, edit rng: Rng) -> Rhythm {
  Rhythm { handful: least_handful + rng.below(9), pause }
}

fn Rhythm.scoop(edit self, tick: Int, edit rng: Rng) -> Size? {
  if tick < @next_throw { return none }
  @next_throw = tick + @pause + rng.between(-2, 2)
  @handful
}

// A feeder that has just come begins with a flood, and then lulls and floods take turns.
fn Mood.move_on(edit self, tick: Int, edit rng: Rng) {
  if self is :flood(until) | :lull(until) and tick < until { return }
  ends = tick + rng.between(15, 40) * ticks_per_second
  self = if self is :flood(_) { :lull(ends) } else { :flood(ends) }
}

fn Feeder.steady_scoop(self, tick: Int) -> Size? {
  rate = try @rate_in(tick / ticks_per_second)
  if tick % steady_pause == 0 { rate / throws_per_second } else { none }
}

// In each whole second, a steady feeder's handfuls come to exactly its rate.
pub proof fn keeps_its_rate(person: Feeder, second: Size) {
  claim range_list(0, 30).sum(tick => person.steady_scoop(second * 30 + tick) else 0)
    == (person.rate_in(second) else 0)

  throws_so_far(person, second, 30)
}

proof fn throws_so_far(person: Feeder, second: Size, ticks: Size) {
  require ticks <= 30
  claim range_list(0, ticks).sum(tick => person.steady_scoop(second * 30 + tick) else 0)
    == (person.rate_in(second) else 0) / 5 * ((ticks + 5) / 6)

  if ticks > 0 { throws_so_far(person, second, ticks - 1) }
}

// People throw to one of the ducks that have come to them, which shares the food out. They throw as
// if the crowd were just in front of them, which soon brings it there. A duck that's left
// behind isn't in that crowd, and would send their aim wide.
fn take_aim(bank: Bank, lake: Lake, edit rng: Rng) -> Vec2 {
  in_front = shore.offshore(bank, 3 + lake.crowds[bank].radius() * 0.65)
  begging = lake.ducks.filter_map(bird => {
    if bird.is_at(bank) and not lake.is_left_behind(bird) { bird.at } else { none }
  })

  chosen = rng.choice(begging) else return in_front
  var sum = Vec2.zero()
  for at in begging { sum += at }
  in_front + chosen - sum / F32(begging.size)
}
