// Someone who stands on a bank and throws peas. Their settings are private to this file.
import random { Rng }
import shading { Vec2 }
import lake/clock { ticks_per_second }
import lake/lake { Lake }
import lake/shore { Bank }
import ./throws { Throw }

// The peas that a steady feeder throws in each second.
pub type Rate = Int where 10 <= it <= 400 and it % 10 == 0

pub const first_rate: Rate = 100
pub const rates: List<Rate> = List.filled_by(40, k => Rate((k + 1) * 10))

// A steady feeder's peas go in this many equal handfuls, which any rate divides into.
const throws_per_second = 5
const steady_pause = ticks_per_second / throws_per_second

pub type Temper = generous | stingy | erratic | steady(Rate)

pub fn Temper.rate(self) -> Rate? {
  if self is :steady(rate) { rate } else { none }
}

// A feeder throws `handful` peas every `pause` ticks. An erratic one only does so in floods, and
// the present flood or lull lasts until the tick `mood_ends`. A steady one goes by the clock
// instead: it throws at `earlier_rate` until the run's second number `first_second`, and then at
// its own.
pub type Feeder {
  pub readonly temper: Temper,
  handful: Size,
  pause: Int,
  next_throw: Int = 0,
  is_in_lull: Bool = true,
  mood_ends: Int = 0,
  earlier_rate: Rate? = none,
  first_second: Int = 0,
}

// No two feeders are quite alike, even if they have the same temper, unless they're steady.
pub fn Feeder.new(temper: Temper, edit rng: Rng) -> Feeder {
  (handful, pause) = match temper {
    :generous => (104, 12)
    :stingy => (58, 19)
    :erratic => (112, 11)
    :steady(_) => return Feeder { temper, handful: 0, pause: 0 }
  }

  Feeder { temper, handful: handful + rng.below(9), pause }
}

// They come at this tick, in place of whoever was there before. A steady feeder finishes the second
// at the rate that it began with, which is nothing unless the last one was steady too.
pub fn Feeder.take_over(edit self, before: Feeder?, tick: Int) {
  require tick >= 0
  claim @temper == old @temper
  claim every second: Int {
    if second * 30 >= tick { @rate_in(second) == @temper.rate() }
  }

  claim if tick % 30 != 0 { @rate_in(tick / 30) == before?.rate_in(tick / 30) }

  @earlier_rate = before?.rate_in(tick / ticks_per_second)
  @first_second = tick.ceil_div(ticks_per_second)
}

fn Feeder.rate_in(self, second: Int) -> Rate? {
  if second < @first_second { @earlier_rate } else { @temper.rate() }
}

// What they throw at this tick, if anything.
pub fn Feeder.act(edit self, bank: Bank, lake: Lake, edit rng: Rng) -> Throw? {
  // A steady feeder's handful is the same from any bank, so a move can't alter its rate.
  claim if old @temper is :steady(_) { result?.peas == @steady_scoop(lake.tick) }
  claim if result is some(throw) { throw.bank == bank }

  peas = try @scoop(lake.tick, edit rng)
  spread = 3 + lake.crowds[bank].radius() * 0.38
  Throw { bank, aim: take_aim(bank, lake, edit rng), spread, peas }
}

// The peas that they take from the bag, if it's time for a throw.
fn Feeder.scoop(edit self, tick: Int, edit rng: Rng) -> Size? {
  // Nothing that a steady feeder does or misses at one tick changes what it throws at another.
  claim if old @temper is :steady(_) { identical(self, old self) and result == @steady_scoop(tick) }

  if @temper is :steady(_) { return @steady_scoop(tick) }
  if @is_distracted(tick, edit rng) or tick < @next_throw { return none }
  @next_throw = tick + @pause + rng.between(-2, 2)
  @handful
}

fn Feeder.steady_scoop(self, tick: Int) -> Size? {
  rate = try @rate_in(tick / ticks_per_second)
  if tick % steady_pause == 0 { rate / throws_per_second } else { none }
}

// In each whole second, a steady feeder's handfuls come to exactly its rate.
pub proof fn keeps_its_rate(person: Feeder, second: Size) {
  claim range_list(0, 30).sum(tick => person.steady_scoop(second * 30 + tick) else 0)
    == (person.rate_in(second) else 0)

  throws_so_far(person, second, 30)
}

proof fn throws_so_far(person: Feeder, second: Size, ticks: Size) {
  require ticks <= 30
  claim range_list(0, ticks).sum(tick => person.steady_scoop(second * 30 + tick) else 0)
    == (person.rate_in(second) else 0) / 5 * ((ticks + 5) / 6)

  if ticks > 0 { throws_so_far(person, second, ticks - 1) }
}

// People throw to one of the ducks that have come to them, which shares the food out. They throw as
// if the crowd were just in front of them, which soon brings it there. A duck that's left
// behind isn't in that crowd, and would send their aim wide.
fn take_aim(bank: Bank, lake: Lake, edit rng: Rng) -> Vec2 {
  in_front = shore.offshore(bank, 3 + lake.crowds[bank].radius() * 0.65)
  begging = lake.ducks.filter_map(bird => {
    if bird.is_at(bank) and not lake.is_left_behind(bird) { bird.at } else { none }
  })

  chosen = rng.choice(begging) else return in_front
  var sum = Vec2.zero()
  for at in begging { sum += at }
  in_front + chosen - sum / F32(begging.size)
}

fn Feeder.is_distracted(edit self, tick: Int, edit rng: Rng) -> Bool {
  if @temper != :erratic { return false }
  if tick >= @mood_ends {
    @is_in_lull = not @is_in_lull
    @mood_ends = tick + rng.between(15, 40) * ticks_per_second
  }

  @is_in_lull
}
