// The viewer, who stands on a bank and throws wherever the pointer is held.
import shading { Vec2 }
import lake/clock { ticks_per_second }
import lake/lake { Lake }
import lake/shore { Bank }
import ./throws { Throw }

pub const handful = 60
const pause_ticks = 5
const lingering_ticks = 25 * ticks_per_second

// `owes_throw` makes sure that a tap throws a handful, even if it's over before the next tick.
pub type Hand {
  pub readonly bank: Bank,
  aim: Vec2,
  is_held: Bool = true,
  owes_throw: Bool = true,
  last_throw: Int,
}

pub fn Hand.new(bank: Bank, aim: Vec2, tick: Int) -> Hand {
  Hand { bank, aim, last_throw: tick - pause_ticks }
}

// A new press doesn't hurry the next throw, so rapid taps can't bury the lake.
pub fn Hand.press_again(edit self, bank: Bank, aim: Vec2) {
  (@bank, @aim, @is_held, @owes_throw) = (bank, aim, true, true)
}

pub fn Hand.move_to(edit self, aim: Vec2) { @aim = aim }

pub fn Hand.let_go(edit self) { @is_held = false }

// The viewer leaves the bank after a while without a throw.
pub fn Hand.has_left(self, tick: Int) -> Bool {
  not @owes_throw and tick - @last_throw > lingering_ticks
}

// What's thrown at this tick, if anything. The larger the crowd, the wider it's scattered.
pub fn Hand.act(edit self, lake: Lake) -> Throw? {
  if not (@is_held or @owes_throw) or lake.tick - @last_throw < pause_ticks { return none }
  (@owes_throw, @last_throw) = (false, lake.tick)
  spread = 1 + lake.crowds[@bank].radius() * 0.85
  Throw { bank: @bank, aim: shore.afloat(@aim, 3), spread, peas: handful }
}
