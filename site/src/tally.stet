// Each bank's share of the food and of the ducks, for the viewer. The ducks never see these
// figures.
import lake/clock { ticks_per_second }
import lake/lake { Lake }
import lake/shore { bank_count }
import ./shares { Shares }

// A bank's share of the food is its share of the peas that landed in this many seconds.
pub const food_seconds = 15

// A tag's trend covers a minute and a half, with a point every two seconds and one at each end.
const history_seconds = 90
const history_step_seconds = 2
const history_size = history_seconds / history_step_seconds + 1

// The peas that have lately landed from each bank, and its ducks, with or without those that are
// still on their way.
pub data Counts { peas: List<Size>, ducks: List<Size>, arrived: List<Size> }

pub fn Counts.shares(self) -> List<Shares> { shares.of_banks(@peas, @ducks) }

// `totals` has each bank's running total of peas at each of the last few seconds, oldest first, and
// `history` has each bank's shares at every other second.
pub type Tally {
  totals: List<List<Size>> = [List.filled(bank_count, 0)],
  pub readonly history: List<List<Shares>> = [],
}

pub fn Tally.new() -> Tally { Tally {} }

// Call this after each of the lake's ticks.
pub fn Tally.follow(edit self, lake: Lake) {
  if lake.tick % ticks_per_second != 0 { return }
  @totals.push(lake.crowds.map(crowd => crowd.splashes))
  if @totals.size > food_seconds + 1 { _ = @totals.remove(0) }

  if lake.tick % (history_step_seconds * ticks_per_second) != 0 { return }
  @history.push(@count(lake).shares())
  if @history.size > history_size { _ = @history.remove(0) }
}

pub fn Tally.count(self, lake: Lake) -> Counts {
  var arrived: List<Size> = List.filled(bank_count, 0)
  for bird in lake.ducks {
    if not bird.is_crossing { arrived[bird.mind.bank] += 1 }
  }

  Counts {
    peas: List.filled_by(bank_count, bank => lake.crowds[bank].splashes - @totals[0][bank]),
    ducks: lake.crowds.map(crowd => crowd.ducks),
    arrived,
  }
}
