// Each bank's share of the food and of the ducks, for the viewer. The ducks never see these
// figures.
import decimal
import lake/clock { ticks_per_second }
import lake/lake { Lake }
import lake/shore { bank_count }

// A bank's share of the food is its share of the peas that landed in this many seconds.
pub const food_seconds = 15

const history_size = 46

// The peas that have lately landed from each bank, and its ducks, with or without those that are
// still on their way.
pub data Counts { peas: List<Size>, ducks: List<Size>, arrived: List<Size> }

// Each bank's percentage of the food and of the ducks.
pub data Shares { food: List<Int>, ducks: List<Int> }

pub fn Counts.shares(self) -> Shares {
  Shares { food: percentages(@peas), ducks: percentages(@ducks) }
}

// `totals` has each bank's running total of peas at each of the last few seconds, oldest first, and
// `history` has the shares at every other second.
pub type Tally {
  totals: List<List<Size>> = [List.filled(bank_count, 0)],
  pub readonly history: List<Shares> = [],
}

pub fn Tally.new() -> Tally { Tally {} }

// Call this after each of the lake's ticks.
pub fn Tally.follow(edit self, lake: Lake) {
  if lake.tick % ticks_per_second != 0 { return }
  @totals.push(lake.crowds.map(crowd => crowd.splashes))
  if @totals.size > food_seconds + 1 { _ = @totals.remove(0) }

  if lake.tick % (2 * ticks_per_second) != 0 { return }
  @history.push(@count(lake).shares())
  if @history.size > history_size { _ = @history.remove(0) }
}

pub fn Tally.count(self, lake: Lake) -> Counts {
  var arrived: List<Size> = List.filled(bank_count, 0)
  for bird in lake.ducks {
    if not bird.is_crossing { arrived[bird.mind.bank] += 1 }
  }

  Counts {
    peas: List.filled_by(bank_count, bank => lake.crowds[bank].splashes - @totals[0][bank]),
    ducks: lake.crowds.map(crowd => crowd.ducks),
    arrived,
  }
}

// Each count as a whole percentage of them all. Each is rounded down or up, so that they add up to
// 100. If there's nothing to share, they're all 0.
pub fn percentages(counts: [Size]) -> List<Int> {
  spec whole = counts.sum()

  claim result.size == counts.size
  claim if whole > 0 { result.sum() == 100 }
  claim every k, count in counts {
    if count == 0 { result[k] == 0 }
  }

  claim every k, count in counts {
    if whole > 0 { -whole < result[k] * whole - count * 100 < whole }
  }

  // Those that go up have larger fractions than those that go down, or the same and come first.
  tested claim every up, raised in counts {
    every down, lowered in counts {
      if result[up] * whole > raised * 100 and result[down] * whole < lowered * 100 {
        (raised * 100 % whole, down) > (lowered * 100 % whole, up)
      }
    }
  }

  // A reader's own rounding gives the same figures, whenever those add up to 100.
  tested claim if counts.sum(count => nearest_percent(count, whole)) == 100 {
    every k, count in counts { result[k] == nearest_percent(count, whole) }
  }

  // More never shows as less.
  tested claim every k, count in counts {
    every j, other in counts {
      if count > other { result[k] >= result[j] }
    }
  }

  decimal.split_by_weights(100, counts.map(count => Int(count))) else List.filled(counts.size, 0)
}

// A share that stands alone, and so needn't add up with any others.
pub fn percentage(part: Size, whole: Size) -> Int {
  claim result == nearest_percent(part, whole)

  if whole == 0 { return 0 }
  Int(part).mul_div(100, whole, :half_up) else panic("a percentage of a Size fits in an Int")
}

// The whole percentage that's nearest to a share, where a half goes up.
pub spec fn nearest_percent(part: Int, whole: Int) -> Int {
  if whole > 0 { (part * 200 + whole) / (whole * 2) } else { 0 }
}
