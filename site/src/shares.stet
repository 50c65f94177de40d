// Shares in whole percentages, as the tags, the ledger, the table and the chart all give them.
import decimal

// A bank's percentages of the food and of the ducks. `food` is none if no peas landed at all.
pub data Shares { food: Int?, ducks: Int }

// Each bank's shares, from each bank's peas and ducks.
pub fn of_banks(peas: [Size], ducks: [Size]) -> List<Shares> {
  require peas.size == ducks.size

  (food, flock) = (percentages(peas), percentages(ducks))
  has_food = peas.any(count => count > 0)
  List.filled_by(peas.size, bank => Shares {
    food: if has_food { food[bank] } else { none },
    ducks: flock[bank],
  })
}

// Where the record has a gap for no food, a tag has 0%.
pub fn Shares.food_or_zero(self) -> Int { @food else 0 }

// Each count as a whole percentage of them all. Each is rounded down or up, so that they add up to
// 100. If there's nothing to share, they're all 0.
pub fn percentages(counts: [Size]) -> List<Int> {
  spec whole = counts.sum()

  claim result.size == counts.size
  claim if whole > 0 { result.sum() == 100 }
  claim every k, count in counts {
    if count == 0 { result[k] == 0 }
  }

  claim every k, count in counts {
    if whole > 0 { -whole < result[k] * whole - count * 100 < whole }
  }

  // Those that go up have larger fractions than those that go down, or the same and come first.
  tested claim every up, raised in counts {
    every down, lowered in counts {
      if result[up] * whole > raised * 100 and result[down] * whole < lowered * 100 {
        (raised * 100 % whole, down) > (lowered * 100 % whole, up)
      }
    }
  }

  // A reader's own rounding gives the same figures, whenever those add up to 100.
  tested claim if counts.sum(count => nearest_percent(count, whole)) == 100 {
    every k, count in counts { result[k] == nearest_percent(count, whole) }
  }

  // More never shows as less.
  tested claim every k, count in counts {
    every j, other in counts {
      if count > other { result[k] >= result[j] }
    }
  }

  decimal.split_by_weights(100, counts.map(count => Int(count))) else List.filled(counts.size, 0)
}

// A share that stands alone, and so needn't add up with any others.
pub fn percentage(part: Size, whole: Size) -> Int {
  claim result == nearest_percent(part, whole)

  if whole == 0 { return 0 }
  Int(part).mul_div(100, whole, :half_up) else panic("a percentage of a Size fits in an Int")
}

// The whole percentage that's nearest to a share, where a half goes up.
pub spec fn nearest_percent(part: Int, whole: Int) -> Int {
  if whole > 0 { (part * 200 + whole) / (whole * 2) } else { 0 }
}
