// The figures that the panels show.
import lake/clock { ticks_per_second }
import lake/lake { Lake }
import lake/shore { Bank }
import ./pond { Occupant, Pond }
import ./portrait { Portrait }
import ./shares { Shares, nearest_percent, percentage }
import ./tally { Tally }

// `history` is how the bank's shares have gone over the last minute and a half.
pub data BankReport { key bank: Bank, occupant: Occupant, shares: Shares, history: List<Shares> }

// `seconds` is the run's clock. `pushy_ducks` and `pushy_peas` are the pushy ducks' percentages of
// the flock and of all that it has eaten.
pub data Report {
  seconds: Int,
  banks: List<BankReport>,
  ducks: Int,
  crossing: Int,
  thrown: Int,
  floating: Int,
  sunk: Int,
  eaten: Int,
  pushy_ducks: Int,
  pushy_peas: Int,
  followed: Portrait?,
}

pub fn Report.of(pond: Pond, tally: Tally, followed: Size? = none) -> Report {
  spec peas = pond.lake.peas
  spec flock = pond.lake.ducks

  // The ledger gives the lake's own counts, and they add up.
  claim result.thrown == peas.thrown and result.floating == peas.floating.size
  claim result.sunk == peas.sunk and result.eaten == peas.bellies.sum()
  claim result.thrown == result.eaten + result.floating + result.sunk

  // The pushy ducks' two figures are each the nearest whole number.
  claim result.pushy_ducks
    == nearest_percent(flock.count(bird => bird.manner == :pushy), flock.size)
  claim result.pushy_peas == nearest_percent(
    range_list(0, flock.size).sum(k => if flock[k].manner == :pushy { peas.bellies[k] } else { 0 }),
    peas.bellies.sum(),
  )

  lake = pond.lake
  latest = tally.count(lake).shares()
  Report {
    seconds: lake.tick / ticks_per_second,
    banks: shore.banks().map(bank => BankReport {
      bank,
      occupant: pond.occupant(bank),
      shares: latest[bank],
      history: tally.history.map(past => past[bank]),
    }),
    ducks: lake.ducks.size,
    crossing: lake.ducks.count(bird => bird.is_crossing),
    thrown: lake.peas.thrown,
    floating: lake.peas.floating.size,
    sunk: lake.peas.sunk,
    eaten: lake.peas.eaten(),
    pushy_ducks: percentage(lake.ducks.count(bird => bird.manner == :pushy), lake.ducks.size),
    pushy_peas: percentage(pushy_meals(lake), lake.peas.eaten()),
    followed: followed.map(k => Portrait.of(lake, k)),
  }
}

fn pushy_meals(lake: Lake) -> Int {
  var meals = 0
  for k, bird in lake.ducks {
    if bird.manner == :pushy { meals += lake.peas.bellies[k] }
  }

  meals
}
