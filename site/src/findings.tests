import random
import lake/shore { old_ferry, orchard }
import ./people/feeder
import ./pond { Occupant }
import ./record { BankEntry }

// An entry in which only Old Ferry and Orchard have anything. There are ten ducks.
fn entry_of(
  seconds: Int,
  peas: (Size, Size),
  ferry_ducks: Size,
  host: Occupant = :nobody,
) -> Entry {
  var banks = List.filled(8, BankEntry { occupant: :nobody, peas: 0, ducks: 0, pushy: 0 })
  banks[old_ferry] = BankEntry { occupant: :viewer, peas: peas.0, ducks: ferry_ducks, pushy: 1 }
  banks[orchard] = BankEntry { occupant: host, peas: peas.1, ducks: 10 - ferry_ducks, pushy: 2 }
  Entry { seconds, banks }
}

test "the table pools the last twelve entries, or as many as there are" {
  entries = [entry_of(5, (9000, 0), 1), entry_of(10, (0, 330), 8)]
    + List.filled_by(11, k => entry_of(15 + 5 * k, (10, 0), 2))
  expect shares_over(latest(entries))[old_ferry] == Shares { food: 25, ducks: 25 }
  expect shares_over(latest(entries))[0] == Shares { food: 0, ducks: 0 }
  expect shares_over(latest(entries[..1]))[old_ferry] == Shares { food: 100, ducks: 10 }
  expect best_fed(entries) == orchard and best_fed(entries[..12]) == old_ferry
}

test "if nothing has landed lately, the best fed bank is the whole record's" {
  expect best_fed([entry_of(5, (1, 2), 5)] + List.filled(12, entry_of(10, (0, 0), 5))) == orchard
}

test "a point has no food only if no bank had any, and a change at any bank has a mark" {
  entries = [
    entry_of(5, (30, 10), 2, host: :feeder(:steady(10))),
    entry_of(10, (0, 10), 3, host: :feeder(:steady(10))),
    entry_of(15, (0, 0), 4, host: :feeder(:steady(20))),
    entry_of(20, (5, 0), 5),
  ]

  expect points(entries, old_ferry) == [
    Point { seconds: 5, shares: Shares { food: 75, ducks: 20 } },
    Point { seconds: 10, shares: Shares { food: 0, ducks: 30 } },
    Point { seconds: 15, shares: Shares { food: none, ducks: 40 } },
    Point { seconds: 20, shares: Shares { food: 100, ducks: 50 } },
  ]

  expect marks(entries) == [15, 20] and marks([]) == []
}

// The latest hour of a run of so many entries, whose peas, ducks and feeders come by chance. Now
// and then no peas land for minutes on end.
fn record_of(made: Size, seed: Int = 1) -> List<Entry> {
  var rng = random.new(seed), host = Occupant.nobody, is_dry = false
  entries = List.filled_by(made, k => {
    if rng.below(10) == 0 { host = :feeder(:steady(feeder.rates[rng.below(40)])) }
    if rng.below(30) == 0 { is_dry = not is_dry }
    peas: (Size, Size) = if is_dry { (0, 0) } else { (rng.below(2000), rng.below(500)) }
    entry_of(5 * (k + 1), peas, rng.below(11), host: host)
  })

  entries[max(made - 720, 0)..]
}

fn point_times(made: Size) -> List<Int> {
  points(record_of(made), old_ferry).map(point => point.seconds)
}

test "a line has 180 points at 15:00, 16 at 15:05, 20 at 20:00 and 61 at 62:30" {
  expect point_times(180) == List.filled_by(180, k => 5 * (k + 1))
  expect point_times(181) == List.filled_by(15, k => 60 * (k + 1)) + [905]
  expect point_times(240) == List.filled_by(20, k => 60 * (k + 1))
  expect point_times(750) == List.filled_by(60, k => 60 * (k + 3)) + [3750]
}

test "marks keep their own times in a long record, even two in one minute" {
  entries = List.filled_by(240, k => {
    seconds = 5 * (k + 1)
    entry_of(seconds, (1, 1), 5, host: if 992 < seconds < 1012 { :viewer } else { :nobody })
  })

  expect marks(entries) == [16 * 60 + 35, 16 * 60 + 55]
}

type TwoHours = Int where 0 <= it <= 1440

test "in a run of any length, each point has the table's shares for its own part of the record" (
  made: TwoHours,
  seed: u8,
) {
  entries = record_of(made, seed: seed)
  period = if made * 5 > 15 * 60 { 60 } else { 5 }
  var expected = List<(Int, Shares)>()
  for start in 0..made * 5 by period {
    part = entries.filter(entry => start < entry.seconds <= start + period)
    if part.last() is some(last) { expected.push((last.seconds, shares_over(part)[old_ferry])) }
  }

  drawn = points(entries, old_ferry)
  expect drawn.size <= 180
  expect drawn.map(point => (point.seconds, point.shares)) == expected
}

test "the file has a line for each bank in each entry, with a rate only for a steady feeder" {
  entries = [
    entry_of(5, (1200, 7), 4, host: :feeder(:steady(250))),
    entry_of(10, (0, 9), 3, host: :feeder(:erratic)),
  ]

  lines = file_text(entries).lines()
  expect lines[..9] == [
    "seconds,bank,feeder,rate,peas,ducks,pushy",
    "5,Boathouse,Nobody,,0,0,0",
    "5,Reed Bed,Nobody,,0,0,0",
    "5,Mill Steps,Nobody,,0,0,0",
    "5,Old Ferry,You,,1200,4,1",
    "5,Willows,Nobody,,0,0,0",
    "5,Bandstand,Nobody,,0,0,0",
    "5,Orchard,Steady,250,7,6,2",
    "5,Heron Point,Nobody,,0,0,0",
  ]

  expect lines.size == 17 and lines[15] == "10,Orchard,Erratic,,9,7,2"
}
