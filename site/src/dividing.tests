// Tests of how the flock divides among the feeders, and of the figures that say so.
import shading { Vec2 }
import lake/shore { Bank, bank_count, old_ferry, orchard }
import ./experiment { Setup }
import ./findings { file_text, latest, marks, points, shares_over }
import ./helpers/runs { run_for, run_to, started }
import ./pond { Pond }
import ./record { Entry }
import ./shares { Shares }

test "the crowd splits when a second person arrives, and comes back when the first leaves" {
  var pond = Pond.new(1, 400)
  pond.set_feeder(0, :stingy)
  run_for(edit pond, 40)
  expect pond.lake.crowds[0].ducks > 380

  pond.set_feeder(4, :stingy)
  run_for(edit pond, 80)
  expect 160 < pond.lake.crowds[4].ducks < 240

  pond.set_feeder(0, none)
  run_for(edit pond, 80)
  expect pond.lake.crowds[4].ducks > 380

  // The crowd sways a few feet with the feeder's aim, so this is its middle over a minute.
  var middle = Vec2.zero()
  for _ in 0..60 {
    arrived = pond.lake.ducks.filter(bird => bird.is_at(4))
    expect arrived.size > 350
    for bird in arrived { middle += bird.at / F32(arrived.size * 60) }
    run_for(edit pond, 1)
  }

  expect (middle - shore.terrace(4)).length() < 26
}

// The percentage of a full flock that would have to change banks for each to have just its share of
// the food. It's a mean over two minutes, after two more in which the ducks settle.
fn misplaced_percent(generous: [Bank], stingy: [Bank]) -> F64 {
  var pond = Pond.new(1, 2400), ducks = List.filled(bank_count, 0)
  for bank in generous { pond.set_feeder(bank, :generous) }
  for bank in stingy { pond.set_feeder(bank, :stingy) }
  run_for(edit pond, 120)
  settled = copy pond.lake.crowds
  for _ in 0..120 {
    run_for(edit pond, 1)
    for bank, crowd in pond.lake.crowds { ducks[bank] += crowd.ducks }
  }

  peas = shore.banks().map(bank => Int(pond.lake.crowds[bank].splashes) - settled[bank].splashes)
  gaps = shore.banks().map(bank => {
    (F64(peas[bank]) / F64(peas.sum()) - F64(ducks[bank]) / F64(ducks.sum())).abs()
  })

  gaps.sum() / 2.0 * 100.0
}

test "with generous and stingy feeders, the flock divides within a few points of the food" {
  set_time_limit(10m)
  match each(2, 4, 8) {
    2 => expect misplaced_percent([3], [6]) < 7.0
    4 => expect misplaced_percent([0, 6], [2, 5]) < 4.0
    else => expect misplaced_percent([0, 2, 4, 6], [1, 3, 5, 7]) < 2.5
  }
}

// The table's food and ducks, from the top.
fn table_of(entries: [Entry]) -> (List<Int>, List<Int>) {
  rows = shares_over(latest(entries))
  (rows.filter_map(row => row.food), rows.map(row => row.ducks))
}

test "fed two to one, the flock divides about two to one" {
  set_time_limit(5m)
  var run = started(Setup { scene: :two_to_one, pushy: :eighth, flock: 1 })
  run_to(edit run, 180)
  thrown = shore.banks().map(bank => {
    run.pond.lake.crowds[bank].splashes + run.pond.flying.count(pea => pea.bank == bank)
  })

  expect thrown == [0, 0, 0, 72_000, 0, 0, 36_000, 0]
  entries = run.entries()
  expect entries.size == 36 and entries.all(entry => entry.banks.sum(at => at.ducks) == 2400)
  expect entries.sum(entry => entry.banks.sum(at => at.peas)) == run.report().thrown

  expect table_of(entries) == ([0, 0, 0, 67, 0, 0, 33, 0], [0, 0, 0, 61, 2, 0, 37, 0])
  tags = run.report().banks
  expect tags[old_ferry].shares.ducks == 63 and tags[orchard].shares.ducks == 35

  lines = file_text(entries).lines()
  expect lines.size == 289
  expect lines[284].starts_with("180,Old Ferry,Steady,400,1934,1521,")
  expect lines[285].starts_with("180,Willows,Nobody,,0,")
  expect lines[287].starts_with("180,Orchard,Steady,200,996,831,")
}

// The true shares are 62.54, 1.55, 35.88 and 0.03%, and the nearest figures would add up to 101.
test "a share that's over a half stays down, if larger fractions take the points that are left" {
  set_time_limit(5m)
  var run = started(Setup { scene: :two_to_one, pushy: :zero, flock: 998 })
  run_to(edit run, 180)
  expect table_of(run.entries()).1 == [0, 0, 0, 62, 2, 0, 36, 0]
}

test "the flock follows the swap, which is the chart's one mark" {
  set_time_limit(5m)
  var run = started(Setup { scene: :swap })
  run_to(edit run, 120)
  expect 62 <= shares_over(latest(run.entries()))[old_ferry].ducks <= 75
  run_to(edit run, 300)
  expect table_of(run.entries()) == ([0, 0, 0, 25, 0, 0, 75, 0], [0, 0, 0, 29, 0, 0, 71, 0])
  last = run.entries()[59].banks
  expect (last[old_ferry].peas, last.sum(at => at.peas), last[old_ferry].ducks) == (483, 1933, 683)
  expect points(run.entries(), old_ferry)[59].shares == Shares { food: 25, ducks: 29 }
  expect marks(run.entries()) == [125]
}

test "with no pushy ducks, the ledger and the file have none" {
  set_time_limit(5m)
  var run = started(Setup { pushy: :zero })
  run_to(edit run, 20)
  seen = run.report()
  expect seen.eaten > 0 and seen.pushy_ducks == 0 and seen.pushy_peas == 0
  expect file_text(run.entries()).lines().count(line => line.ends_with(",0")) == 4 * 8
}

test "when half the ducks are pushy, they have most of the meals" {
  set_time_limit(5m)
  var run = started(Setup { pushy: :half })
  run_to(edit run, 240)
  expect run.entries().map(entry => entry.banks.sum(at => at.pushy)) == List.filled(48, 1200)

  // They've had 102,309 of the meals, which is 72.499%.
  seen = run.report()
  expect (seen.pushy_ducks, seen.pushy_peas, seen.eaten) == (50, 72, 141_118)
}
