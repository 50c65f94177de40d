// Tests of moving a feeder from one bank to another, with no page.
import lake/clock { ticks_per_second }
import lake/shore {
  Bank, boathouse, heron_point, mill_steps, old_ferry, orchard, reed_bed, willows,
}
import ./experiment { Setup }
import ./findings
import ./helpers/runs {
  about_to_swap, file_left_alone, no_feeders, run_to, started, thrown_by_bank, thrown_each_second,
}
import ./people/feeder { Rate }
import ./picture/palette
import ./pond { Pond }

test "moved at 2:00 of two to one, a feeder has most of its crowd back by 3:00, on the record" {
  set_time_limit(5m)
  var run = started(Setup { scene: :two_to_one })
  run_to(edit run, 120)
  before = copy run.pond
  run.obey(:move_feeder(old_ferry, mill_steps))
  expect run.report().banks.map(bank => bank.occupant.rate() else 0) == [0, 0, 400, 0, 0, 0, 200, 0]
  expect run.pond.lake.ducks == before.lake.ducks

  // Each duck that has followed saw the peas there, and found them worth the swim.
  run_to(edit run, 125)
  comers = run.pond.lake.ducks.filter(bird => bird.mind.bank == mill_steps and bird.is_crossing)
  expect comers.size > 100
  expect comers.all(bird => bird.mind.reason is some(move) and move.saw_peas)
  tint = palette.tint(:feeder(:steady(400)))
  expect run.snapshot(0).wakes.count(wake => wake.tint == tint) >= comers.size

  run_to(edit run, 180)
  lake = run.pond.lake
  crowd = List.filled_by(2400, k => k).filter(k => before.lake.ducks[k].mind.bank == old_ferry)
  expect crowd.count(k => lake.ducks[k].is_at(mill_steps)) > crowd.size / 2
  expect lake.crowds[mill_steps].ducks > 1200 and lake.crowds[old_ferry].ducks < 120

  // All that Old Ferry has had since the move is what was in the air.
  aloft = before.flying.count(pea => pea.bank == old_ferry)
  expect aloft > 0
  lines = findings.file_text(run.entries()).lines()
  expect lines[0] == "seconds,bank,feeder,rate,peas,ducks,pushy"
  for start in [
    "120,Old Ferry,Steady,400,2043,1539,",
    "125,Mill Steps,Steady,400,",
    "125,Old Ferry,Nobody,,{aloft},",
    "130,Old Ferry,Nobody,,0,",
  ] {
    expect lines.count(line => line.starts_with(start)) == 1
  }

  expect findings.marks(run.entries()) == [125]
}

test "a feeder that's moved and put back at 0:11 leaves no mark, and the same file" {
  set_time_limit(5m)
  var run = started(Setup { scene: :two_to_one })
  run_to(edit run, 11)
  run.obey(:move_feeder(old_ferry, willows))
  expect run.pond.occupant(willows) == :feeder(:steady(400))
  run.obey(:move_feeder(willows, old_ferry))
  run_to(edit run, 30)
  expect findings.marks(run.entries()) == []
  expect findings.file_text(run.entries())
    == file_left_alone(started(Setup { scene: :two_to_one }), 30)
}

test "a steady feeder that's moved after two handfuls throws the other three from its new bank" {
  var pond = Setup { scene: :two_to_one }.pond(no_feeders)
  _ = thrown_by_bank(edit pond, ticks_per_second)
  expect thrown_by_bank(edit pond, 7) == [0, 0, 0, 160, 0, 0, 80, 0]
  pond.move_feeder(old_ferry, mill_steps)
  expect thrown_by_bank(edit pond, 23) == [0, 0, 240, 0, 0, 0, 120, 0]
  expect thrown_by_bank(edit pond, 30) == [0, 0, 400, 0, 0, 0, 200, 0]
}

type Moment = Int where 0 <= it < 2 * ticks_per_second

test "however often it's moved, a steady feeder throws its rate" (
  rate: Rate,
  moves: [(Moment, Bank); 6],
) {
  var pond = Pond.new(1, 0), bank: Bank = old_ferry
  pond.set_feeder(bank, :steady(rate))
  for second in 0..3 {
    var thrown = 0
    for tick in 0..30 {
      for (moment, to) in moves {
        if moment != second * 30 + tick { continue }
        pond.move_feeder(bank, to)
        bank = to
      }

      peas = thrown_by_bank(edit pond, 1)
      expect peas[bank] == peas.sum()
      thrown += peas[bank]
    }

    expect thrown == rate
  }
}

test "a new rate that's still to begin goes along with its feeder" {
  var pond = Pond.new(1, 0)
  pond.set_feeder(old_ferry, :steady(100))
  expect thrown_by_bank(edit pond, 7)[old_ferry] == 40
  pond.set_feeder(old_ferry, :steady(400))
  pond.move_feeder(old_ferry, mill_steps)

  // A newcomer to the old bank has no second to finish.
  pond.set_feeder(old_ferry, :steady(50))
  expect thrown_by_bank(edit pond, 23) == [0, 0, 60, 0, 0, 0, 0, 0]
  expect thrown_by_bank(edit pond, 30) == [0, 0, 400, 50, 0, 0, 0, 0]
}

// Each handful that leaves a bank until the run's clock gets to a second, with its tick.
fn handfuls_until(edit pond: Pond, bank: Bank, second: Int) -> List<(Int, Int)> {
  var handfuls = List<(Int, Int)>()
  while pond.lake.tick < second * ticks_per_second {
    tick = pond.lake.tick
    peas = thrown_by_bank(edit pond, 1)[bank]
    if peas > 0 { handfuls.push((tick, peas)) }
  }

  handfuls
}

test "an erratic feeder that's moved goes on with its flood, and then with its lull" {
  set_time_limit(5m)
  var pond = experiment.opening_pond()
  (_, size) = handfuls_until(edit pond, boathouse, 7)[0]
  pond.move_feeder(boathouse, reed_bed)
  flood = handfuls_until(edit pond, reed_bed, 20)
  (last_tick, _) = flood[flood.size - 1]
  expect flood.size > 20 and flood.all(((_, peas)) => peas == size)
  expect 16 * ticks_per_second < last_tick < 18 * ticks_per_second

  // A lull lasts at least 15 seconds, and a new erratic feeder would start to throw at once.
  var moved_again = copy pond
  moved_again.move_feeder(reed_bed, heron_point)
  expect handfuls_until(edit pond, reed_bed, 32) == []
  expect handfuls_until(edit moved_again, heron_point, 32) == []
}

test "moving Orchard's feeder calls the swap off, and My feeders has it where it now stands" {
  set_time_limit(5m)
  var run = started(Setup { scene: :swap })
  run_to(edit run, 60)
  run.obey(:move_feeder(orchard, heron_point))
  run_to(edit run, 180)
  var rest = copy run.pond
  expect thrown_by_bank(edit rest, 30) == [0, 0, 0, 300, 0, 0, 0, 100]
  expect run.pond.occupant(orchard) == :nobody

  run.obey(:start(Setup { scene: :my_feeders }))
  expect run.pond.tempers() == [none, none, none, :steady(300), none, none, none, :steady(100)]
}

test "moving either feeder calls a swap off, even at the last moment and if it's put back" {
  var pond = about_to_swap()
  bank = each(old_ferry, orchard)
  pond.move_feeder(bank, heron_point)
  pond.move_feeder(heron_point, bank)
  expect thrown_each_second(edit pond, orchard, 2) == [100, 100]
}

test "moving a third feeder leaves a swap on, and so does a move that can't be made" {
  var pond = about_to_swap()
  (from, to) =
    each((boathouse, reed_bed), (orchard, boathouse), (orchard, orchard), (reed_bed, orchard))
  pond.move_feeder(from, to)
  expect thrown_each_second(edit pond, orchard, 2) == [300, 300]
}

test "no feeder moves to the viewer's bank, or from one where it has made way for them" {
  var pond = Pond.new(1, 0)
  pond.set_feeder(old_ferry, :stingy)
  pond.start_throwing(shore.offshore(boathouse, 5))
  pond.move_feeder(old_ferry, boathouse)
  expect pond.tempers() == [none, none, none, :stingy, none, none, none, none]

  for bank in shore.banks() { pond.set_feeder(bank, :stingy) }
  pond.start_throwing(shore.offshore(boathouse, 5))
  pond.set_feeder(heron_point, none)
  pond.move_feeder(boathouse, heron_point)
  expect pond.occupant(boathouse) == :viewer and pond.occupant(heron_point) == :nobody
}
