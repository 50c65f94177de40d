import shading { vec2 }
import lake/shore { willows }
import ./experiment { Setup }
import ./helpers/runs { Deed, run_to, started, thrown_each_second }
import ./world

fn record_for(edit record: Record, edit pond: Pond, seconds: Int) {
  for _ in 0..seconds * ticks_per_second {
    pond.step()
    record.follow(pond)
  }
}

test "the opening pond has a record too" {
  expect world.open().entries().map(entry => entry.seconds) == [5]
}

// This counts the peas by when each is due to land, and the ducks one by one.
test "whatever the viewer does, each entry has what an onlooker counts" (deeds: [Deed; 8]) {
  set_time_limit(5m)
  var pond = Pond.new(1, 12, pushy: :quarter), record = Record.new()
  var peas: List<Size> = List.filled(bank_count, 0), expected = List<Entry>()
  for tick in 0..450 {
    if tick % 60 == 0 { deeds[tick / 60].do_to(edit pond) }
    for pea in pond.flying {
      if pea.lands == tick { peas[pea.bank] += 1 }
    }

    pond.step()
    record.follow(pond)
    if tick % 150 != 149 { continue }
    banks = shore.banks().map(bank => {
      ducks = pond.lake.ducks.filter(bird => bird.mind.bank == bank)
      pushy = ducks.count(bird => bird.mind.clout == 2)
      BankEntry { occupant: pond.occupant(bank), peas: peas[bank], ducks: ducks.size, pushy }
    })

    expected.push(Entry { seconds: 5 * (expected.size + 1), banks })
    peas.fill(0)
  }

  expect record.entries == expected
  expect record.entries.sum(entry => entry.banks.sum(at => at.peas)) == pond.lake.peas.thrown
}

test "the record keeps the latest hour" {
  set_time_limit(5m)
  var pond = Pond.new(1, 2), record = Record.new()
  record_for(edit record, edit pond, 60 * 60)
  expect record.entries.size == 720 and record.entries[0].seconds == 5
  record_for(edit record, edit pond, 60)
  expect record.entries.map(entry => entry.seconds) == List.filled_by(720, k => 65 + 5 * k)
}

test "the same feeders, pushy share and flock give the same record, whatever ran before" {
  set_time_limit(5m)
  var first = started(Setup { scene: :day_in_the_park, flock: 7 })
  run_to(edit first, 20)

  // This one gets the same three feeders by hand, after a swap and with peas in the air.
  var second = started(Setup { scene: :swap, pushy: :half, flock: 9 })
  second.obey(:start_throwing(vec2(0, 0)))
  run_to(edit second, 6)
  for (bank, temper) in experiment.opening_feeders { second.obey(:set_feeder(bank, temper)) }
  second.obey(:start(Setup { scene: :my_feeders, flock: 7 }))
  expect second.entries().is_empty()
  run_to(edit second, 20)
  expect first.entries().size == 4 and second.entries() == first.entries()

  second.obey(:start(Setup { scene: :day_in_the_park, flock: 8 }))
  run_to(edit second, 20)
  expect second.entries() != first.entries()
}

test "while the viewer holds a steady feeder's bank, the record has them there, with no rate" {
  set_time_limit(5m)
  var run = world.open()
  for bank in shore.banks() { run.obey(:set_feeder(bank, :steady(100))) }
  run.obey(:start(Setup { scene: :my_feeders }))
  run_to(edit run, 20)
  run.obey(:start_throwing(shore.offshore(willows, 8)))
  run_to(edit run, 30)
  run.obey(:stop_throwing)
  run_to(edit run, 55)
  expect run.entries().map(entry => entry.banks[willows].occupant)
    == List.filled(4, Occupant.feeder(:steady(100)))
      + List.filled(6, Occupant.viewer)
      + [:feeder(:steady(100))]

  var rest = copy run.pond
  expect thrown_each_second(edit rest, willows, 5) == List.filled(5, 100)
}
