// Tests that a steady feeder throws just its rate, by counting the peas that leave each bank.
import lake/clock { ticks_per_second }
import lake/shore { willows }
import ./helpers/runs { thrown_by_bank, thrown_each_second }
import ./people/feeder { Rate, Temper }
import ./pond { Pond }

test "no rate is below 10, above 400 or between the tens" {
  expect Rate.of(each(-10, 0, 5, 15, 399, 401, 410)) is none
  expect feeder.rates.size == 40 and feeder.rates[0] == 10 and feeder.rates[39] == 400
}

test "a steady feeder throws exactly its rate in each second" {
  rate = each(feeder.rates)
  var pond = Pond.new(1, 5)
  pond.set_feeder(willows, :steady(rate))
  expect thrown_each_second(edit pond, willows, 3) == [rate, rate, rate]
}

test "a new steady feeder waits for the next whole second" {
  var pond = Pond.new(1, 5)
  pond.set_feeder(willows, each<Temper?>(none, :generous))
  late = each(1, 15, 29)
  _ = thrown_by_bank(edit pond, late)
  pond.set_feeder(willows, :steady(100))
  expect thrown_by_bank(edit pond, 30 - late)[willows] == 0
  expect thrown_each_second(edit pond, willows, 2) == [100, 100]
}

test "a steady feeder finishes the second at the last one's rate, even if another came between" {
  var pond = Pond.new(1, 5)
  pond.set_feeder(willows, :steady(100))
  expect thrown_by_bank(edit pond, 7)[willows] == 40
  pond.set_feeder(willows, each(Temper.generous, :stingy, :erratic))
  pond.set_feeder(willows, :steady(400))
  expect thrown_by_bank(edit pond, 23)[willows] == 60
  expect thrown_each_second(edit pond, willows, 1) == [400]
}

type Moment = Int where 0 <= it < 4 * ticks_per_second

test "each second has the last rate that was set before it" (changes: [(Moment, Rate); 6]) {
  var pond = Pond.new(1, 0), latest: Rate = 100
  pond.set_feeder(willows, :steady(latest))
  for second in 0..5 {
    var due = 0, thrown = 0
    for tick in 0..30 {
      for (moment, rate) in changes {
        if moment != second * 30 + tick { continue }
        pond.set_feeder(willows, :steady(rate))
        latest = rate
      }

      if tick == 0 { due = latest }
      thrown += thrown_by_bank(edit pond, 1)[willows]
    }

    expect thrown == due
  }
}

test "a steady feeder throws nothing while the viewer has its bank, and never makes that up" {
  var pond = Pond.new(1, 5)
  for bank in shore.banks() { pond.set_feeder(bank, :steady(100)) }
  _ = thrown_by_bank(edit pond, 30)
  pond.start_throwing(shore.offshore(willows, 5))
  pond.stop_throwing()
  expect thrown_by_bank(edit pond, 25 * 30)[willows] == 60 and pond.occupant(willows) == :viewer

  // The viewer leaves just after the first of the next second's handfuls was due.
  expect thrown_each_second(edit pond, willows, 4) == [80, 100, 100, 100]
}
