// The peas that a feeder throws in each of 60 spells of five seconds.
fn spells(temper: Temper, seed: u8) -> List<Int> {
  var rng = random.new(seed), peas = List.filled(60, 0)
  var feeder = Feeder.new(temper, edit rng)
  for tick in 0..60 * 150 {
    if feeder.scoop(tick, edit rng) is some(handful) { peas[tick / 150] += handful }
  }

  peas
}

test "a generous feeder throws steadily, and far more than a stingy one" (seed: u8) {
  expect spells(:generous, seed).all(peas => 1100 < peas < 1600)
  expect spells(:stingy, seed).all(peas => 390 < peas < 610)
}

test "an erratic feeder starts at once, and then has both floods and lulls" (seed: u8) {
  peas = spells(:erratic, seed)
  expect peas[0] > 1300
  expect peas.count(n => n > 1300) > 10 and peas.count(n => n == 0) > 10
}
