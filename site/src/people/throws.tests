import shading { vec2 }

test "a whole handful comes down on the water, wherever it's aimed" (bank: Bank, x: i8, y: i8) {
  var rng = random.new(x)
  flights = Throw { bank, aim: vec2(F32(x), F32(y)), spread: 6, peas: 20 }.release(100, edit rng)
  expect flights.size == 20
  expect flights.all(pea => shore.inland(pea.to) < 0 and pea.bank == bank and pea.lands > 100)
}

test "peas scatter round the place that they're aimed at" {
  var rng = random.new(1)
  aim = vec2(20, -10)
  flights = Throw { bank: 0, aim, spread: 6, peas: 100 }.release(0, edit rng)
  expect flights.all(pea => (pea.to - aim).length() <= 6)
  expect flights.any(pea => pea.to.x < 17) and flights.any(pea => pea.to.x > 23)
}
