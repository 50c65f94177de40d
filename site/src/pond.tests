import lake/clock { ticks_per_second }

fn run_for(edit pond: Pond, seconds: Int) {
  for _ in 0..seconds * ticks_per_second { pond.step() }
}

test "the crowd splits when a second person arrives, and comes back when the first leaves" {
  var pond = Pond.new(1, 400)
  pond.set_feeder(0, :stingy)
  run_for(edit pond, 40)
  expect pond.lake.crowds[0].ducks > 380

  pond.set_feeder(4, :stingy)
  run_for(edit pond, 80)
  expect 160 < pond.lake.crowds[4].ducks < 240

  pond.set_feeder(0, none)
  run_for(edit pond, 80)
  expect pond.lake.crowds[4].ducks > 380
  arrived = pond.lake.ducks.filter(bird => bird.is_at(4))
  var middle = Vec2.zero()
  for bird in arrived { middle += bird.at / F32(arrived.size) }
  expect arrived.size > 350 and (middle - shore.terrace(4)).length() < 26
}

test "every pea that leaves a hand reaches the lake, even if its thrower goes home" {
  var pond = Pond.new(1, 50), released = 0
  pond.set_feeder(2, :generous)
  for tick in 0..100 {
    pond.step()
    released += pond.flying.count(pea => pea.left == tick)
  }

  pond.set_feeder(2, none)
  run_for(edit pond, 15)
  peas = pond.lake.peas
  expect released > 400 and peas.thrown == released
  expect peas.floating.is_empty() and peas.sunk + peas.eaten() == released
}

// One lake has real feeders, and the other only a replay of their splashes.
test "the ducks do just the same whoever is behind the throws" {
  var pond = Pond.new(7, 100), replay = Lake.new(7, 100)
  pond.set_feeder(1, :erratic)
  pond.set_feeder(5, :stingy)
  for tick in 0..30 * ticks_per_second {
    for pea in pond.flying {
      if pea.lands == tick { replay.splash(pea.bank, pea.to) }
    }

    pond.step()
    replay.step()
  }

  expect pond.lake.ducks.any(bird => bird.mind.reason is not none)
  expect pond.lake.ducks == replay.ducks
}
