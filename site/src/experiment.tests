import shading { vec2 }
import ./findings
import ./helpers/runs {
  about_to_swap, no_feeders, run_to, started, thrown_by_bank, thrown_each_second,
}
import ./world

test "each scene has its feeders" {
  var mine = no_feeders
  (mine[1], mine[7]) = (:erratic, :steady(30))
  expect Setup { scene: :two_to_one }.pond(mine).tempers()
    == [none, none, none, :steady(400), none, none, :steady(200), none]
  expect Setup { scene: :swap }.pond(mine).tempers()
    == [none, none, none, :steady(300), none, none, :steady(100), none]
  expect Setup { scene: :day_in_the_park }.pond(mine).tempers()
    == [:erratic, none, none, :generous, none, none, :stingy, none]
  expect Setup { scene: :my_feeders }.pond(mine).tempers() == mine
}

test "a run has 2,400 scattered ducks, with the chosen share of them pushy" {
  (pushy, count) = each((PushyShare.zero, 0), (:eighth, 300), (:quarter, 600), (:half, 1200))
  lake = Setup { pushy }.pond(no_feeders).lake
  expect lake.ducks.size == 2400 and lake.ducks.count(bird => bird.manner == :pushy) == count
  quarter = each((false, false), (false, true), (true, false), (true, true))
  expect 500 < lake.ducks.count(bird => (bird.at.x < 0, bird.at.y < 0) == quarter) < 700
}

test "the ducks begin just the same whatever the scene" {
  scene = each(Scene.all)
  expect Setup { scene, flock: 5 }.pond(no_feeders).lake.ducks == Pond.new(5, 2400).lake.ducks
}

test "starting over leaves nothing of the old run but the feeders, even one that made way" {
  var pond = world.open()
  for bank in shore.banks() { pond.obey(:set_feeder(bank, :steady(50))) }
  pond.obey(:start_throwing(vec2(0, 0)))
  pond.obey(:follow_duck_near(vec2(0, 0)))
  pond.step()
  pond.obey(:set_feeder(shore.willows, :steady(70)))
  pond.obey(:start(Setup { scene: :my_feeders }))

  (seen, picture) = (pond.report(), pond.snapshot(0))
  expect seen.banks.map(bank => bank.occupant.rate() else 0) == [50, 50, 50, 50, 70, 50, 50, 50]
  expect seen.thrown == 0 and seen.crossing == 0 and seen.followed is none
  expect seen.banks.all(bank => bank.shares.food is none and bank.history.is_empty())
  expect picture.wakes.is_empty() and picture.flying.is_empty() and picture.floating.is_empty()
}

test "the swap's rates change places at 2:00" {
  set_time_limit(5m)
  var pond = Setup { scene: :swap }.pond(no_feeders)

  // Neither of these changes the swap's feeders.
  pond.set_feeder(orchard, :steady(100))
  pond.set_feeder(boathouse, :steady(10))
  expect thrown_each_second(edit pond, old_ferry, 122) == List.filled(120, 300) + [100, 100]
  expect thrown_each_second(edit pond, orchard, 1) == [300]
}

test "My feeders leaves out a swap that's still to come" {
  set_time_limit(5m)
  var run = started(Setup { scene: :swap })
  run_to(edit run, 60)
  run.obey(:start(Setup { scene: :my_feeders }))
  run_to(edit run, 150)
  expect run.pond.tempers() == [none, none, none, :steady(300), none, none, :steady(100), none]
  expect findings.marks(run.entries()) == []
}

test "a new rate for Orchard begins at the next second, and then nothing swaps" {
  set_time_limit(5m)
  var pond = Setup { scene: :swap }.pond(no_feeders)
  _ = thrown_by_bank(edit pond, 300)
  first_half = thrown_by_bank(edit pond, 15)[orchard]
  pond.set_feeder(orchard, :steady(250))
  expect first_half + thrown_by_bank(edit pond, 15)[orchard] == 100
  expect thrown_each_second(edit pond, orchard, 111) == List.filled(111, 250)
  expect thrown_each_second(edit pond, old_ferry, 1) == [300]
}

test "any change to either feeder calls a swap off, even at the last moment or if it's undone" {
  var pond = about_to_swap()
  (bank, before) = (each(old_ferry, orchard), pond.tempers())
  pond.set_feeder(bank, each<Temper?>(none, :generous, :steady(200)))
  pond.set_feeder(bank, before[bank])
  expect thrown_each_second(edit pond, orchard, 2) == [100, 100] and pond.tempers() == before
}
