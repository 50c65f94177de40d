import shading { vec2 }
import lake/clock { ticks_per_second }
import ./helpers/runs { Deed, run_for }

test "every pea that leaves a hand reaches the lake, even if its thrower goes home" {
  var pond = Pond.new(1, 50), released = 0
  pond.set_feeder(2, :generous)
  for tick in 0..100 {
    pond.step()
    released += pond.flying.count(pea => pea.left == tick)
  }

  pond.set_feeder(2, none)
  run_for(edit pond, 15)
  peas = pond.lake.peas
  expect released > 400 and peas.thrown == released
  expect peas.floating.is_empty() and peas.sunk + peas.eaten() == released
}

// One lake has real feeders, and the other only a replay of their splashes.
test "the ducks do just the same whoever is behind the throws" {
  var pond = Pond.new(7, 100), replay = Lake.new(7, 100)
  pond.set_feeder(1, :erratic)
  pond.set_feeder(5, :stingy)
  is_moved = each(false, true)
  for tick in 0..30 * ticks_per_second {
    if is_moved and tick == 10 * ticks_per_second { pond.move_feeder(1, 3) }
    for pea in pond.flying {
      if pea.lands == tick { replay.splash(pea.bank, pea.to) }
    }

    pond.step()
    replay.step()
  }

  expect pond.lake.ducks.any(bird => bird.mind.reason is not none)
  expect pond.lake.ducks == replay.ducks
}

test "a tap throws one handful from the nearest free bank, and the viewer later leaves" {
  var pond = Pond.new(1, 0)
  pond.set_feeder(1, :stingy)
  pond.start_throwing(shore.offshore(1, 10) - vec2(8, 0))
  pond.stop_throwing()
  run_for(edit pond, 5)
  expect pond.occupant(2) == :viewer and pond.lake.crowds[2].splashes == hand.handful
  run_for(edit pond, 21)
  expect pond.occupant(2) == :nobody
}

test "a held hand keeps throwing where it's moved to, and the ducks come" {
  var pond = Pond.new(1, 200)
  pond.start_throwing(shore.offshore(5, 10))
  run_for(edit pond, 15)

  // This is 94 feet off, so most are left behind, and finish their trials before they weigh it.
  pond.aim_at(vec2(40, 10))
  run_for(edit pond, 60)
  expect pond.lake.ducks.count(bird => (bird.at - vec2(40, 10)).length() < 20) > 180

  // Pressing again on the same crowd doesn't move the viewer to a nearer bank.
  pond.stop_throwing()
  pond.start_throwing(vec2(40, 10))
  expect pond.occupant(5) == :viewer
}

test "with every bank taken, a feeder makes way for the viewer and then comes back" {
  var pond = Pond.new(1, 0)
  for bank in shore.banks() { pond.set_feeder(bank, :stingy) }
  pond.start_throwing(shore.offshore(4, 5))
  pond.stop_throwing()
  run_for(edit pond, 5)
  expect pond.occupant(4) == :viewer and pond.lake.crowds[4].splashes == hand.handful
  run_for(edit pond, 21)
  expect pond.occupant(4) == :feeder(:stingy)
}

test "a choice at the viewer's bank replaces the feeder that made way, even with its like" {
  var pond = Pond.new(1, 0)
  for bank in shore.banks() { pond.set_feeder(bank, :stingy) }
  pond.start_throwing(shore.offshore(4, 5))
  pond.set_feeder(4, :stingy)
  expect pond.occupant(4) == :feeder(:stingy)
}

test "whatever the viewer does, every duck and pea is on the water" (deeds: [Deed; 10]) {
  set_time_limit(5m)
  var pond = Pond.new(1, 12)
  for deed in deeds {
    deed.do_to(edit pond)
    for _ in 0..8 { pond.step() }
    expect pond.lake.ducks.all(bird => shore.inland(bird.at) < 0)
    expect pond.lake.peas.floating.all(pea => shore.inland(pea.at) < 0)
  }
}

test "tapping as fast as can be throws no more than holding does" {
  var tapped = Pond.new(1, 0), held = Pond.new(1, 0)
  held.start_throwing(vec2(0, 0))
  for _ in 0..100 {
    tapped.start_throwing(vec2(0, 0))
    tapped.stop_throwing()
    tapped.step()
    held.step()
  }

  expect held.lake.peas.thrown + held.flying.size == 20 * hand.handful
  expect tapped.lake.peas.thrown + tapped.flying.size == 20 * hand.handful
}

test "the ducks that set out for one handful in the middle of the lake go to where it landed" {
  var pond = Pond.new(1, 200)
  pond.start_throwing(vec2(0, 0))
  pond.stop_throwing()
  run_for(edit pond, 20)
  comers = pond.lake.ducks.filter(bird => bird.mind.reason is not none)
  expect comers.size >= 10
  expect comers.count(bird => bird.at.length() < 25) == comers.size
}
