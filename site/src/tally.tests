import lake/luring { far_bank, lure }

test "a bank's food is what has landed from it in the last fifteen seconds" {
  var lake = Lake.new(1, 0), tally = Tally.new()
  for tick in 0..40 * ticks_per_second {
    lake.splash(2, shore.offshore(2, 9))
    if tick < 30 * ticks_per_second { lake.splash(5, shore.offshore(5, 9)) }
    lake.step()
    tally.follow(lake)
  }

  expect tally.count(lake).peas == [0, 0, 450, 0, 0, 150, 0, 0]
}

test "the history has a point every two seconds, for the last minute and a half" {
  var lake = Lake.new(1, 0), tally = Tally.new()
  for tick in 1..=100 * ticks_per_second {
    lake.step()
    tally.follow(lake)
    expect tally.history.size == min(tick / 60, 46)
  }
}

test "a duck counts for its new bank as it sets out, but hasn't yet arrived" {
  var lake = Lake.new(1, 1, gathered: [(6, 3)])
  far = far_bank(lake)
  lure(edit lake, far, 9)
  counts = Tally.new().count(lake)
  expect counts.ducks.sum() == 4 and counts.ducks[far] == counts.arrived[far] + 1
}
