import lake/luring { far_bank, lure }

expect percentages([0, 0, 0, 5999, 0, 0, 18_021, 0]) == [0, 0, 0, 25, 0, 0, 75, 0]
expect percentages([0, 800, 0, 0, 800, 0, 0, 800]) == [0, 34, 0, 0, 33, 0, 0, 33]
expect percentages([300; 8]) == [13, 13, 13, 13, 12, 12, 12, 12]
expect percentages([1, 0, 1, 1]) == [34, 0, 33, 33]
expect percentages([0, 0]) == [0, 0]
expect percentages([]) == []
expect [percentage(1, 8), percentage(1249, 10_000), percentage(0, 0)] == [13, 12, 0]

type Few = Int where 0 <= it <= 5

// Each call tests the claims. Small counts often tie, and large ones are like an hour's.
test "any eight banks' shares keep to the rules of rounding" (few: [Few; 8], many: [u32; 8]) {
  _ = percentages(few.map(count => Size(count)))
  _ = percentages(many.map(count => Size(count)))
}

test "a bank's food is what has landed from it in the last fifteen seconds" {
  var lake = Lake.new(1, 0), tally = Tally.new()
  for tick in 0..40 * ticks_per_second {
    lake.splash(2, shore.offshore(2, 9))
    if tick < 30 * ticks_per_second { lake.splash(5, shore.offshore(5, 9)) }
    lake.step()
    tally.follow(lake)
  }

  expect tally.count(lake).peas == [0, 0, 450, 0, 0, 150, 0, 0]
}

test "a duck counts for its new bank as it sets out, but hasn't yet arrived" {
  var lake = Lake.new(1, 1, gathered: [(6, 3)])
  far = far_bank(lake)
  lure(edit lake, far, 9)
  counts = Tally.new().count(lake)
  expect counts.ducks.sum() == 4 and counts.ducks[far] == counts.arrived[far] + 1
}
