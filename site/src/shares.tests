expect percentages([0, 0, 0, 5999, 0, 0, 18_021, 0]) == [0, 0, 0, 25, 0, 0, 75, 0]
expect percentages([0, 800, 0, 0, 800, 0, 0, 800]) == [0, 34, 0, 0, 33, 0, 0, 33]
expect percentages([300; 8]) == [13, 13, 13, 13, 12, 12, 12, 12]
expect percentages([1, 0, 1, 1]) == [34, 0, 33, 33]
expect percentages([0, 0]) == [0, 0]
expect percentages([]) == []
expect [percentage(1, 8), percentage(1249, 10_000), percentage(0, 0)] == [13, 12, 0]

type Few = Int where 0 <= it <= 5

// Each call tests the claims. Small counts often tie, and large ones are like an hour's.
test "any eight banks' shares keep to the rules of rounding" (few: [Few; 8], many: [u32; 8]) {
  _ = percentages(few.map(count => Size(count)))
  _ = percentages(many.map(count => Size(count)))
}

test "a bank has no share of the food only if no bank had any" {
  expect of_banks([0, 7], [1, 3])
    == [Shares { food: 0, ducks: 25 }, Shares { food: 100, ducks: 75 }]
  expect of_banks([0, 0], [1, 3])
    == [Shares { food: none, ducks: 25 }, Shares { food: none, ducks: 75 }]
}
