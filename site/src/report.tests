test "the report gives each bank's shares, and the pushy ducks'" {
  var pond = Pond.new(1, 0, gathered: [(2, 30), (5, 10)])
  pond.set_feeder(5, :stingy)
  var tally = Tally.new()
  for _ in 0..150 {
    pond.step()
    tally.follow(pond.lake)
  }

  seen = Report.of(pond, tally)
  (unfed, fed) = (Shares { food: 0, ducks: 75 }, Shares { food: 100, ducks: 25 })
  expect seen.banks[2]
    == BankReport { bank: 2, occupant: :nobody, shares: unfed, history: [unfed, unfed] }
  expect seen.banks[5]
    == BankReport { bank: 5, occupant: :feeder(:stingy), shares: fed, history: [fed, fed] }

  // Every eighth duck is pushy, and only the last of those is at the bank that has food.
  expect seen.pushy_ducks == 13
  meals = F64(pond.lake.peas.bellies[32]) * 100.0 / F64(pond.lake.peas.eaten())
  expect F64(seen.pushy_peas) == meals.round() > 0.0
}
