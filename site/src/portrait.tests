test "a thought is given in peas, with the reason that the duck stays or goes" {
  move = Prospect { bank: 1, expected: 500, gain: 3000, cost: 2500 }
  expect Thought.of(move, true)
    == Thought { bank: 1, expected: 10.0, gain: 3.0, cost: 2.5, verdict: :going }
  expect Thought.of(move, false).verdict == :too_soon
  expect Thought.of(Prospect { ..move, gain: 2499 }, false).verdict == :not_worth_it
}

test "a duck that has just arrived shows no thought from before its swim" {
  var lake = Lake.new(1, 1)
  far = (lake.ducks[0].mind.bank + 4) % 8
  while lake.ducks[0].passed_up is none { lake.step() }
  expect Portrait.of(lake, 0).thought?.verdict == :not_worth_it

  while not lake.ducks[0].is_crossing {
    lake.splash(far, shore.offshore(far, 9))
    lake.step()
  }

  expect Portrait.of(lake, 0).thought?.bank == far
  while lake.ducks[0].is_crossing { lake.step() }
  expect Portrait.of(lake, 0).thought is none
}
