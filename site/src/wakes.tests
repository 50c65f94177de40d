import lake/luring { far_bank, lure_and_watch }

// Steps a lake of one duck, with peas landing across the water from it if `is_fed`.
fn run(edit lake: Lake, edit wakes: Wakes, far: Bank, is_fed: Bool) {
  if is_fed { lake.splash(far, shore.offshore(far, 14)) }
  lake.step()
  wakes.follow(lake)
}

test "a crossing duck leaves an unbroken wake, which fades once it has arrived" {
  var lake = Lake.new(1, 1), wakes = Wakes.new(1)
  far = far_bank(lake)
  lure_and_watch(edit lake, far, 14, seen => {
    expect wakes.stretches().is_empty()
    wakes.follow(seen)
  })

  for _ in 0..70 { run(edit lake, edit wakes, far, true) }
  path = wakes.stretches()
  expect path.size == 4 and path.all(stretch => stretch.bank == far)
  expect path[3].to.at == lake.ducks[0].at
  for k in 1..4 { expect path[k].from == path[k - 1].to }

  while lake.ducks[0].is_crossing { run(edit lake, edit wakes, far, false) }
  expect not wakes.stretches().is_empty()
  for _ in 0..lasting_ticks { run(edit lake, edit wakes, far, false) }
  expect wakes.stretches().is_empty()
}
