import ./luring { far_bank, lure }

// Drops peas evenly over the crowd at each of these banks, at so many a second.
fn rain(edit lake: Lake, rates: [(Bank, Int)], seconds: Int) {
  var rng = random.new(lake.tick)
  for _ in 0..seconds * ticks_per_second {
    for (bank, rate) in rates {
      if rng.below(ticks_per_second) >= rate { continue }
      radius = lake.crowds[bank].radius()
      (turn, area) = rng.float32_pair()
      at = shore.offshore(bank, radius + 2) + shading.direction(turn * 6.28) * (sqrt(area) * radius)
      lake.splash(bank, shore.afloat(at, 1))
    }

    lake.step()
  }
}

test "with no peas, no duck changes banks" {
  var lake = Lake.new(1, 100)
  before = lake.ducks.map(bird => bird.mind.bank)
  rain(edit lake, [], 30)
  expect lake.ducks.map(bird => bird.mind.bank) == before
}

test "a well-fed duck and a starving one both stay put for an hour, if no other bank has peas" {
  set_time_limit(2m)
  var lake = Lake.new(1, 0, gathered: [(2, 2)])
  for tick in 0..3600 * ticks_per_second {
    lake.ducks[1].at = Vec2.zero()
    if tick % 20 == 0 { lake.splash(2, lake.ducks[0].at) }
    lake.step()
    expect lake.crowds[2].ducks == 2
  }

  expect lake.ducks[0].mind.luck > 0 and lake.peas.bellies[1] == 0
}

test "a pea that nobody eats sinks after nine seconds" {
  var lake = Lake.new(1, 0)
  lake.splash(0, Vec2.zero())
  rain(edit lake, [], 9)
  expect lake.peas.floating.size == 1
  lake.step()
  expect lake.peas.floating.is_empty() and lake.peas.sunk == 1
}

test "a pea goes to the duck that's beside it, who counts it as luck" {
  var lake = Lake.new(1, 5)
  lake.splash(0, lake.ducks[3].at)
  rain(edit lake, [], 6)
  expect lake.peas.bellies == [0, 0, 0, 1, 0]
  expect lake.ducks.map(bird => bird.mind.luck > 0) == [false, false, false, true, false]
}

// The ticks at which a lone duck eats, while it's held `feet` from a heap of a thousand peas.
fn meals_at(manner: Manner, feet: F32) -> List<Int> {
  var lake = Lake.new(1, 1), ticks = List<Int>()
  lake.ducks[0] = Duck(manner, 0, Vec2.zero(), edit lake.rng)
  for _ in 0..1000 { lake.splash(0, shading.vec2(0.6, -0.8) * feet) }
  for _ in 0..50 {
    lake.ducks[0].at = Vec2.zero()
    lake.step()
    if lake.peas.eaten() > ticks.size { ticks.push(lake.tick) }
  }

  expect lake.peas.eaten() == ticks.size
  ticks
}

test "a duck eats what's just within its reach, as fast as it can swallow, and nothing beyond" {
  expect meals_at(:meek, 0.99) == [1, 25, 49]
  expect meals_at(:meek, 1.01) == []
  expect meals_at(:pushy, 1.29) == [1, 16, 31, 46]
  expect meals_at(:pushy, 1.31) == []
}

test "a pushy duck wins twice as many of the peas that it and a meek one can both reach" {
  var lake = Lake.new(1, 2), wins = [0, 0]
  for edit bird in lake.ducks { bird.at = Vec2.zero() }
  cells = Cells.of(lake.ducks.map(bird => bird.at))
  for _ in 0..30_000 {
    if lake.scramble_for(Vec2.zero(), cells) is some(k) { wins[k] += 1 }
  }

  // Their chances in each tick are 7% and 3.5%.
  expect lake.ducks.map(bird => bird.manner) == [:pushy, :meek]
  expect 1950 < wins[0] < 2250 and 950 < wins[1] < 1150
}

test "each pea counts once toward a duck's luck, whether it's pushy or meek" {
  var lake = Lake.new(1, 0, gathered: [(0, 1), (4, 1)])
  expect lake.ducks.map(bird => bird.manner) == [:pushy, :meek]
  rain(edit lake, [], 1)
  for _ in 0..3 {
    for bird in copy lake.ducks { lake.splash(bird.mind.bank, bird.at) }
  }

  // The pushy duck has had four looks by now. The meek one has had a short fifth, at the start.
  rain(edit lake, [], 12)
  expect lake.peas.bellies == [3, 3]
  expect 748 <= lake.ducks[0].mind.luck <= 750 and 598 <= lake.ducks[1].mind.luck <= 600
}

test "what a duck snatches on its way isn't luck, and its trial starts when it gets there" {
  var lake = Lake.new(1, 1)
  far = far_bank(lake)
  lure(edit lake, far, 14)

  // These come from another bank, since the far one's would draw its crowd out to meet the duck.
  for _ in 0..7 * ticks_per_second {
    lake.splash((far + 1) % 8, lake.ducks[0].at)
    lake.step()
  }

  expect lake.ducks[0].is_crossing and lake.peas.bellies[0] > 3
  expect lake.ducks[0].mind.luck == 0 and lake.ducks[0].mind.looks_here == 0
  while lake.ducks[0].is_crossing { lake.step() }
  rain(edit lake, [], 3)
  expect lake.ducks[0].mind.looks_here == 1
}

test "twice the peas draw about twice the ducks" {
  var lake = Lake.new(1, 240)
  rain(edit lake, [(0, 30), (5, 15)], 120)
  expect 145 <= lake.crowds[0].ducks <= 175
  expect 65 <= lake.crowds[5].ducks <= 95
}

test "pushy ducks take more than their share, but not all" {
  var lake = Lake.new(1, 160)
  rain(edit lake, [(0, 30)], 90)
  var pushy = 0
  for k, belly in lake.peas.bellies {
    if lake.ducks[k].manner == :pushy { pushy += belly }
  }

  // They're an eighth of the ducks.
  expect lake.peas.eaten() / 6 < pushy < lake.peas.eaten() / 3
}

test "the ducks stay on the water, and each is counted in its own bank's crowd" {
  var lake = Lake.new(2, 120)
  for _ in 0..40 {
    rain(edit lake, [(2, 20), (3, 10)], 1)
    expect lake.ducks.all(bird => shore.inland(bird.at) < 0)
    for bank, crowd in lake.crowds {
      here = lake.ducks.filter(bird => bird.mind.bank == bank)
      expect crowd.ducks == here.size and crowd.clout == here.sum(bird => bird.mind.clout)
    }
  }
}

// Each second of a swim costs a third of a look's meals, and ten crumbs of effort.
fn seconds_paid_for(move: mind.Prospect) -> Int { (move.cost * 3).ceil_div(move.expected + 30) }

test "a duck that changes banks has paid for the real distance, and then swims it" {
  var lake = Lake.new(3, 120), moves = 0
  for tick in 0..40 * ticks_per_second {
    lake.splash(tick % 2 * 4, shore.offshore(tick % 2 * 4, 6))
    before = copy lake.ducks
    lake.step()
    for k, bird in lake.ducks {
      expect (bird.at - before[k].at).length() < 1
      if bird.mind.bank == before[k].mind.bank { continue }
      move = bird.mind.reason else panic("it moved for no reason")
      swim = (lake.crowds[move.bank].center - before[k].at).length() / duck.crossing_speed
      expect F32(move.gain) >= F32(move.expected) * swim / F32(mind.look_seconds)

      // It pays for the whole seconds that the distance takes, and not for one more.
      expect swim - 0.001 < F32(seconds_paid_for(move)) < swim + 1.001
      expect move.bank == before[k].mind.watching
      moves += 1
    }
  }

  expect moves > 80
}

// It stops crossing at the edge of the crowd, which is a little short of the middle that it paid
// for.
test "the swim that a duck pays for is about as long as the one that it makes" (
  seed: u8,
  apart: Bank,
) {
  var lake = Lake.new(seed, 1)
  far = (lake.ducks[0].mind.bank + 1 + apart % 7) % 8
  lure(edit lake, far, 14)
  set_out = lake.tick
  while lake.ducks[0].is_crossing { lake.step() }
  move = lake.ducks[0].mind.reason else panic("it moved for no reason")
  (paid, taken) = (F32(seconds_paid_for(move)), clock.seconds(lake.tick - set_out))
  expect paid * 0.9 - 1.5 < taken < paid * 1.15 + 0.5
  expect (lake.ducks[0].at - shore.offshore(far, 14)).length() < 5
}

test "wherever a bank's peas fell before a gap, a duck pays for and swims to where they fall now" (
  apart: Bank,
  before: (i8, i8),
  peas_before: u8,
  now: (i8, i8),
) {
  var lake = Lake.new(1, 1)
  far = (lake.ducks[0].mind.bank + 1 + apart % 7) % 8
  places = [before, now].map(((x, y)) => shore.afloat(shading.vec2(F32(x), F32(y)), 3))

  // The duck's first look is at its own bank, so it misses these.
  for _ in 0..Int(peas_before) * 2 { lake.splash(far, places[0]) }
  rain(edit lake, [], 2)

  var start = lake.ducks[0].at
  while lake.ducks[0].mind.bank != far {
    if lake.tick % 5 == 0 { lake.splash(far, places[1]) }
    start = lake.ducks[0].at
    lake.step()
  }

  move = lake.ducks[0].mind.reason else panic("it moved for no reason")
  swim = (places[1] - start).length() / 9
  expect swim - 0.01 < F32(seconds_paid_for(move)) < swim + 1.01
  while lake.ducks[0].is_crossing { lake.step() }
  expect (lake.ducks[0].at - places[1]).length() < 5
}

test "a duck is shown just the peas that land while it looks" {
  var lake = Lake.new(1, 1)
  far = far_bank(lake)
  lure(edit lake, far, 9)

  // It has counted 90 peas in one look, and believes in half of them. It has no rivals, so it
  // expects all that a pushy duck can swallow.
  expect lake.ducks[0].mind.impressions[far] == 45
  expect lake.ducks[0].mind.reason?.expected == 6 * mind.crumbs_per_pea
}

// A new crowd off Old Ferry, and a place due east of its middle that's `feet` past its edge.
fn crowd_and_place(ducks: Size, feet: F32) -> (Lake, Vec2) {
  var lake = Lake.new(1, 0, gathered: [(3, ducks)])
  for edit bird in lake.ducks { bird.at = lake.crowds[3].center }
  lake.step()
  place = lake.crowds[3].center + shading.vec2(lake.crowds[3].radius() + feet, 0)
  (lake, place)
}

test "a duck follows peas within 40 feet of the crowd's edge, and again if they come back" {
  var (lake, place) = crowd_and_place(1, 39.9)
  lake.splash(3, place)
  expect not lake.is_left_behind(lake.ducks[0])
  rain(edit lake, [], 10)
  expect (lake.ducks[0].at - place).length() < 25

  // This is a little too far.
  left_at = lake.ducks[0].at
  lake.splash(3, left_at + shading.vec2(lake.crowds[3].radius() + 40.1, 0))
  expect lake.is_left_behind(lake.ducks[0])

  // This puts the crowd out of reach, however the duck loafs.
  lake.splash(3, left_at + shading.vec2(120, 0))
  rain(edit lake, [], 120)
  expect (lake.ducks[0].at - left_at).length() < 10 and lake.crowds[3].ducks == 1

  back = lake.ducks[0].at + shading.vec2(44, 0)
  lake.splash(3, back)
  rain(edit lake, [], 10)
  expect (lake.ducks[0].at - back).length() < 25 and lake.ducks[0].mind.reason is none
}

test "a duck that's left behind weighs its own bank after its trial, and isn't its own rival" {
  var (lake, place) = crowd_and_place(1, 100)
  while not lake.ducks[0].is_crossing {
    expect lake.tick < 21 * ticks_per_second or lake.ducks[0].mind.looks_here >= 7
    if lake.tick % 30 == 1 { lake.splash(3, place) }
    lake.step()
  }

  // It expects all of the three peas that land in a look.
  move = lake.ducks[0].mind.reason else panic("it moved for no reason")
  expect lake.tick >= 21 * ticks_per_second
  expect (move.bank, move.expected, move.gain) == (3, 3000, 36_000)
  expect seconds_paid_for(move) == ((place - lake.ducks[0].at).length() / 9).ceil().to_int()
  expect lake.crowds[3].ducks == 1 and lake.crowds[3].clout == 2

  while lake.ducks[0].is_crossing { lake.step() }
  expect (lake.ducks[0].at - place).length() < 5 and lake.ducks[0].mind.looks_here == 0
}

test "ducks that are left behind snatch another bank's peas, but a trail of those leads none off" {
  var (lake, place) = crowd_and_place(2, 150)
  start = lake.ducks[0].at
  lake.splash(3, place)

  // Their trial lasts this long, so they can't yet choose that bank.
  for tick in 0..18 * ticks_per_second {
    lake.splash(0, start + shading.vec2(clock.seconds(tick) * 1.5, 0))
    lake.step()
    expect lake.ducks.all(bird => (bird.at - start).length() < 10)
  }

  expect lake.peas.bellies.all(peas => peas > 5) and lake.crowds[3].ducks == 2
}
