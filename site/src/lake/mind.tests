import random
import shading { Vec2 }
import ./duck { Duck, Manner }

fn landing_at(bank: Bank, peas: Size) -> [Size; bank_count] {
  var landed: [Size; bank_count] = [0; bank_count]
  landed[bank] = peas
  landed
}

// A duck at bank 0 that has long caught one pea in each look, and seen 200 land at bank 1.
fn settled_duck(clout: Clout) -> Mind {
  var mind = Mind.new(clout, 3750, 0)
  (mind.watching, mind.luck) = (1, 1000)
  for _ in 0..12 {
    mind.catch_pea()
    mind.see(landing_at(1, 200))
    mind.end_look(true, 1)
  }

  mind
}

test "a duck weighs its share of what it saw against its luck and the swim" {
  // Its share is 2 peas, which is 1 more than now, in each of 12 looks. The swim takes 4 looks'
  // meals, and 12 seconds of effort.
  prospect = settled_duck(1).weigh(1, 99, 12)
  expect prospect
    == Prospect { bank: 1, saw_peas: true, luck: 1000, expected: 2000, gain: 12_000, cost: 8120 }
}

test "the same bank is worth a short swim and not a long one" {
  var mind = settled_duck(1)
  expect not mind.consider(1, 99, 18) and mind.bank == 0
  expect mind.consider(1, 99, 17) and mind.bank == 1
}

test "a crowd that puts off a meek duck doesn't put off a pushy one" {
  var meek = settled_duck(Manner.meek.clout), pushy = settled_duck(Manner.pushy.clout)
  expect not meek.consider(1, 198, 12)
  expect pushy.consider(1, 198, 12)
}

test "a starving duck stays put if it was looking the other way" {
  var mind = Mind.new(1, 3750, 0)
  for _ in 0..12 {
    mind.see(landing_at(2, 5000))
    mind.end_look(true, 1)
  }

  expect not mind.consider(2, 0, 0)
}

test "one look at an empty bank undoes a good impression" {
  var mind = settled_duck(1)
  mind.end_look(true, 1)
  expect mind.weigh(1, 0, 5).expected == 0
}

test "luck fades when the catches stop, but not during a swim" {
  var mind = settled_duck(1)
  mind.end_look(false, 1)
  expect mind.luck == 1000
  mind.end_look(true, 1)
  expect mind.luck == 1000 * 11 / 12
}

test "a duck gives a new bank a fair trial, and judges it by its catches there alone" {
  var mind = settled_duck(1)
  expect mind.consider(1, 0, 5)
  mind.end_look(false, 0)
  for _ in 0..trial_looks {
    expect not mind.consider(0, 0, 5)
    mind.see(landing_at(0, 200))
    mind.end_look(true, 0)
  }

  expect mind.luck == 0 and mind.consider(0, 0, 5)
}

test "a scattered duck that has caught 6 peas in three looks doesn't leave for 20.2 a minute" {
  var mind = Mind.new(1, 3750, 0)
  mind.watching = 1
  for peas in [1, 3, 2] {
    for _ in 0..peas { mind.catch_pea() }
    mind.end_look(true, 1)
  }

  // In each look, 40 a minute is 2 peas, and 20.2 a minute is 1.01.
  mind.impressions[1] = 101
  expect (mind.luck, mind.weigh(1, 99, 1).expected) == (2000, 1010)
  expect not mind.consider(1, 99, 1)
}

test "a scattered duck that has caught nothing may set out as its first look ends" {
  var mind = Mind.new(1, 3750, 0)
  mind.watching = 1
  mind.see(landing_at(1, 200))
  mind.end_look(true, 1)
  expect mind.consider(1, 99, 12)
}

// A real duck's mind, after its trial at bank 0. It believes that 300 peas land at bank 1 in a
// look.
fn tempted_duck(manner: Manner, catches_a_minute: Int) -> Mind {
  var rng = random.new(1)
  var mind = Duck(manner, 0, Vec2.zero(), edit rng).mind
  (mind.luck, mind.looks_here) = (catches_a_minute * 50, trial_looks)
  mind.impressions[1] = 300
  mind
}

test "at a bank that's nearly empty, a duck expects just what it can swallow" {
  // In each look, 75 a minute is 3.75 peas, and 120 a minute is 6.
  var meek = tempted_duck(:meek, 20), pushy = tempted_duck(:pushy, 20)
  expect meek.consider(1, 9, 6) and pushy.consider(1, 9, 6)
  expect meek.reason
    == Prospect { bank: 1, saw_peas: true, luck: 1000, expected: 3750, gain: 33_000, cost: 7560 }
  expect pushy.reason
    == Prospect { bank: 1, saw_peas: true, luck: 1000, expected: 6000, gain: 60_000, cost: 12_060 }
}

test "a duck that's catching nearly all that it can swallow doesn't swim for more" {
  var mind = tempted_duck(:meek, 70)
  expect mind.weigh(1, 9, 6)
    == Prospect { bank: 1, saw_peas: true, luck: 3500, expected: 3750, gain: 3000, cost: 7560 }
  expect not mind.consider(1, 9, 6)
}
