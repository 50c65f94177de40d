// Tests that no duck makes a long swim that it hasn't paid for, wherever the peas go.
import shading { Vec2 }
import lake/clock { ticks_per_second }
import lake/lake { Lake }
import lake/shore { Bank }
import ./pond { Pond }

const willows = 4
const heron_point = 7

// `paid_for` is where the bank's crowd gathered as the duck set out, and `to` is how far it has
// got.
data Swim { bank: Bank, set_out: Int, paid_for: Vec2, to: Vec2 }

// Someone who watches the ducks from outside, and notes their swims.
type Onlooker { under_way: List<Swim?>, ended: List<Swim> = [] }

fn Onlooker.new(lake: Lake) -> Onlooker {
  Onlooker { under_way: List.filled(lake.ducks.size, none) }
}

// Call this after each of the lake's ticks.
fn Onlooker.follow(edit self, lake: Lake) {
  for k, bird in lake.ducks {
    (bank, crowd) = (bird.mind.bank, lake.crowds[bird.mind.bank])
    if edit @under_way[k] is some(swim) {
      swim.to = bird.at
      if bird.is_crossing { continue }
      @ended.push(swim)
      @under_way[k] = none
    } else if bird.is_crossing {
      @under_way[k] = Swim { bank, set_out: lake.tick, paid_for: crowd.center, to: bird.at }
    }
  }
}

fn Onlooker.watch(edit self, edit pond: Pond, seconds: Int) {
  for _ in 0..seconds * ticks_per_second {
    pond.step()
    @follow(pond.lake)
  }
}

test "ducks that are bound for Willows end their swims there, though the pointer jumps away" {
  set_time_limit(5m)
  var pond = Pond.opening(), onlooker = Onlooker(pond.lake)
  onlooker.watch(edit pond, 30)
  pond.start_throwing(shore.offshore(willows, 15))
  onlooker.watch(edit pond, 6)
  (jumped, ended_before) = (pond.lake.tick, onlooker.ended.size)
  bound = pond.lake.ducks.count(bird => bird.mind.bank == willows and bird.is_crossing)
  pond.aim_at(shore.offshore(heron_point, 15))
  onlooker.watch(edit pond, 40)

  swims =
    onlooker.ended[ended_before..].filter(swim => swim.bank == willows and swim.set_out <= jumped)
  expect swims.size == bound > 200
  expect swims.count(swim => (swim.to - shore.offshore(willows, 15)).length() > 30) == 0
}

// For some seconds, peas from one of two banks land off any bank, perhaps after a lull. With no
// lull, the crowd's place slides over to them, and with one, it jumps.
data Spell { is_first_bank: Bool, off: Bank, feet: u8, seconds: u8, is_after_lull: Bool }

// Lets a small flock live through these spells and half a minute of calm, and looks at it after
// each tick.
fn live_through(seed: u8, spells: [Spell], look: fn(Lake, Onlooker)) {
  var lake = Lake.new(seed, 8), onlooker = Onlooker(lake)
  var peas = List<(Bank, Vec2)?>()
  for spell in spells {
    bank: Bank = if spell.is_first_bank { willows } else { 0 }
    at = shore.offshore(spell.off, F32(5 + spell.feet % 50))
    if spell.is_after_lull { peas.grow_by(2 * ticks_per_second, none) }
    peas.grow_by((4 + spell.seconds % 16) * ticks_per_second, (bank, at))
  }

  peas.grow_by(30 * ticks_per_second, none)
  for pea in peas {
    if pea is some((bank, at)) { lake.splash(bank, at) }
    lake.step()
    onlooker.follow(lake)
    look(lake, onlooker)
  }

  expect lake.ducks.all(bird => not bird.is_crossing)
}

test "a swim ends at its crowd if that's within 40 feet of the place paid for, or else there" (
  seed: u8,
  spells: [Spell; 4],
) {
  set_time_limit(5m)
  var seen = 0
  live_through(seed, spells, (lake, onlooker) => {
    for swim in onlooker.ended[seen..] {
      crowd = lake.crowds[swim.bank]
      goal = if (crowd.center - swim.paid_for).length() <= 40 {
        crowd.center
      } else {
        swim.paid_for
      }

      expect (swim.to - goal).length() < crowd.radius()
    }

    seen = onlooker.ended.size
  })
}
