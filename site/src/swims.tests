// Tests that no duck makes a long swim that it hasn't paid for, wherever the peas go.
import shading { Vec2, vec2 }
import lake/clock { ticks_per_second }
import lake/lake { Lake }
import lake/shore { Bank, boathouse, heron_point, old_ferry, willows }
import ./experiment
import ./pond { Pond }

// `paid_for` is where the bank's crowd gathered as the duck set out, and `to` is how far it has
// got.
data Swim { duck: Int, bank: Bank, set_out: Int, paid_for: Vec2, to: Vec2 }

// Someone who watches the ducks from outside, and notes their swims. `places` has where each duck
// was last noted or ended a swim, and `drifters` has those that then got 100 feet without another.
type Onlooker {
  under_way: List<Swim?>,
  ended: List<Swim> = [],
  places: List<Vec2>,
  drifters: Set<Int> = Set(),
}

fn Onlooker.new(lake: Lake) -> Onlooker {
  Onlooker { under_way: List.filled(lake.ducks.size, none), places: places_in(lake) }
}

fn places_in(lake: Lake) -> List<Vec2> { lake.ducks.map(bird => bird.at) }

// Call this after each of the lake's ticks.
fn Onlooker.follow(edit self, lake: Lake) {
  for k, bird in lake.ducks {
    (bank, crowd) = (bird.mind.bank, lake.crowds[bird.mind.bank])
    if edit @under_way[k] is some(swim) {
      swim.to = bird.at
      if bird.is_crossing { continue }
      @ended.push(swim)
      (@under_way[k], @places[k]) = (none, bird.at)
    } else if bird.is_crossing {
      // Its gain covers the meals that it will miss. It has already had a tick's swimming.
      move = bird.mind.reason else panic("it set out for no reason")
      seconds = ((crowd.center - bird.at).length() - 1) / 9
      expect move.bank == bank and F32(move.gain) > F32(move.expected) * seconds / 3
      @under_way[k] = Swim {
        duck: k,
        bank,
        set_out: lake.tick,
        paid_for: crowd.center,
        to: bird.at,
      }
    } else if (bird.at - @places[k]).length() >= 100 {
      @drifters.add(k)
    }
  }
}

fn Onlooker.watch(edit self, edit pond: Pond, seconds: Int) {
  for _ in 0..seconds * ticks_per_second {
    pond.step()
    @follow(pond.lake)
  }
}

test "ducks that are bound for Willows end their swims there, though the pointer jumps away" {
  set_time_limit(5m)
  var pond = experiment.opening_pond(), onlooker = Onlooker(pond.lake)
  onlooker.watch(edit pond, 30)
  pond.start_throwing(shore.offshore(willows, 15))
  onlooker.watch(edit pond, 6)
  (jumped, ended_before) = (pond.lake.tick, onlooker.ended.size)
  bound = pond.lake.ducks.count(bird => bird.mind.bank == willows and bird.is_crossing)
  pond.aim_at(shore.offshore(heron_point, 15))
  onlooker.watch(edit pond, 40)

  swims =
    onlooker.ended[ended_before..].filter(swim => swim.bank == willows and swim.set_out <= jumped)
  expect swims.size == bound > 200
  expect swims.count(swim => (swim.to - shore.offshore(willows, 15)).length() > 30) == 0
}

test "ducks don't follow their bank's peas across the lake, unless they weigh it" {
  set_time_limit(5m)
  var pond = experiment.opening_pond(), onlooker = Onlooker(pond.lake)
  onlooker.watch(edit pond, 30)
  moved = pond.lake.tick
  onlooker.places = places_in(pond.lake)
  were_there = pond.lake.ducks.map(bird => bird.is_at(old_ferry))
  pond.set_feeder(old_ferry, none)
  pond.start_throwing(shore.offshore(old_ferry, 10))
  pond.aim_at(shore.offshore(heron_point, 15))
  onlooker.watch(edit pond, 60)
  expect pond.occupant(old_ferry) == :viewer and onlooker.drifters.size == 0

  // Some do weigh it, and come straight from Old Ferry.
  var have_swum = Set<Int>(), comers = 0
  for swim in onlooker.ended.filter(swim => swim.set_out > moved) {
    is_across = (swim.to - shore.offshore(heron_point, 15)).length() < 45
    if were_there[swim.duck]
        and not have_swum.has(swim.duck)
        and swim.bank == old_ferry
        and is_across {
      comers += 1
    }

    have_swum.add(swim.duck)
  }

  expect comers > 50
}

test "one far handful draws no crowd across the lake, and a new feeder finds it still there" {
  set_time_limit(5m)
  var pond = Pond.new(1, 0, gathered: [(old_ferry, 2400)]), onlooker = Onlooker(pond.lake)
  pond.set_feeder(old_ferry, :generous)
  onlooker.watch(edit pond, 120)
  pond.set_feeder(old_ferry, none)
  onlooker.watch(edit pond, 3)
  onlooker.places = places_in(pond.lake)
  pond.start_throwing(shore.offshore(old_ferry, 10))
  pond.aim_at(shore.offshore(heron_point, 15))
  pond.stop_throwing()
  onlooker.watch(edit pond, 60)
  expect (pond.lake.crowds[old_ferry].center - shore.offshore(heron_point, 15)).length() < 20
  expect onlooker.drifters.size == 0

  hungry = copy pond.lake.peas.bellies
  pond.set_feeder(old_ferry, :generous)
  onlooker.watch(edit pond, 60)
  expect (pond.lake.crowds[old_ferry].center - shore.offshore(old_ferry, 30)).length() < 25
  expect List.filled_by(2400, k => pond.lake.peas.bellies[k] - hungry[k]).count(n => n > 0) > 2000
  expect onlooker.ended.is_empty() and onlooker.under_way.all(swim => swim is none)
}

test "a new feeder throws off its own bank, though half of its ducks are across the lake" {
  var pond = Pond.new(1, 0, gathered: [(old_ferry, 200)]), onlooker = Onlooker(pond.lake)
  pond.start_throwing(shore.offshore(old_ferry, 10))
  pond.aim_at(shore.offshore(heron_point, 15))
  while pond.lake.ducks.count(bird => bird.is_crossing) < 100 { pond.step() }
  pond.stop_throwing()
  onlooker.watch(edit pond, 30)
  across = pond.lake.ducks.count(bird => bird.is_at(old_ferry) and bird.at.x > 0)
  expect 60 < across < 160

  pond.set_feeder(old_ferry, :generous)
  for _ in 0..10 * ticks_per_second {
    pond.step()
    expect pond.flying.all(pea => (pea.to - shore.offshore(old_ferry, 12)).length() < 45)
  }
}

test "a crowd can be led slowly round the lake, with no wakes" {
  set_time_limit(5m)
  var pond = experiment.opening_pond(), onlooker = Onlooker(pond.lake)
  start = shore.offshore(willows, 15)
  pond.start_throwing(start)
  onlooker.watch(edit pond, 60)

  // A duck is dropped from both if it leaves for another bank.
  var loyal = List.filled_by(2400, k => k).filter(k => pond.lake.ducks[k].is_at(willows))
  var close = copy loyal
  for tick in 1..=40 * ticks_per_second {
    pond.aim_at(start + vec2(2 * clock.seconds(tick), 0))
    pond.step()
    (ducks, crowd) = (pond.lake.ducks, pond.lake.crowds[willows])
    loyal.retain(k => ducks[k].mind.bank == willows)
    close.retain(k => {
      ducks[k].is_at(willows) and (ducks[k].at - crowd.center).length() <= crowd.radius() + 40
    })
  }

  expect pond.lake.crowds[willows].center.x > start.x + 70
  expect loyal.size > 300 and close.size * 4 > loyal.size * 3
}

// For some seconds, peas from one of two banks land off any bank, perhaps after a gap. With no
// gap, the crowd's place slides over to them, and with one, it jumps.
data Spell { is_first_bank: Bool, off: Bank, feet: u8, seconds: u8, is_after_gap: Bool }

// Lets a small flock live through these spells and half a minute of calm, and looks at it after
// each tick.
fn live_through(seed: u8, spells: [Spell], look: fn(Lake, Onlooker)) {
  var lake = Lake.new(seed, 8), onlooker = Onlooker(lake)
  var peas = List<(Bank, Vec2)?>()
  for spell in spells {
    bank: Bank = if spell.is_first_bank { willows } else { boathouse }
    at = shore.offshore(spell.off, F32(5 + spell.feet % 50))
    if spell.is_after_gap { peas.grow_by(2 * ticks_per_second, none) }
    peas.grow_by((4 + spell.seconds % 16) * ticks_per_second, (bank, at))
  }

  peas.grow_by(30 * ticks_per_second, none)
  for pea in peas {
    if pea is some((bank, at)) { lake.splash(bank, at) }
    lake.step()
    onlooker.follow(lake)
    look(lake, onlooker)
  }

  expect lake.ducks.all(bird => not bird.is_crossing)
}

test "a swim ends at its crowd if that's within 40 feet of the place paid for, or else there" (
  seed: u8,
  spells: [Spell; 4],
) {
  set_time_limit(5m)
  var seen = 0
  live_through(seed, spells, (lake, onlooker) => {
    for swim in onlooker.ended[seen..] {
      crowd = lake.crowds[swim.bank]
      goal = if (crowd.center - swim.paid_for).length() <= 40 {
        crowd.center
      } else {
        swim.paid_for
      }

      expect (swim.to - goal).length() < crowd.radius()
    }

    seen = onlooker.ended.size
  })
}

test "a duck that's over 40 feet from the edge of its crowd stays about there, or pays to swim" (
  seed: u8,
  spells: [Spell; 4],
) {
  set_time_limit(5m)
  var left_at: List<Vec2?> = List.filled(8, none)
  live_through(seed, spells, (lake, _) => {
    for k, bird in lake.ducks {
      crowd = lake.crowds[bird.mind.bank]
      if bird.is_crossing or (bird.at - crowd.center).length() <= crowd.radius() + 40 {
        left_at[k] = none
      } else if left_at[k] is some(place) {
        expect (bird.at - place).length() < 15
      } else {
        left_at[k] = bird.at
      }
    }
  })
}
