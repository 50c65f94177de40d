// What one tick may do, said of the lake `before` it and the lake `after`. Lake.step is proved to
// keep these rules. Nothing here is ever run, and it's kept apart from the code on purpose, so that
// one slip can't change both.
pub module

import shading { Vec2 }
import ./duck { Duck }
import ./lake { Crowd, Lake }
import ./mind { Mind, Prospect, swim_cost }
import ./peas { Pea, Peas }
import ./shore { bank_count }

// ## Eating

// How many peas duck number k has swallowed.
pub spec fn meals(before: Peas, after: Peas, k: Int) -> Int {
  require 0 <= k < before.bellies.size == after.bellies.size

  after.bellies[k] - before.bellies[k]
}

pub spec fn is_in_reach(bird: Duck, at: Vec2) -> Bool {
  (bird.at - at).length() < bird.manner.reach
}

// It has floated for more than nine seconds.
pub spec fn is_sodden(pea: Pea, tick: Int) -> Bool { tick - pea.landed > 9 * 30 }

// This very pea is on the water, in the same place and with the same age.
pub spec fn floats(pea: Pea, peas: Peas) -> Bool {
  any other in peas.floating { identical(other, pea) }
}

pub spec fn is_gone(pea: Pea, peas: Peas) -> Bool {
  every other in peas.floating { other.number != pea.number }
}

// The peas that sink are just the sodden ones, and nothing new appears on the water.
pub spec fn only_sodden_peas_sink(before: Peas, after: Peas, tick: Int) -> Bool {
  after.thrown == before.thrown
    and after.sunk == before.sunk + before.floating.count(pea => is_sodden(pea, tick))
    and every pea in after.floating { floats(pea, before) and not is_sodden(pea, tick) }
}

// A fresh pea stays where it is, unless a duck that could reach it has eaten.
pub spec fn peas_go_to_ducks_in_reach(before: Peas, after: Peas, ducks: [Duck], tick: Int) -> Bool {
  require before.bellies.size == after.bellies.size == ducks.size

  every pea in before.floating {
    is_sodden(pea, tick)
      or floats(pea, after)
      or any k, bird in ducks { meals(before, after, k) == 1 and is_in_reach(bird, pea.at) }
  }
}

// A duck that eats has finished its last pea, and takes one fresh one that it could reach.
pub spec fn ducks_eat_what_they_reach(before: Peas, after: Peas, ducks: [Duck], tick: Int) -> Bool {
  require before.bellies.size == after.bellies.size == ducks.size

  every k, bird in ducks {
    if meals(before, after, k) != 0 {
      meals(before, after, k) == 1
        and tick - bird.ate >= bird.manner.gulp_ticks
        and any pea in before.floating {
          is_in_reach(bird, pea.at) and not is_sodden(pea, tick) and is_gone(pea, after)
        }
    }
  }
}

// ## Crowds

pub spec fn clout_at(bank: Int, ducks: [Duck]) -> Int {
  claim result >= 0

  ducks.sum(bird => if bird.mind.bank == bank { Int(bird.mind.clout) } else { 0 })
}

pub spec fn are_true_crowds(crowds: [Crowd], ducks: [Duck]) -> Bool {
  crowds.size == bank_count and every bank, crowd in crowds {
    crowd.ducks == ducks.count(bird => bird.mind.bank == bank)
      and crowd.clout == clout_at(bank, ducks)
  }
}

// Ducks may have joined or left, but only a splash moves a crowd or adds to its food.
pub spec fn crowds_stay_put(before: [Crowd], after: [Crowd]) -> Bool {
  after.size == before.size and every bank, crowd in after {
    identical(crowd, Crowd { ..before[bank], ducks: crowd.ducks, clout: crowd.clout })
  }
}

// ## Looking and choosing

pub spec fn knows_nothing(mind: Mind) -> Bool {
  mind.looks_here == 0
    and mind.luck == 0
    and mind.caught == 0
    and mind.counted == 0
    and mind.impressions.all(n => n == 0)
}

// A duck can swallow 75 peas a minute, or 120 if it's pushy. These are the crumbs of one look.
pub spec fn most_swallowed(bird: Duck) -> Int {
  (if bird.manner == :pushy { 120 } else { 75 }) * 1000 * 3 / 60
}

// That's the most that it expects, both of the move that it made and of the one that it passed up.
pub spec fn could_swallow_its_hopes(bird: Duck) -> Bool {
  (if bird.mind.reason is some(made) { made.expected <= most_swallowed(bird) })
    and (if bird.passed_up is some(passed) { passed.expected <= most_swallowed(bird) })
}

// A weighing's gain is what its own two rates give, however the duck's luck has gone since.
pub spec fn adds_up(weighed: Prospect?) -> Bool {
  if weighed is some(move) { move.gain == (move.expected - move.luck) * 36 / 3 }
}

// What really happened round one duck in a tick. `splashes` is the peas that landed from the bank
// that it was watching, `rivals` is the clout of the other ducks there, and `seconds` is the swim
// to them.
pub spec data Facts {
  is_look_over: Bool,
  meals: Int,
  splashes: Int,
  rivals: Int,
  seconds: Int,
  is_left_behind: Bool,
}

// Each duck's look ends once in three seconds.
pub spec fn is_look_over(k: Int, tick: Int) -> Bool { k % (3 * 30) == tick % (3 * 30) }

// How many of its looks have ended by this tick. A short first one counts as a whole one.
pub spec fn looks_had(k: Int, tick: Int) -> Int { (tick + (90 - k % 90) % 90) / 90 }

// Until it first sets out, a duck counts just the looks that it has had. For twelve of them, its
// luck is their mean, by the peas in its belly, less a few crumbs that are lost to rounding.
pub spec fn is_first_luck_earned(mind: Mind, belly: Int, looks: Int) -> Bool {
  if mind.reason is none {
    lost = (belly - mind.caught) * 1000 - mind.luck * looks
    mind.looks_here == looks
      and (if looks == 0 { mind.luck == 0 })
      and (if looks <= 12 { 0 <= lost * 2 <= looks * (looks - 1) })
  }
}

pub spec fn ducks_have_earned_their_luck(lake: Lake) -> Bool {
  every k, bird in lake.ducks {
    is_first_luck_earned(bird.mind, lake.peas.bellies[k], looks_had(k, lake.tick))
  }
}

// The ducks choose in order, so each sees the moves that were made ahead of it in the same tick.
// None counts itself.
pub spec fn rivals_of(k: Int, before: [Duck], after: [Duck]) -> Int {
  require 0 <= k < before.size == after.size

  bank = before[k].mind.watching
  clout_at(bank, after[..k]) + clout_at(bank, before[k + 1..])
}

// The straight way to the middle of a crowd, at nine feet a second, rounded up to a whole second.
pub spec fn swim_seconds(bird: Duck, crowd: Crowd) -> Int {
  ((crowd.center - bird.at).length() / 9).ceil().to_int_clamped(1, 1000)
}

// It isn't on its way, and it's over 40 feet from the edge of its own crowd's circle.
pub spec fn is_left_behind(bird: Duck, center: Vec2, radius: F32) -> Bool {
  not bird.is_crossing and (center - bird.at).length() > radius + 40
}

// Each pea that it eats counts once toward its luck, which it only judges once it has arrived.
pub spec fn is_luck_honest(was: Duck, now: Mind, facts: Facts) -> Bool {
  caught = was.mind.caught + facts.meals
  is_judged = facts.is_look_over and not was.is_crossing
  now.caught == (if facts.is_look_over { 0 } else { caught })
    and now.luck == (if is_judged { was.mind.luck_after(caught) } else { was.mind.luck })
}

// Each splash at the bank that it's watching counts once, and nothing else changes its beliefs.
pub spec fn are_beliefs_seen(was: Mind, now: Mind, facts: Facts) -> Bool {
  counted = was.counted + facts.splashes
  if not facts.is_look_over {
    return now.counted == counted
      and now.watching == was.watching
      and now.impressions == was.impressions
  }

  now.counted == 0 and every bank, peas in now.impressions {
    peas == if bank == was.watching { was.impression_after(counted) } else { was.impressions[bank] }
  }
}

pub spec fn is_weighed(move: Prospect, mind: Mind, rivals: Int, seconds: Int) -> Bool {
  rivals >= 0
    and move.luck == mind.luck
    and move.expected == mind.share_at(move.bank, rivals)
    and move.gain == mind.gain_from(move.expected)
    and move.cost == swim_cost(move.expected, seconds)
}

// It moves exactly when a look ends at another bank, or at its own if it's left behind, and it's
// scattered or has given its own a trial of seven looks, and the gain covers the swim.
pub spec fn is_choice_weighed(was: Duck, now: Mind, facts: Facts) -> Bool {
  if facts.rivals < 0 { return false }
  bank = was.mind.watching
  share = now.share_at(bank, facts.rivals)
  (gain, cost) = (now.gain_from(share), swim_cost(share, facts.seconds))
  looks = was.mind.looks_here + (if facts.is_look_over and not was.is_crossing { 1 } else { 0 })
  is_elsewhere = bank != was.mind.bank or facts.is_left_behind
  if facts.is_look_over
      and is_elsewhere
      and (was.mind.is_scattered or looks >= 7)
      and gain >= cost {
    now.bank == bank
      and not now.is_scattered
      and now.looks_here == 0
      and now.reason is some(move)
      and is_weighed(move, now, facts.rivals, facts.seconds)
  } else {
    now.bank == was.mind.bank
      and now.is_scattered == was.mind.is_scattered
      and now.looks_here == looks
      and now.reason == was.mind.reason
  }
}

pub spec fn has_thought_fairly(was: Duck, now: Mind, facts: Facts) -> Bool {
  now.clout == was.mind.clout
    and is_luck_honest(was, now, facts)
    and are_beliefs_seen(was.mind, now, facts)
    and is_choice_weighed(was, now, facts)
}

// The splashes of a tick are those that were waiting at its start, and any that have come since.
// They place a duck's own crowd, whose width is what it was before this tick's moves.
pub spec fn facts_for(k: Int, before: Lake, after: Lake) -> Facts {
  require 0 <= k < before.ducks.size == after.ducks.size

  (bank, home) = (before.ducks[k].mind.watching, before.ducks[k].mind.bank)
  Facts {
    is_look_over: is_look_over(k, after.tick),
    meals: meals(before.peas, after.peas, k),
    splashes: before.landed[bank] + after.crowds[bank].splashes - before.crowds[bank].splashes,
    rivals: rivals_of(k, before.ducks, after.ducks),
    seconds: swim_seconds(before.ducks[k], after.crowds[bank]),
    is_left_behind: is_left_behind(
      before.ducks[k],
      after.crowds[home].center,
      before.crowds[home].radius(),
    ),
  }
}

// Every duck's mind has moved on by one tick, by the rules above, and no splash is left to be seen
// a second time.
pub spec fn ducks_think_fairly(before: Lake, after: Lake) -> Bool {
  after.tick == before.tick + 1
    and after.landed.all(peas => peas == 0)
    and after.ducks.size == before.ducks.size
    and every k, was in before.ducks {
      has_thought_fairly(was, after.ducks[k].mind, facts_for(k, before, after))
    }
}

// ## Swimming

// Its trial starts over when it chooses to move, whether to another bank or to its own, and at no
// other time. A scattered duck's first move begins its first trial.
pub spec fn sets_out(was: Mind, now: Mind) -> Bool {
  now.looks_here < was.looks_here or (was.is_scattered and not now.is_scattered)
}

// A duck that's on its way makes for its crowd while that's within 40 feet of the place that it
// paid for, and otherwise for that place. It has arrived when it's well inside the circle that the
// crowd would fill there.
pub spec fn has_arrived(at: Vec2, paid_for: Vec2, crowd: Crowd) -> Bool {
  goal = if (crowd.center - paid_for).length() > 40 { paid_for } else { crowd.center }
  (goal - at).length() < crowd.radius() * 0.85
}

// A duck pays for the place where its crowd gathers as it sets out. It's crossing from then
// until it arrives, and at no other time.
pub spec fn ducks_cross_until_they_arrive(before: Lake, after: Lake) -> Bool {
  after.ducks.size == before.ducks.size and every k, was in before.ducks {
    now = after.ducks[k]
    crowd = after.crowds[now.mind.bank]
    is_off = sets_out(was.mind, now.mind)
    identical(now.paid_for, if is_off { crowd.center } else { was.paid_for })
      and now.is_crossing
        == ((was.is_crossing or is_off) and not has_arrived(was.at, now.paid_for, crowd))
  }
}
