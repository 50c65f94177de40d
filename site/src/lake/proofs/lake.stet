// What each stage of a step does, in the words that its proof needs. The rules themselves are in
// rules.stet.
part of lake

spec fn has_places_of(cells: Cells, ducks: [Duck]) -> Bool {
  cells.places.size == ducks.size and every k, bird in ducks { identical(cells.places[k], bird.at) }
}

// The duck has counted `meals` more catches, and may have been lured, but is otherwise as it was.
spec fn has_only_eaten(was: Duck, now: Duck, meals: Int, tick: Int) -> Bool {
  identical(now, Duck { ..was, mind: now.mind, lure: now.lure, ate: now.ate })
    and now.ate == (if meals == 0 { was.ate } else { tick })
    and now.mind.caught == was.mind.caught + meals
    and now.mind.differs_only_in_catches(was.mind)
}

spec fn can_grab(ducks: [Duck], k: Int, pea: Vec2, tick: Int) -> Bool {
  0 <= k < ducks.size
    and tick - ducks[k].ate >= ducks[k].manner.gulp_ticks
    and rules.is_in_reach(ducks[k], pea)
}

spec fn are_only_lured(before: [Duck], after: [Duck]) -> Bool {
  after.size == before.size
    and every k, bird in after { identical(bird, Duck { ..before[k], lure: bird.lure }) }
}

// The clout at the bank that the duck is watching, less its own.
spec fn rivals_in(crowds: [Crowd], bird: Duck) -> Int {
  require crowds.size == bank_count

  own = if bird.mind.watching == bird.mind.bank { Int(bird.mind.clout) } else { 0 }
  crowds[bird.mind.watching].clout - own
}

spec fn was_left_behind(was: Duck, crowds: [Crowd]) -> Bool {
  require crowds.size == bank_count

  rules.is_left_behind(was, crowds[was.mind.bank].center, crowds[was.mind.bank].radius())
}

// The duck has ended a look, after it was shown this tick's meals and splashes.
spec fn has_reconsidered(
  was: Duck,
  now: Duck,
  rivals: Int,
  is_left_behind: Bool,
  crowds: [Crowd],
) -> Bool {
  opaque

  require crowds.size == bank_count

  seconds = rules.swim_seconds(was, crowds[was.mind.watching])
  facts = rules.Facts { is_look_over: true, meals: 0, splashes: 0, rivals, seconds, is_left_behind }
  sets_out = rules.sets_out(was.mind, now.mind)
  rules.has_thought_fairly(was, now.mind, facts)
    and identical(now.at, was.at)
    and identical(now.paid_for, if sets_out { crowds[now.mind.bank].center } else { was.paid_for })
    and now.is_crossing == (was.is_crossing or sets_out)
}

spec fn has_only_regrouped(before: Lake, after: Lake) -> Bool {
  identical(after, Lake { ..before, ducks: after.ducks, crowds: after.crowds, rng: after.rng })
    and after.ducks.size == before.ducks.size
    and rules.crowds_stay_put(before.crowds, after.crowds)
}

spec fn has_only_swum(was: Duck, now: Duck, crowds: [Crowd]) -> Bool {
  require crowds.size == bank_count

  crowd = crowds[was.mind.bank]
  identical(now.mind, was.mind)
    and identical(now.paid_for, was.paid_for)
    and now.is_crossing == (was.is_crossing and not rules.has_arrived(was.at, was.paid_for, crowd))
}

// The clout at a bank depends only on which ducks belong to it.
proof fn same_clout(bank: Int, a: [Duck], b: [Duck]) {
  require a.size == b.size
  require every k, bird in a {
    bird.mind.bank == b[k].mind.bank and bird.mind.clout == b[k].mind.clout
  }

  claim rules.clout_at(bank, a) == rules.clout_at(bank, b)
}
