// One duck's figures, for a viewer who is following it. Food is in peas, and not the mind's crumbs.
import lake/lake { Lake }
import lake/mind { Prospect, crumbs_per_pea, look_seconds }
import lake/shore { Bank }

// `too_soon` is for a move that's worth the swim, to a duck that's still trying out its bank. Once
// that trial is over, it's `worth_another_look`, since a duck only sets out as a look there ends.
pub type Verdict = going | too_soon | worth_another_look | not_worth_it | saw_no_peas

// The move that the duck is making, or else the last that it weighed. `luck` is what it was
// catching then, and both that and `expected` are peas a minute.
pub data Thought { bank: Bank, luck: F64, expected: F64, gain: F64, cost: F64, verdict: Verdict }

// `luck` is peas a minute.
pub data Portrait {
  number: Int,
  is_pushy: Bool,
  bank: Bank,
  is_crossing: Bool,
  is_left_behind: Bool,
  eaten: Int,
  luck: F64,
  thought: Thought?,
}

pub fn Portrait.of(lake: Lake, k: Size) -> Portrait {
  // A duck has only just got here for its first seven looks, and no longer. A scattered one never
  // has.
  claim if result.thought?.verdict == :too_soon {
    lake.ducks[k].mind.looks_here < 7 and not lake.ducks[k].mind.is_scattered
  }

  bird = lake.ducks[k]
  is_left_behind = lake.is_left_behind(bird)

  // Once it's following its own bank's peas again, the swim to them is no longer in question.
  is_moot = bird.passed_up?.bank == bird.mind.bank and not is_left_behind
  weighed = if bird.is_crossing {
    bird.mind.reason
  } else if is_moot {
    none
  } else {
    bird.passed_up
  }

  Portrait {
    number: k + 1,
    is_pushy: bird.manner == :pushy,
    bank: bird.mind.bank,
    is_crossing: bird.is_crossing,
    is_left_behind,
    eaten: lake.peas.bellies[k],
    luck: per_minute(bird.mind.luck),
    thought: weighed.map(move => Thought.of(move, bird.is_crossing, bird.mind.is_on_trial())),
  }
}

fn Thought.of(move: Prospect, is_going: Bool, is_on_trial: Bool) -> Thought {
  Thought {
    bank: move.bank,
    luck: per_minute(move.luck),
    expected: per_minute(move.expected),
    gain: peas(move.gain),
    cost: peas(move.cost),
    verdict: if is_going {
      :going
    } else if not move.saw_peas {
      :saw_no_peas
    } else if move.gain >= move.cost {
      if is_on_trial { :too_soon } else { :worth_another_look }
    } else {
      :not_worth_it
    },
  }
}

fn peas(crumbs: Int) -> F64 { F64(crumbs) / F64(crumbs_per_pea) }

fn per_minute(crumbs_per_look: Int) -> F64 { peas(crumbs_per_look) * 60.0 / F64(look_seconds) }
