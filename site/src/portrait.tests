import lake/luring { far_bank, lure }
import ./experiment { Setup }
import ./helpers/runs { no_feeders }

test "a thought is given in peas, with the reason that the duck stays or goes" {
  move = Prospect { bank: 1, saw_peas: true, luck: 200, expected: 450, gain: 3000, cost: 2500 }
  expect Thought.of(move, true, true)
    == Thought { bank: 1, luck: 4.0, expected: 9.0, gain: 3.0, cost: 2.5, verdict: :going }
  expect Thought.of(move, false, true).verdict == :too_soon
  expect Thought.of(move, false, false).verdict == :worth_another_look
  expect Thought.of(Prospect { ..move, cost: 3001 }, false, each(true, false)).verdict
    == :not_worth_it
}

test "a duck that has just arrived shows no thought from before its swim" {
  var lake = Lake.new(1, 1)
  far = far_bank(lake)
  while lake.ducks[0].passed_up is none { lake.step() }
  expect Portrait.of(lake, 0).thought?.verdict == :saw_no_peas

  lure(edit lake, far, 9)
  expect Portrait.of(lake, 0).thought?.bank == far
  while lake.ducks[0].is_crossing { lake.step() }
  expect Portrait.of(lake, 0).thought is none
}

test "a duck that saw one pea keeps its weighing, even if its share of that rounds to nothing" {
  var lake = Lake.new(1, 0, gathered: [(0, 90), (4, 1000)])
  var verdicts = List<Verdict>()
  for tick in 0..20 * 90 {
    if tick % 90 == 0 { lake.splash(4, shore.offshore(4, 14)) }
    lake.step()
    if Portrait.of(lake, 1).thought is some(thought) and thought.bank == 4 {
      expect thought.expected == 0.0
      verdicts.push(thought.verdict)
    }
  }

  expect verdicts.size > 0 and verdicts.all(verdict => verdict == :not_worth_it)
}

test "a portrait gives that duck's own meals, and its luck in peas a minute" {
  var lake = Lake.new(1, 0, gathered: [(0, 1), (4, 1)])
  for _ in 0..2 { lake.splash(0, lake.ducks[0].at) }
  for _ in 0..180 { lake.step() }

  // The first duck has caught two peas in six seconds.
  (fed, hungry) = (Portrait.of(lake, 0), Portrait.of(lake, 1))
  expect (fed.number, fed.is_pushy, fed.bank, fed.eaten, fed.luck) == (1, true, 0, 2, 20.0)
  expect (hungry.number, hungry.is_pushy, hungry.bank, hungry.eaten, hungry.luck)
    == (2, false, 4, 0, 0.0)
}

// Runs a lake for one look of its only duck, who is thrown so many peas and catches them.
fn catch_in_one_look(edit lake: Lake, peas: Size) {
  before = lake.peas.eaten()
  for _ in 0..peas { lake.splash(lake.ducks[0].mind.bank, lake.ducks[0].at) }
  for _ in 0..90 { lake.step() }
  expect lake.peas.eaten() == before + peas
}

test "a scattered duck that catches 3 peas and then 4 is catching 70 a minute" {
  var lake = Lake.new(3, 1)
  for peas in [3, 4] { catch_in_one_look(edit lake, peas) }
  expect Portrait.of(lake, 0).luck == 70.0
}

test "until it first sets out, a duck's card gives the mean of its looks, for twelve of them" {
  set_time_limit(5m)
  var pond = if each(true, false) {
    experiment.opening_pond()
  } else {
    Setup { scene: :two_to_one }.pond(no_feeders)
  }

  // Each duck's first look ends at some time in the first three seconds.
  var cards = 0, wrong_cards = 0
  for looks in 1..=12 {
    for _ in 0..90 {
      pond.step()
      for k in pond.lake.tick % 90..2400 by 90 {
        if pond.lake.ducks[k].mind.reason is not none { continue }
        card = Portrait.of(pond.lake, k)
        if card.eaten > 0 { cards += 1 }
        if (card.luck - 20.0 * F64(card.eaten) / F64(looks)).abs() > 0.2 { wrong_cards += 1 }
      }
    }
  }

  expect cards > 1000
  expect wrong_cards == 0
}

test "a duck shows its weighing of its own bank only while it's left behind" {
  var lake = Lake.new(1, 0, gathered: [(3, 1)])
  expect not Portrait.of(lake, 0).is_left_behind
  while lake.ducks[0].passed_up?.bank != 3 {
    lake.splash(3, shore.offshore(7, 15))
    lake.step()
  }

  left = Portrait.of(lake, 0)
  expect left.is_left_behind and left.thought?.bank == 3 and left.thought?.verdict == :too_soon

  for _ in 0..500 { lake.splash(3, lake.ducks[0].at) }
  back = Portrait.of(lake, 0)
  expect not back.is_left_behind and back.thought is none
}

// The figure as the card gives it.
fn to_tenths(figure: F64) -> F64 { (figure * 10.0).round() / 10.0 }

// The opening pond's lake after so many seconds, and each of its cards that has a weighing.
fn weighings_at(seconds: Int) -> (Lake, List<(Portrait, Thought)>) {
  var pond = experiment.opening_pond()
  for _ in 0..seconds * 30 { pond.step() }
  cards = List.filled_by(2400, k => Portrait.of(pond.lake, k))
  (pond.lake, cards.filter_map(card => card.thought.map(thought => (card, thought))))
}

test "in the opening pond, every card adds up, and says just got here only during a trial" {
  set_time_limit(5m)
  (lake, weighings) = weighings_at(each(30, 100, 200))
  wrong_sums = weighings.count(((_, thought)) => {
    (to_tenths(thought.gain) - 0.6 * (to_tenths(thought.expected) - to_tenths(thought.luck))).abs()
      > 0.15
  })

  newcomers = weighings.filter(((_, thought)) => thought.verdict == :too_soon)
  old_hands = newcomers.count(((card, _)) => lake.ducks[card.number - 1].mind.looks_here >= 7)
  expect weighings.size > 2000 and newcomers.size > 0
  expect (wrong_sums, old_hands) == (0, 0)
}
