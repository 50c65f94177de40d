// The whole world: the lake, the people round it, and the peas in the air between them.
import random { Rng }
import shading { Vec2 }
import lake/clock { ticks_per_second }
import lake/lake { Lake, PushyShare }
import lake/rules
import lake/shore { Bank, bank_count }
import ./people/feeder { Feeder, Rate, Temper }
import ./people/hand { Hand }
import ./people/throws { Flight, Throw }

// Who can be seen standing on a bank.
pub type Occupant = nobody | feeder(Temper) | viewer

// What the tags, the menus and the saved file call them.
pub table Occupant.title(self) -> Str {
  :nobody             => "Nobody"
  :feeder(:generous)  => "Generous"
  :feeder(:stingy)    => "Stingy"
  :feeder(:erratic)   => "Erratic"
  :feeder(:steady(_)) => "Steady"
  :viewer             => "You"
}

pub fn Occupant.of(temper: Temper?) -> Occupant {
  if temper is some(feeding) { :feeder(feeding) } else { :nobody }
}

pub fn Occupant.rate(self) -> Rate? {
  if self is :feeder(temper) { temper.rate() } else { none }
}

// The latest throw from a bank: its tick, and which way the thrower faced before and after it.
pub data Swing { tick: Int, from: Vec2, to: Vec2 }

// Two banks whose feeders are to change places at a tick.
data Swap { one: Bank, other: Bank, tick: Int }

spec data Total { peas: Int }

// `swings` and `feeders` have an entry for each bank. `released` is the peas that have left a hand,
// which only the proof counts.
pub type Pond {
  pub readonly lake: Lake,
  pub readonly flying: List<Flight> = [],
  pub readonly swings: List<Swing>,
  feeders: List<Feeder?>,
  hand: Hand? = none,
  swap: Swap? = none,
  rng: Rng,
  released: ProofOnly<Total> = proof_only(Total { peas: 0 }),
}
  claim @feeders.size == bank_count
  // Every pea that has left a hand is in the air or has landed, and no other pea is.
  claim @released.peas == @flying.size + @lake.peas.thrown

// No duck and no pea, on the water or in the air, has been touched.
pub spec fn Pond.is_undisturbed_since(self, before: Pond) -> Bool {
  identical(@lake, before.lake) and identical(@flying, before.flying)
}

// It's 0:00, no pea has been thrown, the viewer is on no bank, and the ducks know nothing.
pub spec fn Pond.is_fresh(self) -> Bool {
  @lake.tick == 0
    and @lake.peas.thrown == 0
    and @lake.crowds.all(crowd => crowd.splashes == 0)
    and @flying.is_empty()
    and @hand is none
    and every bird in @lake.ducks { rules.knows_nothing(bird.mind) }
}

// A pond with nobody round it. Lake.new says where the ducks begin.
pub fn Pond.new(
  seed: Int,
  scattered: Size,
  gathered: [(Bank, Size)] = [],
  pushy: PushyShare = :eighth,
) -> Pond {
  Pond {
    lake: Lake(seed, scattered, gathered, pushy),
    swings: shore.banks().map(bank => {
      lakeward = -shore.uphill(shore.terrace(bank))
      Swing { tick: -1000, from: lakeward, to: lakeward }
    }),
    feeders: List.filled(bank_count, none),
    rng: random.stream(seed, 1),
  }
}

pub fn Pond.occupant(self, bank: Bank) -> Occupant {
  if @hand?.bank == bank { return :viewer }
  if @feeders[bank] is some(person) { :feeder(person.temper()) } else { :nobody }
}

// Each bank's feeder, even one that has made way for the viewer.
pub fn Pond.tempers(self) -> List<Temper?> { @feeders.map(person => person?.temper()) }

// Puts a new feeder on a bank, or with none, sends its feeder home. Asking for whoever is already
// seen there does nothing. A change to either feeder of a swap calls that off.
pub fn Pond.set_feeder(edit self, bank: Bank, temper: Temper?) {
  claim @occupant(bank) == if temper is some(wanted) { :feeder(wanted) } else { :nobody }

  // Unless someone else is then seen on the bank, nothing at all has changed, not even chance.
  claim if @occupant(bank) == (old self).occupant(bank) { identical(self, old self) }

  if @occupant(bank) == Occupant.of(temper) { return }
  if @hand?.bank == bank { @hand = none }
  if @is_in_swap(bank) and temper != @feeders[bank]?.temper() { @swap = none }
  before = @feeders[bank].take()
  var newcomer = Feeder(temper else return, edit @rng)
  newcomer.take_over(before, @lake.tick)
  @feeders[bank] = newcomer
}

// Takes a feeder, just as it is, to an empty bank. Its ducks aren't told, and follow as they see
// its peas land there. The viewer's menu can be a moment behind the pond, so a move that's no
// longer possible does nothing.
pub fn Pond.move_feeder(edit self, from: Bank, to: Bank) {
  spec had = old @feeders
  spec held = (old @hand)?.bank
  spec is_possible = had[from] is not none and had[to] is none and held != from and held != to
  spec calls_off = old @swap is some(due) and (due.one == from or due.other == from)

  claim if is_possible {
    identical(@feeders[to], had[from])
      and @feeders[from] is none
      and @swap == (if calls_off { none } else { old @swap })
  } else {
    identical(self, old self)
  }

  // Whatever is asked for, no feeder is added or lost, no other one changes, and nor does anything
  // else in the pond.
  claim @feeders.count(person => person is not none) == had.count(person => person is not none)
  claim every bank, person in had {
    if person is not none and bank != from { identical(@feeders[bank], person) }
  }

  claim identical(self, Pond { ..old self, feeders: @feeders, swap: @swap })

  if @occupant(from) is not :feeder(_) or @occupant(to) != :nobody { return }
  if @is_in_swap(from) { @swap = none }
  @feeders.swap(from, to)
}

fn Pond.is_in_swap(self, bank: Bank) -> Bool { @swap?.one == bank or @swap?.other == bank }

pub fn Pond.plan_swap(edit self, one: Bank, other: Bank, second: Int) {
  @swap = Swap { one, other, tick: second * ticks_per_second }
}

// The viewer starts to throw at a place. They stay on their bank if the peas are for the crowd that
// they have there, and otherwise go to the nearest free one. If none is free, a feeder makes way
// for a while.
pub fn Pond.start_throwing(edit self, aim: Vec2) {
  best = shore.banks().min_by(bank => {
    crowd = @lake.crowds[bank]
    is_own_crowd = @hand?.bank == bank and (aim - crowd.center).length() < crowd.radius() + 12
    (not is_own_crowd, @feeders[bank] is not none, (shore.terrace(bank) - aim).length())
  })

  bank = best else panic("there are no banks")
  if edit @hand is some(viewer) {
    viewer.press_again(bank, aim)
  } else {
    @hand = Hand(bank, aim, @lake.tick)
  }
}

pub fn Pond.aim_at(edit self, aim: Vec2) {
  if edit @hand is some(viewer) { viewer.move_to(aim) }
}

pub fn Pond.stop_throwing(edit self) {
  if edit @hand is some(viewer) { viewer.let_go() }
}

pub fn Pond.step(edit self) {
  claim rules.ducks_think_fairly(old @lake, @lake)
  claim rules.ducks_cross_until_they_arrive(old @lake, @lake)

  if @hand is some(viewer) and viewer.has_left(@lake.tick) { @hand = none }
  if @swap is some(due) and due.tick == @lake.tick {
    @feeders.swap(due.one, due.other)
    @swap = none
  }

  for bank in shore.banks() {
    if @throw_from(bank) is some(throw) { @release(throw) }
  }

  @land_peas()
  @lake.step()
}

fn Pond.throw_from(edit self, bank: Bank) -> Throw? {
  if edit @hand is some(viewer) and viewer.bank == bank { return viewer.act(@lake) }
  if edit @feeders[bank] is some(person) { return person.act(bank, @lake, edit @rng) }

  none
}

fn Pond.release(edit self, throw: Throw) {
  claim @released.peas == old @released.peas + throw.peas

  @released = proof_only(Total { peas: @released.peas + throw.peas })
  @flying.append(throw.release(@lake.tick, edit @rng))
  edit swing = @swings[throw.bank]
  to = (throw.aim - shore.terrace(throw.bank)).normalize() else swing.to
  swing = Swing { tick: @lake.tick, from: swing.to, to }
}

fn Pond.land_peas(edit self) {
  spec due = (old @flying).filter(pea => pea.lands <= old @lake.tick)

  claim identical(@flying, (old @flying).filter(pea => pea.lands > old @lake.tick))
  claim has_received(old @lake, @lake, due)

  now = @lake.tick
  for k, pea in @flying {
    invariant has_received(old @lake, @lake, @flying[..k].filter(flight => flight.lands <= now))
    invariant @lake.peas.thrown + @flying[..k].filter(flight => flight.lands > now).size
      == old @lake.peas.thrown + k

    if pea.lands <= now { @lake.splash(pea.bank, pea.to) }
  }

  @flying.retain(pea => pea.lands > now)
}

// Each of these peas is on the water where it was bound, and is there to be seen at its own bank.
spec fn has_received(before: Lake, after: Lake, peas: [Flight]) -> Bool {
  afloat = before.peas.floating.size
  identical(after.ducks, before.ducks)
    and after.tick == before.tick
    and after.peas.bellies == before.peas.bellies
    and after.peas.thrown == before.peas.thrown + peas.size
    and after.peas.floating.size == afloat + peas.size
    and (every k, pea in peas { identical(after.peas.floating[afloat + k].at, pea.to) })
    and every bank in 0..bank_count {
      more = peas.count(pea => pea.bank == bank)
      after.landed[bank] == before.landed[bank] + more
        and after.crowds[bank].splashes == before.crowds[bank].splashes + more
    }
}
