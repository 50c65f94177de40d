// The whole world: the lake, the people round it, and the peas in the air between them.
import random { Rng }
import shading { Vec2 }
import lake/lake { Lake }
import lake/shore { Bank, bank_count }
import ./people/feeder { Feeder, Temper }
import ./people/throws { Flight, Throw }

// Who can be seen standing on a bank.
pub type Occupant = nobody | feeder(Temper)

// The latest throw from a bank: its tick, and which way the thrower faced before and after it.
pub data Swing { tick: Int, from: Vec2, to: Vec2 }

// `swings` and `feeders` have an entry for each bank.
pub type Pond {
  pub readonly lake: Lake,
  pub readonly flying: List<Flight> = [],
  pub readonly swings: List<Swing>,
  feeders: List<Feeder?>,
  rng: Rng,
}

// A pond with nobody round it. Lake.new says where the ducks begin.
pub fn Pond.new(seed: Int, strays: Size, gathered: [(Bank, Size)] = []) -> Pond {
  Pond {
    lake: Lake(seed, strays, gathered),
    swings: shore.banks().map(bank => {
      lakeward = -shore.uphill(shore.terrace(bank))
      Swing { tick: -1000, from: lakeward, to: lakeward }
    }),
    feeders: List.filled(bank_count, none),
    rng: random.stream(seed, 1),
  }
}

// The pond as the viewer finds it. Two feeders have their crowds already, and a third has just
// come.
pub fn Pond.opening() -> Pond {
  var pond = Pond(1, 700, gathered: [(3, 1250), (6, 450)])
  pond.set_feeder(3, :generous)
  pond.set_feeder(6, :stingy)
  pond.set_feeder(0, :erratic)
  pond
}

pub fn Pond.occupant(self, bank: Bank) -> Occupant {
  if @feeders[bank] is some(person) { :feeder(person.temper) } else { :nobody }
}

// Puts a new feeder on a bank, or with none, sends its feeder home.
pub fn Pond.set_feeder(edit self, bank: Bank, temper: Temper?) {
  @feeders[bank] = if temper is some(chosen) { Feeder(chosen, edit @rng) } else { none }
}

pub fn Pond.step(edit self) {
  for bank in shore.banks() {
    if @feeders_throw(bank) is some(throw) { @release(throw) }
  }

  @land_peas()
  @lake.step()
}

fn Pond.feeders_throw(edit self, bank: Bank) -> Throw? {
  if edit @feeders[bank] is some(person) { return person.act(bank, @lake, edit @rng) }

  none
}

fn Pond.release(edit self, throw: Throw) {
  @flying.append(throw.release(@lake.tick, edit @rng))
  edit swing = @swings[throw.bank]
  to = (throw.aim - shore.terrace(throw.bank)).normalize() else swing.to
  swing = Swing { tick: @lake.tick, from: swing.to, to }
}

fn Pond.land_peas(edit self) {
  now = @lake.tick
  for pea in @flying {
    if pea.lands <= now { @lake.splash(pea.bank, pea.to) }
  }

  @flying.retain(pea => pea.lands > now)
}
