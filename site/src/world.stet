// The page's way in to the pond. This module is built as Wasm, which moves thousands of ducks
// several times faster than JavaScript. The pond stays there, and the page gets snapshots of it.
import shading { Vec2 }
import lake/clock
import lake/rules
import lake/shore { Bank }
import ./experiment { Setup }
import ./people/feeder { Temper }
import ./picture/daylight
import ./picture/ducks
import ./picture/marker
import ./picture/palette
import ./picture/peas
import ./picture/person
import ./picture/terrace
import ./picture/wake
import ./pond { Pond }
import ./record { Entry, Record }
import ./report { Report }
import ./tally { Tally }
import ./wakes { Wakes }

// The first picture is of a world that has run this long, so that it has peas and wakes in it.
pub const head_start_ticks = 7 * clock.ticks_per_second

// The shaders' clock starts over after this long, before an F32 gets too coarse for it.
const calendar_ticks = 15 * daylight.day_seconds * clock.ticks_per_second

pub unique type World {
  pub readonly pond: Pond,
  wakes: Wakes,
  tally: Tally = Tally(),
  record: Record = Record(),
  followed: Size? = none,
}
  claim @record.is_true_of(@pond.lake)
  // From the first moment of a run, a duck's luck comes only from looks that it has really had.
  claim rules.ducks_have_earned_their_luck(@pond.lake)

// Something that the viewer has asked for.
pub type Order =
  | set_feeder(Bank, Temper?)
  | move_feeder(from: Bank, to: Bank)
  | start_throwing(Vec2)
  | aim_at(Vec2)
  | stop_throwing
  | follow_duck_near(Vec2)
  | stop_following
  | start(Setup)

// All that's needed to draw one frame. `time` is in seconds.
pub data Snapshot {
  time: F32,
  wakes: List<wake.Sprite>,
  floating: List<peas.Sprite>,
  ducks: List<ducks.Sprite>,
  flying: List<peas.Sprite>,
  terraces: List<terrace.Sprite>,
  people: List<person.Sprite>,
  marker: marker.Sprite?,
}

fn World.of(take pond: Pond) -> World {
  proved require pond.is_fresh()

  World { wakes: Wakes(pond.lake.ducks.size), pond }
}

export fn open() -> World {
  var world = World.of(experiment.opening_pond())
  for _ in 0..head_start_ticks { world.step() }
  world
}

export fn World.obey(edit self, order: Order) {
  // Whatever the viewer does, the ducks have to find it out for themselves.
  claim if order is :start(_) { @pond.is_fresh() } else { @pond.is_undisturbed_since(old @pond) }

  match order {
    :set_feeder(bank, temper) => @pond.set_feeder(bank, temper)
    :move_feeder(from, to) => @pond.move_feeder(from, to)
    :start_throwing(aim) => @pond.start_throwing(aim)
    :aim_at(aim) => @pond.aim_at(aim)
    :stop_throwing => @pond.stop_throwing()
    :follow_duck_near(at) => @followed = @pond.lake.duck_nearest(at)
    :stop_following => @followed = none
    :start(setup) => self = World.of(setup.pond(@pond.tempers()))
  }
}

export fn World.report(self) -> Report { Report.of(@pond, @tally, @followed) }

export fn World.entries(self) -> List<Entry> { copy @record.entries }

// The time of the latest entry, by which the page knows when to fetch them all again.
export fn World.recorded_until(self) -> Int? { @record.entries.last()?.seconds }

export fn World.step(edit self) {
  claim rules.ducks_think_fairly(old @pond.lake, @pond.lake)
  claim rules.ducks_cross_until_they_arrive(old @pond.lake, @pond.lake)

  @pond.step()
  @wakes.follow(@pond.lake)
  @tally.follow(@pond.lake)
  @record.follow(@pond)
}

// `lead` is how many seconds have passed since the last tick.
export fn World.snapshot(self, lead: F32) -> Snapshot {
  (lake, tick) = (@pond.lake, @pond.lake.tick)
  tints = shore.banks().map(bank => palette.tint(@pond.occupant(bank)))
  counts = @tally.count(lake)
  occupied = shore.banks().filter(bank => @pond.occupant(bank) != :nobody)
  Snapshot {
    time: clock.seconds(tick % calendar_ticks) + lead,
    wakes: @wakes.stretches().map(part => wake.Sprite.of(part, tints[part.bank], tick, lead)),
    floating: lake.peas.floating.map(pea => peas.Sprite.floating(pea, tick, lead)),
    ducks: lake.ducks.map(bird => ducks.Sprite.of(bird, tick, lead)),
    flying: @pond.flying.map(pea => peas.Sprite.flying(pea, tick, lead)),
    terraces: shore.banks().map(bank => terrace.Sprite.of(bank, counts, occupied.has(bank))),
    marker: @followed.map(k => marker.Sprite.of(lake, k, lead)),
    people: occupied.map(
      bank => person.Sprite.of(bank, @pond.swings[bank], tints[bank], tick, lead)
    ),
  }
}
