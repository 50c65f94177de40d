// Helpers for tests that run a pond, or the whole world, with no page.
import codec
import sha256
import shading { vec2 }
import lake/clock { ticks_per_second }
import lake/shore { Bank, bank_count, boathouse, old_ferry, orchard }
import ../experiment { Setup }
import ../findings
import ../people/feeder { Temper }
import ../pond { Pond }
import ../world { World }

pub const no_feeders: List<Temper?> = List.filled(bank_count, none)

pub fn started(setup: Setup) -> World {
  var run = world.open()
  run.obey(:start(setup))
  run
}

pub fn run_to(edit run: World, seconds: Int) {
  while run.pond.lake.tick < seconds * ticks_per_second { run.step() }
}

pub fn run_for(edit pond: Pond, seconds: Int) {
  for _ in 0..seconds * ticks_per_second { pond.step() }
}

// The file that a run saves, if it's left alone until so many seconds.
pub fn file_left_alone(take run: World, seconds: Int) -> Text {
  run_to(edit run, seconds)
  findings.file_text(run.entries())
}

// The first 16 digits of a file's SHA-256.
pub fn digest(file: Str) -> Text { codec.hex(sha256.sha256(file)[..8]) }

// Runs the pond for so many ticks, and returns the peas that left each bank in them.
pub fn thrown_by_bank(edit pond: Pond, ticks: Int) -> List<Int> {
  var peas = List.filled(bank_count, 0)
  for _ in 0..ticks {
    tick = pond.lake.tick
    pond.step()
    for pea in pond.flying {
      if pea.left == tick { peas[pea.bank] += 1 }
    }
  }

  peas
}

pub fn thrown_each_second(edit pond: Pond, bank: Bank, seconds: Size) -> List<Int> {
  List.filled_by(seconds, _ => thrown_by_bank(edit pond, ticks_per_second)[bank])
}

// It's 0:01, and the swap is due at this very tick.
pub fn about_to_swap() -> Pond {
  var pond = Pond.new(1, 0)
  pond.set_feeder(old_ferry, :steady(300))
  pond.set_feeder(orchard, :steady(100))
  pond.set_feeder(boathouse, :steady(10))
  pond.plan_swap(old_ferry, orchard, 1)
  _ = thrown_by_bank(edit pond, ticks_per_second)
  pond
}

// Anything that the viewer can do to a pond. A press may be far outside the park.
pub type Deed = set_feeder(Bank, Temper?) | move(Bank, Bank) | press(i16, i16) | drag(i8, i8) | lift

pub fn Deed.do_to(self, edit pond: Pond) {
  match self {
    :set_feeder(bank, temper) => pond.set_feeder(bank, temper)
    :move(from, to) => pond.move_feeder(from, to)
    :press(x, y) => pond.start_throwing(vec2(F32(x), F32(y)))
    :drag(x, y) => pond.aim_at(vec2(F32(x), F32(y)))
    :lift => pond.stop_throwing()
  }
}
