// The paths that ducks have lately taken from one bank to another. They're only for the viewer, and
// have no effect on the lake.
import shading { Vec2 }
import lake/clock { ticks_per_second }
import lake/lake { Lake }
import lake/shore { Bank }

pub const lasting_ticks = 3 * ticks_per_second
const stretch_ticks = 20

// Where a duck was at a tick, and which way it was moving.
pub data Mark { at: Vec2, heading: Vec2, tick: Int }

// A straight piece of the path of a duck that was bound for `bank`.
pub data Stretch { from: Mark, to: Mark, bank: Bank }

// For each duck that's crossing, `growing` has the stretch that it's at the end of.
pub type Wakes { finished: List<Stretch> = [], growing: List<Stretch?> }

pub fn Wakes.new(duck_count: Size) -> Wakes { Wakes { growing: List.filled(duck_count, none) } }

// Call this after each of the lake's ticks.
pub fn Wakes.follow(edit self, lake: Lake) {
  for k, bird in lake.ducks {
    here = Mark {
      at: bird.at,
      heading: bird.velocity.normalize() else bird.heading,
      tick: lake.tick,
    }

    if edit @growing[k] is some(stretch) {
      stretch.to = here
      if bird.is_crossing and lake.tick - stretch.from.tick < stretch_ticks { continue }
      @finished.push(stretch)
    }

    fresh = Stretch { from: here, to: here, bank: bird.mind.bank }
    @growing[k] = if bird.is_crossing { fresh } else { none }
  }

  @finished.retain(stretch => lake.tick - stretch.to.tick < lasting_ticks)
}

pub fn Wakes.stretches(self) -> List<Stretch> {
  @finished + @growing.filter_map(stretch => stretch)
}
