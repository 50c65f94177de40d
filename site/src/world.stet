// The page's way in to the pond. This module is built as Wasm, which moves thousands of ducks
// several times faster than JavaScript. The pond stays there, and the page gets snapshots of it.
import lake/clock
import ./picture/ducks
import ./pond { Pond }

pub unique type World { pond: Pond }

// All that's needed to draw one frame. `time` is in seconds.
pub data Snapshot { time: F32, ducks: List<ducks.Sprite> }

export fn open(seed: Int) -> World { World { pond: Pond.opening(seed) } }

export fn World.step(edit self) { @pond.step() }

// `lead` is how many seconds have passed since the last tick.
export fn World.snapshot(self, lead: F32) -> Snapshot {
  lake = @pond.lake
  Snapshot {
    time: clock.seconds(lake.tick) + lead,
    ducks: lake.ducks.map(bird => ducks.Sprite.of(bird, lake.tick, lead)),
  }
}
