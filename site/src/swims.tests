// Tests that no duck makes a long swim that it hasn't paid for, wherever the peas go.
import shading { Vec2 }
import lake/clock { ticks_per_second }
import lake/lake { Lake }
import lake/shore { Bank }
import ./pond { Pond }

const willows = 4
const heron_point = 7

// `paid_for` is where the bank's crowd gathered as the duck set out, and `to` is how far it has
// got.
data Swim { bank: Bank, set_out: Int, paid_for: Vec2, to: Vec2 }

// Someone who watches the ducks from outside, and notes their swims.
type Onlooker { under_way: List<Swim?>, ended: List<Swim> = [] }

fn Onlooker.new(lake: Lake) -> Onlooker {
  Onlooker { under_way: List.filled(lake.ducks.size, none) }
}

// Call this after each of the lake's ticks.
fn Onlooker.follow(edit self, lake: Lake) {
  for k, bird in lake.ducks {
    (bank, crowd) = (bird.mind.bank, lake.crowds[bird.mind.bank])
    if edit @under_way[k] is some(swim) {
      swim.to = bird.at
      if bird.is_crossing { continue }
      @ended.push(swim)
      @under_way[k] = none
    } else if bird.is_crossing {
      @under_way[k] = Swim { bank, set_out: lake.tick, paid_for: crowd.center, to: bird.at }
    }
  }
}

fn Onlooker.watch(edit self, edit pond: Pond, seconds: Int) {
  for _ in 0..seconds * ticks_per_second {
    pond.step()
    @follow(pond.lake)
  }
}

test "ducks that are bound for Willows end their swims there, though the pointer jumps away" {
  set_time_limit(5m)
  var pond = Pond.opening(), onlooker = Onlooker(pond.lake)
  onlooker.watch(edit pond, 30)
  pond.start_throwing(shore.offshore(willows, 15))
  onlooker.watch(edit pond, 6)
  (jumped, ended_before) = (pond.lake.tick, onlooker.ended.size)
  bound = pond.lake.ducks.count(bird => bird.mind.bank == willows and bird.is_crossing)
  pond.aim_at(shore.offshore(heron_point, 15))
  onlooker.watch(edit pond, 40)

  swims =
    onlooker.ended[ended_before..].filter(swim => swim.bank == willows and swim.set_out <= jumped)
  expect swims.size == bound > 200
  expect swims.count(swim => (swim.to - shore.offshore(willows, 15)).length() > 30) == 0
}
