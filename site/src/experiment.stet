// The ponds that a run can begin with: the one that the page opens on, and those that the viewer
// chooses for an experiment.
import lake/lake { PushyShare }
import lake/shore { Bank, bank_count, boathouse, old_ferry, orchard }
import ./people/feeder { Temper }
import ./pond { Pond }

const flock_size = 2400
const swap_second = 120

// The opening pond's feeders draw their quirks in this order, so another would change its record.
pub const opening_feeders: List<(Bank, Temper)> = [
  (old_ferry, :generous),
  (orchard, :stingy),
  (boathouse, :erratic),
]

// The pond as the viewer finds it. Two feeders have their crowds already, and a third has just
// come.
pub fn opening_pond() -> Pond {
  var pond = Pond(1, 700, gathered: [(old_ferry, 1250), (orchard, 450)])
  for (bank, temper) in opening_feeders { pond.set_feeder(bank, temper) }
  pond
}

pub type Scene = two_to_one | swap | day_in_the_park | my_feeders

// This settles all of a run's chance.
pub type FlockNumber = Int where 1 <= it <= 999

pub data Setup { scene: Scene = :two_to_one, pushy: PushyShare = :eighth, flock: FlockNumber = 1 }

// The pond at 0:00. `present` has each bank's feeder in the run that's ending, and is all that a
// new run can know of it.
pub fn Setup.pond(self, present: [Temper?]) -> Pond {
  require present.size == bank_count
  claim result.is_fresh() and result.lake.ducks.size == 2400

  var pond = Pond(@flock, flock_size, pushy: @pushy)

  // Feeders draw their quirks as they come, so they come in one order whatever the scene.
  for (bank, temper) in @scene.feeders(present).sorted_by(((bank, _)) => bank) {
    pond.set_feeder(bank, temper)
  }

  if @scene == :swap { pond.plan_swap(old_ferry, orchard, swap_second) }
  pond
}

fn Scene.feeders(self, present: [Temper?]) -> List<(Bank, Temper)> {
  match self {
    :two_to_one => [(old_ferry, :steady(400)), (orchard, :steady(200))]
    :swap => [(old_ferry, :steady(300)), (orchard, :steady(100))]
    :day_in_the_park => opening_feeders
    :my_feeders => shore.banks().filter_map(bank => present[bank].map(temper => (bank, temper)))
  }
}
