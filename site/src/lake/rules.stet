// What one tick may do, said of the lake `before` it and the lake `after`. Lake.step is proved to
// keep these rules. Nothing here is ever run, and it's kept apart from the code on purpose, so that
// one slip can't change both.
pub module

import shading { Vec2 }
import ./duck { Duck }
import ./peas { Pea, Peas }

// ## Eating

// How many peas duck number k has swallowed.
pub spec fn meals(before: Peas, after: Peas, k: Int) -> Int {
  require 0 <= k < before.bellies.size == after.bellies.size

  after.bellies[k] - before.bellies[k]
}

pub spec fn is_in_reach(bird: Duck, at: Vec2) -> Bool {
  (bird.at - at).length() < bird.manner.reach
}

// It has floated for more than nine seconds.
pub spec fn is_sodden(pea: Pea, tick: Int) -> Bool { tick - pea.landed > 9 * 30 }

// This very pea is on the water, in the same place and with the same age.
pub spec fn floats(pea: Pea, peas: Peas) -> Bool {
  any other in peas.floating { identical(other, pea) }
}

pub spec fn is_gone(pea: Pea, peas: Peas) -> Bool {
  every other in peas.floating { other.number != pea.number }
}

// The peas that sink are just the sodden ones, and nothing new appears on the water.
pub spec fn only_sodden_peas_sink(before: Peas, after: Peas, tick: Int) -> Bool {
  after.thrown == before.thrown
    and after.sunk == before.sunk + before.floating.count(pea => is_sodden(pea, tick))
    and every pea in after.floating { floats(pea, before) and not is_sodden(pea, tick) }
}

// A fresh pea stays where it is, unless a duck that could reach it has eaten.
pub spec fn peas_go_to_ducks_in_reach(before: Peas, after: Peas, ducks: [Duck], tick: Int) -> Bool {
  require before.bellies.size == after.bellies.size == ducks.size

  every pea in before.floating {
    is_sodden(pea, tick)
      or floats(pea, after)
      or any k, bird in ducks { meals(before, after, k) == 1 and is_in_reach(bird, pea.at) }
  }
}

// A duck that eats has finished its last pea, and takes one fresh one that it could reach.
pub spec fn ducks_eat_what_they_reach(before: Peas, after: Peas, ducks: [Duck], tick: Int) -> Bool {
  require before.bellies.size == after.bellies.size == ducks.size

  every k, bird in ducks {
    if meals(before, after, k) != 0 {
      meals(before, after, k) == 1
        and tick - bird.ate >= bird.manner.gulp_ticks
        and any pea in before.floating {
          is_in_reach(bird, pea.at) and not is_sodden(pea, tick) and is_gone(pea, after)
        }
    }
  }
}
