// Helpers for tests that need a lone duck to set out. They aren't in helpers/ with the rest, since
// the lake's own tests can import nothing from outside this folder.
pub module

import ./lake { Lake }
import ./shore { Bank }

// The bank that's across the lake from the first duck's.
pub fn far_bank(lake: Lake) -> Bank { (lake.ducks[0].mind.bank + 4) % 8 }

// Drops a pea so many feet off a bank at each tick, until the first duck sets out for it.
pub fn lure(edit lake: Lake, bank: Bank, feet: F32) {
  lure_and_watch(edit lake, bank, feet, _ => {})
}

// The same, with a look at the lake after each tick.
pub fn lure_and_watch(edit lake: Lake, bank: Bank, feet: F32, watch: fn(Lake)) {
  while lake.ducks[0].mind.bank != bank {
    lake.splash(bank, shore.offshore(bank, feet))
    lake.step()
    watch(lake)
  }
}
