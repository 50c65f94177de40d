// A run's record, which gains an entry every five seconds. The ducks never see it.
import lake/clock { ticks_per_second }
import lake/duck { Duck }
import lake/lake { Lake }
import lake/shore { bank_count }
import ./pond { Occupant, Pond }

pub const entry_seconds = 5
const most_entries = 60 * 60 / entry_seconds

// `peas` landed from the bank in the entry's five seconds, and the rest is as those ended.
pub data BankEntry { occupant: Occupant, peas: Size, ducks: Size, pushy: Size }

pub data Entry { seconds: Int, banks: List<BankEntry> } where banks.size == bank_count

// `counted` has each bank's running total of peas at the latest entry. `expired` has the
// entries that are over an hour old, which only the proof keeps.
pub type Record {
  pub readonly entries: List<Entry> = [],
  counted: List<Size> = List.filled(bank_count, 0),
  expired: ProofOnly<List<Entry>> = proof_only([]),
}
  claim @counted.size == bank_count
  // No pea is counted in two entries, or falls between them.
  claim every bank in 0..bank_count {
    @counted[bank] == peas_in(@expired, bank) + peas_in(@entries, bank)
  }

spec fn peas_in(entries: [Entry], bank: Int) -> Int {
  require 0 <= bank < bank_count

  entries.sum(entry => entry.banks[bank].peas)
}

// It has an entry for each five seconds of the latest hour, whose ducks add up to the flock. As an
// entry is made, the entries have between them just the peas that have landed from each bank.
pub spec fn Record.is_true_of(self, lake: Lake) -> Bool {
  made = lake.tick / (5 * 30)
  @entries.size == min(made, 720)
    and (every k, entry in @entries { entry.seconds == 5 * (made - @entries.size + k + 1) })
    and (every entry in @entries { entry.banks.sum(at => at.ducks) == lake.ducks.size })
    and if lake.tick % (5 * 30) == 0 {
      every bank in 0..bank_count {
        peas_in(@expired, bank) + peas_in(@entries, bank) == lake.crowds[bank].splashes
      }
    }
}

pub fn Record.new() -> Record { Record {} }

// Call this after each of the pond's ticks.
pub fn Record.follow(edit self, pond: Pond) {
  // An entry gives the pond as it is, and is never changed once it's made.
  claim if pond.lake.tick % (5 * 30) != 0 { identical(self, old self) }
  claim if pond.lake.tick % (5 * 30) == 0 {
    @entries.last() is some(entry)
      and entry.seconds == pond.lake.tick / 30
      and entry.banks.sum(at => at.ducks) == pond.lake.ducks.size
      and identical(@expired + @entries, old @expired + old @entries + [entry])
      and every bank in 0..bank_count {
        (at, ducks) = (entry.banks[bank], pond.lake.ducks)
        at.occupant == pond.occupant(bank)
          and at.ducks == ducks.count(bird => bird.mind.bank == bank)
          and at.pushy == ducks.count(bird => bird.mind.bank == bank and bird.manner == :pushy)
      }
  }

  lake = pond.lake
  if lake.tick % (entry_seconds * ticks_per_second) != 0 { return }
  banks = shore.banks().map(bank => BankEntry {
    occupant: pond.occupant(bank),
    peas: lake.crowds[bank].splashes - @counted[bank],
    ducks: lake.crowds[bank].ducks,
    pushy: lake.ducks.count(bird => bird.mind.bank == bank and bird.manner == :pushy),
  })

  proof each_duck_has_one_bank(lake.ducks)
  @counted = lake.crowds.map(crowd => crowd.splashes)
  @entries.push(Entry { seconds: lake.tick / ticks_per_second, banks })
  if @entries.size > most_entries {
    @expired = proof_only(@expired + [@entries[0]])
    _ = @entries.remove(0)
  }
}

proof fn each_duck_has_one_bank(ducks: [Duck]) {
  claim range_list(0, bank_count).sum(bank => ducks.count(bird => bird.mind.bank == bank))
    == ducks.size

  if ducks.size > 0 { each_duck_has_one_bank(ducks[..ducks.size - 1]) }
}
