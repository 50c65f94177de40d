// A run's record, which gains an entry every five seconds. The ducks never see it.
import lake/clock { ticks_per_second }
import lake/shore { bank_count }
import ./pond { Occupant, Pond }

pub const entry_seconds = 5
const most_entries = 60 * 60 / entry_seconds

// `peas` landed from the bank in the entry's five seconds, and the rest is as those ended.
pub data BankEntry { occupant: Occupant, peas: Size, ducks: Size, pushy: Size }

pub data Entry { seconds: Int, banks: List<BankEntry> } where banks.size == bank_count

// `counted` has each bank's running total of peas at the latest entry.
pub type Record {
  pub readonly entries: List<Entry> = [],
  counted: List<Size> = List.filled(bank_count, 0),
}

pub fn Record.new() -> Record { Record {} }

// Call this after each of the pond's ticks.
pub fn Record.follow(edit self, pond: Pond) {
  lake = pond.lake
  if lake.tick % (entry_seconds * ticks_per_second) != 0 { return }
  banks = shore.banks().map(bank => BankEntry {
    occupant: pond.occupant(bank),
    peas: lake.crowds[bank].splashes - @counted[bank],
    ducks: lake.crowds[bank].ducks,
    pushy: lake.ducks.count(bird => bird.mind.bank == bank and bird.manner == :pushy),
  })

  @counted = lake.crowds.map(crowd => crowd.splashes)
  @entries.push(Entry { seconds: lake.tick / ticks_per_second, banks })
  if @entries.size > most_entries { _ = @entries.remove(0) }
}
