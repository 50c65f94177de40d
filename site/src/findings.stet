// What the viewer reads from the record: its table, its chart and its file.
import csv
import lake/shore { Bank }
import ./record { Entry, entry_seconds }
import ./shares { Shares }

const table_entries = 12

pub data Point { seconds: Int, shares: Shares }

// The entries that the table covers.
pub fn latest(entries: [Entry]) -> [Entry] { entries[max(entries.size - table_entries, 0)..] }

// Each bank's shares over all of these entries together.
pub fn shares_over(entries: [Entry]) -> List<Shares> {
  peas = shore.banks().map(bank => Size(peas_at(bank, entries)))
  ducks = shore.banks().map(bank => Size(entries.sum(entry => entry.banks[bank].ducks)))
  shares.of_banks(peas, ducks)
}

fn peas_at(bank: Bank, entries: [Entry]) -> Int { entries.sum(entry => entry.banks[bank].peas) }

// It goes by the table's entries, and if those tie, by the whole record.
pub fn best_fed(entries: [Entry]) -> Bank {
  shore.banks().min_by(bank => (-peas_at(bank, latest(entries)), -peas_at(bank, entries)))
    else panic("there are no banks")
}

// A line with a point for every entry of a long record would be too dense to read.
pub fn is_by_the_minute(entries: [Entry]) -> Bool { entries.size * entry_seconds > 15 * 60 }

// A point pools the entries since the one before. The record's last entry always ends one.
pub fn points(entries: [Entry], bank: Bank) -> List<Point> {
  period = if is_by_the_minute(entries) { 60 } else { entry_seconds }
  var line = List<Point>(), first = 0
  for k, entry in entries {
    if entry.seconds % period != 0 and k < entries.size - 1 { continue }
    line.push(Point { seconds: entry.seconds, shares: shares_over(entries[first..k + 1])[bank] })
    first = k + 1
  }

  line
}

// The times of the entries in which some bank's occupant or rate differs from the entry before.
pub fn marks(entries: [Entry]) -> List<Int> {
  var times = List<Int>()
  for k in 1..entries.size {
    (before, entry) = (entries[k - 1], entries[k])
    if shore.banks().any(bank => entry.banks[bank].occupant != before.banks[bank].occupant) {
      times.push(entry.seconds)
    }
  }

  times
}

pub fn file_text(entries: [Entry]) -> Text {
  var file = csv.Writer.for_people(',', line_ending: :lf)
  file.write_row(["seconds", "bank", "feeder", "rate", "peas", "ducks", "pushy"])
  for entry in entries {
    for bank in shore.banks() {
      at = entry.banks[bank]
      file.write_row([
        "{entry.seconds}",
        shore.name(bank),
        at.occupant.title(),
        at.occupant.rate().map(rate => "{rate}") else "",
        "{at.peas}",
        "{at.ducks}",
        "{at.pushy}",
      ])
    }
  }

  file.take_text()
}
