import test_tabs { BrowserTab, css, wait }
import lake/shore { boathouse, old_ferry, orchard }
import ../experiment { Setup }
import ../helpers/runs { run_to, started }
import ../helpers/tabs {
  clock_of, hurry_to, open_laptop, open_pond, pick, play_for, save, start_scene,
}

with test_tabs

fn column(tab: BrowserTab, number: Int) -> List<Text> {
  tab.texts(css(".record tbody tr > :nth-child({number})"))
}

test "at 0:07 of the opening pond, the table and the tags round each share by its fraction" {
  set_time_limit(5m)
  tab = open_pond(sharpness: 0.25)
  tab.click("Record")
  expect column(tab, 2) == ["48%", "0%", "0%", "38%", "0%", "0%", "14%", "0%"]
  expect column(tab, 3) == ["6%", "3%", "2%", "57%", "2%", "3%", "26%", "1%"]
  expect tab.texts(css(".tag")).any(tag => {
    tag.starts_with("Boathouse ") and tag.ends_with(" 10% of ducks")
  })
}

test "README.md's first experiment gives the table that it shows" {
  set_time_limit(10m)
  tab = open_laptop()
  for button in ["Play", "Experiment", "Start", "Record"] { tab.click(button) }
  hurry_to(tab, "2:55", within: 3m)
  play_for(tab, 6s)
  expect tab.is_visible("Shares from 2:00 to 3:00")
  expect column(tab, 2) == ["0%", "0%", "0%", "67%", "0%", "0%", "33%", "0%"]
  expect column(tab, 3) == ["0%", "0%", "0%", "61%", "2%", "0%", "37%", "0%"]
}

test "a flock number gives one record, however the run is watched, and the table has its shares" {
  set_time_limit(15m)
  tab = open_pond(sharpness: 0.25)
  tab.click("Record")
  start_scene(tab, "A day in the park", flock: "7")
  play_for(tab, 60400ms)
  first = save(tab)

  // The page's file and table are those of a world that's stepped with no page.
  var run = started(Setup { scene: :day_in_the_park, flock: 7 })
  run_to(edit run, 60)
  expect first == findings.file_text(run.entries()) and first.lines().size == 97
  pooled = findings.shares_over(run.entries())
  expect column(tab, 1) == shore.banks().map(bank => "{shore.name(bank)}")
  expect column(tab, 2) == pooled.map(both => "{both.food else -1}%")
  expect column(tab, 3) == pooled.map(both => "{both.ducks}%")
  expect tab.is_visible("Shares from 0:00 to 1:00")

  tab.press("t")
  wait(200ms)
  start_scene(tab, "A day in the park", flock: "7")
  expect tab.texts(css(".ledger p"))[0] == "0 peas = 0 eaten + 0 floating + 0 sunk"
  expect tab.has_text(css(".record"), "nothing yet") and tab.count(css(".record table")) == 0
  for key in ["p", "i", "d", "p", "f", "up", "f", "o", "p"] {
    tab.press(key)
    wait(1300ms)
  }

  expect tab.count(css(".duck-card")) == 1
  hurry_to(tab, "1:00")
  expect tab.is_visible("Shares from 0:00 to 1:00")
  expect save(tab) == first

  start_scene(tab, "A day in the park", flock: "8")
  hurry_to(tab, "1:00")
  expect tab.is_visible("Shares from 0:00 to 1:00")
  other = save(tab)
  expect other != first and other.lines().size == 97
}

test "with everyone sent home, the record begins with nothing, and then has no food" {
  set_time_limit(15m)
  tab = open_pond(sharpness: 0.25)
  for bank in [boathouse, old_ferry, orchard] { pick(tab, bank, "Nobody") }

  start_scene(tab, "My feeders")
  tab.click("Record")
  play_for(tab, 4500ms)
  expect clock_of(tab) == "0:04" and tab.is_disabled("Save")
  expect tab.is_visible("The record has nothing yet. It gains an entry every five seconds.")

  hurry_to(tab, "1:00")
  expect tab.is_visible("Shares from 0:00 to 1:00")
  expect column(tab, 2) == List.filled(8, "–")
  expect tab.count(css(".chart .food > *")) == 0 and tab.count(css(".chart .ducks polyline")) == 1
  expect column(tab, 3).filter_map(share => share.replace("%", "").to_int()).sum() == 100
}

test "the keys alone can open the record, save it and close it, while the pond goes on" {
  set_time_limit(5m)
  tab = open_pond(sharpness: 0.25)
  for key in ["r", "p"] { tab.press(key) }
  wait(3500ms)
  for key in ["tab", "enter"] { tab.press(key) }
  expect tab.downloads().map(file => (file.name, file.text().lines().size))
    == [("pond-record.csv", 17)]

  tab.press(each("escape", "r"))
  expect tab.count(css(".record")) == 0
}
