// Tests of a whole experiment that's done by finger, in a phone's window.
import test_tabs { becomes_true, css, wait }
import lake/shore
import ./helpers/boxes { is_in_view }
import ./helpers/tabs { clock_of, open_pond, play_for, resize, terrace_of }

with test_tabs

test "on a phone, a finger can set a rate, start a scene, read the chart's scale and save" {
  set_time_limit(5m)
  tab = open_pond(has_touch: true)
  resize(tab, 390, 800)
  for bank in shore.banks() {
    tab.tap(terrace_of(bank))
    tab.tap("Steady rate")
    expect is_in_view(tab, "[role=menu], .rates button", 390, 800)
    tab.tap("{(bank + 1) * 50}")
  }

  tab.tap("Experiment")
  tab.tap(css(".scene b", text: "My feeders"))
  tab.type("Flock number", "0")
  tab.tap("Start")
  expect is_in_view(tab, ".experiment, .experiment :is(label, p, button)", 390, 800)
  tab.type("Flock number", "2")
  tab.tap("Start")
  tab.tap("Record")
  play_for(tab, 5500ms)
  expect is_in_view(tab, ".record, .record :is(button, select, text), .toolbar > *", 390, 800)
  expect not tab.overflows_horizontally(css(".record"))

  panel = tab.bounding_box(css(".record"))
  expect tab.bounding_boxes(css(".record tr"))
    .all(row => row.y + row.height < panel.y + panel.height)
  expect tab.bounding_boxes(css(".chart text")).all(label => label.height >= 11.0)
  tab.tap("Save")
  expect tab.downloads()[0].text().lines()[8].starts_with("5,Heron Point,Steady,400,")
}

test "on a phone, the record says how the pushy ducks did, and nothing in it is cut off" {
  set_time_limit(15m)
  tab = open_pond(has_touch: true)
  resize(tab, 390, 800)
  tab.tap("Experiment")
  tab.type("Pushy ducks", "half")
  tab.tap("Start")
  tab.tap("Record")
  tab.tap("Fast forward")
  expect becomes_true(3m, () => clock_of(tab) == "4:00")
  tab.tap("Pause")
  wait(300ms)
  expect tab.is_visible("Shares from 3:00 to 4:00")
  expect tab.texts(css(".record p"))
    == ["Pushy ducks are 50% of the flock. Over the whole run, they've had 72% of the meals."]

  expect is_in_view(tab, ".record", 390, 800) and not tab.overflows_horizontally(css(".record"))
  panel = tab.bounding_box(css(".record"))
  for part in ["header button", ".chart", "tr", "p"] {
    boxes = tab.bounding_boxes(css(".record {part}"))
    expect not boxes.is_empty()
    expect boxes.all(box => panel.y < box.y < panel.y + panel.height - box.height)
  }

  tab.tap("Save")
  expect tab.downloads()[0].text().lines().size == 1 + 48 * 8
}
