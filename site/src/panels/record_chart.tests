import test_tabs { BrowserTab, css }
import lake/shore { mill_steps, old_ferry, orchard }
import ../findings { Point }
import ../helpers/tabs { hurry_to, open_pond, pick, play_for, set_rate, start_scene, terrace_of }

expect Span { from: 0, to: 5 }.round_times() == [0, 5]
expect Span { from: 0, to: 185 }.round_times() == [0, 60, 120, 180]
expect Span { from: 60, to: 3660 }.round_times() == [600, 1200, 1800, 2400, 3000, 3600]

test "the food line has a gap wherever no peas landed" {
  foods: List<Int?> = [none, 40, 0, none, none, 7, none]
  points = List.filled_by(7, k => {
    Point { seconds: 5 * (k + 1), shares: Shares { food: foods[k], ducks: 1 } }
  })

  expect unbroken(points, both => both.food) == [
    [Reading { seconds: 10, share: 40 }, Reading { seconds: 15, share: 0 }],
    [Reading { seconds: 30, share: 7 }],
  ]
}

// The middles of the things that match, in the window.
fn middles(tab: BrowserTab, selector: Str) -> List<(F64, F64)> {
  tab.bounding_boxes(css(selector)).map(box => (box.x + box.width / 2.0, box.y + box.height / 2.0))
}

// The share that something is drawn at, as read off the scale's labels.
fn share_at(tab: BrowserTab, selector: Str) -> F64 {
  labels = middles(tab, ".chart .share")
  (middles(tab, selector)[0].1 - labels[0].1) / (labels[4].1 - labels[0].1) * 100.0
}

test "the chart is of the best fed bank until another is picked, on its scale" with test_tabs {
  set_time_limit(5m)
  tab = open_pond(sharpness: 0.25)
  start_scene(tab, "Two to one")
  tab.click("Record")
  play_for(tab, 5500ms)
  expect tab.texts(css(".chart .share")) == ["0%", "25%", "50%", "75%", "100%"]
  expect tab.value("Bank to chart") == "3"
  for bank in [old_ferry, orchard] {
    tab.type("Bank to chart", "{bank}")
    [_, food, ducks] = tab.texts(css(".record tbody tr:nth-child({bank + 1}) > *"))
        .map(cell => cell.replace("%", "").to_float() else -100.0)
      else panic("a row has three cells")
    expect (share_at(tab, ".chart .food circle") - food).abs() < 1.0
    expect (share_at(tab, ".chart .ducks circle") - ducks).abs() < 1.0
  }

  // The pick outlasts new entries.
  play_for(tab, 5s)
  expect tab.value("Bank to chart") == "6" and tab.count(css(".chart polyline")) == 2
}

test "the chart marks each change of feeder at its time, and breaks for no food" with test_tabs {
  set_time_limit(5m)
  tab = open_pond(sharpness: 0.25)
  start_scene(tab, "Two to one")
  play_for(tab, 11s)
  for bank in [old_ferry, orchard] { pick(tab, bank, "Nobody") }

  play_for(tab, 10s)
  set_rate(tab, mill_steps, 50)
  play_for(tab, 10s)
  tab.click("Record")
  expect tab.texts(css(".chart .time")) == ["0:00", "0:05", "0:10", "0:15", "0:20", "0:25", "0:30"]
  times = middles(tab, ".chart .time").map(((x, _)) => x)
  marks = middles(tab, ".chart .mark").map(((x, _)) => x)
  expect marks.size == 2 and (marks[0] - times[3]).abs() < 1.0 and (marks[1] - times[5]).abs() < 1.0

  food = tab.bounding_boxes(css(".chart .food polyline"))
  expect food.size == 2 and tab.count(css(".chart .ducks polyline")) == 1
  expect (food[0].x + food[0].width - times[3]).abs() < 3.0 and (food[1].x - times[5]).abs() < 3.0
}

test "the arrows pick a bank and leave the view alone, and Escape still closes" with test_tabs {
  set_time_limit(5m)
  tab = open_pond(sharpness: 0.25)
  for key in ["i", "r"] { tab.press(key) }
  before = tab.bounding_box(terrace_of(orchard))
  for key in ["tab", "tab", "tab", "down"] { tab.press(key) }
  expect tab.value("Bank to chart") == "1" and tab.bounding_box(terrace_of(orchard)) == before
  tab.press("escape")
  expect tab.count(css(".record")) == 0 and tab.is_focused("Record")
}

// The points of the food's line and of the ducks', each as "x,y".
fn drawn_lines(tab: BrowserTab) -> List<List<Text>> {
  ["food", "ducks"].map(line => {
    points = tab.attribute(css(".chart .{line} polyline"), "points") else panic("it has no points")
    points.split(' ').list().map(point => "{point}")
  })
}

test "after 15 minutes the chart is by the minute, and says so" with test_tabs {
  set_time_limit(30m)
  tab = open_pond(sharpness: 0.25)
  start_scene(tab, "A day in the park")
  hurry_to(tab, "15:00", within: 10m)
  tab.click("Record")
  expect drawn_lines(tab).map(line => line.size) == [180, 180]
  expect not tab.is_visible("Shares by the minute")
  hurry_to(tab, "15:05")
  expect drawn_lines(tab).map(line => line.size) == [16, 16]
  expect tab.is_visible("Shares by the minute")

  hurry_to(tab, "16:32")
  pick(tab, old_ferry, "Stingy")
  hurry_to(tab, "20:00", within: 10m)
  tab.type("Bank to chart", "0")
  shares = tab.texts(css(".record tbody tr:first-child > *"))
    .filter_map(cell => cell.replace("%", "").to_int())
  expect drawn_lines(tab).map(line => line.size) == [20, 20]
  expect drawn_lines(tab).map(line => line[19]) == shares.map(share => "{right},{y_of(share)}")
  expect tab.attribute(css(".chart .mark"), "x1")
    == "{Span { from: 0, to: 1200 }.x_of(16 * 60 + 35)}"
}
