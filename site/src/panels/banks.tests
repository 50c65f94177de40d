import test_tabs { BrowserTab, css, wait }
import lake/shore { boathouse, mill_steps, old_ferry, orchard, reed_bed, willows }
import ../helpers/boxes { is_in_view }
import ../helpers/looking { color_of, draw, on_ring }
import ../helpers/runs { file_left_alone }
import ../helpers/tabs {
  click_water, clock_of, file_at, hurry_to, menu_choice, middle_of, move_feeder, open_full_pond,
  open_laptop, open_pond, pick, play_for, press_on, resize, save, set_rate, start_scene, tag_of,
  tags_saying, terrace_of,
}
import ../picture/terrace
import ../world

with test_tabs

test "the viewer can bring a feeder to a bank, and send one home" {
  set_time_limit(15m)
  tab = open_pond(sharpness: 0.5)
  pick(tab, reed_bed, "Generous")
  pick(tab, old_ferry, "Nobody")
  play_for(tab, 4s)
  draw(tab)
  expect looking.is_gold(color_of(tab, shore.terrace(reed_bed)))
  expect looking.is_stone(color_of(tab, shore.terrace(old_ferry)))
  expect looking.is_pea(on_ring(tab, reed_bed, terrace.food_radius, 0.05))
}

test "a steady feeder has its own color, and its tag gives the rate, which is 100 at first" {
  set_time_limit(15m)
  tab = open_pond(sharpness: 0.5)
  pick(tab, willows, "Steady")
  wait(300ms)
  draw(tab)
  expect looking.is_mint(color_of(tab, shore.terrace(willows)))
  expect tags_saying(tab, "Steady 100/s") == 1

  // Choosing Steady again keeps the rate.
  set_rate(tab, willows, 250)
  wait(300ms)
  pick(tab, willows, "Steady")
  wait(300ms)
  expect tags_saying(tab, "Steady 250/s") == 1

  tab.click(terrace_of(willows))
  tab.click("Steady rate")
  expect tab.texts(css(".rates button")) == List.filled_by(40, k => "{k + 1}0")
  expect tab.texts(css(".rates [aria-checked=true]")) == ["250"]
}

const listed = "[aria-label='Empty terraces'] [role=menuitem]"

fn open_two_to_one(has_touch: Bool = false) -> BrowserTab {
  tab = open_pond(sharpness: 0.25, has_touch: has_touch)
  start_scene(tab, "Two to one")
  tab
}

// The names under "Move to" in a terrace's menu, or none if the menu doesn't have that.
fn places_from(tab: BrowserTab, bank: Bank) -> List<Text>? {
  tab.click(terrace_of(bank))
  expect tab.is_visible("Steady rate")
  var names: List<Text>? = none
  if tab.is_visible("Move to") {
    tab.click("Move to")
    names = tab.texts(css(listed))
  }

  tab.press("tab")
  names
}

test "a feeder can move to the terraces that have neither a feeder nor the viewer" {
  set_time_limit(5m)
  tab = open_two_to_one()
  others: List<Text> = ["Reed Bed", "Mill Steps", "Willows", "Bandstand", "Heron Point"]
  expect places_from(tab, old_ferry) == ["Boathouse"] + others
  expect places_from(tab, willows) is none

  click_water(tab, shore.offshore(boathouse, 10))
  wait(500ms)
  expect tag_of(tab, boathouse) == "You"
  expect places_from(tab, old_ferry) == others
  expect places_from(tab, boathouse) is none
}

test "with a feeder on all eight terraces, Move to can't be chosen until one goes home" {
  set_time_limit(5m)
  tab = open_full_pond()
  wait(300ms)
  tab.press_in(terrace_of(orchard), "down")
  expect tab.is_visible("Move to") and tab.is_disabled("Move to")
  for key in ["end", "right"] { tab.press(key) }
  expect tab.count(css("[role=menu]")) == 1
  (menu, item) = (tab.bounding_box(css("[role=menu]")), tab.bounding_box("Move to"))
  tab.point_at(css("[role=menu]"), menu.width / 2.0, item.y - menu.y + item.height / 2.0)
  wait(1s)
  tab.pointer_down()
  tab.pointer_up()
  expect tab.count(css("[role=menu]")) == 1

  tab.press("escape")
  pick(tab, willows, "Nobody")
  wait(300ms)
  expect places_from(tab, orchard) == ["Willows"]
}

test "a feeder that has made way isn't in its menu, and Nobody sends it home with the viewer" {
  set_time_limit(5m)
  tab = open_laptop()
  for bank in shore.banks() { set_rate(tab, bank, 400) }
  wait(600ms)
  (x, y) = middle_of(tab, terrace_of(willows))
  press_on(tab, css("canvas"), x + 70.0, y + 70.0)
  wait(500ms)
  expect tag_of(tab, willows) == "You"

  tab.click(terrace_of(willows))
  expect tab.count(css("[aria-checked=true]")) == 0 and not tab.is_visible("Move to")
  tab.click(menu_choice("Nobody"))
  wait(30s)
  expect tags_saying(tab, "Steady 400/s") == 7 and tags_saying(tab, "You") == 0
}

test "a feeder that's moved while paused is there at once, and the record marks the change" {
  set_time_limit(15m)
  tab = open_two_to_one()
  hurry_to(tab, "2:00", within: 2m)
  move_feeder(tab, old_ferry, mill_steps)
  wait(100ms)
  expect [mill_steps, old_ferry, orchard].map(bank => tag_of(tab, bank) else "")
    == ["Steady 400/s", "Nobody", "Steady 200/s"]

  // It's night, when only a terrace with someone on it is lit.
  draw(tab)
  expect looking.is_mint(color_of(tab, shore.terrace(mill_steps)))
  expect color_of(tab, shore.terrace(old_ferry)).g < 120 and clock_of(tab) == "2:00"

  hurry_to(tab, "3:00", within: 2m)
  tab.click("Record")
  expect tab.count(css(".chart .mark")) == 1 and tab.value("Bank to chart") == "2"
  lines = save(tab).lines()
  for start in [
    "120,Old Ferry,Steady,400,2043,1539,",
    "125,Mill Steps,Steady,400,",
    "125,Old Ferry,Nobody,,",
    "130,Old Ferry,Nobody,,0,",
  ] {
    expect lines.count(line => line.starts_with(start)) == 1
  }
}

test "the keys alone can move a feeder, and a name's first letter isn't taken as a shortcut" {
  set_time_limit(5m)
  tab = open_two_to_one()
  tab.press_in(terrace_of(orchard), "down")
  for key in ["end", "right", each("down", "r"), "enter"] { tab.press(key) }
  wait(100ms)
  expect tag_of(tab, reed_bed) == "Steady 200/s" and tag_of(tab, orchard) == "Nobody"
  expect tab.count(css(".record")) == 0 and tab.is_focused(terrace_of(orchard))
}

test "on a phone, a finger can reach every name, and move a feeder all round the lake" {
  set_time_limit(5m)
  tab = open_two_to_one(has_touch: true)
  resize(tab, 390, 800)

  // With just one feeder, the list is at its longest.
  pick(tab, old_ferry, "Nobody", is_finger: true)
  wait(300ms)
  for step in 0..8 {
    (from, to) = ((orchard + step) % 8, (orchard + step + 1) % 8)
    tab.tap(terrace_of(from))
    tab.tap("Move to")
    list = tab.bounding_box(css("[aria-label='Empty terraces']"))
    expect is_in_view(tab, "[role=menu]", 390, 800)
    names = tab.bounding_boxes(css(listed))
    expect names.size == 7
    expect names.all(name => list.y <= name.y <= list.y + list.height - name.height)
    tab.tap(shore.name(to))
    wait(100ms)
    expect tag_of(tab, to) == "Steady 200" and tab.count(css(".tag .rate")) == 1
  }
}

// Turns the wheel over the top of a menu, and says whether all of an item is then in its box.
fn scrolls_to(tab: BrowserTab, menu: Str, item: Str) -> Bool {
  tab.scroll_by(css("{menu} button:first-of-type"), 0.0, 1000.0)
  (box, row) = (tab.bounding_box(css(menu)), tab.bounding_box(item))
  box.y <= row.y <= box.y + box.height - row.height
}

test "in a short window, the wheel scrolls to Move to and down each list, and doesn't zoom" {
  set_time_limit(5m)
  tab = open_two_to_one()
  (width, height) = each((667, 320), (400, 320))
  resize(tab, width, height)
  before = tab.bounding_box(terrace_of(orchard))
  tab.click(terrace_of(old_ferry))
  expect scrolls_to(tab, "[role=menu]", "Move to")
  tab.click("Move to")
  expect scrolls_to(tab, "[aria-label='Empty terraces']", "Heron Point")
  tab.press("escape")
  tab.click(terrace_of(old_ferry))
  tab.click("Steady rate")
  expect scrolls_to(tab, "[aria-label='Peas a second']", "100")
  expect tab.bounding_box(terrace_of(orchard)) == before
}

test "picking the checked tempers leaves the opening pond's file alone, and another is marked" {
  set_time_limit(10m)
  tab = open_pond(sharpness: 0.25)

  // At 0:22, Boathouse's feeder is in its first lull.
  play_for(tab, 15s)
  for (bank, temper) in [(boathouse, "Erratic"), (old_ferry, "Generous"), (orchard, "Stingy")] {
    pick(tab, bank, temper)
    expect tab.count(css("[role=menu]")) == 0
  }

  expect file_at(tab, "1:00") == file_left_alone(world.open(), 60)
  expect tab.count(css(".chart .mark")) == 0

  pick(tab, old_ferry, "Stingy")
  play_for(tab, 5500ms)
  expect tag_of(tab, old_ferry) == "Stingy" and tab.count(css(".chart .mark")) == 1
}

test "picking what's checked does nothing, even if the menu is a moment behind the pond" {
  set_time_limit(5m)
  tab = open_two_to_one()
  click_water(tab, shore.offshore(boathouse, 10))
  tab.click(terrace_of(boathouse))
  tab.click(css("[aria-checked=true] span", text: "Nobody"))
  wait(500ms)
  expect tag_of(tab, boathouse) == "You"
}

test "a choice that has just been made is checked at once, so that it can be taken back" {
  set_time_limit(5m)
  tab = open_two_to_one()
  for temper in ["Generous", "Stingy", "Generous", "Nobody"] {
    pick(tab, willows, temper)
    wait(100ms)
    tab.click(terrace_of(willows))
    expect tab.count(css("[aria-checked=true] span", text: temper)) == 1
    tab.press("escape")
  }
}
