import test_tabs { BrowserTab, css, open_tab, wait }
import lake/shore { Bank, boathouse, old_ferry, orchard, willows }
import ./helpers/tabs { middle_of, open_pond, tags_saying, terrace_of }

with test_tabs

fn hold(tab: BrowserTab, key: Str, repeats: Int) {
  tab.key_down(key)
  for _ in 0..repeats { tab.key_repeat(key) }
  tab.key_up(key)
}

test "the keys throw, pause and open the help" {
  set_time_limit(5m)
  tab = open_pond()
  tab.press("t")
  wait(2s)
  expect tags_saying(tab, "You") == 1
  expect tab.attribute("Play", "aria-pressed") == "true"
  tab.press("p")
  expect tab.attribute("Pause", "aria-pressed") == "true"

  tab.press("?")
  expect tab.is_visible("Nobody tells the ducks where to go")
  tab.click("Back to the ducks")
  expect not tab.is_visible("Nobody tells the ducks where to go")
}

test "P pauses the pond, even if it's held long enough to repeat" {
  tab = open_tab("/")
  hold(tab, "p", 1)
  expect tab.attribute("Pause", "aria-pressed") == "true"
}

test "holding any key leaves the controls as one press of it does" {
  set_time_limit(5m)
  (command, repeats) = (each(commands), each(1, 2))
  (tapped, held) = (open_tab("/"), open_tab("/", browser: "other"))
  for tab in [tapped, held] { tab.press("i") }
  tapped.press(command.keys)
  hold(held, command.keys, repeats)
  expect held.screen() == tapped.screen()
}

test "an arrow key moves a view that's zoomed in" {
  set_time_limit(5m)
  tab = open_pond(sharpness: 0.5)
  tab.press("i")
  before = tab.bounding_box(terrace_of(orchard))
  tab.press("up")
  after = tab.bounding_box(terrace_of(orchard))
  expect after.y > before.y + 30.0 and after.x == before.x
}

// Presses the arrow that leads toward a terrace, until that's near the middle of the window.
fn steer_to(tab: BrowserTab, bank: Bank, width: Int, height: Int) {
  for _ in 0..60 {
    (x, y) = middle_of(tab, terrace_of(bank))
    (right, down) = (x / F64(width) - 0.5, y / F64(height) - 0.5)
    if max(right.abs(), down.abs()) < 0.25 { return }
    across = if right > 0.0 { "right" } else { "left" }
    along = if down > 0.0 { "down" } else { "up" }
    tab.press(if right.abs() > down.abs() { across } else { along })
  }

  panic("the arrows didn't bring {shore.name(bank)} to the middle")
}

test "the keys alone can look at every bank up close, and throw from each free one" {
  set_time_limit(15m)
  (width, height) = each((1032, 608), (608, 1032))
  tab = open_pond(sharpness: 0.5)
  tab.resize(width, height)
  wait(200ms)
  for _ in 0..2 { tab.press("i") }
  for bank in shore.banks() {
    steer_to(tab, bank, width, height)
    if [boathouse, old_ferry, orchard].has(bank) { continue }
    tab.press("t")
    wait(500ms)
    expect tab.texts(css(".tag")).any(text => text.starts_with("{shore.name(bank)} You "))
  }
}

test "the arrows that work a terrace's menu leave the view alone" {
  set_time_limit(5m)
  tab = open_pond(sharpness: 0.5)
  tab.press("i")
  before = tab.bounding_box(terrace_of(orchard))
  tab.press_in(terrace_of(orchard), "down")
  expect tab.count(css("[role=menuitemradio]")) == 5
  for key in ["down", "left", "down", "escape"] { tab.press(key) }
  expect tab.bounding_box(terrace_of(orchard)) == before
}

test "the keys alone can set a rate" {
  set_time_limit(5m)
  tab = open_pond(sharpness: 0.5)
  tab.press_in(terrace_of(willows), "down")
  for key in ["end", "up", "right", "end", "up", "enter"] { tab.press(key) }
  wait(300ms)
  expect tags_saying(tab, "Steady 390/s") == 1
}
