import test_tabs { BrowserTab, css, wait }
import lake/shore { mill_steps, old_ferry, orchard }
import ./experiment { Setup }
import ./helpers/looking { color_of, colors_around, draw }
import ./helpers/runs { file_left_alone, started }
import ./helpers/tabs {
  clock_of, file_at, has_thrown, hold_at, middle_of, open_laptop, open_pond, resize, start_scene,
  tags_saying, terrace_of,
}
import ./keys

with test_tabs

test "holding the water throws peas there, and ducks set out for the viewer" {
  set_time_limit(15m)
  tab = open_pond()
  place = shore.offshore(mill_steps, 12)
  (x, y) = tabs.pixel_of(place)
  hold_at(tab, x, y)
  wait(5s)
  tab.pointer_up()
  tab.click("Pause")
  draw(tab)
  expect looking.is_coral(color_of(tab, shore.terrace(mill_steps)))
  expect colors_around(tab, place, 4, 20).count(looking.is_pea) > 5
  yours = tab.texts(css(".tag")).filter(text => text.starts_with("Mill Steps You "))
  expect yours.size == 1 and not yours[0].contains(" 0%")
}

test "a right click on the water throws nothing, and leaves the pond paused" {
  set_time_limit(5m)
  tab = open_laptop()
  tab.right_click(css("canvas"))
  expect not has_thrown(tab)
  tab.click(css("canvas"))
  expect has_thrown(tab)
}

test "the wheel zooms, and a drag on the land moves the view and throws nothing" {
  set_time_limit(5m)
  tab = open_pond()
  tab.scroll_by(css("canvas"), 0.0, -30.0)
  expect tab.bounding_box(terrace_of(orchard)).width > 75.0

  (before, _) = middle_of(tab, terrace_of(orchard))
  hold_at(tab, 516.0, 5.0)
  tab.point_at(css("canvas"), 536.0, 5.0)
  tab.pointer_up()
  wait(1s)
  expect (middle_of(tab, terrace_of(orchard)).0 - before - 20.0).abs() < 1.0
  expect tags_saying(tab, "You") == 0
}

test "the wheel over the record doesn't zoom the pond" {
  set_time_limit(5m)
  tab = open_pond(sharpness: 0.25)
  tab.press("r")
  tab.scroll_by(css(".record"), 0.0, -30.0)
  expect tab.bounding_box(terrace_of(orchard)).width == 72.0
}

test "the wheel doesn't zoom over either dialog, and does over the toolbar or a terrace" {
  set_time_limit(5m)
  tab = open_laptop()
  whole = tab.bounding_box(terrace_of(orchard))
  for (button, dialog) in [("How it works", ".help"), ("Experiment", ".experiment")] {
    tab.click(button)
    tab.scroll_by(css(dialog), 0.0, -30.0)
    tab.press("escape")
    expect tab.bounding_box(terrace_of(orchard)) == whole
  }

  for target in [css(".toolbar"), terrace_of(orchard)] {
    tab.scroll_by(target, 0.0, -30.0)
    expect tab.bounding_box(terrace_of(orchard)).width > whole.width + 3.0
    tab.click("Show all")
  }
}

test "one finger that slides from a terrace moves the view, and opens and throws nothing" {
  set_time_limit(5m)
  tab = open_laptop()
  for key in ["i", "up", "up", "up", "up", "right", "right"] { tab.press(key) }
  (x, y) = middle_of(tab, terrace_of(orchard))
  touch(tab, terrace_of(orchard), x, y, 1)
  tab.finger_move(css("canvas"), x + 60.0, y)
  tab.finger_up()
  expect not has_thrown(tab) and tab.count(css("[role=menu]")) == 0
  (x_after, y_after) = middle_of(tab, terrace_of(orchard))
  expect (x_after - x - 60.0).abs() < 0.1 and (y_after - y).abs() < 0.1
}

test "zooming and dragging move the picture and its buttons together" {
  set_time_limit(15m)
  tab = open_pond(sharpness: 0.5)
  tab.click("Zoom in")
  expect tab.bounding_box(terrace_of(orchard)).width == 144.0

  // Two fingers drag the view, even from the water.
  tab.finger_down(css("canvas"), 400.0, 200.0, finger: 1)
  tab.finger_down(css("canvas"), 600.0, 200.0, finger: 2)
  tab.finger_move(css("canvas"), 400.0, 480.0, finger: 1)
  tab.finger_move(css("canvas"), 600.0, 480.0, finger: 2)
  tab.finger_up(finger: 1)
  tab.finger_up(finger: 2)
  draw(tab)
  (x, y) = middle_of(tab, terrace_of(orchard))
  expect y > 50.0 and looking.is_sky_blue(tab.color_at(css("canvas"), x, y))

  tab.click("Show all")
  expect tab.bounding_box(terrace_of(orchard)).width == 72.0
}

test "a pinch on the water zooms, and throws nothing" {
  set_time_limit(5m)
  tab = open_pond(sharpness: 0.5)
  tab.finger_down(css("canvas"), 450.0, 300.0, finger: 1)
  tab.finger_down(css("canvas"), 550.0, 300.0, finger: 2)
  tab.finger_move(css("canvas"), 650.0, 300.0, finger: 2)
  tab.finger_up(finger: 1)
  tab.finger_up(finger: 2)
  expect tab.bounding_box(terrace_of(orchard)).width > 120.0
  expect not has_thrown(tab)
}

// Puts a finger on something, at a pixel of the window.
fn touch(tab: BrowserTab, target: Str, x: F64, y: F64, finger: Int) {
  box = tab.bounding_box(target)
  tab.finger_down(target, x - box.x, y - box.y, finger: finger)
}

fn open_phone() -> BrowserTab {
  tab = open_pond(sharpness: 0.25, has_touch: true)
  resize(tab, 390, 800)
  start_scene(tab, "Two to one")
  tab
}

test "on a phone, a pinch with one finger on a terrace zooms, and leaves the run alone" {
  set_time_limit(10m)
  tab = open_phone()
  before = tab.bounding_box(terrace_of(orchard)).width
  is_terrace_first = each(true, false)
  if is_terrace_first { touch(tab, terrace_of(orchard), 343.0, 503.0, 1) }
  touch(tab, css("canvas"), 243.0, 503.0, 2)
  if not is_terrace_first { touch(tab, terrace_of(orchard), 343.0, 503.0, 1) }
  wait(400ms)
  tab.finger_move(css("canvas"), 383.0, 503.0, finger: 1)
  tab.finger_move(css("canvas"), 183.0, 503.0, finger: 2)
  for finger in [1, 2] { tab.finger_up(finger: finger) }
  expect not has_thrown(tab) and clock_of(tab) == "0:00" and tab.count(css("[role=menu]")) == 0
  expect (tab.bounding_box(terrace_of(orchard)).width - before * 2.0).abs() < 0.1
  expect file_at(tab, "1:00") == file_left_alone(started(Setup { scene: :two_to_one }), 60)
}

// Each has a place for a finger, in feet out from Orchard's waterline.
table Ground | feet: F32 {
  water      | 8
  terrace    | -7.5
  land       | -21
}

// Two fingers land side by side, so that they can share any ground.
fn pixel_on(ground: Ground, finger: Int) -> (F64, F64) {
  (x, y) = tabs.pixel_of(shore.offshore(orchard, ground.feet))
  (x + (if finger == 1 { -12.0 } else { 12.0 }), y)
}

// An open menu lays a clear sheet over the whole park.
fn target_on(ground: Ground, is_menu_open: Bool) -> Text {
  if is_menu_open { return css(".floating-backdrop") }
  if ground == :terrace { terrace_of(orchard) } else { css("canvas") }
}

test "a pinch works the same on water, land and terraces, even beside an open menu" {
  set_time_limit(10m)
  tab = open_pond(sharpness: 0.25)
  is_menu_open = each(false, true)
  for first in Ground.all {
    for second in Ground.all {
      if is_menu_open { tab.click(terrace_of(old_ferry)) }
      (one, other) = (pixel_on(first, 1), pixel_on(second, 2))
      touch(tab, target_on(first, is_menu_open), one.0, one.1, 1)
      wait(100ms)
      touch(tab, target_on(second, is_menu_open), other.0, other.1, 2)
      wait(200ms)

      // The upper finger stays, so that the other has room to go twice as far from it.
      (finger, from, away) = if one.1 > other.1 { (1, one, other) } else { (2, other, one) }
      tab.finger_move(css("canvas"), from.0 * 2.0 - away.0, from.1 * 2.0 - away.1, finger: finger)
      for lifted in [finger, 3 - finger] { tab.finger_up(finger: lifted) }
      expect (first, second, has_thrown(tab)) == (first, second, false)
      expect (first, second, tab.bounding_box(terrace_of(orchard)).width.round())
        == (first, second, 144.0)
      expect tab.attribute(terrace_of(orchard), "aria-expanded") == "false"
      tab.press("escape")
      tab.click("Show all")
    }
  }

  tab.tap(terrace_of(orchard))
  expect tab.attribute(terrace_of(orchard), "aria-expanded") == "true" and not has_thrown(tab)
}

test "a finger on the water throws nothing if another lands with it on any panel" {
  set_time_limit(10m)
  tab = open_pond(sharpness: 0.25)
  for key in ["r", "d"] { tab.press(key) }
  wait(300ms)
  for panel in [".toolbar .clock", ".zoom button:first-of-type", ".record h2", ".duck-card h2"] {
    for is_panel_first in [true, false] {
      if is_panel_first { tab.finger_down(css(panel), 10.0, 10.0, finger: 1) }
      tab.finger_down(css("canvas"), 450.0, 380.0, finger: 2)
      if not is_panel_first { tab.finger_down(css(panel), 10.0, 10.0, finger: 1) }
      wait(300ms)
      for finger in [1, 2] { tab.finger_up(finger: finger) }
      expect (panel, is_panel_first, has_thrown(tab)) == (panel, is_panel_first, false)
    }
  }
}

test "a throw that has begun goes on while another finger taps a panel" {
  set_time_limit(5m)
  tab = open_pond(sharpness: 0.25)
  tab.finger_down(css("canvas"), 450.0, 380.0, finger: 1)
  wait(300ms)
  tab.finger_down(css(".toolbar .clock"), 10.0, 10.0, finger: 2)
  tab.finger_up(finger: 2)

  // The viewer would leave the bank after 25 seconds without a throw.
  tab.press("f")
  wait(15s)
  expect tags_saying(tab, "You") == 1
}

test "a second finger on the water ends a throw that has begun, and the two pinch" {
  set_time_limit(5m)
  tab = open_laptop()
  before = tab.bounding_box(terrace_of(orchard)).width
  tab.finger_down(css("canvas"), 600.0, 380.0, finger: 1)
  wait(1s)
  expect tags_saying(tab, "You") == 1
  tab.finger_down(css("canvas"), 700.0, 380.0, finger: 2)
  tab.finger_move(css("canvas"), 800.0, 380.0, finger: 2)
  expect (tab.bounding_box(terrace_of(orchard)).width - before * 2.0).abs() < 0.1
  wait(30s)
  expect tags_saying(tab, "You") == 0
}

test "no touch with two fingers throws, wherever they land and however they end" {
  set_time_limit(10m)
  tab = open_pond(sharpness: 0.5)
  (water, land) = (300.0, 20.0)
  for (first, second) in [(water, water), (water, land), (land, water)] {
    for gap in [0ms, 50ms, 120ms] {
      for first_to_lift in [1, 2] {
        tab.finger_down(css("canvas"), 490.0, first, finger: 1)
        wait(gap)
        tab.finger_down(css("canvas"), 540.0, second, finger: 2)
        wait(200ms)
        tab.finger_up(finger: first_to_lift)
        wait(200ms)
        if gap == 0ms { tab.cancel_touch() } else { tab.finger_up(finger: 3 - first_to_lift) }
        expect not has_thrown(tab)
      }
    }
  }
}

test "one finger throws, whether it taps or holds" {
  set_time_limit(5m)
  for is_held in [false, true] {
    tab = open_pond(sharpness: 0.5)
    tab.finger_down(css("canvas"), 516.0, 300.0)
    if not is_held { tab.finger_up() }
    expect has_thrown(tab) and tags_saying(tab, "You") == 1
    tab.close()
  }
}

test "whichever key is pressed during a hold, the peas go on landing under the pointer" {
  set_time_limit(15m)
  command = each(keys.commands.filter(command => command.id != :pause and command.id != :help))
  tab = open_pond(sharpness: 0.5)
  tab.press("i")
  hold_at(tab, 500.0, 380.0)
  tab.point_at(css("canvas"), 700.0, 380.0)
  tab.press(command.keys)

  // The view glides after a followed duck, and has to come to rest before the peas catch up.
  wait(1s)
  if command.id == :follow { tab.press_in("Stop following", "enter") }
  wait(2s)

  // Splashes whiten the peas, so the last of those have to fade first.
  tab.pointer_up()
  wait(2500ms)
  draw(tab)
  around = List.filled_by(25, k => (692.0 + F64(k % 5 * 4), 372.0 + F64(k / 5 * 4)))
  expect around.count(((x, y)) => looking.is_pea(tab.color_at(css("canvas"), x, y))) >= 5
}
