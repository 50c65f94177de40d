import test_tabs { BrowserTab, css, wait }
import lake/shore { old_ferry, orchard }
import ./helpers/tabs {
  clock_of, has_thrown, menu_choice, middle_of, open_laptop, open_pond, press_on, tags_saying,
  terrace_of,
}

with test_tabs

test "a double click on Start throws nothing, and a click there a second later throws" {
  set_time_limit(5m)
  tab = open_laptop()
  tab.click("Experiment")
  (x, y) = middle_of(tab, "Start")
  tab.double_click("Start")
  expect not has_thrown(tab) and clock_of(tab) == "0:00"
  wait(500ms)
  press_on(tab, css("canvas"), x, y)
  expect has_thrown(tab)
}

test "if the Enter key works Start, a click where that was throws at once" {
  set_time_limit(5m)
  tab = open_laptop()
  tab.click("Experiment")
  (form, button) = (tab.bounding_box(css(".experiment")), tab.bounding_box("Start"))
  (x, y) = (button.x + button.width / 2.0, button.y + 2.0)

  // A click just above the button closes nothing, and mustn't be taken for the one that did.
  if each(false, true) {
    press_on(tab, css(".experiment"), x - form.x, y - 6.0 - form.y)
  }

  tab.press_in("Start", "enter")
  press_on(tab, css("canvas"), x, y)
  expect has_thrown(tab)
}

test "a double click on Generous only brings that feeder, and a click 100 pixels off throws" {
  set_time_limit(5m)
  tab = open_laptop()
  tab.click(terrace_of(orchard))
  generous = menu_choice("Generous")
  (x, y) = middle_of(tab, generous)
  tab.double_click(generous)
  is_clicked_again = each(false, true)
  if is_clicked_again { press_on(tab, css("canvas"), x, y + 100.0) }
  expect has_thrown(tab) == is_clicked_again
  expect tags_saying(tab, "Generous") == 2
}

// Clicks or taps the top edge of a button, and then the water above that. It says whether that
// threw, and leaves the pond paused.
fn throws_after(
  tab: BrowserTab,
  button: Str,
  is_finger: Bool,
  pixels: F64 = 19.0,
  gap: Duration = 490ms,
) -> Bool {
  box = tab.bounding_box(button)
  press_on(tab, button, box.width / 2.0, 2.0, is_finger: is_finger)
  wait(gap)
  press_on(tab, css("canvas"), box.x + box.width / 2.0, box.y + 2.0 - pixels, is_finger: is_finger)
  wait(600ms)
  has_started = tab.attribute("Pause", "aria-pressed") != "true"
  if has_started { tab.press("p") }
  has_started
}

// It's zoomed in so far that there's water under everything.
fn open_water() -> BrowserTab {
  tab = open_pond(sharpness: 0.25)
  for _ in 0..2 { tab.press("i") }
  tab
}

test "whatever a click or a tap closes, a press just after it and beside it throws nothing" {
  set_time_limit(10m)
  (tab, is_finger) = (open_water(), each(false, true))
  for (key, button) in [
    ("e", "Start"),
    ("e", "Close"),
    ("?", "Back to the ducks"),
    ("r", "Close the record"),
    ("r", "Record"),
    ("d", "Stop following"),
  ] {
    tab.press(key)
    wait(300ms)
    expect (button, throws_after(tab, button, is_finger)) == (button, false)
  }

  for (submenu, item) in [("", "Nobody"), ("Steady rate", "50"), ("Move to", "Willows")] {
    tab.press_in(terrace_of(orchard), "down")
    if submenu != "" { tab.click(submenu) }
    expect (item, throws_after(tab, item, is_finger)) == (item, false)
  }

  expect tags_saying(tab, "You") == 0
}

test "a press that's later or farther, or after a click that closed nothing, does throw" {
  set_time_limit(10m)
  (tab, is_finger) = (open_water(), each(false, true))
  tab.press("e")
  expect throws_after(tab, "Close", is_finger, gap: 510ms)
  tab.press("e")
  expect throws_after(tab, "Close", is_finger, pixels: 21.5, gap: 0ms)
  for button in ["Pause", "Record", "Save"] {
    expect (button, throws_after(tab, button, is_finger)) == (button, true)
  }
}

test "a click that closes a menu keeps the next from throwing only if it's on a button" {
  set_time_limit(5m)
  tab = open_pond(sharpness: 0.25)

  // These go across Old Ferry's waterline, and the first is on its terrace.
  for (feet, throws) in [(F32(0), false), (F32(6), true)] {
    (first, second) = (
      tabs.pixel_of(shore.offshore(old_ferry, feet)),
      tabs.pixel_of(shore.offshore(old_ferry, feet + 4)),
    )
    tab.click(terrace_of(old_ferry))
    press_on(tab, css(".floating-backdrop"), first.0, first.1)
    press_on(tab, css("canvas"), second.0, second.1)
    expect has_thrown(tab) == throws
  }
}
