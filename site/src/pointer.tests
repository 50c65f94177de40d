import test_tabs { BrowserTab, css, wait }
import ./looking { open_pond }

with test_tabs

// A throw puts the viewer on a bank, and starts the ducks if they're paused.
fn has_thrown(tab: BrowserTab) -> Bool {
  wait(500ms)
  tab.count(css(".tag strong", text: "You")) > 0 or tab.attribute("Pause", "aria-pressed") != "true"
}

test "a pinch on the water zooms, and throws nothing" {
  set_time_limit(5m)
  tab = open_pond(sharpness: 0.5)
  tab.finger_down(css("canvas"), 450.0, 300.0, finger: 1)
  tab.finger_down(css("canvas"), 550.0, 300.0, finger: 2)
  tab.finger_move(css("canvas"), 650.0, 300.0, finger: 2)
  tab.finger_up(finger: 1)
  tab.finger_up(finger: 2)
  expect tab.bounding_box("Who feeds at Orchard").width > 120.0
  expect not has_thrown(tab)
}
