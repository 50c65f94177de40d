import test_tabs { BrowserTab, open_tab }
import ./looking { open_pond }

with test_tabs

fn hold(tab: BrowserTab, key: Str, repeats: Int) {
  tab.key_down(key)
  for _ in 0..repeats { tab.key_repeat(key) }
  tab.key_up(key)
}

test "P pauses the pond, even if it's held long enough to repeat" {
  tab = open_tab("/")
  hold(tab, "p", 1)
  expect tab.attribute("Pause", "aria-pressed") == "true"
}

test "holding any key leaves the controls as one press of it does" {
  set_time_limit(5m)
  (command, repeats) = (each(commands), each(1, 2))
  (tapped, held) = (open_tab("/"), open_tab("/", browser: "other"))
  for tab in [tapped, held] { tab.press("i") }
  tapped.press(command.keys)
  hold(held, command.keys, repeats)
  expect held.screen() == tapped.screen()
}

test "an arrow key moves a view that's zoomed in" {
  set_time_limit(5m)
  tab = open_pond(sharpness: 0.5)
  tab.press("i")
  before = tab.bounding_box("Who feeds at Orchard")
  tab.press("up")
  after = tab.bounding_box("Who feeds at Orchard")
  expect after.y > before.y + 30.0 and after.x == before.x
}
