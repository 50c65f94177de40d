import test_tabs { BrowserTab, open_tab }

with test_tabs

fn hold(tab: BrowserTab, key: Str, repeats: Int) {
  tab.key_down(key)
  for _ in 0..repeats { tab.key_repeat(key) }
  tab.key_up(key)
}

test "P pauses the pond, even if it's held long enough to repeat" {
  tab = open_tab("/")
  hold(tab, "p", 1)
  expect tab.attribute("Pause", "aria-pressed") == "true"
}

test "holding any key leaves the controls as one press of it does" {
  set_time_limit(5m)
  (command, repeats) = (each(commands), each(1, 2))
  (tapped, held) = (open_tab("/"), open_tab("/", browser: "other"))
  for tab in [tapped, held] { tab.press("i") }
  tapped.press(command.keys)
  hold(held, command.keys, repeats)
  expect held.screen() == tapped.screen()
}
