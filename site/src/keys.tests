import test_tabs { BrowserTab, open_tab }

with test_tabs

fn hold(tab: BrowserTab, key: Str, repeats: Int) {
  tab.key_down(key)
  for _ in 0..repeats { tab.key_repeat(key) }
  tab.key_up(key)
}

test "P pauses the pond, even if it's held long enough to repeat" {
  tab = open_tab("/")
  hold(tab, "p", 1)
  expect tab.attribute("Pause", "aria-pressed") == "true"
}
