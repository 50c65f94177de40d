import test_tabs { css, open_tab }

test "How it works mentions moving" with test_tabs {
  tab = open_tab("/")
  tab.press("?")
  expect tab.has_text(css(".help"), "takes its feeder to an empty terrace")
}
