import shading { vec2 }
import test_tabs { BrowserTab, css, open_tab, wait }
import lake/shore { orchard }
import ../helpers/tabs {
  clock_of, follow_duck_at, hold_at, open_pond, play_for, start_scene, tags_saying, terrace_of,
}

test read_flock {
  "1"                    => 1
  " 999 "                => 999
  "-3"                   => none
  "1e2"                  => none
  "99999999999999999999" => none
}

fn choices(tab: BrowserTab) -> (List<Text>, Text, Text) {
  scenes = tab.texts(css(".scene:has(:checked) b"))
  (scenes, tab.value("Pushy ducks"), tab.value("Flock number"))
}

test "the choices begin as the first scene, one in eight and 1, and are kept" with test_tabs {
  tab = open_tab("/")
  tab.click("Experiment")
  expect choices(tab) == (["Two to one"], "eighth", "1")
  expect tab.texts(css(".scene b")) == ["Two to one", "The swap", "A day in the park", "My feeders"]
  expect tab.texts(css(".scene small")).count(text => text.contains("Watch ")) == 4
  expect tab.texts(css("option")) == ["None", "One in eight", "One in four", "Half"]

  tab.click(css(".scene b", text: "The swap"))
  tab.type("Pushy ducks", "half")
  tab.type("Flock number", "42")
  tab.click(each("Start", "Close"))
  tab.click("Experiment")
  expect choices(tab) == (["The swap"], "half", "42")

  tab.type("Flock number", "1000")
  tab.click("Close")
  tab.click("Experiment")
  expect choices(tab) == (["The swap"], "half", "42")
}

test "a wrong flock number is refused, and the run goes on, as after Close" with test_tabs {
  set_time_limit(5m)
  tab = open_pond()
  tab.click("Play")
  for wrong in ["0", "1000", "2.5", ""] {
    tab.click("Experiment")
    tab.type("Flock number", wrong)
    expect tab.count(css(".experiment [role=alert]")) == 0
    tab.click("Start")
    expect tab.is_visible("The flock number must be a whole number from 1 to 999.")
    wait(1100ms)
    tab.click("Close")
  }

  wait(300ms)
  expect clock_of(tab) == "0:11"
  expect tags_saying(tab, "Generous") == 1
}

test "starting clears the peas, the hand and the card, and keeps the view and pace" with test_tabs {
  set_time_limit(5m)
  tab = open_pond()
  expect clock_of(tab) == "0:07"
  follow_duck_at(tab, vec2(-15, 15))
  tab.press("t")
  wait(300ms)
  tab.click("Pause")
  tab.click("Zoom in")
  expect tags_saying(tab, "You") == 1 and tab.count(css(".duck-card")) == 1

  start_scene(tab, "Two to one")
  expect clock_of(tab) == "0:00" and tab.attribute("Pause", "aria-pressed") == "true"
  expect tab.texts(css(".ledger p"))[..2]
    == ["0 peas = 0 eaten + 0 floating + 0 sunk", "0 of 2,400 ducks are on their way"]
  expect tab.texts(css(".tag strong")).filter(name => name != "Nobody")
    == ["Steady 400/s", "Steady 200/s"]
  expect tab.count(css(".duck-card")) == 0
  expect tab.bounding_box(terrace_of(orchard)).width == 144.0

  play_for(tab, 2500ms)
  expect clock_of(tab) == "0:02"
}

test "the keys alone can start a scene, and that ends a throw that's still held" with test_tabs {
  set_time_limit(5m)
  tab = open_pond()
  hold_at(tab, 516.0, 368.0)
  wait(500ms)
  for key in ["e", "down", "tab", "home", "tab", "enter"] { tab.press(key) }
  wait(2s)
  expect tab.texts(css(".tag strong")).filter(name => name != "Nobody")
    == ["Steady 300/s", "Steady 100/s"]
  expect tab.is_visible("Pushy white ducks: 0% of the flock, 0% of the meals")

  tab.press("t")
  wait(500ms)
  expect tags_saying(tab, "You") == 1
}
