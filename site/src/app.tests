import test_tabs { open_tab, wait }
import lake/shore
import ./looking { color_of, colors_around, draw, open_pond }

with test_tabs

test "the lake is drawn with land round it, and the ducks gather at the generous bank" {
  set_time_limit(120s)
  tab = open_pond()
  wait(25s)
  draw(tab)
  expect looking.is_grass(color_of(tab, shore.around(1.57, 6)))
  expect colors_around(tab, shore.offshore(1, 12), 6, 20).count(looking.is_water) >= 18

  crowd = colors_around(tab, shore.offshore(3, 16), 12, 300)
  expect crowd.count(looking.is_brown) > 10 and crowd.count(looking.is_white) > 3
}

test "a browser with no GPU is told so" {
  tab = open_tab("/")
  wait(1s)
  expect tab.is_visible("This page needs WebGPU.")
}

test "peas are thrown from a bank, and ducks leave wakes in the color of where they're bound" {
  set_time_limit(120s)
  tab = open_pond()
  wait(8s)
  draw(tab)
  expect colors_around(tab, shore.offshore(0, 8), 14, 400).count(looking.is_pea) > 3
  expect colors_around(tab, shore.offshore(0, 50), 12, 200).count(looking.is_violet) > 3
}
