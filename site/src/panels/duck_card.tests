import shading { vec2 }
import test_tabs { becomes_true, css, wait }
import lake/shore { old_ferry, orchard, willows }
import ../helpers/looking { color_of, draw }
import ../helpers/tabs { follow_duck_at, middle_of, open_pond, strand_a_duck, terrace_of }
import ../picture/marker
import ../world

with test_tabs

test "a followed duck is ringed, and its card gives the sums behind its swim" {
  set_time_limit(15m)
  opening = world.open()
  lake = opening.pond.lake
  k = lake.duck_nearest(vec2(-15, 15)) else panic("there are no ducks")
  move = lake.ducks[k].mind.reason else panic("a duck in open water should be crossing")

  tab = open_pond()
  follow_duck_at(tab, lake.ducks[k].at)
  draw(tab)
  expect looking.is_white(color_of(tab, lake.ducks[k].at + vec2(marker.radius, 0)))
  expect tab.has_text(css(".duck-card"), "Bound for {shore.name(move.bank)}")
  expect tab.texts(css(".bar b"))
    == [move.gain, move.cost].map(crumbs => "{(F64(crumbs) / 1000.0).to_fixed(1)} peas")
  (caught, expected) = (F64(move.luck) / 50.0, F64(move.expected) / 50.0)
  expect tab.is_visible("Was catching {caught.to_fixed(1)} a minute when it looked.")
  expect tab.is_visible("Expects {expected.to_fixed(1)} a minute at {shore.name(move.bank)}.")
  expect tab.is_visible("The gain covers the swim, so off it goes.")

  // Once the view is zoomed in, it glides over to the duck.
  tab.click("Zoom in")
  wait(4s)
  (bank_x, _) = middle_of(tab, terrace_of(orchard))
  expect (bank_x - 516.0 - F64(shore.terrace(orchard).x - lake.ducks[k].at.x) * 8.0).abs() < 2.0

  tab.click("Stop following")
  wait(500ms)
  expect tab.count(css(".duck-card")) == 0
  tab.click("Follow a duck")
  wait(500ms)
  expect tab.count(css(".duck-card")) == 1
}

test "a duck's card says when it's left behind, and how it weighs its own bank's peas" {
  set_time_limit(15m)
  tab = open_pond()
  strand_a_duck(tab)
  expect tab.has_text(css(".duck-card"), "Left behind by Old Ferry")
  tab.press("p")
  expect becomes_true(30s, () => tab.has_text(css(".duck-card"), " at Old Ferry."))
  expect tab.has_text(css(".duck-card"), "Left behind by Old Ferry")
  expect tab.is_visible("Cost of swim")
}

test "a duck that last weighed Willows, where nobody throws, says that it saw no peas" {
  set_time_limit(15m)
  lake = world.open().pond.lake
  k = lake.ducks.find_where(bird => bird.is_at(old_ferry) and bird.passed_up?.bank == willows)
    else panic("no duck has looked at Willows")

  tab = open_pond()
  follow_duck_at(tab, lake.ducks[k].at)
  expect tab.texts(css(".duck-card p")) == [
    "At Old Ferry, with {lake.peas.bellies[k].with_noun("pea", "peas")} inside.",
    "Lately catching {(F64(lake.ducks[k].mind.luck) / 50.0).to_fixed(1)} a minute.",
    "Saw no peas land at Willows, so it stays.",
  ]
}

// A card's weighing ends with two rates, the gain and the cost.
test "whenever a card has a weighing, its gain is what its two rates give" {
  set_time_limit(15m)
  tab = open_pond()
  follow_duck_at(
    tab,
    each(vec2(-15, 15), shore.offshore(old_ferry, 15), shore.offshore(orchard, 10)),
  )
  tab.click("Play")
  var weighings = 0
  for seconds in 0..120 {
    if seconds >= 45 and weighings > 20 { break }
    wait(1s)
    if tab.count(css(".bar")) == 0 { continue }
    figures =
      tab.texts(css(".duck-card b")).filter_map(text => text.replace(" peas", "").to_float())
    [.., caught, expected, gain, _] = figures else panic("the card lacks a figure")
    expect (gain - 0.6 * (expected - caught)).abs() <= 0.15
    weighings += 1
  }

  expect weighings > 20
}
