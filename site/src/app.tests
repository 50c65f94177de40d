import math { tau }
import shading { Vec2, direction, vec2 }
import test_tabs { BrowserTab, TestColor, becomes_true, css, open_blank_tab, open_tab, wait }
import lake/duck { Duck }
import lake/peas { Pea }
import lake/shore { Bank, boathouse, mill_steps, old_ferry, orchard, reed_bed, willows }
import ./experiment
import ./helpers/looking { color_of, colors_around, draw }
import ./helpers/tabs {
  follow_duck_at, hold_at, middle_of, open_pond, pick, play_for, set_rate, strand_a_duck,
  tags_saying, terrace_of,
}
import ./picture/daylight
import ./picture/marker
import ./picture/plants
import ./picture/terrace
import ./picture/trees
import ./report { BankReport }
import ./world

with test_tabs

// Three in four of a sample have to pass, since something may happen to be in front of a few.
fn mostly(places: [Vec2], passes: fn(Vec2) -> Bool, sample: Size = 12) -> Bool {
  places.size >= sample and places[..sample].count(passes) * 4 >= sample * 3
}

fn head_of(bird: Duck) -> Vec2 { bird.at + bird.heading * (bird.manner.size * 0.29) }

test "the water, the ducks, the peas and the plants are each drawn where they are" {
  set_time_limit(15m)
  tab = open_pond(sharpness: 1.6)
  draw(tab)
  expect colors_around(tab, shore.around(1.57, 6), 2, 12).count(looking.is_grass) >= 9
  expect colors_around(tab, shore.offshore(reed_bed, 6), 3, 12).count(looking.is_water) >= 9

  opening = world.open()
  lake = opening.pond.lake
  settled = lake.ducks.filter(bird => not bird.is_crossing and lake.tick - bird.ate > 20)
  pushy = settled.filter(bird => bird.manner == :pushy)
  hens = settled.filter(bird => bird.manner == :meek and bird.quirk >= 0.5)
  drakes = settled.filter(bird => bird.manner == :meek and bird.quirk < 0.5)
  expect mostly(pushy.map(bird => bird.at), at => looking.is_white(color_of(tab, at)))
  expect mostly(hens.map(bird => bird.at), at => looking.is_brown(color_of(tab, at)))
  expect mostly(drakes.map(head_of), at => looking.is_green(color_of(tab, at)))

  peas = lake.peas.floating.filter(pea => 30 < lake.tick - pea.landed < 150)
  expect mostly(peas.map(pea => pea.at), at => looking.is_pea(color_of(tab, at)))

  // A pea in the air is drawn toward the sun from the place below it.
  seen = opening.snapshot(0)
  sunward = -daylight.at_time(seen.time).shadow.normalize_or_zero()
  aloft = seen.flying.filter(pea => pea.at.x < 0 and pea.height > 3)
  expect mostly(
    aloft.map(pea => pea.at + sunward * (pea.height * 0.45)),
    at => looking.is_pea(color_of(tab, at)),
  )

  pads = plants.sow().filter(plant => plant.kind == :flowering_pad)
  expect mostly(pads.map(pad => pad.at), at => color_of(tab, at).r > 180)
  reeds = plants.sow().filter(plant => plant.kind == :reeds and shore.inland(plant.at) < -1)
  expect mostly(reeds.map(clump => clump.at), at => looking.is_reed(color_of(tab, at)))

  // A clump is a star of blades, so a circle drawn through it meets both those and the water.
  apart = reeds.filter(clump => reeds.count(other => (other.at - clump.at).length() < 3) == 1)
  expect apart.size >= 3
  for clump in apart[..3] {
    colors = looking.colors_on_circle(tab, clump.at, clump.radius * 0.5, 30)
    expect colors.count(looking.is_reed) >= 4 and colors.count(looking.is_reed) <= 26
  }

  woods = trees.plant()
  in_view = woods.filter(tree => tree.at.x.abs() < 125 and tree.at.y.abs() < 72)
  alone =
    in_view.filter(tree => woods.count(other => (other.at - tree.at).length() < other.radius) == 1)
  in_blossom = alone.filter(tree => tree.color.r > tree.color.g).map(tree => color_of(tab, tree.at))
  expect in_blossom.size >= 5 and in_blossom.all(color => color.r > color.g)

  // A shader that draws a NaN says so in the console.
  expect tab.browser_messages() == []
}

// How much bluer the picture is at `radius` from these peas than just inside and outside that.
// Peas land so thickly that they cover parts of each other's rings, so this is a mean over many.
fn foam_around(tab: BrowserTab, peas: [Pea], radius: F32) -> Int {
  blues = [radius - 0.3, radius, radius + 0.3].map(feet => {
    peas.sum(pea => looking.colors_on_circle(tab, pea.at, feet, 4).sum(color => color.b))
  })

  (blues[1] - max(blues[0], blues[2])) / (peas.size * 4)
}

test "a pea that has just landed has a ring round it, which spreads and is then gone" {
  set_time_limit(15m)
  tab = open_pond(sharpness: 1.6)
  draw(tab)
  lake = world.open().pond.lake
  in_the_open = lake.peas.floating
    .filter(pea => lake.ducks.all(bird => (bird.at - pea.at).length() > 2))
    .sorted_by(pea => lake.peas.floating.count(other => (other.at - pea.at).length() < 2))
  young = in_the_open.filter(pea => 9 <= lake.tick - pea.landed <= 11)[..11]
  older = in_the_open.filter(pea => 14 <= lake.tick - pea.landed <= 16)[..16]
  settled = in_the_open.filter(pea => lake.tick - pea.landed > 30)[..16]

  // A ring spreads a foot and a half in 27 ticks.
  expect foam_around(tab, young, 0.56) > 10 and foam_around(tab, young, 0.83) < 0
  expect foam_around(tab, older, 0.56) < 0 and foam_around(tab, older, 0.83) > 10
  for feet in [0.56, 0.83, 1.5] { expect foam_around(tab, settled, F32(feet)) < 4 }
}

test "a crossing duck's wake is in the color of the feeder that it's bound for" {
  set_time_limit(15m)
  tab = open_pond(sharpness: 1.6)
  draw(tab)

  // These are the places that ducks passed through a third of a second before the picture.
  var earlier = experiment.opening_pond()
  for _ in 0..world.head_start_ticks - 10 { earlier.step() }
  crossing = earlier.lake.ducks.filter(bird => bird.is_crossing and bird.velocity.length() > 8)
  to_erratic = crossing.filter(bird => bird.mind.bank == boathouse).map(bird => bird.at)
  to_generous = crossing.filter(bird => bird.mind.bank == old_ferry).map(bird => bird.at)
  expect mostly(to_erratic, at => looking.is_violet(color_of(tab, at)), sample: 48)
  expect mostly(to_generous, at => looking.is_gold(color_of(tab, at)), sample: 48)
}

// The color of a bank's ring, a share of the way round it.
fn on_ring(tab: BrowserTab, bank: Bank, radius: F32, share: F32) -> TestColor {
  color_of(tab, shore.terrace(bank) + vec2(0, -radius).rotate(direction(share * tau)))
}

test "each feeder stands in rings that end at their shares of the food and the ducks" {
  set_time_limit(15m)
  tab = open_pond()
  draw(tab)
  expect looking.is_gold(color_of(tab, shore.terrace(old_ferry)))
  expect looking.is_violet(color_of(tab, shore.terrace(boathouse)))
  expect looking.is_stone(color_of(tab, shore.terrace(reed_bed)))

  // The pond is under fifteen seconds old, so every pea counts.
  opening = world.open()
  lake = opening.pond.lake
  for bank in [boathouse, old_ferry, orchard] {
    food = F32(lake.crowds[bank].splashes) / F32(lake.peas.thrown)
    expect looking.is_pea(on_ring(tab, bank, terrace.food_radius, food - 0.015))
    expect looking.is_dark(on_ring(tab, bank, terrace.food_radius, food + 0.015))

    arrived = F32(lake.ducks.count(bird => bird.is_at(bank))) / 2400
    ducks = F32(lake.ducks.count(bird => bird.mind.bank == bank)) / 2400
    expect looking.is_white(on_ring(tab, bank, terrace.duck_radius, arrived - 0.015))
    expect 130 < on_ring(tab, bank, terrace.duck_radius, (arrived + ducks) / 2).g < 180
    expect looking.is_dark(on_ring(tab, bank, terrace.duck_radius, ducks + 0.015))
  }
}

test "the picture stands still until it's played, and outlasts a lost GPU" {
  set_time_limit(15m)
  tab = open_pond(sharpness: 0.5)
  draw(tab)
  first = colors_around(tab, shore.offshore(old_ferry, 20), 10, 12)
  wait(1s)
  draw(tab)
  expect colors_around(tab, shore.offshore(old_ferry, 20), 10, 12) == first

  play_for(tab, 1s)
  draw(tab)
  later = colors_around(tab, shore.offshore(old_ferry, 20), 10, 12)
  expect later != first

  tab.lose_gpu(missing_for: 1s)
  wait(5s)
  draw(tab)
  expect colors_around(tab, shore.offshore(old_ferry, 20), 10, 12) == later
}

test "a browser with no GPU is told so" {
  tab = open_tab("/")
  wait(1s)
  expect tab.is_visible("This page needs WebGPU.")
}

test "the page opens playing, unless the device asks for reduced motion" {
  expect open_tab("/").attribute("Play", "aria-pressed") == "true"

  still = open_blank_tab()
  still.set_reduced_motion(true)
  still.visit("/")
  expect still.attribute("Pause", "aria-pressed") == "true"
}

fn tag_text(title: Str, seen: BankReport) -> Text {
  "{shore.name(seen.bank)} {title} {seen.food}% of food {seen.ducks}% of ducks"
}

test "the tags and the ledger give the pond's figures" {
  set_time_limit(5m)
  tab = open_pond()
  opening = world.open()
  (banks, lake) = (opening.report().banks, opening.pond.lake)
  expect tab.texts(css(".tag")).filter(text => not text.contains("Nobody")) == [
    tag_text("Erratic", banks[boathouse]),
    tag_text("Generous", banks[old_ferry]),
    tag_text("Stingy", banks[orchard]),
  ]

  // The erratic feeder's tag comes first. It has much of the food and few of the ducks.
  (food, ducks) =
    (tab.bounding_boxes(css(".trend .food"))[0], tab.bounding_boxes(css(".trend .ducks"))[0])
  expect food.y + food.height < ducks.y and food.width > 50.0

  (thrown, eaten) = (lake.peas.thrown.with_commas(), lake.peas.eaten().with_commas())
  floating = lake.peas.floating.size.with_commas()
  expect tab.texts(css(".ledger p")) == [
    "{thrown} peas = {eaten} eaten + {floating} floating + {lake.peas.sunk} sunk",
    "{lake.ducks.count(bird => bird.is_crossing)} of 2,400 ducks are on their way",
    "Pushy white ducks: 13% of the flock, 25% of the meals",
  ]
}

test "the viewer can bring a feeder to a bank, and send one home" {
  set_time_limit(15m)
  tab = open_pond(sharpness: 0.5)
  pick(tab, reed_bed, "Generous")
  pick(tab, old_ferry, "Nobody")
  play_for(tab, 4s)
  draw(tab)
  expect looking.is_gold(color_of(tab, shore.terrace(reed_bed)))
  expect looking.is_stone(color_of(tab, shore.terrace(old_ferry)))
  expect looking.is_pea(on_ring(tab, reed_bed, terrace.food_radius, 0.05))
}

test "a steady feeder has its own color, and its tag gives the rate, which is 100 at first" {
  set_time_limit(15m)
  tab = open_pond(sharpness: 0.5)
  pick(tab, willows, "Steady")
  wait(300ms)
  draw(tab)
  expect looking.is_mint(color_of(tab, shore.terrace(willows)))
  expect tags_saying(tab, "Steady 100/s") == 1

  // Choosing Steady again keeps the rate.
  set_rate(tab, willows, 250)
  wait(300ms)
  pick(tab, willows, "Steady")
  wait(300ms)
  expect tags_saying(tab, "Steady 250/s") == 1

  tab.click(terrace_of(willows))
  tab.click("Steady rate")
  expect tab.texts(css(".rates button")) == List.filled_by(40, k => "{k + 1}0")
  expect tab.texts(css(".rates [aria-checked=true]")) == ["250"]
}

test "holding the water throws peas there, and ducks set out for the viewer" {
  set_time_limit(15m)
  tab = open_pond()
  aim = shore.offshore(mill_steps, 12)
  (x, y) = tabs.pixel_of(aim)
  hold_at(tab, x, y)
  wait(5s)
  tab.pointer_up()
  tab.click("Pause")
  draw(tab)
  expect looking.is_coral(color_of(tab, shore.terrace(mill_steps)))
  expect colors_around(tab, aim, 4, 20).count(looking.is_pea) > 5
  yours = tab.texts(css(".tag")).filter(text => text.starts_with("Mill Steps You "))
  expect yours.size == 1 and not yours[0].contains(" 0%")
}

test "on a phone the park is turned, and the rings still start from the top" {
  set_time_limit(15m)
  tab = open_pond()
  tab.resize(390, 780)
  wait(200ms)
  draw(tab)
  (x, y) = middle_of(tab, terrace_of(old_ferry))
  expect y < 200.0 and looking.is_gold(tab.color_at(css("canvas"), x, y))
  expect looking.is_pea(tab.color_at(css("canvas"), x + 6.0, y - 18.0))
  expect looking.is_dark(tab.color_at(css("canvas"), x - 6.0, y - 18.0))
  expect tab.bounding_boxes(css(".glass")).all(box => box.x >= 0.0 and box.x + box.width <= 390.0)
}

test "zooming and dragging move the picture and its buttons together" {
  set_time_limit(15m)
  tab = open_pond(sharpness: 0.5)
  tab.click("Zoom in")
  expect tab.bounding_box(terrace_of(orchard)).width == 144.0

  // Two fingers drag the view, even from the water.
  tab.finger_down(css("canvas"), 400.0, 200.0, finger: 1)
  tab.finger_down(css("canvas"), 600.0, 200.0, finger: 2)
  tab.finger_move(css("canvas"), 400.0, 480.0, finger: 1)
  tab.finger_move(css("canvas"), 600.0, 480.0, finger: 2)
  tab.finger_up(finger: 1)
  tab.finger_up(finger: 2)
  draw(tab)
  (x, y) = middle_of(tab, terrace_of(orchard))
  expect y > 50.0 and looking.is_sky_blue(tab.color_at(css("canvas"), x, y))

  tab.click("Show all")
  expect tab.bounding_box(terrace_of(orchard)).width == 72.0
}

test "a followed duck is ringed, and its card gives the sums behind its swim" {
  set_time_limit(15m)
  opening = world.open()
  lake = opening.pond.lake
  k = lake.duck_nearest(vec2(-15, 15)) else panic("there are no ducks")
  move = lake.ducks[k].mind.reason else panic("a duck in open water should be crossing")

  tab = open_pond()
  follow_duck_at(tab, lake.ducks[k].at)
  draw(tab)
  expect looking.is_white(color_of(tab, lake.ducks[k].at + vec2(marker.radius, 0)))
  expect tab.has_text(css(".duck-card"), "Bound for {shore.name(move.bank)}")
  expect tab.texts(css(".bar b"))
    == [move.gain, move.cost].map(crumbs => "{(F64(crumbs) / 1000.0).to_fixed(1)} peas")
  (caught, expected) = (F64(move.luck) / 50.0, F64(move.expected) / 50.0)
  expect tab.is_visible("Was catching {caught.to_fixed(1)} a minute when it looked.")
  expect tab.is_visible("Expects {expected.to_fixed(1)} a minute at {shore.name(move.bank)}.")
  expect tab.is_visible("The gain covers the swim, so off it goes.")

  // Once the view is zoomed in, it glides over to the duck.
  tab.click("Zoom in")
  wait(4s)
  (bank_x, _) = middle_of(tab, terrace_of(orchard))
  expect (bank_x - 516.0 - F64(shore.terrace(orchard).x - lake.ducks[k].at.x) * 8.0).abs() < 2.0

  tab.click("Stop following")
  wait(500ms)
  expect tab.count(css(".duck-card")) == 0
  tab.click("Follow a duck")
  wait(500ms)
  expect tab.count(css(".duck-card")) == 1
}

test "a duck's card says when it's left behind, and how it weighs its own bank's peas" {
  set_time_limit(15m)
  tab = open_pond()
  strand_a_duck(tab)
  expect tab.has_text(css(".duck-card"), "Left behind by Old Ferry")
  tab.press("p")
  expect becomes_true(30s, () => tab.has_text(css(".duck-card"), " at Old Ferry."))
  expect tab.has_text(css(".duck-card"), "Left behind by Old Ferry")
  expect tab.is_visible("Cost of swim")
}

test "a duck that last weighed Willows, where nobody throws, says that it saw no peas" {
  set_time_limit(15m)
  lake = world.open().pond.lake
  k = lake.ducks.find_where(bird => bird.is_at(old_ferry) and bird.passed_up?.bank == willows)
    else panic("no duck has looked at Willows")

  tab = open_pond()
  follow_duck_at(tab, lake.ducks[k].at)
  expect tab.texts(css(".duck-card p")) == [
    "At Old Ferry, with {lake.peas.bellies[k].with_noun("pea", "peas")} inside.",
    "Lately catching {(F64(lake.ducks[k].mind.luck) / 50.0).to_fixed(1)} a minute.",
    "Saw no peas land at Willows, so it stays.",
  ]
}

// A card's weighing ends with two rates, the gain and the cost.
test "whenever a card has a weighing, its gain is what its two rates give" {
  set_time_limit(15m)
  tab = open_pond()
  follow_duck_at(
    tab,
    each(vec2(-15, 15), shore.offshore(old_ferry, 15), shore.offshore(orchard, 10)),
  )
  tab.click("Play")
  var weighings = 0
  for seconds in 0..120 {
    if seconds >= 45 and weighings > 20 { break }
    wait(1s)
    if tab.count(css(".bar")) == 0 { continue }
    figures =
      tab.texts(css(".duck-card b")).filter_map(text => text.replace(" peas", "").to_float())
    [.., caught, expected, gain, _] = figures else panic("the card lacks a figure")
    expect (gain - 0.6 * (expected - caught)).abs() <= 0.15
    weighings += 1
  }

  expect weighings > 20
}

// The white dots on the 30 feet of a line that start 5 feet from a place.
fn dots_toward(tab: BrowserTab, from: Vec2, to: Vec2) -> Int {
  way = (to - from).normalize_or_zero()
  is_lit = List.filled_by(150, k => looking.is_chalk(color_of(tab, from + way * (5 + F32(k) / 5))))
  List.filled_by(149, k => is_lit[k + 1] and not is_lit[k]).count(starts => starts)
}

test "a dotted line goes from a followed duck to the bank that it's watching, and no other" {
  set_time_limit(15m)
  lake = world.open().pond.lake
  watchers =
    lake.ducks.filter(bird => bird.mind.bank == boathouse and bird.mind.watching == orchard)
  bird = watchers.min_by(one => one.at.length()) else panic("no duck looks away from its bank")

  tab = open_pond(sharpness: 1.6)
  follow_duck_at(tab, bird.at)
  draw(tab)

  // The dots are 1.4 feet apart, and go all the way to the edge of the bank.
  edge = shore.offshore(orchard, -0.5)
  expect 20 <= dots_toward(tab, bird.at, edge) <= 22
  expect 20 <= dots_toward(tab, edge, bird.at) <= 22
  expect dots_toward(tab, bird.at, shore.offshore(boathouse, -0.5)) == 0
  expect dots_toward(tab, bird.at, bird.at * 2 - edge) == 0
}

test "fast forward brings the night, when only the fireflies and the banks with feeders are lit" {
  set_time_limit(15m)
  tab = open_pond()
  tab.set_frame_rate(20)
  tab.click("Fast forward")
  wait(27s)
  tab.click("Pause")
  tab.set_frame_rate(10)
  draw(tab)
  expect color_of(tab, shore.terrace(willows)).r < 120
  expect color_of(tab, shore.terrace(old_ferry)).r > 220
  expect looking.is_pea(on_ring(tab, old_ferry, terrace.food_radius, 0.1))

  // The pond opened at 7 seconds, and has had four for each of the 27 since.
  time: F32 = 115
  flies = trees.plant()
    .map(
      tree => (
        daylight.firefly_quad(tree, time).center,
        daylight.at_time(time).firefly_at(tree, vec2(0.5, 0.5), time).a,
      )
    )
    .filter(((at, _)) => at.x.abs() < 125 and at.y.abs() < 72)
  glowing = flies.filter(((_, glow)) => glow > 0.8).map(((at, _)) => at)
  resting = flies.filter(((_, glow)) => glow == 0).map(((at, _)) => at)
  expect mostly(glowing, at => looking.is_firefly(color_of(tab, at)))
  expect mostly(glowing, at => not looking.is_firefly(color_of(tab, at + vec2(1, 0))))
  expect mostly(resting, at => not looking.is_firefly(color_of(tab, at)))
}

test "with a feeder on every bank, no panel covers another or leaves the window" {
  set_time_limit(5m)
  tab = open_pond()
  for bank in shore.banks() { pick(tab, bank, "Generous") }

  for (width, height) in [(1920, 950), (1366, 650), (1280, 800), (1024, 768), (390, 780)] {
    tab.resize(width, height)
    wait(500ms)
    boxes = tab.bounding_boxes(css(".glass"))
    expect boxes.size == 11
    for box in boxes {
      expect boxes.count(other => other.overlaps(box)) == 1
      expect box.x >= 0.0 and box.x + box.width <= F64(width)
      expect box.y >= 0.0 and box.y + box.height <= F64(height)
    }
  }
}

test "the keys throw, pause and open the help" {
  set_time_limit(5m)
  tab = open_pond()
  tab.press("t")
  wait(2s)
  expect tags_saying(tab, "You") == 1
  expect tab.attribute("Play", "aria-pressed") == "true"
  tab.press("p")
  expect tab.attribute("Pause", "aria-pressed") == "true"

  tab.press("?")
  expect tab.is_visible("Nobody tells the ducks where to go")
  tab.click("Back to the ducks")
  expect not tab.is_visible("Nobody tells the ducks where to go")
}

test "with everyone sent home, the peas run out and the park is still drawn" {
  set_time_limit(15m)
  tab = open_pond(sharpness: 0.5)
  for bank in [boathouse, old_ferry, orchard] { pick(tab, bank, "Nobody") }

  play_for(tab, 18s)
  draw(tab)
  expect tab.has_text(css(".ledger"), " + 0 floating")
  expect tab.texts(css(".tag span.food")).all(text => text == "0% of food")
  expect looking.is_stone(color_of(tab, shore.terrace(old_ferry)))
  expect looking.is_white(on_ring(tab, old_ferry, terrace.duck_radius, 0.2))
  expect tab.browser_messages() == []
}

test "the wheel zooms, and a drag on the land moves the view and throws nothing" {
  set_time_limit(5m)
  tab = open_pond()
  tab.scroll_by(css("canvas"), 0.0, -30.0)
  expect tab.bounding_box(terrace_of(orchard)).width > 75.0

  (before, _) = middle_of(tab, terrace_of(orchard))
  hold_at(tab, 516.0, 5.0)
  tab.point_at(css("canvas"), 536.0, 5.0)
  tab.pointer_up()
  wait(1s)
  expect (middle_of(tab, terrace_of(orchard)).0 - before - 20.0).abs() < 1.0
  expect tags_saying(tab, "You") == 0
}
