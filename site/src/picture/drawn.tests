// Tests that open the page, and look in its picture for each thing that's drawn.
import shading { Vec2, vec2 }
import test_tabs { BrowserTab, css, wait }
import lake/duck { Duck }
import lake/peas { Pea }
import lake/shore { boathouse, old_ferry, orchard, reed_bed, willows }
import ../experiment
import ../helpers/looking { color_of, colors_around, draw, on_ring }
import ../helpers/tabs { follow_duck_at, middle_of, open_pond, pick, play_for, terrace_of }
import ../world
import ./daylight
import ./plants
import ./terrace
import ./trees

with test_tabs

// Three in four of a sample have to pass, since something may happen to be in front of a few.
fn mostly(places: [Vec2], passes: fn(Vec2) -> Bool, sample: Size = 12) -> Bool {
  places.size >= sample and places[..sample].count(passes) * 4 >= sample * 3
}

fn head_of(bird: Duck) -> Vec2 { bird.at + bird.heading * (bird.manner.size * 0.29) }

test "the water, the ducks, the peas and the plants are each drawn where they are" {
  set_time_limit(15m)
  tab = open_pond(sharpness: 1.6)
  draw(tab)
  expect colors_around(tab, shore.around(1.57, 6), 2, 12).count(looking.is_grass) >= 9
  expect colors_around(tab, shore.offshore(reed_bed, 6), 3, 12).count(looking.is_water) >= 9

  opening = world.open()
  lake = opening.pond.lake
  settled = lake.ducks.filter(bird => not bird.is_crossing and lake.tick - bird.ate > 20)
  pushy = settled.filter(bird => bird.manner == :pushy)
  hens = settled.filter(bird => bird.manner == :meek and bird.quirk >= 0.5)
  drakes = settled.filter(bird => bird.manner == :meek and bird.quirk < 0.5)
  expect mostly(pushy.map(bird => bird.at), at => looking.is_white(color_of(tab, at)))
  expect mostly(hens.map(bird => bird.at), at => looking.is_brown(color_of(tab, at)))
  expect mostly(drakes.map(head_of), at => looking.is_green(color_of(tab, at)))

  peas = lake.peas.floating.filter(pea => 30 < lake.tick - pea.landed < 150)
  expect mostly(peas.map(pea => pea.at), at => looking.is_pea(color_of(tab, at)))

  // A pea in the air is drawn toward the sun from the place below it.
  seen = opening.snapshot(0)
  sunward = -daylight.at_time(seen.time).shadow.normalize_or_zero()
  aloft = seen.flying.filter(pea => pea.at.x < 0 and pea.height > 3)
  expect mostly(
    aloft.map(pea => pea.at + sunward * (pea.height * 0.45)),
    at => looking.is_pea(color_of(tab, at)),
  )

  pads = plants.sow().filter(plant => plant.kind == :flowering_pad)
  expect mostly(pads.map(pad => pad.at), at => color_of(tab, at).r > 180)
  reeds = plants.sow().filter(plant => plant.kind == :reeds and shore.inland(plant.at) < -1)
  expect mostly(reeds.map(clump => clump.at), at => looking.is_reed(color_of(tab, at)))

  // A clump is a star of blades, so a circle drawn through it meets both those and the water.
  apart = reeds.filter(clump => reeds.count(other => (other.at - clump.at).length() < 3) == 1)
  expect apart.size >= 3
  for clump in apart[..3] {
    colors = looking.colors_on_circle(tab, clump.at, clump.radius * 0.5, 30)
    expect colors.count(looking.is_reed) >= 4 and colors.count(looking.is_reed) <= 26
  }

  woods = trees.plant()
  in_view = woods.filter(tree => tree.at.x.abs() < 125 and tree.at.y.abs() < 72)
  alone =
    in_view.filter(tree => woods.count(other => (other.at - tree.at).length() < other.radius) == 1)
  in_blossom = alone.filter(tree => tree.color.r > tree.color.g).map(tree => color_of(tab, tree.at))
  expect in_blossom.size >= 5 and in_blossom.all(color => color.r > color.g)

  // A shader that draws a NaN says so in the console.
  expect tab.browser_messages() == []
}

// How much bluer the picture is at `radius` from these peas than just inside and outside that.
// Peas land so thickly that they cover parts of each other's rings, so this is a mean over many.
fn foam_around(tab: BrowserTab, peas: [Pea], radius: F32) -> Int {
  blues = [radius - 0.3, radius, radius + 0.3].map(feet => {
    peas.sum(pea => looking.colors_on_circle(tab, pea.at, feet, 4).sum(color => color.b))
  })

  (blues[1] - max(blues[0], blues[2])) / (peas.size * 4)
}

test "a pea that has just landed has a ring round it, which spreads and is then gone" {
  set_time_limit(15m)
  tab = open_pond(sharpness: 1.6)
  draw(tab)
  lake = world.open().pond.lake
  in_the_open = lake.peas.floating
    .filter(pea => lake.ducks.all(bird => (bird.at - pea.at).length() > 2))
    .sorted_by(pea => lake.peas.floating.count(other => (other.at - pea.at).length() < 2))
  young = in_the_open.filter(pea => 9 <= lake.tick - pea.landed <= 11)[..11]
  older = in_the_open.filter(pea => 14 <= lake.tick - pea.landed <= 16)[..16]
  settled = in_the_open.filter(pea => lake.tick - pea.landed > 30)[..16]

  // A ring spreads a foot and a half in 27 ticks.
  expect foam_around(tab, young, 0.56) > 10 and foam_around(tab, young, 0.83) < 0
  expect foam_around(tab, older, 0.56) < 0 and foam_around(tab, older, 0.83) > 10
  for feet in [0.56, 0.83, 1.5] { expect foam_around(tab, settled, F32(feet)) < 4 }
}

test "a crossing duck's wake is in the color of the feeder that it's bound for" {
  set_time_limit(15m)
  tab = open_pond(sharpness: 1.6)
  draw(tab)

  // These are the places that ducks passed through a third of a second before the picture.
  var earlier = experiment.opening_pond()
  for _ in 0..world.head_start_ticks - 10 { earlier.step() }
  crossing = earlier.lake.ducks.filter(bird => bird.is_crossing and bird.velocity.length() > 8)
  to_erratic = crossing.filter(bird => bird.mind.bank == boathouse).map(bird => bird.at)
  to_generous = crossing.filter(bird => bird.mind.bank == old_ferry).map(bird => bird.at)
  expect mostly(to_erratic, at => looking.is_violet(color_of(tab, at)), sample: 48)
  expect mostly(to_generous, at => looking.is_gold(color_of(tab, at)), sample: 48)
}

test "each feeder stands in rings that end at their shares of the food and the ducks" {
  set_time_limit(15m)
  tab = open_pond()
  draw(tab)
  expect looking.is_gold(color_of(tab, shore.terrace(old_ferry)))
  expect looking.is_violet(color_of(tab, shore.terrace(boathouse)))
  expect looking.is_stone(color_of(tab, shore.terrace(reed_bed)))

  // The pond is under fifteen seconds old, so every pea counts.
  opening = world.open()
  lake = opening.pond.lake
  for bank in [boathouse, old_ferry, orchard] {
    food = F32(lake.crowds[bank].splashes) / F32(lake.peas.thrown)
    expect looking.is_pea(on_ring(tab, bank, terrace.food_radius, food - 0.015))
    expect looking.is_dark(on_ring(tab, bank, terrace.food_radius, food + 0.015))

    arrived = F32(lake.ducks.count(bird => bird.is_at(bank))) / 2400
    ducks = F32(lake.ducks.count(bird => bird.mind.bank == bank)) / 2400
    expect looking.is_white(on_ring(tab, bank, terrace.duck_radius, arrived - 0.015))
    expect 130 < on_ring(tab, bank, terrace.duck_radius, (arrived + ducks) / 2).g < 180
    expect looking.is_dark(on_ring(tab, bank, terrace.duck_radius, ducks + 0.015))
  }
}

test "on a phone the park is turned, and the rings still start from the top" {
  set_time_limit(15m)
  tab = open_pond()
  tab.resize(390, 780)
  wait(200ms)
  draw(tab)
  (x, y) = middle_of(tab, terrace_of(old_ferry))
  expect y < 200.0 and looking.is_gold(tab.color_at(css("canvas"), x, y))
  expect looking.is_pea(tab.color_at(css("canvas"), x + 6.0, y - 18.0))
  expect looking.is_dark(tab.color_at(css("canvas"), x - 6.0, y - 18.0))
  expect tab.bounding_boxes(css(".glass")).all(box => box.x >= 0.0 and box.x + box.width <= 390.0)
}

// The white dots on the 30 feet of a line that start 5 feet from a place.
fn dots_toward(tab: BrowserTab, from: Vec2, to: Vec2) -> Int {
  way = (to - from).normalize_or_zero()
  is_lit = List.filled_by(150, k => looking.is_chalk(color_of(tab, from + way * (5 + F32(k) / 5))))
  List.filled_by(149, k => is_lit[k + 1] and not is_lit[k]).count(starts => starts)
}

test "a dotted line goes from a followed duck to the bank that it's watching, and no other" {
  set_time_limit(15m)
  lake = world.open().pond.lake
  watchers =
    lake.ducks.filter(bird => bird.mind.bank == boathouse and bird.mind.watching == orchard)
  bird = watchers.min_by(one => one.at.length()) else panic("no duck looks away from its bank")

  tab = open_pond(sharpness: 1.6)
  follow_duck_at(tab, bird.at)
  draw(tab)

  // The dots are 1.4 feet apart, and go all the way to the edge of the bank.
  edge = shore.offshore(orchard, -0.5)
  expect 20 <= dots_toward(tab, bird.at, edge) <= 22
  expect 20 <= dots_toward(tab, edge, bird.at) <= 22
  expect dots_toward(tab, bird.at, shore.offshore(boathouse, -0.5)) == 0
  expect dots_toward(tab, bird.at, bird.at * 2 - edge) == 0
}

test "fast forward brings the night, when only the fireflies and the banks with feeders are lit" {
  set_time_limit(15m)
  tab = open_pond()
  tab.set_frame_rate(20)
  tab.click("Fast forward")
  wait(27s)
  tab.click("Pause")
  tab.set_frame_rate(10)
  draw(tab)
  expect color_of(tab, shore.terrace(willows)).r < 120
  expect color_of(tab, shore.terrace(old_ferry)).r > 220
  expect looking.is_pea(on_ring(tab, old_ferry, terrace.food_radius, 0.1))

  // The pond opened at 7 seconds, and has had four for each of the 27 since.
  time: F32 = 115
  flies = trees.plant()
    .map(
      tree => (
        daylight.firefly_quad(tree, time).center,
        daylight.at_time(time).firefly_at(tree, vec2(0.5, 0.5), time).a,
      )
    )
    .filter(((at, _)) => at.x.abs() < 125 and at.y.abs() < 72)
  glowing = flies.filter(((_, glow)) => glow > 0.8).map(((at, _)) => at)
  resting = flies.filter(((_, glow)) => glow == 0).map(((at, _)) => at)
  expect mostly(glowing, at => looking.is_firefly(color_of(tab, at)))
  expect mostly(glowing, at => not looking.is_firefly(color_of(tab, at + vec2(1, 0))))
  expect mostly(resting, at => not looking.is_firefly(color_of(tab, at)))
}

test "with everyone sent home, the peas run out and the park is still drawn" {
  set_time_limit(15m)
  tab = open_pond(sharpness: 0.5)
  for bank in [boathouse, old_ferry, orchard] { pick(tab, bank, "Nobody") }

  play_for(tab, 18s)
  draw(tab)
  expect tab.has_text(css(".ledger"), " + 0 floating")
  expect tab.texts(css(".tag span.food")).all(text => text == "0% of food")
  expect looking.is_stone(color_of(tab, shore.terrace(old_ferry)))
  expect looking.is_white(on_ring(tab, old_ferry, terrace.duck_radius, 0.2))
  expect tab.browser_messages() == []
}

test "the picture stands still until it's played, and outlasts a lost GPU" {
  set_time_limit(15m)
  tab = open_pond(sharpness: 0.5)
  draw(tab)
  first = colors_around(tab, shore.offshore(old_ferry, 20), 10, 12)
  wait(1s)
  draw(tab)
  expect colors_around(tab, shore.offshore(old_ferry, 20), 10, 12) == first

  play_for(tab, 1s)
  draw(tab)
  later = colors_around(tab, shore.offshore(old_ferry, 20), 10, 12)
  expect later != first

  tab.lose_gpu(missing_for: 1s)
  wait(5s)
  draw(tab)
  expect colors_around(tab, shore.offshore(old_ferry, 20), 10, 12) == later
}
