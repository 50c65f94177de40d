import shading { Vec2, direction, vec2 }
import test_tabs { becomes_true, css, open_blank_tab, open_tab, wait }
import lake/shore { boathouse, mill_steps, old_ferry, orchard, reed_bed, willows }
import ./helpers/looking { color_of, colors_around, draw, on_ring }
import ./helpers/tabs {
  follow_duck_at, hold_at, middle_of, open_pond, pick, play_for, set_rate, strand_a_duck,
  tags_saying, terrace_of,
}
import ./picture/marker
import ./picture/terrace
import ./report { BankReport }
import ./world

with test_tabs

test "a browser with no GPU is told so" {
  tab = open_tab("/")
  wait(1s)
  expect tab.is_visible("This page needs WebGPU.")
}

test "the page opens playing, unless the device asks for reduced motion" {
  expect open_tab("/").attribute("Play", "aria-pressed") == "true"

  still = open_blank_tab()
  still.set_reduced_motion(true)
  still.visit("/")
  expect still.attribute("Pause", "aria-pressed") == "true"
}

fn tag_text(title: Str, seen: BankReport) -> Text {
  "{shore.name(seen.bank)} {title} {seen.food}% of food {seen.ducks}% of ducks"
}

test "the tags and the ledger give the pond's figures" {
  set_time_limit(5m)
  tab = open_pond()
  opening = world.open()
  (banks, lake) = (opening.report().banks, opening.pond.lake)
  expect tab.texts(css(".tag")).filter(text => not text.contains("Nobody")) == [
    tag_text("Erratic", banks[boathouse]),
    tag_text("Generous", banks[old_ferry]),
    tag_text("Stingy", banks[orchard]),
  ]

  // The erratic feeder's tag comes first. It has much of the food and few of the ducks.
  (food, ducks) =
    (tab.bounding_boxes(css(".trend .food"))[0], tab.bounding_boxes(css(".trend .ducks"))[0])
  expect food.y + food.height < ducks.y and food.width > 50.0

  (thrown, eaten) = (lake.peas.thrown.with_commas(), lake.peas.eaten().with_commas())
  floating = lake.peas.floating.size.with_commas()
  expect tab.texts(css(".ledger p")) == [
    "{thrown} peas = {eaten} eaten + {floating} floating + {lake.peas.sunk} sunk",
    "{lake.ducks.count(bird => bird.is_crossing)} of 2,400 ducks are on their way",
    "Pushy white ducks: 13% of the flock, 25% of the meals",
  ]
}

test "the viewer can bring a feeder to a bank, and send one home" {
  set_time_limit(15m)
  tab = open_pond(sharpness: 0.5)
  pick(tab, reed_bed, "Generous")
  pick(tab, old_ferry, "Nobody")
  play_for(tab, 4s)
  draw(tab)
  expect looking.is_gold(color_of(tab, shore.terrace(reed_bed)))
  expect looking.is_stone(color_of(tab, shore.terrace(old_ferry)))
  expect looking.is_pea(on_ring(tab, reed_bed, terrace.food_radius, 0.05))
}

test "a steady feeder has its own color, and its tag gives the rate, which is 100 at first" {
  set_time_limit(15m)
  tab = open_pond(sharpness: 0.5)
  pick(tab, willows, "Steady")
  wait(300ms)
  draw(tab)
  expect looking.is_mint(color_of(tab, shore.terrace(willows)))
  expect tags_saying(tab, "Steady 100/s") == 1

  // Choosing Steady again keeps the rate.
  set_rate(tab, willows, 250)
  wait(300ms)
  pick(tab, willows, "Steady")
  wait(300ms)
  expect tags_saying(tab, "Steady 250/s") == 1

  tab.click(terrace_of(willows))
  tab.click("Steady rate")
  expect tab.texts(css(".rates button")) == List.filled_by(40, k => "{k + 1}0")
  expect tab.texts(css(".rates [aria-checked=true]")) == ["250"]
}

test "holding the water throws peas there, and ducks set out for the viewer" {
  set_time_limit(15m)
  tab = open_pond()
  aim = shore.offshore(mill_steps, 12)
  (x, y) = tabs.pixel_of(aim)
  hold_at(tab, x, y)
  wait(5s)
  tab.pointer_up()
  tab.click("Pause")
  draw(tab)
  expect looking.is_coral(color_of(tab, shore.terrace(mill_steps)))
  expect colors_around(tab, aim, 4, 20).count(looking.is_pea) > 5
  yours = tab.texts(css(".tag")).filter(text => text.starts_with("Mill Steps You "))
  expect yours.size == 1 and not yours[0].contains(" 0%")
}

test "zooming and dragging move the picture and its buttons together" {
  set_time_limit(15m)
  tab = open_pond(sharpness: 0.5)
  tab.click("Zoom in")
  expect tab.bounding_box(terrace_of(orchard)).width == 144.0

  // Two fingers drag the view, even from the water.
  tab.finger_down(css("canvas"), 400.0, 200.0, finger: 1)
  tab.finger_down(css("canvas"), 600.0, 200.0, finger: 2)
  tab.finger_move(css("canvas"), 400.0, 480.0, finger: 1)
  tab.finger_move(css("canvas"), 600.0, 480.0, finger: 2)
  tab.finger_up(finger: 1)
  tab.finger_up(finger: 2)
  draw(tab)
  (x, y) = middle_of(tab, terrace_of(orchard))
  expect y > 50.0 and looking.is_sky_blue(tab.color_at(css("canvas"), x, y))

  tab.click("Show all")
  expect tab.bounding_box(terrace_of(orchard)).width == 72.0
}

test "a followed duck is ringed, and its card gives the sums behind its swim" {
  set_time_limit(15m)
  opening = world.open()
  lake = opening.pond.lake
  k = lake.duck_nearest(vec2(-15, 15)) else panic("there are no ducks")
  move = lake.ducks[k].mind.reason else panic("a duck in open water should be crossing")

  tab = open_pond()
  follow_duck_at(tab, lake.ducks[k].at)
  draw(tab)
  expect looking.is_white(color_of(tab, lake.ducks[k].at + vec2(marker.radius, 0)))
  expect tab.has_text(css(".duck-card"), "Bound for {shore.name(move.bank)}")
  expect tab.texts(css(".bar b"))
    == [move.gain, move.cost].map(crumbs => "{(F64(crumbs) / 1000.0).to_fixed(1)} peas")
  (caught, expected) = (F64(move.luck) / 50.0, F64(move.expected) / 50.0)
  expect tab.is_visible("Was catching {caught.to_fixed(1)} a minute when it looked.")
  expect tab.is_visible("Expects {expected.to_fixed(1)} a minute at {shore.name(move.bank)}.")
  expect tab.is_visible("The gain covers the swim, so off it goes.")

  // Once the view is zoomed in, it glides over to the duck.
  tab.click("Zoom in")
  wait(4s)
  (bank_x, _) = middle_of(tab, terrace_of(orchard))
  expect (bank_x - 516.0 - F64(shore.terrace(orchard).x - lake.ducks[k].at.x) * 8.0).abs() < 2.0

  tab.click("Stop following")
  wait(500ms)
  expect tab.count(css(".duck-card")) == 0
  tab.click("Follow a duck")
  wait(500ms)
  expect tab.count(css(".duck-card")) == 1
}

test "a duck's card says when it's left behind, and how it weighs its own bank's peas" {
  set_time_limit(15m)
  tab = open_pond()
  strand_a_duck(tab)
  expect tab.has_text(css(".duck-card"), "Left behind by Old Ferry")
  tab.press("p")
  expect becomes_true(30s, () => tab.has_text(css(".duck-card"), " at Old Ferry."))
  expect tab.has_text(css(".duck-card"), "Left behind by Old Ferry")
  expect tab.is_visible("Cost of swim")
}

test "a duck that last weighed Willows, where nobody throws, says that it saw no peas" {
  set_time_limit(15m)
  lake = world.open().pond.lake
  k = lake.ducks.find_where(bird => bird.is_at(old_ferry) and bird.passed_up?.bank == willows)
    else panic("no duck has looked at Willows")

  tab = open_pond()
  follow_duck_at(tab, lake.ducks[k].at)
  expect tab.texts(css(".duck-card p")) == [
    "At Old Ferry, with {lake.peas.bellies[k].with_noun("pea", "peas")} inside.",
    "Lately catching {(F64(lake.ducks[k].mind.luck) / 50.0).to_fixed(1)} a minute.",
    "Saw no peas land at Willows, so it stays.",
  ]
}

// A card's weighing ends with two rates, the gain and the cost.
test "whenever a card has a weighing, its gain is what its two rates give" {
  set_time_limit(15m)
  tab = open_pond()
  follow_duck_at(
    tab,
    each(vec2(-15, 15), shore.offshore(old_ferry, 15), shore.offshore(orchard, 10)),
  )
  tab.click("Play")
  var weighings = 0
  for seconds in 0..120 {
    if seconds >= 45 and weighings > 20 { break }
    wait(1s)
    if tab.count(css(".bar")) == 0 { continue }
    figures =
      tab.texts(css(".duck-card b")).filter_map(text => text.replace(" peas", "").to_float())
    [.., caught, expected, gain, _] = figures else panic("the card lacks a figure")
    expect (gain - 0.6 * (expected - caught)).abs() <= 0.15
    weighings += 1
  }

  expect weighings > 20
}

test "with a feeder on every bank, no panel covers another or leaves the window" {
  set_time_limit(5m)
  tab = open_pond()
  for bank in shore.banks() { pick(tab, bank, "Generous") }

  for (width, height) in [(1920, 950), (1366, 650), (1280, 800), (1024, 768), (390, 780)] {
    tab.resize(width, height)
    wait(500ms)
    boxes = tab.bounding_boxes(css(".glass"))
    expect boxes.size == 11
    for box in boxes {
      expect boxes.count(other => other.overlaps(box)) == 1
      expect box.x >= 0.0 and box.x + box.width <= F64(width)
      expect box.y >= 0.0 and box.y + box.height <= F64(height)
    }
  }
}

test "the keys throw, pause and open the help" {
  set_time_limit(5m)
  tab = open_pond()
  tab.press("t")
  wait(2s)
  expect tags_saying(tab, "You") == 1
  expect tab.attribute("Play", "aria-pressed") == "true"
  tab.press("p")
  expect tab.attribute("Pause", "aria-pressed") == "true"

  tab.press("?")
  expect tab.is_visible("Nobody tells the ducks where to go")
  tab.click("Back to the ducks")
  expect not tab.is_visible("Nobody tells the ducks where to go")
}

test "the wheel zooms, and a drag on the land moves the view and throws nothing" {
  set_time_limit(5m)
  tab = open_pond()
  tab.scroll_by(css("canvas"), 0.0, -30.0)
  expect tab.bounding_box(terrace_of(orchard)).width > 75.0

  (before, _) = middle_of(tab, terrace_of(orchard))
  hold_at(tab, 516.0, 5.0)
  tab.point_at(css("canvas"), 536.0, 5.0)
  tab.pointer_up()
  wait(1s)
  expect (middle_of(tab, terrace_of(orchard)).0 - before - 20.0).abs() < 1.0
  expect tags_saying(tab, "You") == 0
}
