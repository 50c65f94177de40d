// The park makes room for the record, in a window that's large enough.
import math { tau }
import shading { Vec2, vec2 }
import test_tabs { BoundingBox, BrowserTab, css, wait }
import lake/shore { boathouse, heron_point }
import ./helpers/boxes { covered_terraces, hidden_tags }
import ./helpers/looking { draw }
import ./helpers/tabs {
  follow_duck_at, hold_at, open_full_pond, open_pond, pick, resize, save, start_scene,
}

with test_tabs

fn toggle_record(tab: BrowserTab) {
  tab.press("r")
  wait(300ms)
}

fn terraces(tab: BrowserTab) -> List<BoundingBox> { tab.bounding_boxes(css(".terrace")) }

// Where places in the park are in the window. It goes by the terraces' buttons, and not by the code
// that frames the park.
fn pixels_of(tab: BrowserTab, places: [Vec2]) -> List<(F64, F64)> {
  boxes = terraces(tab)
  (first, scale) = (boxes[0], boxes[0].width / 18.0)
  is_turned = boxes[0].y > boxes[1].y
  places.map(place => {
    way = place - shore.terrace(0)
    (right, down) = if is_turned { (-way.y, way.x) } else { (way.x, way.y) }
    (first.x + (9.0 + F64(right)) * scale, first.y + (9.0 + F64(down)) * scale)
  })
}

// How many points of the water's edge, terraces and tags are under the record.
fn under_record(tab: BrowserTab) -> (Int, Int, Int) {
  record = tab.bounding_box(css(".record"))
  edge = pixels_of(tab, List.filled_by(200, k => shore.around(F32(k) * tau / 200, 0.5)))
  (
    edge.count(((x, y)) => record.overlaps(BoundingBox { x, y, width: 1.0, height: 1.0 })),
    terraces(tab).count(box => record.overlaps(box)),
    tab.bounding_boxes(css(".tag")).count(box => record.overlaps(box)),
  )
}

test "with the record open, Heron Point and the water off Boathouse can be seen and used" {
  set_time_limit(15m)
  (width, height) = each((1200, 700), (1280, 760), (1920, 1080))
  tab = open_pond()
  tab.resize(width, height, pixel_ratio: 640.0 / F64(width))
  wait(300ms)
  before = terraces(tab)
  toggle_record(tab)
  expect under_record(tab) == (0, 0, 0)

  // In this scene nobody feeds at that end of the lake, so any peas there are the viewer's.
  start_scene(tab, "Two to one")
  [(x, y), (far_x, far_y)] = pixels_of(tab, [
    shore.offshore(boathouse, 12),
    shore.offshore(boathouse, 40),
  ]) else panic("there are two places")
  hold_at(tab, x, y)
  wait(3s)
  tab.pointer_up()
  tab.press("p")
  pick(tab, heron_point, "Generous")
  wait(300ms)
  draw(tab)
  expect peas_around(tab, x, y) >= 5 and peas_around(tab, far_x, far_y) == 0
  [(hx, hy)] = pixels_of(tab, [shore.terrace(heron_point)]) else panic("there's one place")
  expect looking.is_gold(tab.color_at(css("canvas"), hx, hy))
  expect tab.texts(css(".tag")).any(tag => tag.starts_with("Boathouse You "))
  expect under_record(tab) == (0, 0, 0)

  toggle_record(tab)
  expect terraces(tab) == before
}

fn peas_around(tab: BrowserTab, x: F64, y: F64) -> Int {
  List
    .filled_by(49, k => (x + F64(k % 7 - 3) * 3.0, y + F64(k / 7 - 3) * 3.0))
    .count(((across, down)) => looking.is_pea(tab.color_at(css("canvas"), across, down)))
}

// Wide, square and tall windows, from the smallest in which the park makes room.
fn large_windows() -> List<(Int, Int)> {
  [1200, 1280, 1440, 1920, 3440].flat_map(
    width => [700, 760, 900, 1080, 1200, 1300, 2000].map(height => (width, height))
  )
}

test "in any large window, all of the park is clear of the record, and goes back as it closes" {
  set_time_limit(15m)
  (has_touch, has_card) = each((false, false), (false, true), (true, true))
  tab = open_full_pond(has_touch: has_touch)
  if has_card { follow_duck_at(tab, vec2(-15, 15)) }
  expect tab.is_visible("Cost of swim") == has_card
  for (width, height) in large_windows() {
    resize(tab, width, height)
    before = terraces(tab)
    toggle_record(tab)
    expect (width, height, under_record(tab)) == (width, height, (0, 0, 0))
    expect (width, height, covered_terraces(tab), hidden_tags(tab, width, height))
      == (width, height, 0, 0)

    // The park is still whole, and gives up little more than the record's width.
    expect terraces(tab).all(box => {
      0.0 < box.x < F64(width) - box.width and 0.0 < box.y < F64(height) - box.height
    })

    expect terraces(tab)[0].width > before[0].width * F64(width - 450) / F64(width)
    expect tab.is_disabled("Zoom out")
    toggle_record(tab)
    expect terraces(tab) == before
  }
}

test "the park keeps clear of an open record as the window changes" {
  set_time_limit(15m)
  tab = open_pond()
  toggle_record(tab)
  for (width, height) in large_windows() {
    resize(tab, width, height)
    expect (width, height, under_record(tab), covered_terraces(tab))
      == (width, height, (0, 0, 0), 0)
  }
}

test "opening or closing the record never zooms the viewer out" {
  set_time_limit(5m)
  tab = open_pond()
  resize(tab, 1280, 760)
  if each(false, true) { toggle_record(tab) }
  match each(0, 1, 4) {
    0 => tab.scroll_by(css("canvas"), 0.0, -30.0)
    presses => for _ in 0..presses { tab.press("i") }
  }

  for _ in 0..3 {
    before = terraces(tab)[0].width
    toggle_record(tab)
    expect terraces(tab)[0].width > before - 0.1 and not tab.is_disabled("Zoom out")
  }

  if tab.count(css(".record")) == 0 { toggle_record(tab) }
  tab.click("Show all")
  expect under_record(tab) == (0, 0, 0)
}

test "T throws at the same place whether or not the record is open, so the file is the same" {
  set_time_limit(5m)
  keys: List<Text> = each([], ["i", "right"])
  files = [false, true].map(is_open => {
    tab = open_pond()
    resize(tab, 1280, 760)
    for key in keys { tab.press(key) }
    if is_open { toggle_record(tab) } else { wait(300ms) }
    tab.press("t")
    wait(9s)
    if not is_open { toggle_record(tab) }
    file = save(tab)
    tab.close()
    file
  })

  expect files[0] == files[1] and files[0].contains(",You,")
}
