// The park makes room for the record, in a window that's large enough.
import math { tau }
import shading { Vec2, vec2 }
import test_tabs { BoundingBox, BrowserTab, css, wait }
import lake/shore
import ./looking { open_pond }

with test_tabs

fn toggle_record(tab: BrowserTab) {
  tab.press("r")
  wait(300ms)
}

fn terraces(tab: BrowserTab) -> List<BoundingBox> { tab.bounding_boxes(css(".terrace")) }

// Where places in the park are in the window. It goes by the terraces' buttons, and not by the code
// that frames the park.
fn pixels_of(tab: BrowserTab, places: [Vec2]) -> List<(F64, F64)> {
  boxes = terraces(tab)
  (first, scale) = (boxes[0], boxes[0].width / 18.0)
  is_turned = boxes[0].y > boxes[1].y
  places.map(place => {
    way = place - shore.terrace(0)
    (right, down) = if is_turned { (-way.y, way.x) } else { (way.x, way.y) }
    (first.x + (9.0 + F64(right)) * scale, first.y + (9.0 + F64(down)) * scale)
  })
}

// How many points of the water's edge, terraces and tags are under the record.
fn under_record(tab: BrowserTab) -> (Int, Int, Int) {
  record = tab.bounding_box(css(".record"))
  edge = pixels_of(tab, List.filled_by(200, k => shore.around(F32(k) * tau / 200, 0.5)))
  (
    edge.count(((x, y)) => record.overlaps(BoundingBox { x, y, width: 1.0, height: 1.0 })),
    terraces(tab).count(box => record.overlaps(box)),
    tab.bounding_boxes(css(".tag")).count(box => record.overlaps(box)),
  )
}

test "with the record open, Heron Point and the water off Boathouse can be seen and used" {
  set_time_limit(15m)
  (width, height) = each((1200, 700), (1280, 760), (1920, 1080))
  tab = open_pond()
  tab.resize(width, height, pixel_ratio: 640.0 / F64(width))
  wait(300ms)
  before = terraces(tab)
  toggle_record(tab)
  expect under_record(tab) == (0, 0, 0)

  // In this scene nobody feeds at that end of the lake, so any peas there are the viewer's.
  looking.start_scene(tab, "Two to one")
  [(x, y), (far_x, far_y)] = pixels_of(tab, [shore.offshore(0, 12), shore.offshore(0, 40)])
    else panic("there are two places")
  tab.point_at(css("canvas"), x, y)
  tab.pointer_down()
  wait(3s)
  tab.pointer_up()
  tab.press("p")
  tab.click("Who feeds at Heron Point")
  tab.click(css("[role=menuitemradio] span", text: "Generous"))
  wait(300ms)
  looking.draw(tab)
  expect peas_around(tab, x, y) >= 5 and peas_around(tab, far_x, far_y) == 0
  [(hx, hy)] = pixels_of(tab, [shore.terrace(7)]) else panic("there's one place")
  expect looking.is_gold(tab.color_at(css("canvas"), hx, hy))
  expect tab.texts(css(".tag")).any(tag => tag.starts_with("Boathouse You "))
  expect under_record(tab) == (0, 0, 0)

  toggle_record(tab)
  expect terraces(tab) == before
}

fn peas_around(tab: BrowserTab, x: F64, y: F64) -> Int {
  List
    .filled_by(49, k => (x + F64(k % 7 - 3) * 3.0, y + F64(k / 7 - 3) * 3.0))
    .count(((across, down)) => looking.is_pea(tab.color_at(css("canvas"), across, down)))
}
