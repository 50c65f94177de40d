fn framing_for(width: F32, height: F32) -> Framing {
  var framing = Framing()
  framing.resize(vec2(width, height))
  framing
}

fn are_close(a: Vec2, b: Vec2) -> Bool { (a - b).length() < 0.01 }

test "the park fills a wide window, and is turned to fill a tall one" {
  expect are_close(framing_for(1032, 700).to_window(vec2(129, 10)), vec2(1032, 390))
  expect are_close(framing_for(700, 1032).to_window(vec2(129, 10)), vec2(310, 1032))
  expect are_close(framing_for(700, 1032).to_park(vec2(310, 1032)), vec2(129, 10))
}

test "zooming keeps the same place under the pointer" (is_tall: Bool) {
  var framing = if is_tall { framing_for(608, 1032) } else { framing_for(1032, 608) }
  pixel = vec2(200, 450)
  place = framing.to_park(pixel)
  framing.drag(pixel, pixel, 3)
  expect framing.zoom == 3 and are_close(framing.to_window(place), pixel)
}

test "no dragging loses the park, and zooming out brings it all back" (
  moves: List<(i16, i16, u8)>,
) {
  var framing = framing_for(1032, 608)
  for (x, y, factor) in moves {
    framing.drag(vec2(500, 300), vec2(F32(x), F32(y)), F32(factor) / 16)
    expect 1 <= framing.zoom <= most_zoom
    expect framing.center.x.abs() < 129 and framing.center.y.abs() < 76
  }

  framing.drag(vec2(0, 0), vec2(0, 0), 0)
  expect are_close(framing.to_park(vec2(0, 0)), vec2(-129, -76))
}

// A window of at least 1,200 by 700, and the record as the styles place it there.
fn large_window(wider: u8, taller: u8) -> (Vec2, Rect) {
  window = vec2(1200 + F32(wider) * 10, 700 + F32(taller) * 6)
  (window, Rect { top_left: vec2(window.x - 398, 14), bottom_right: vec2(window.x - 14, 570) })
}

test "however the view was moved, the record never zooms it out, and the picture fits the pointer" (
  wider: u8,
  taller: u8,
  moves: List<(i16, i16, u8)>,
) {
  (window, box) = large_window(wider, taller)
  var framing = framing_for(window.x, window.y), is_open = false
  for (x, y, factor) in moves {
    framing.drag(vec2(500, 300), vec2(F32(x), F32(y)), F32(factor) / 16)
    before = copy framing
    is_open = not is_open
    framing.resize(window, record: if is_open { box } else { none })
    expect framing.is_zoomed_in() == before.is_zoomed_in() and framing.zoom <= most_zoom
    if before.is_zoomed_in() { expect framing.pixels_per_foot() >= before.pixels_per_foot() }

    camera = framing.camera()
    corners = [framing.to_park(Vec2.zero()), framing.to_park(window)]
    expect are_close(camera.top_left, corners[0].min(corners[1]))
    expect are_close(camera.top_left + camera.size, corners[0].max(corners[1]))
  }
}

test "at any zoom, each terrace can be brought out from under the record" (
  wider: u8,
  taller: u8,
  factor: u8,
  bank: shore.Bank,
) {
  (window, box) = large_window(wider, taller)
  var framing = Framing()
  framing.resize(window, record: box)
  framing.drag(vec2(500, 300), vec2(500, 300), F32(factor) / 16)
  framing.look_at(shore.terrace(bank))

  // Close up, a terrace may be wider than the view, so this goes by its middle.
  expect 0 < framing.to_window(shore.terrace(bank)).x < box.top_left.x
}
