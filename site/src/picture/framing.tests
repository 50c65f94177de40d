fn framing_for(width: F32, height: F32) -> Framing {
  var framing = Framing()
  framing.resize(vec2(width, height))
  framing
}

fn are_close(a: Vec2, b: Vec2) -> Bool { (a - b).length() < 0.01 }

test "the park fills a wide window, and is turned to fill a tall one" {
  expect are_close(framing_for(1032, 700).to_window(vec2(129, 10)), vec2(1032, 390))
  expect are_close(framing_for(700, 1032).to_window(vec2(129, 10)), vec2(310, 1032))
  expect are_close(framing_for(700, 1032).to_park(vec2(310, 1032)), vec2(129, 10))
}

test "zooming keeps the same place under the pointer" (is_tall: Bool) {
  var framing = if is_tall { framing_for(608, 1032) } else { framing_for(1032, 608) }
  pixel = vec2(200, 450)
  place = framing.to_park(pixel)
  framing.drag(pixel, pixel, 3)
  expect framing.zoom == 3 and are_close(framing.to_window(place), pixel)
}

test "no dragging loses the park, and zooming out brings it all back" (
  moves: List<(i16, i16, u8)>,
) {
  var framing = framing_for(1032, 608)
  for (x, y, factor) in moves {
    framing.drag(vec2(500, 300), vec2(F32(x), F32(y)), F32(factor) / 16)
    expect 1 <= framing.zoom <= most_zoom
    expect framing.center.x.abs() < 129 and framing.center.y.abs() < 76
  }

  framing.drag(vec2(0, 0), vec2(0, 0), 0)
  expect are_close(framing.to_park(vec2(0, 0)), vec2(-129, -76))
}
