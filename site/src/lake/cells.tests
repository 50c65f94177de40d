import shading { vec2 }

// The points are packed in near the grid's corner, so that some are close and some are off its
// edge.
fn place(point: (u8, u8)) -> Vec2 { vec2(F32(point.0) / 16 - 124, F32(point.1) / 16 - 68) }

test "it finds just what a look at every place would" (points: List<(u8, u8)>, near: (u8, u8)) {
  places = points.map(place)
  var found = List<Int>()
  Cells.of(places).each_near(place(near), 5, (k, _) => found.push(k))

  var expected = List<Int>()
  for k, at in places {
    if (at - place(near)).length_squared() < 25 { expected.push(k) }
  }

  expect found.sorted() == expected
}
