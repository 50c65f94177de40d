test "night is dark but not black, except by a lamp, and the day comes round again" {
  (day, night) = (at_time(10), at_time(135))
  lamps = [vec2(50, 0)]
  expect day.falling_on(vec2(50, 5), lamps) == white
  expect 0.05 < night.falling_on(vec2(-50, 0), lamps).g < 0.2
  expect night.falling_on(vec2(50, 5), lamps).g > 0.7
  expect (at_time(F32(day_seconds) + 10).shadow - day.shadow).length() < 0.001
}

test "a firefly blinks by night, shows nothing by day, and stays near its tree" {
  tree = Tree { at: vec2(40, -70), radius: 3, twist: 1, color: white }
  times = List.filled_by(50, k => F32(k) / 5)
  glows = times.map(time => at_time(135).firefly_at(tree, vec2(0.5, 0.5), time).a)
  expect glows.any(glow => glow > 0.9) and glows.any(glow => glow == 0)
  expect times.all(time => at_time(10).firefly_at(tree, vec2(0.5, 0.5), time).a == 0)

  places = times.map(time => firefly_quad(tree, time).center)
  expect places.all(at => (at - tree.at).length() < 12)
  expect places.any(at => (at - places[0]).length() > 3)
}
