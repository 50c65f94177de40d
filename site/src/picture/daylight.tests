test "night is dark but not black, except by a lamp, and the day comes round again" {
  (day, night) = (at_time(10), at_time(135))
  lamps = [vec2(50, 0)]
  expect day.falling_on(vec2(50, 5), lamps) == white
  expect 0.05 < night.falling_on(vec2(-50, 0), lamps).g < 0.2
  expect night.falling_on(vec2(50, 5), lamps).g > 0.7
  expect (at_time(F32(day_seconds) + 10).shadow - day.shadow).length() < 0.001
}
