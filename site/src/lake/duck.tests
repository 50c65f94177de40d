import shading { vec2 }

fn duck_of(manner: Manner) -> Duck {
  var rng = random.new(1)
  Duck(manner, 0, Vec2.zero(), edit rng)
}

test "a pushy duck expects a double share" {
  var pushy = duck_of(:pushy).mind, meek = duck_of(:meek).mind
  landed: [Size; _] = [200, 0, 0, 0, 0, 0, 0, 0]
  pushy.see(landed)
  meek.see(landed)
  pushy.end_look(true, 0)
  meek.end_look(true, 0)

  // Each believes in 100 peas, and would bring the crowd's clout up to 100.
  expect pushy.weigh(0, 98, 1).expected == 2000 and meek.weigh(0, 99, 1).expected == 1000
}

test "a meek duck gives way twice as fast as a pushy one, and only when they touch" {
  (meek, pushy) = (duck_of(:meek), duck_of(:pushy))
  (yielding, resisting) = (meek.shove_from(pushy, vec2(1, 0)), pushy.shove_from(meek, vec2(-1, 0)))
  expect yielding.x < -1 and (yielding + resisting * 2).length() < 0.001
  expect meek.shove_from(pushy, vec2(1.75, 0)) == Vec2.zero()
}
