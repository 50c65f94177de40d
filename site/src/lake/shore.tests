test "each terrace is on land, with water in front and room to spare" (bank: Bank) {
  expect inland(terrace(bank)) > 5 and inland(offshore(bank, 0)).abs() < 0.1
  expect inland(offshore(bank, 2)) < 0 and inland(offshore(bank, 30)) < -20
  expect nearest_bank(offshore(bank, 5)) == bank
  for other in banks() {
    expect other == bank or (terrace(other) - terrace(bank)).length() > 4 * terrace_radius
  }
}

test "the middle of the lake is far from land" { expect inland(Vec2.zero()) < -40 }

test "any place can be moved onto the water, and one that's there stays put" (x: i16, y: i16) {
  at = vec2(F32(x), F32(y))
  expect inland(afloat(at, 1)) <= -1
  expect inland(at) > -1 or afloat(at, 1) == at
}

test name {
  boathouse   => "Boathouse"
  reed_bed    => "Reed Bed"
  mill_steps  => "Mill Steps"
  old_ferry   => "Old Ferry"
  willows     => "Willows"
  bandstand   => "Bandstand"
  orchard     => "Orchard"
  heron_point => "Heron Point"
}
