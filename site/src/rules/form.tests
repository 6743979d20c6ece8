test "every outline closes, with edges one unit long, inside its radius" (form: Form) {
  var area = 0.0
  for edge in 0..form.sides {
    (from, to) = (form.corner(edge).to_vec(), form.corner((edge + 1) % form.sides).to_vec())
    expect ((to - from).length() - 1.0).abs() < 1e-9
    expect from.length() <= form.radius + 1e-9
    expect form.middle(edge).to_vec().dot(point.direction(form.facing(edge))) > 0.25
    area += from.cross(to) / 2.0
  }

  expect (area - form.area).abs() < 0.001
}

test "an outline looks the same after just the multiples of its period" (form: Form, turn: Turn) {
  outline = walk_around(form)
  is_same = outline.map(corner => corner.turned(turn)).sorted() == outline.sorted()
  expect is_same == (turn % form.period == 0)
}
