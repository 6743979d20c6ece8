test "turning a point agrees with trigonometry" (a: i8, b: i8, c: i8, d: i8, turn: Turn) {
  point = Point { a, b, c, d }
  expect (point.turned(turn).to_vec() - point.to_vec().rotate(direction(turn))).length() < 1e-9
}

// A quarter turn takes right to down.
expect (Point { a: 6 }.turned(3).to_vec() - vectors.vec2(0.0, 1.0)).length() < 1e-9
