import ../rules/point { direction }

fn squares_at(places: [F64]) -> Bodies {
  Bodies(places.map(x => Pose { form: :square, at: vec2(x, 0.0), facing: direction(0) }))
}

test "overlapping tiles push each other equally, and the dish pushes inward" {
  var bodies = squares_at([0.0, 0.9, 5.0, 9.8])
  keep_in_dish(edit bodies, 10.0)
  _ = collide(edit bodies, 10.0)
  [left, right, alone, outer] = bodies.all.map(body => body.velocity.x) else panic("there are four")
  expect left < 0.0 and right == -left and alone == 0.0 and outer < 0.0
}

fn distance_jostled(celsius: F64) -> F64 {
  var bodies = squares_at([0.0]), rng = random.new(1)
  for _ in 0..60 { jostle(edit bodies.all[0], Conditions { celsius }, edit rng) }
  bodies.all[0].at.length()
}

expect distance_jostled(90.0) > 2.0 * distance_jostled(10.0) > 0.0
