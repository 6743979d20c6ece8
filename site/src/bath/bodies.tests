import vectors { vec2 }

fn is_near(one: Vec, other: Vec) -> Bool { (one - other).length() < 1e-9 }

test "a merge moves only the guest, and a split moves nothing" {
  var bodies = Bodies([
    Pose { form: :square, at: vec2(5.0, 5.0), facing: direction(3) },
    Pose { form: :square, at: vec2(9.0, 2.0), facing: heading(0.4) },
  ])

  // The host has had a quarter turn, so its top edge faces right.
  bodies.merge(1, 0, bodies.pieces[1].docking(2, bodies.pieces[0], 0))
  expect is_near(bodies.poses[0].at, vec2(5.0, 5.0)) and is_near(bodies.poses[1].at, vec2(6.0, 5.0))
  expect is_near(bodies.poses[1].middle(2), bodies.poses[0].middle(0))
  expect is_near(bodies.of(1).at, vec2(5.5, 5.0)) and bodies.of(1).mass == 2.0

  bodies.split([each(0, 1)])
  expect bodies.of(0).tiles == [0] and bodies.of(1).tiles == [1]
  expect is_near(bodies.poses[0].at, vec2(5.0, 5.0)) and is_near(bodies.of(1).at, vec2(6.0, 5.0))
}
