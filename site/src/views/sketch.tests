import ../rules/puzzles { Puzzle }

test "the ladder is drawn standing up" {
  poses = upright(Puzzle.ladder.target() else panic("it has one"))
  size = Bounds.of(poses.flat_map(pose => pose.corners())).size()
  expect (size - vec2(3.0, 5.0)).length() < 1e-9
}

expect outlines([Pose { form: :square, at: vec2(1.0, 2.0), facing: direction(0) }])
  == "M0.50 1.50L1.50 1.50L1.50 2.50L0.50 2.50Z"
