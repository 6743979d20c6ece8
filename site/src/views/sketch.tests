import ../rules/piece { Move }
import ../rules/point { Point, Turn }
import ../rules/puzzles { Puzzle }

test "the ladder is drawn standing up" {
  poses = upright(Puzzle.ladder.target() else panic("it has one"))
  size = Bounds.of(poses.flat_map(pose => pose.corners())).size()
  expect (size - vec2(3.0, 5.0)).length() < 1e-9
}

test "an assembly stands as its sketch does, whichever way it was facing" (turn: Turn) {
  square = Piece { form: :square }
  bend = [square, square.neighbor(0, :square), square.neighbor(1, :square)]
  poses = like_sketch(bend[..].map(piece => piece.moved(Move { turn, shift: Point {} })))
  wanted = upright(Shape.of(bend))
  offset =
    Bounds.of(wanted.map(pose => pose.at)).center() - Bounds.of(poses.map(pose => pose.at)).center()
  expect poses.all(pose => wanted.any(other => (pose.at + offset - other.at).length() < 1e-9))
}

expect outlines([Pose { form: :square, at: vec2(1.0, 2.0), facing: direction(0) }])
  == "M0.50 1.50L1.50 1.50L1.50 2.50L0.50 2.50Z"
