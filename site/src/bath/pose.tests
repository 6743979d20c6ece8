import math
import random
import ../rules/point { heading }

fn square_at(x: F64, angle: F64 = 0.0) -> Pose {
  Pose { form: :square, at: vec2(x, 0.0), facing: heading(angle) }
}

test "squares side by side overlap by as much as they're too close" {
  contact = square_at(0.0).contact(square_at(0.8), 0.0) else panic("they touch")
  expect (contact.depth - 0.2).abs() < 1e-9 and (contact.normal - vec2(1.0, 0.0)).length() < 1e-9
}

test "a corner reaches across a gap that an edge doesn't" {
  expect square_at(0.0).contact(square_at(1.1), 0.0) is none
  contact = square_at(0.0, math.tau / 8.0).contact(square_at(1.1), 0.0) else panic("they touch")
  expect (contact.at - vec2(0.6, 0.0)).length() < 1e-9 and contact.normal.x > 0.99
}

// Tiles in a string often lie edge to edge or corner to corner, where rounding matters most.
test "two tiles overlap just when they press on each other" (seed: Int) {
  var rng = random.new(seed), string: List<Piece> = [Piece { form: :hexagon }]
  for at in 0..20 {
    edge = rng.below(string[at].form.sides)
    string.push(string[at].neighbor(edge, Form.all[rng.below(4)], rng.below(2)))
  }

  poses = string.map(piece => Pose.of(piece)) + [square_at(rng.float(), angle: rng.float())]
  for one in poses {
    for other in poses {
      expect one.overlaps(other) == (one.contact(other, -1e-6) is not none)
    }
  }
}
