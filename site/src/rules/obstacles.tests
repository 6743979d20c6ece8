import random
import ./form { Form }
import ./piece { Piece }
import ./point { direction, heading }

// Two rooms of squares, one above the other, whose lower one has a door of this width.
fn house(door: F64) -> Obstacles {
  var centers: List<Vec> = [vec2(door / 2.0 + 0.5, 2.0), vec2(-door / 2.0 - 0.5, 2.0)]
  for x in -2..=2 {
    for y in -3..=2 {
      if x.abs() == 2 or y == -3 or y == -1 { centers.push(vec2(F64(x), F64(y))) }
    }
  }

  Obstacles(centers.map(at => Pose { form: :square, at, facing: direction(0) }))
}

test "a door lets a string out if a strip of triangles could pass, and a crack doesn't" {
  var walled_in = Set<Cell>()
  expect not house(0.87).let_out(vec2(0.0, -2.0), edit walled_in)
  expect house(0.87).let_out(vec2(1.0, 0.0), edit walled_in)
  expect not house(0.5).let_out(vec2(1.0, 0.0), edit walled_in)
}

// The string comes first, and the walls are then packed as close around it as they'll go.
test "no string is thought to be walled in, however tightly it's hemmed" (seed: Int) {
  set_time_limit(120s)
  var rng = random.new(seed), string: List<Piece> = [Piece { form: :triangle }], joins = List<Vec>()
  for _ in 0..400 {
    last = copy string[string.size - 1]
    edge = rng.below(last.form.sides)
    next = last.neighbor(edge, Form.all[rng.below(3)], rng.below(2))
    if next.center.to_vec().length() <= last.center.to_vec().length() + 0.1 { continue }
    if string.any(piece => Pose.of(piece).overlaps(Pose.of(next))) { continue }
    joins.push(last.middle(edge).to_vec())
    string.push(next)
  }

  // A string that has run into itself may not have got past the walls.
  if string[string.size - 1].center.to_vec().length() < 7.0 { return }
  poses = string.first_items(30).map(piece => Pose.of(piece))
  walls = List
    .filled_by(1500, _ => Pose {
      form: :triangle,
      at: heading(rng.float() * 7.0) * rng.float() * 3.0,
      facing: direction(rng.below(12)),
    })
    .filter(wall => not poses.any(pose => pose.overlaps(wall)))
  var walled_in = Set<Cell>()
  expect Obstacles(walls).let_out(joins[0], edit walled_in)
}
