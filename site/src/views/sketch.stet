// Small drawings of shapes, in SVG.
import vectors { vec2 }
import ../bath/pose { Pose }
import ../picture/bounds { Bounds }
import ../rules/form { Form }
import ../rules/piece { Piece }
import ../rules/point { Vec, direction }
import ../rules/shape { Shape }

pub view Sketch(shape: Shape) {
  live poses = upright(shape)
  live box = Bounds.of(@poses.flat_map(pose => pose.corners()))

  // Small shapes share one scale, so that a lone tile doesn't look as large as a ring.
  side = max(@box.size().max_abs_component() + 0.4, 4.0)
  corner = @box.center() - side / 2.0

  <svg class="sketch" viewBox="{corner.x} {corner.y} {side} {side}" aria-hidden="true">
    for form in Form.all {
      <path class="form-{form.name}" d={outlines(@poses.filter(pose => pose.form == form))}/>
    }
  </svg>
}

pub fn outlines(poses: [Pose]) -> Text {
  poses.map(pose => "M{pose.corners().map(coordinates).join("L")}Z").join("")
}

pub fn coordinates(at: Vec) -> Text { "{at.x.to_fixed(2)} {at.y.to_fixed(2)}" }

// Stands a shape up the way that a person would: balanced, square to the page, tall, and wide end
// down.
fn upright(shape: Shape) -> List<Pose> { turned(shape.pieces(), best_turn(shape)) }

// Stands an assembly up as its shape's sketch is.
pub fn like_sketch(pieces: [Piece]) -> List<Pose> {
  shape = Shape.of(pieces)
  turned(pieces, best_turn(shape).rotate(direction(shape.turn_from(pieces))))
}

fn best_turn(shape: Shape) -> Vec {
  centers = shape.pieces().map(piece => piece.center.to_vec())
  turns = List.filled_by(12, turn => direction(turn))
  turns.min_by(turn => awkwardness(centers.map(at => at.rotate(turn))))
    else panic("there are twelve")
}

fn turned(pieces: [Piece], turn: Vec) -> List<Pose> {
  poses = pieces.map(piece => Pose.of(piece))
  poses.map(pose => Pose { ..pose, at: pose.at.rotate(turn), facing: pose.facing.rotate(turn) })
}

// The measures are rounded, so that a tie in one is left for the next to settle.
fn awkwardness(centers: [Vec]) -> (Bool, F64, F64, F64) {
  box = Bounds.of(centers)
  lean = vec2(centers.sum(at => at.x), centers.sum(at => at.y)) / F64(centers.size) - box.center()
  size = box.size()
  (lean.x.abs() > 0.001, (size.x * size.y * 100.0).round(), (size.x * 100.0).round(), -lean.y)
}
