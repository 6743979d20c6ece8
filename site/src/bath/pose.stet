// Where a tile is in the bath, and how two tiles press on each other.
import vectors { vec2 }
import ../rules/form { Edge, Form }
import ../rules/piece { Piece }
import ../rules/point { Vec, direction }

// `facing` is the unit vector that the form's x axis has turned to.
pub data Pose { form: Form, at: Vec, facing: Vec }

// Where a piece is within its own assembly.
pub fn Pose.of(piece: Piece) -> Pose {
  Pose { form: piece.form, at: piece.center.to_vec(), facing: direction(piece.turn) }
}

// Two tiles overlap by `depth`, and moving the second that far along `normal` would part them.
pub data Contact { at: Vec, normal: Vec, depth: F64 }

data Side { corner: Vec, middle: Vec, normal: Vec }

const sides: List<List<Side>> = Form.all.map(form => List.filled_by(form.sides, edge => Side {
  corner: form.corner(edge).to_vec(),
  middle: form.middle(edge).to_vec(),
  normal: direction(form.facing(edge)),
}))

pub fn Pose.middle(self, edge: Edge) -> Vec { @at + sides[Int(@form)][edge].middle.rotate(@facing) }
pub fn Pose.normal(self, edge: Edge) -> Vec { sides[Int(@form)][edge].normal.rotate(@facing) }

pub fn Pose.corners(self) -> List<Vec> {
  sides[Int(@form)].map(side => @at + side.corner.rotate(@facing))
}

// Tiles are convex, so they're apart just when some edge of one has all of the other outside it.
// They count as touching while they're within `margin`.
pub fn Pose.contact(self, other: Pose, margin: F64) -> Contact? {
  reach = @form.radius + other.form.radius + margin
  if (other.at - @at).length_squared() > reach * reach { return none }
  ours = try @shallowest_dent(other, margin)
  theirs = try other.shallowest_dent(self, margin)
  if ours.depth <= theirs.depth { ours } else { Contact { ..theirs, normal: -theirs.normal } }
}

// Tiles that only touch don't overlap, however their places have been rounded.
pub fn Pose.overlaps(self, other: Pose) -> Bool {
  reach = @form.radius + other.form.radius
  (other.at - @at).length_squared() < reach * reach
    and not @shuts_out(other)
    and not other.shuts_out(self)
}

// Whether some edge has all of the other tile outside it.
fn Pose.shuts_out(self, other: Pose) -> Bool {
  center = in_frame(other.at - @at, @facing)
  turn = in_frame(other.facing, @facing)
  sides[Int(@form)].any(side => {
    gap = (center - side.middle).dot(side.normal)
    gap > 0.0
      and sides[Int(other.form)].all(
        its => gap + its.corner.dot(in_frame(side.normal, turn)) >= -1e-6
      )
  })
}

// The vector as it's seen by a tile that has this facing.
fn in_frame(vector: Vec, facing: Vec) -> Vec { vector.rotate(vec2(facing.x, -facing.y)) }

// The edge that the other tile reaches past the least, or none if it doesn't reach one of them.
fn Pose.shallowest_dent(self, other: Pose, margin: F64) -> Contact? {
  var best = Contact { at: @at, normal: @facing, depth: 1e9 }
  for side in sides[Int(@form)] {
    (middle, normal) = (@at + side.middle.rotate(@facing), side.normal.rotate(@facing))
    corner = other.farthest_corner(-normal) - middle
    depth = margin - corner.dot(normal)
    if depth <= 0.0 { return none }
    if depth < best.depth {
      along = normal.perpendicular()
      best = Contact { at: middle + along * corner.dot(along).clamp(-0.5, 0.5), normal, depth }
    }
  }

  best
}

fn Pose.farthest_corner(self, toward: Vec) -> Vec {
  local = in_frame(toward, @facing)
  var best = Vec.zero()
  for side in sides[Int(@form)] {
    if side.corner.dot(local) > best.dot(local) { best = side.corner }
  }

  @at + best.rotate(@facing)
}
