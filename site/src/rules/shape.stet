// The shape of an assembly: its tiles' outlines, whichever way it faces and wherever it is.
// Patches are no part of a shape, and a mirror image is another shape.
import ./form { Form }
import ./piece { Move, Piece }
import ./point { Point, Turn }

// A piece as it looks. Two that cover the same ground are equal, even if one is turned.
data Outline { center: Point, form: Int, turn: Turn }
Outline is Ordered

fn outline(piece: Piece, turn: Turn) -> Outline {
  Outline {
    center: piece.center.turned(turn),
    form: Int(piece.form),
    turn: (piece.turn + turn) % 12 % piece.form.period,
  }
}

fn Outline.shifted(self, shift: Point) -> Outline {
  Outline { ..self, center: @center.plus(shift) }
}

// The assembly from one of the twelve directions, in a fixed order, and measured from its first
// tile.
fn seen_from(pieces: [Piece], turn: Turn) -> List<Outline> {
  claim result.size == pieces.size

  outlines = pieces.map(piece => outline(piece, turn)).sorted()
  first = outlines.first() else return []
  back = Point {}.minus(first.center)
  outlines.map(seen => seen.shifted(back))
}

pub type Shape { outlines: List<Outline> }
pub Shape is Ordered

// Turning an assembly only reorders its twelve views, so the least of them stands for them all.
pub fn Shape.of(pieces: [Piece]) -> Shape {
  claim result.size() == pieces.size

  var least = seen_from(pieces, 0)
  for turn in 1..12 {
    seen = seen_from(pieces, turn)
    if seen < least { least = seen }
  }

  Shape { outlines: least }
}

// The number of tiles.
pub fn Shape.size(self) -> Size { @outlines.size }

pub fn Shape.pieces(self) -> List<Piece> {
  @outlines.map(seen => Piece { form: Form.all[seen.form], center: seen.center, turn: seen.turn })
}

// Whether this shape can be laid on some of the tiles of `whole`.
pub fn Shape.is_part_of(self, whole: Shape) -> Bool {
  if @size() > whole.size() { return false }
  pieces = @pieces()
  for turn in 0..12 {
    part = seen_from(pieces, turn)
    for anchor in whole.outlines {
      if part.all(seen => whole.outlines.has(seen.shifted(anchor.center))) { return true }
    }
  }

  false
}
