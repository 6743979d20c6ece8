// The shape of an assembly: its tiles' outlines, whichever way it faces and wherever it is.
// Patches are no part of a shape, and a mirror image is another shape.
import ./form { Form }
import ./piece { Move, Piece }
import ./point { Point, Turn }

part likeness_proofs
part shape_proofs

// A piece as it looks. Two that cover the same ground are equal, even if one is turned. `sort` is
// the number of its form, or in a Layout, of its kind.
pub data Outline { center: Point, sort: Int, turn: Turn }
pub Outline is Ordered

fn outline(piece: Piece, turn: Turn) -> Outline {
  Outline {
    center: piece.center.turned(turn),
    sort: Int(piece.form),
    turn: (piece.turn + turn) % 12 % piece.form.period,
  }
}

pub fn Outline.shifted(self, shift: Point) -> Outline {
  Outline { ..self, center: @center.plus(shift) }
}

// The assembly from one of the twelve directions, with its tiles in a fixed order.
fn seen_from(pieces: [Piece], turn: Turn) -> List<Outline> {
  measured_from_first(pieces.map(piece => outline(piece, turn)).sorted())
}

pub fn measured_from_first(outlines: [Outline]) -> List<Outline> {
  outlines.map(seen => Outline { ..seen, center: seen.center.minus(outlines[0].center) })
}

// Make one with `Shape.of`. Its field is only public so that it can be copied out of Wasm.
pub data Shape { outlines: List<Outline> }
pub Shape is Ordered

// Turning an assembly only reorders its twelve views, so the least of them stands for them all.
pub fn Shape.of(pieces: [Piece]) -> Shape {
  claim result.size() == pieces.size
  claim is_least_view(result.outlines, pieces)

  var least = seen_from(pieces, 0)
  for turn in 1..12 {
    invariant any earlier in 0..turn { least == seen_from(pieces, earlier) }
    invariant every earlier in 0..turn { least <= seen_from(pieces, earlier) }

    seen = seen_from(pieces, turn)
    if seen < least { least = seen }
  }

  Shape { outlines: least }
}

spec fn is_least_view(outlines: List<Outline>, pieces: [Piece]) -> Bool {
  (any turn in 0..12 { outlines == seen_from(pieces, turn) })
    and every turn in 0..12 { outlines <= seen_from(pieces, turn) }
}

// The number of tiles.
pub fn Shape.size(self) -> Size { @outlines.size }

pub fn Shape.pieces(self) -> List<Piece> {
  @outlines.map(seen => Piece { form: Form.all[seen.sort], center: seen.center, turn: seen.turn })
}

// The turn that makes an assembly of this shape face the way that `pieces()` does.
pub fn Shape.turn_from(self, assembly: [Piece]) -> Turn {
  for turn in 0..12 {
    if seen_from(assembly, turn) == @outlines { return turn }
  }

  panic("the assembly has another shape")
}

// Whether this shape can be laid on some of the tiles of `whole`.
pub fn Shape.is_part_of(self, whole: Shape) -> Bool {
  if @size() > whole.size() { return false }
  pieces = @pieces()
  for turn in 0..12 {
    part = seen_from(pieces, turn)
    for anchor in whole.outlines {
      if part.all(seen => whole.outlines.has(seen.shifted(anchor.center))) { return true }
    }
  }

  false
}
