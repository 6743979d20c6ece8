// The shape of an assembly: its tiles' outlines, whichever way it faces and wherever it is.
// Patches are no part of a shape, and a mirror image is another shape.
import ./form { Form }
import ./outlines {
  Figure, Outline, a_view_is_shifted, equal_by_items, far, is_least_view, is_shifted, is_within,
  least_view, moving_keeps_the_least_view, seen_from,
}
import ./piece { Move, Piece }
import ./point { Point, Turn }

part likeness_proofs
part shape_proofs

// Make one with `Shape.of`. Its field is only public so that it can be copied out of Wasm.
pub data Shape { outlines: List<Outline> }
pub Shape is Ordered

fn figure_of(piece: Piece) -> Figure {
  Figure {
    center: piece.center,
    label: Int(piece.form),
    turn: piece.turn,
    period: piece.form.period,
  }
}

pub fn Shape.of(pieces: [Piece]) -> Shape {
  claim result.size() == pieces.size
  claim is_least_view(result.outlines, pieces.map(figure_of))

  Shape { outlines: least_view(pieces.map(figure_of)) }
}

// The number of tiles.
pub fn Shape.size(self) -> Size { @outlines.size }

pub fn Shape.pieces(self) -> List<Piece> {
  @outlines.map(seen => Piece { form: Form.all[seen.label], center: seen.center, turn: seen.turn })
}

// The turn that makes an assembly of this shape face the way that `pieces()` does.
pub fn Shape.turn_from(self, assembly: [Piece]) -> Turn {
  figures = assembly.map(figure_of)
  for turn in 0..12 {
    if seen_from(figures, turn) == @outlines { return turn }
  }

  panic("the assembly has another shape")
}

// Whether this shape can be laid on some of the tiles of `whole`.
pub fn Shape.is_part_of(self, whole: Shape) -> Bool {
  if @size() > whole.size() { return false }
  figures = @pieces().map(figure_of)
  for turn in 0..12 {
    part = seen_from(figures, turn)
    for anchor in whole.outlines {
      if part.all(seen => whole.outlines.has(seen.shifted(anchor.center))) { return true }
    }
  }

  false
}
