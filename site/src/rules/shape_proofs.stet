// What outlines_proofs shows, for tiles that are labeled by their forms.
part of shape

spec fn is_in_range(pieces: [Piece]) -> Bool {
  pieces.size <= far and every piece in pieces { is_within(piece.center, far) }
}

spec fn outline(piece: Piece, turn: Turn) -> Outline { figure_of(piece).outline(turn) }

// Assemblies that differ only by a turn, a shift and the order of their tiles have the same shape.
pub proof fn moving_keeps_the_shape(pieces: [Piece], others: [Piece], move: Move) {
  require is_in_range(pieces) and is_in_range(others) and is_within(move.shift, far)
  require is_permutation(others, pieces.map(piece => piece.moved(move)))
  claim Shape.of(others) == Shape.of(pieces)

  moved = pieces.map(piece => piece.moved(move))
  prove moved.map(figure_of) == pieces.map(figure_of).map(figure => figure.moved(move))
  moving_keeps_the_least_view(pieces.map(figure_of), others.map(figure_of), move)
}

// A shape is its assembly's own outlines, turned and shifted. likeness_proofs goes on from here.
pub proof fn a_shape_is_its_assembly(pieces: [Piece]) {
  require is_in_range(pieces) and pieces.size > 0
  claim if Shape.of(pieces) returns shape {
    any turn in 0..12 {
      is_shifted(shape.outlines, pieces.map(piece => outline(piece, turn)))
    }
  }

  figures = pieces.map(figure_of)
  prove every turn in 0..12 {
    is_shifted(seen_from(figures, turn), pieces.map(piece => outline(piece, turn)))
  } by {
    a_view_is_shifted(figures, turn)
    prove figures.map(figure => figure.outline(turn)) == pieces.map(piece => outline(piece, turn))
  }
}
