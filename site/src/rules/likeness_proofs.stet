// Which assemblies share a shape, in terms of what a player sees: each tile's form and corners.
// No public claim here uses `outline` or a form's `period`, so it can't share a slip in them.
part of shape

// Measured from the center. They're written out, since `Form.corner` is worked out from `period`.
const drawn_corners: List<List<Point>> = [
  [Point { a: -2, c: -2 }, Point { a: 4, c: -2 }, Point { a: -2, c: 4 }],
  [Point { a: -3, d: -3 }, Point { a: 3, d: -3 }, Point { a: 3, d: 3 }, Point { a: -3, d: 3 }],
  [Point { d: -3 }, Point { b: 6, d: -3 }, Point { d: 3 }, Point { b: -6, d: 3 }],
  [
    Point { c: -6 },
    Point { a: 6, c: -6 },
    Point { a: 6 },
    Point { c: 6 },
    Point { a: -6, c: 6 },
    Point { a: -6 },
  ],
]

spec fn have_same_corners(form: Form, turn: Turn, other_turn: Turn) -> Bool {
  every corner in drawn_corners[Int(form)] {
    any other in drawn_corners[Int(form)] { corner.turned(turn) == other.turned(other_turn) }
  }
}

spec fn look_alike(one: Piece, other: Piece) -> Bool {
  one.form == other.form
    and one.center == other.center
    and have_same_corners(one.form, one.turn, other.turn)
}

// Once each has made its move, every tile of either lies on a like tile of the other.
spec fn coincide(ours: [Piece], our_move: Move, theirs: [Piece], their_move: Move) -> Bool {
  ours.size == theirs.size
    and (every one in ours {
      any other in theirs { look_alike(one.moved(our_move), other.moved(their_move)) }
    })
    and every other in theirs {
      any one in ours { look_alike(one.moved(our_move), other.moved(their_move)) }
    }
}

// Two assemblies only share a shape if they can be turned and shifted until they coincide.
pub proof fn unlike_assemblies_never_share_a_shape(ours: [Piece], theirs: [Piece]) {
  require is_in_range(ours) and is_in_range(theirs) and ours.size > 0
  require Shape.of(ours) returns _ and Shape.of(theirs) returns _
  require Shape.of(ours) == Shape.of(theirs)
  claim any our_move: Move {
    any their_move: Move {
      is_within(our_move.shift, 2 * far)
        and is_within(their_move.shift, 2 * far)
        and coincide(ours, our_move, theirs, their_move)
    }
  }

  shape = Shape.of(ours)
  a_shape_is_a_moved_assembly(ours, shape)
  a_shape_is_a_moved_assembly(theirs, shape)
  prove every our_move: Move {
    every their_move: Move {
      if is_view(shape.outlines, ours, our_move) and is_view(shape.outlines, theirs, their_move) {
        coincide(ours, our_move, theirs, their_move)
      }
    }
  } by {
    one_view_coincides(shape.outlines, ours, our_move, theirs, their_move)
  }
}

const stay = Move { turn: 0, shift: Point {} }

// The pieces that a card's sketch is drawn from are the assembly itself, turned and shifted.
pub proof fn a_shape_is_drawn_as_its_assembly(pieces: [Piece]) {
  require is_in_range(pieces) and pieces.size > 0
  claim if Shape.of(pieces) returns shape and shape.pieces() returns drawn {
    any move: Move {
      is_within(move.shift, 2 * far) and coincide(pieces, move, drawn, stay)
    }
  }

  shape = Shape.of(pieces)
  a_shape_is_a_moved_assembly(pieces, shape)
  prove every move: Move {
    if shape.pieces() returns _ and is_view(shape.outlines, pieces, move) {
      coincide(pieces, move, shape.pieces(), stay)
    }
  } by {
    a_view_is_drawn(shape, pieces, move)
  }
}

// Turning a tile on the spot, so that it looks as it did, never changes a shape.
pub proof fn like_tiles_make_the_same_shape(ours: [Piece], theirs: [Piece]) {
  require is_in_range(ours) and is_in_range(theirs) and ours.size == theirs.size
  require every at, piece in ours { look_alike(piece, theirs[at]) }
  claim Shape.of(ours) == Shape.of(theirs)

  prove every turn in 0..12 {
    seen_from(ours.map(figure_of), turn) == seen_from(theirs.map(figure_of), turn)
  } by {
    like_tiles_make_the_same_view(ours, theirs, turn)
  }

  prove Shape.of(ours).outlines <= Shape.of(theirs).outlines
  prove Shape.of(theirs).outlines <= Shape.of(ours).outlines
}

proof fn like_tiles_make_the_same_view(ours: [Piece], theirs: [Piece], turn: Turn) {
  require is_in_range(ours) and is_in_range(theirs) and ours.size == theirs.size
  require every at, piece in ours { look_alike(piece, theirs[at]) }
  claim seen_from(ours.map(figure_of), turn) == seen_from(theirs.map(figure_of), turn)

  prove every at in 0..ours.size { outline(ours[at], turn) == outline(theirs[at], turn) } by {
    outlines_tell_looks(ours[at], theirs[at], turn)
  }

  equal_by_items(
    ours.map(figure_of).map(figure => figure.outline(turn)),
    theirs.map(figure_of).map(figure => figure.outline(turn)),
  )
}

spec fn is_view(outlines: [Outline], pieces: [Piece], move: Move) -> Bool {
  is_within(move.shift, 2 * far)
    and outlines.size == pieces.size
    and (every piece in pieces { outlines.has(outline(piece.moved(move), 0)) })
    and every seen in outlines {
      any piece in pieces { seen == outline(piece.moved(move), 0) }
    }
}

proof fn one_view_coincides(
  outlines: [Outline],
  ours: [Piece],
  our_move: Move,
  theirs: [Piece],
  their_move: Move,
) {
  require is_in_range(ours) and every piece in theirs { is_within(piece.center, 4 * far) }
  require is_view(outlines, ours, our_move) and is_view(outlines, theirs, their_move)
  claim coincide(ours, our_move, theirs, their_move)

  prove every one in ours { one.moved(our_move) returns _ }
  prove every other in theirs { other.moved(their_move) returns _ }
  prove every other in theirs {
    any one in ours {
      outline(one.moved(our_move), 0) == outline(other.moved(their_move), 0)
    }
  }

  prove every one in ours {
    every other in theirs {
      if outline(one.moved(our_move), 0) == outline(other.moved(their_move), 0) {
        look_alike(one.moved(our_move), other.moved(their_move))
      }
    }
  } by {
    outlines_tell_looks(one.moved(our_move), other.moved(their_move), 0)
  }
}

proof fn a_view_is_drawn(shape: Shape, pieces: [Piece], move: Move) {
  require is_in_range(pieces) and is_view(shape.outlines, pieces, move)
  require shape.pieces() returns _
  claim coincide(pieces, move, shape.pieces(), stay)

  drawn = shape.pieces()
  prove every at, piece in drawn {
    is_within(piece.center, 4 * far) and outline(piece.moved(stay), 0) == shape.outlines[at]
  }

  one_view_coincides(shape.outlines, pieces, move, drawn, stay)
}

proof fn a_shape_is_a_moved_assembly(pieces: [Piece], shape: Shape) {
  require is_in_range(pieces) and pieces.size > 0
  require Shape.of(pieces) returns _ and Shape.of(pieces) == shape
  claim any move: Move { is_view(shape.outlines, pieces, move) }

  a_shape_is_its_assembly(pieces)
  prove every turn in 0..12 {
    if is_shifted(shape.outlines, pieces.map(piece => outline(piece, turn))) {
      any move: Move { is_view(shape.outlines, pieces, move) }
    }
  } by {
    a_shift_is_a_move(shape.outlines, pieces, turn)
  }
}

proof fn a_shift_is_a_move(outlines: [Outline], pieces: [Piece], turn: Turn) {
  require is_in_range(pieces) and is_shifted(outlines, pieces.map(piece => outline(piece, turn)))
  claim any move: Move { is_view(outlines, pieces, move) }

  prove every shift: Point {
    if is_within(shift, 2 * far)
        and is_permutation(
          outlines,
          pieces.map(piece => outline(piece, turn)).map(seen => seen.shifted(shift)),
        ) {
      any move: Move { is_view(outlines, pieces, move) }
    }
  } by {
    a_shifted_view(outlines, pieces, turn, shift)
  }
}

proof fn a_shifted_view(outlines: [Outline], pieces: [Piece], turn: Turn, shift: Point) {
  require is_in_range(pieces) and is_within(shift, 2 * far)
  require is_permutation(
    outlines,
    pieces.map(piece => outline(piece, turn)).map(seen => seen.shifted(shift)),
  )
  claim any move: Move { is_view(outlines, pieces, move) }

  move = Move { turn, shift }
  turned = pieces.map(piece => outline(piece, turn))
  prove every seen in turned { is_within(seen.center, 2 * far) }
  shifted = turned.map(seen => seen.shifted(shift))
  prove every at in 0..pieces.size { shifted[at] == outline(pieces[at].moved(move), 0) }
  permutation_has_same_items(outlines, shifted)
  prove is_view(outlines, pieces, move)
}

proof fn outlines_tell_looks(one: Piece, other: Piece, turn: Turn) {
  require is_within(one.center, 10 * far) and is_within(other.center, 10 * far)
  claim if look_alike(one, other) { outline(one, turn) == outline(other, turn) }
  claim if outline(one, 0) == outline(other, 0) { look_alike(one, other) }

  the_period_is_right(one.form, one.turn, other.turn)
}

proof fn the_period_is_right(form: Form, turn: Turn, other_turn: Turn) {
  spec is_multiple = turn % form.period == other_turn % form.period
  claim if is_multiple { have_same_corners(form, turn, other_turn) }

  claim if not is_multiple { not have_same_corners(form, turn, other_turn) }

  // After any other turn, the first corner lands where no corner was.
  prove every at in 0..drawn_corners[Int(form)].size {
    is_multiple
      or drawn_corners[Int(form)][0].turned(turn) != drawn_corners[Int(form)][at].turned(other_turn)
  }
}
