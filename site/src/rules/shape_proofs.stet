part of shape

// No sum overflows within these limits, which are far beyond any assembly in a bath.
pub spec fn is_within(point: Point, limit: Int) -> Bool {
  -limit <= point.a <= limit
    and -limit <= point.b <= limit
    and -limit <= point.c <= limit
    and -limit <= point.d <= limit
}

pub const far = 1_000_000_000_000

spec fn is_in_range(pieces: [Piece]) -> Bool {
  pieces.size <= far and every piece in pieces { is_within(piece.center, far) }
}

// Assemblies that differ only by a turn, a shift and the order of their tiles have the same shape.
pub proof fn moving_keeps_the_shape(pieces: [Piece], others: [Piece], move: Move) {
  require is_in_range(pieces) and is_in_range(others) and is_within(move.shift, far)
  require is_permutation(others, pieces.map(piece => piece.moved(move)))
  claim Shape.of(others) == Shape.of(pieces)

  prove every turn in 0..12 {
    seen_from(others, turn) == seen_from(pieces, (turn + move.turn) % 12)
  } by {
    views_of_moved(pieces, others, move, turn, (turn + move.turn) % 12)
  }

  prove every turn in 0..12 {
    seen_from(pieces, turn) == seen_from(others, (turn + 12 - move.turn) % 12)
  }

  prove Shape.of(others).outlines <= Shape.of(pieces).outlines
  prove Shape.of(pieces).outlines <= Shape.of(others).outlines
}

// A shape is its assembly's own outlines, turned and shifted. likeness_proofs goes on from here.
pub proof fn a_shape_is_its_assembly(pieces: [Piece]) {
  require is_in_range(pieces) and pieces.size > 0
  claim if Shape.of(pieces) returns shape {
    any turn in 0..12 {
      is_shifted(shape.outlines, pieces.map(piece => outline(piece, turn)))
    }
  }

  prove every turn in 0..12 {
    is_shifted(seen_from(pieces, turn), pieces.map(piece => outline(piece, turn)))
  } by {
    a_view_is_shifted(pieces, turn)
  }
}

spec fn is_shifted(outlines: [Outline], original: [Outline]) -> Bool {
  any shift: Point {
    is_within(shift, 2 * far)
      and is_permutation(outlines, original.map(seen => seen.shifted(shift)))
  }
}

proof fn a_view_is_shifted(pieces: [Piece], turn: Turn) {
  require is_in_range(pieces) and pieces.size > 0
  claim is_shifted(seen_from(pieces, turn), pieces.map(piece => outline(piece, turn)))

  measuring_is_a_shift(pieces.map(piece => outline(piece, turn)))
}

proof fn measuring_is_a_shift(outlines: [Outline]) {
  require 0 < outlines.size <= far
  require every seen in outlines { is_within(seen.center, 2 * far) }
  claim is_shifted(measured_from_first(outlines.sorted()), outlines)

  in_order = outlines.sorted()
  prove every seen in in_order { is_within(seen.center, 2 * far) }
  shift = Point {}.minus(in_order[0].center)
  prove measured_from_first(in_order) == in_order.map(seen => seen.shifted(shift))
  permutation_map(in_order, outlines, seen => seen.shifted(shift))
}

// A moved assembly looks from one direction as the original does from another.
proof fn views_of_moved(pieces: [Piece], others: [Piece], move: Move, turn: Turn, total: Turn) {
  require is_in_range(pieces) and is_in_range(others) and is_within(move.shift, far)
  require is_permutation(others, pieces.map(piece => piece.moved(move)))
  require total == (turn + move.turn) % 12
  claim seen_from(others, turn) == seen_from(pieces, total)

  shift = move.shift.turned(turn)
  ours = pieces.map(piece => outline(piece, total))
  theirs = others.map(piece => outline(piece, turn))
  outlines_of_moved(pieces, move, turn, total, shift)
  shifting_keeps_the_view(ours, theirs, shift)
}

proof fn outlines_of_moved(pieces: [Piece], move: Move, turn: Turn, total: Turn, shift: Point) {
  require is_in_range(pieces) and is_within(move.shift, far)
  require total == (turn + move.turn) % 12 and shift == move.shift.turned(turn)
  claim pieces.map(piece => piece.moved(move)).map(piece => outline(piece, turn))
    == pieces.map(piece => outline(piece, total)).map(seen => seen.shifted(shift))

  moved = pieces.map(piece => piece.moved(move))
  ours = pieces.map(piece => outline(piece, total))
  prove every piece in moved { is_within(piece.center, 3 * far) }
  prove every seen in ours { is_within(seen.center, 2 * far) }
  theirs = moved.map(piece => outline(piece, turn))
  shifted = ours.map(seen => seen.shifted(shift))
  prove every i in 0..pieces.size { theirs[i] == shifted[i] } by {
    outline_of_moved(pieces[i], move, turn)
    prove theirs[i] == outline(pieces[i].moved(move), turn)
    prove shifted[i] == outline(pieces[i], total).shifted(shift)
  }

  equal_by_items(theirs, shifted)
}

pub proof fn equal_by_items(first: [Outline], second: [Outline]) {
  require first.size == second.size and every i in 0..first.size { first[i] == second[i] }
  claim first == second
}

proof fn outline_of_moved(piece: Piece, move: Move, turn: Turn) {
  require is_within(piece.center, far) and is_within(move.shift, far)
  claim outline(piece.moved(move), turn)
    == outline(piece, (turn + move.turn) % 12).shifted(move.shift.turned(turn))
}

// A shift leaves the same outline first, so measuring from that one cancels it.
pub proof fn shifting_keeps_the_view(ours: [Outline], theirs: [Outline], shift: Point) {
  require ours.size <= far and is_within(shift, 2 * far)
  require every seen in ours { is_within(seen.center, 2 * far) }
  require is_permutation(theirs, ours.map(seen => seen.shifted(shift)))
  claim measured_from_first(theirs.sorted()) == measured_from_first(ours.sorted())

  in_order = ours.sorted()
  shifting_keeps_the_order(in_order, shift)
  only_one_order(theirs.sorted(), in_order.map(seen => seen.shifted(shift)))
}

spec fn is_in_order(outlines: [Outline]) -> Bool {
  every j in 0..outlines.size {
    every i in 0..j { outlines[i] <= outlines[j] }
  }
}

proof fn only_one_order(first: [Outline], second: [Outline]) {
  require is_permutation(first, second) and is_in_order(first) and is_in_order(second)
  claim first == second

  permutation_sorted(first, second, (one, other) => one < other)
}

proof fn shifting_keeps_the_order(outlines: [Outline], shift: Point) {
  require outlines.size <= far and is_within(shift, 2 * far)
  require every seen in outlines { is_within(seen.center, 2 * far) }
  require is_in_order(outlines)
  claim is_in_order(outlines.map(seen => seen.shifted(shift)))
}
