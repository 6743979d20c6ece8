// Moving an assembly never changes its least view, and each view is the assembly itself, shifted.
part of outlines

// No sum overflows within these limits, which are far beyond any assembly in a bath.
pub spec fn is_within(point: Point, limit: Int) -> Bool {
  -limit <= point.a <= limit
    and -limit <= point.b <= limit
    and -limit <= point.c <= limit
    and -limit <= point.d <= limit
}

pub const far = 1_000_000_000_000

pub spec fn are_in_range(figures: [Figure]) -> Bool {
  figures.size <= far and every figure in figures { is_within(figure.center, far) }
}

pub spec fn is_least_view(outlines: List<Outline>, figures: [Figure]) -> Bool {
  (any turn in 0..12 { outlines == seen_from(figures, turn) })
    and every turn in 0..12 { outlines <= seen_from(figures, turn) }
}

pub spec fn Figure.moved(self, move: Move) -> Figure {
  Figure {
    ..self,
    center: @center.turned(move.turn).plus(move.shift),
    turn: (@turn + move.turn) % 12,
  }
}

// ## Moving an assembly

pub proof fn moving_keeps_the_least_view(figures: [Figure], others: [Figure], move: Move) {
  require are_in_range(figures) and are_in_range(others) and is_within(move.shift, far)
  require is_permutation(others, figures.map(figure => figure.moved(move)))
  claim least_view(others) == least_view(figures)

  (ours, theirs) = (least_view(figures), least_view(others))
  prove every turn in 0..12 { ours <= seen_from(others, turn) } by {
    views_of_moved(figures, others, move, turn, (turn + move.turn) % 12)
  }

  prove every turn in 0..12 { theirs <= seen_from(figures, turn) } by {
    views_of_moved(figures, others, move, (turn + 12 - move.turn) % 12, turn)
  }

  least_is_a_view(ours, theirs, figures)
  least_is_a_view(theirs, ours, others)
}

proof fn least_is_a_view(least: List<Outline>, bound: List<Outline>, figures: [Figure]) {
  require is_least_view(least, figures)
  require every turn in 0..12 { bound <= seen_from(figures, turn) }
  claim bound <= least
}

// A moved assembly looks from one direction as the original does from another.
proof fn views_of_moved(figures: [Figure], others: [Figure], move: Move, turn: Turn, total: Turn) {
  require are_in_range(figures) and are_in_range(others) and is_within(move.shift, far)
  require is_permutation(others, figures.map(figure => figure.moved(move)))
  require total == (turn + move.turn) % 12
  claim seen_from(others, turn) == seen_from(figures, total)

  shift = move.shift.turned(turn)
  ours = figures.map(figure => figure.outline(total))
  theirs = others.map(figure => figure.outline(turn))
  outlines_of_moved(figures, move, turn, total, shift)
  shifting_keeps_the_view(ours, theirs, shift)
}

proof fn outlines_of_moved(figures: [Figure], move: Move, turn: Turn, total: Turn, shift: Point) {
  require are_in_range(figures) and is_within(move.shift, far)
  require total == (turn + move.turn) % 12 and shift == move.shift.turned(turn)
  claim figures.map(figure => figure.moved(move)).map(figure => figure.outline(turn))
    == figures.map(figure => figure.outline(total)).map(seen => seen.shifted(shift))

  moved = figures.map(figure => figure.moved(move))
  ours = figures.map(figure => figure.outline(total))
  prove every figure in moved { is_within(figure.center, 3 * far) }
  prove every seen in ours { is_within(seen.center, 2 * far) }
  theirs = moved.map(figure => figure.outline(turn))
  shifted = ours.map(seen => seen.shifted(shift))
  prove every i in 0..figures.size { theirs[i] == shifted[i] } by {
    outline_of_moved(figures[i], move, turn)
    prove theirs[i] == figures[i].moved(move).outline(turn)
    prove shifted[i] == figures[i].outline(total).shifted(shift)
  }

  equal_by_items(theirs, shifted)
}

pub proof fn equal_by_items(first: [Outline], second: [Outline]) {
  require first.size == second.size and every i in 0..first.size { first[i] == second[i] }
  claim first == second
}

proof fn outline_of_moved(figure: Figure, move: Move, turn: Turn) {
  require is_within(figure.center, far) and is_within(move.shift, far)
  claim figure.moved(move).outline(turn)
    == figure.outline((turn + move.turn) % 12).shifted(move.shift.turned(turn))

  prove ((figure.turn + move.turn) % 12 + turn) % 12 == (figure.turn + (turn + move.turn) % 12) % 12
}

// A shift leaves the same outline first, so measuring from that one cancels it.
proof fn shifting_keeps_the_view(ours: [Outline], theirs: [Outline], shift: Point) {
  require ours.size <= far and is_within(shift, 2 * far)
  require every seen in ours { is_within(seen.center, 2 * far) }
  require is_permutation(theirs, ours.map(seen => seen.shifted(shift)))
  claim measured_from_first(theirs.sorted()) == measured_from_first(ours.sorted())

  in_order = ours.sorted()
  shifting_keeps_the_order(in_order, shift)
  only_one_order(theirs.sorted(), in_order.map(seen => seen.shifted(shift)))
}

spec fn is_in_order(outlines: [Outline]) -> Bool {
  every j in 0..outlines.size {
    every i in 0..j { outlines[i] <= outlines[j] }
  }
}

proof fn only_one_order(first: [Outline], second: [Outline]) {
  require is_permutation(first, second) and is_in_order(first) and is_in_order(second)
  claim first == second

  permutation_sorted(first, second, (one, other) => one < other)
}

proof fn shifting_keeps_the_order(outlines: [Outline], shift: Point) {
  require outlines.size <= far and is_within(shift, 2 * far)
  require every seen in outlines { is_within(seen.center, 2 * far) }
  require is_in_order(outlines)
  claim is_in_order(outlines.map(seen => seen.shifted(shift)))
}

// ## What a view has in it

pub spec fn is_shifted(outlines: [Outline], original: [Outline]) -> Bool {
  any shift: Point {
    is_within(shift, 2 * far)
      and is_permutation(outlines, original.map(seen => seen.shifted(shift)))
  }
}

pub proof fn a_view_is_shifted(figures: [Figure], turn: Turn) {
  require are_in_range(figures) and figures.size > 0
  claim is_shifted(seen_from(figures, turn), figures.map(figure => figure.outline(turn)))

  measuring_is_a_shift(figures.map(figure => figure.outline(turn)))
}

proof fn measuring_is_a_shift(outlines: [Outline]) {
  require 0 < outlines.size <= far
  require every seen in outlines { is_within(seen.center, 2 * far) }
  claim is_shifted(measured_from_first(outlines.sorted()), outlines)

  in_order = outlines.sorted()
  prove every seen in in_order { is_within(seen.center, 2 * far) }
  shift = Point {}.minus(in_order[0].center)
  prove measured_from_first(in_order) == in_order.map(seen => seen.shifted(shift))
  permutation_map(in_order, outlines, seen => seen.shifted(shift))
}
