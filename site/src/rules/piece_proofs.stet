// What it means for two edges to meet, and the proofs that docking and moving respect it.
part of piece

// A Point whose numbers have no limit.
spec data Spot { a: Int, b: Int, c: Int, d: Int }

spec fn spot(point: Point) -> Spot { Spot { a: point.a, b: point.b, c: point.c, d: point.d } }

spec fn Spot.plus(self, other: Spot) -> Spot {
  Spot { a: @a + other.a, b: @b + other.b, c: @c + other.c, d: @d + other.d }
}

// Each direction goes on to the next, and a step at 120° is one at 60° less one at 0°.
spec fn Spot.turned_once(self) -> Spot { Spot { a: -@d, b: @a, c: @b + @d, d: @c } }

spec fn Spot.turned(self, turn: Int) -> Spot {
  if turn <= 0 { self } else { @turned(turn - 1).turned_once() }
}

spec fn middle_of(piece: Piece, edge: Edge) -> Spot {
  require edge < piece.form.sides

  spot(piece.center).plus(spot(piece.form.middle(edge)).turned(piece.turn))
}

// The two edges have the same middle and face opposite ways, so they lie corner to corner.
pub spec fn edges_meet(one: Piece, edge: Edge, other: Piece, other_edge: Edge) -> Bool {
  opaque

  edge < one.form.sides
    and other_edge < other.form.sides
    and middle_of(one, edge) == middle_of(other, other_edge)
    and (one.facing(edge) + 6) % 12 == other.facing(other_edge)
}

pub spec fn is_moved(before: Piece, move: Move, after: Piece) -> Bool {
  opaque

  after.form == before.form
    and after.turn == (before.turn + move.turn) % 12
    and spot(after.center) == spot(before.center).turned(move.turn).plus(spot(move.shift))
}

pub spec fn docks(guest: Piece, edge: Edge, move: Move, host: Piece, host_edge: Edge) -> Bool {
  every docked: Piece {
    if is_moved(guest, move, docked) { edges_meet(docked, edge, host, host_edge) }
  }
}

pub proof fn moving_keeps_edges_together(
  one: Piece,
  edge: Edge,
  other: Piece,
  other_edge: Edge,
  move: Move,
  one_after: Piece,
  other_after: Piece,
) {
  require edges_meet(one, edge, other, other_edge)
  require is_moved(one, move, one_after) and is_moved(other, move, other_after)
  claim edges_meet(one_after, edge, other_after, other_edge)

  a_middle_moves_along(one, edge, move, one_after)
  a_middle_moves_along(other, other_edge, move, other_after)
}

proof fn a_middle_moves_along(before: Piece, edge: Edge, move: Move, after: Piece) {
  require edge < before.form.sides and is_moved(before, move, after)
  claim middle_of(after, edge) == middle_of(before, edge).turned(move.turn).plus(spot(move.shift))

  offset = spot(before.form.middle(edge))
  turning_a_sum(spot(before.center), offset.turned(before.turn), move.turn)
  turns_add_up(offset, before.turn, move.turn)
  if before.turn + move.turn >= 12 {
    a_full_turn(offset)
    turns_add_up(offset, 12, before.turn + move.turn - 12)
  }
}

proof fn turning_a_sum(one: Spot, other: Spot, turn: Int) {
  claim one.plus(other).turned(turn) == one.turned(turn).plus(other.turned(turn))

  if turn > 0 { turning_a_sum(one, other, turn - 1) }
}

proof fn turns_add_up(start: Spot, first: Int, second: Int) {
  require first >= 0 and second >= 0
  claim start.turned(first).turned(second) == start.turned(first + second)

  if second > 0 { turns_add_up(start, first, second - 1) }
}

proof fn a_full_turn(start: Spot) { claim start.turned(12) == start }

// `Point.turned` gives what that many turns of 30° would.
pub proof fn the_table_of_turns_is_right(point: Point, turn: Turn) {
  claim if point.turned(turn) returns turned { spot(turned) == spot(point).turned(turn) } by {
    unfold spot(point).turned(turn) 12
  }
}
