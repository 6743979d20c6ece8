// A tile's exact place in an assembly, and the moves that bring two edges together.
import ./form { Edge, Form }
import ./point { Point, Turn }

part piece_proofs

pub data Piece { form: Form, center: Point = Point {}, turn: Turn = 0 }

// A turn about the origin, and then a shift. Tiles lie flat in the bath, so no move flips one over.
pub data Move { turn: Turn, shift: Point }

pub fn Piece.moved(self, move: Move) -> Piece {
  claim is_moved(self, move, result)

  Piece {
    form: @form,
    center: @center.turned(move.turn).plus(move.shift),
    turn: (@turn + move.turn) % 12,
  }
}

pub fn Piece.corner(self, edge: Edge) -> Point { @center.plus(@form.corner(edge).turned(@turn)) }

pub fn Piece.middle(self, edge: Edge) -> Point {
  claim edge < @form.sides and spot(result) == middle_of(self, edge)

  offset = @form.middle(edge)
  proof the_table_of_turns_is_right(offset, @turn)
  @center.plus(offset.turned(@turn))
}

pub fn Piece.facing(self, edge: Edge) -> Turn { (@form.facing(edge) + @turn) % 12 }

pub fn Piece.meets(self, edge: Edge, other: Piece, other_edge: Edge) -> Bool {
  claim result == edges_meet(self, edge, other, other_edge)

  (@facing(edge) + 6) % 12 == other.facing(other_edge) and @middle(edge) == other.middle(other_edge)
}

// The move that lays this piece's edge against an edge of `host`.
pub fn Piece.docking(self, edge: Edge, host: Piece, host_edge: Edge) -> Move {
  claim docks(self, edge, result, host, host_edge)

  turn = (host.facing(host_edge) + 6 - @facing(edge)).floor_mod(12)
  middle = @middle(edge)
  move = Move { turn, shift: host.middle(host_edge).minus(middle.turned(turn)) }
  proof the_table_of_turns_is_right(middle, turn)
  prove every docked: Piece {
    if is_moved(self, move, docked) { edges_meet(docked, edge, host, host_edge) }
  } by {
    a_middle_moves_along(self, edge, move, docked)
  }

  move
}

// A new piece, with `its_edge` lying against an edge of this one.
pub fn Piece.neighbor(self, edge: Edge, form: Form, its_edge: Edge = 0) -> Piece {
  loose = Piece { form }
  loose.moved(loose.docking(its_edge, self, edge))
}
