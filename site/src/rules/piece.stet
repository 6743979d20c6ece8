// A tile's exact place in an assembly, and the moves that bring two edges together.
import ./form { Edge, Form }
import ./point { Point, Turn }

pub data Piece { form: Form, center: Point = Point {}, turn: Turn = 0 }

// A turn about the origin, and then a shift. Tiles lie flat in the bath, so no move flips one over.
pub data Move { turn: Turn, shift: Point }

pub fn Piece.moved(self, move: Move) -> Piece {
  Piece {
    form: @form,
    center: @center.turned(move.turn).plus(move.shift),
    turn: (@turn + move.turn) % 12,
  }
}

pub fn Piece.corner(self, edge: Edge) -> Point { @center.plus(@form.corner(edge).turned(@turn)) }
pub fn Piece.middle(self, edge: Edge) -> Point { @center.plus(@form.middle(edge).turned(@turn)) }
pub fn Piece.facing(self, edge: Edge) -> Turn { (@form.facing(edge) + @turn) % 12 }

// The move that lays this piece's edge against an edge of `host`.
pub fn Piece.docking(self, edge: Edge, host: Piece, host_edge: Edge) -> Move {
  turn = (host.facing(host_edge) + 6 - @facing(edge)).floor_mod(12)
  Move { turn, shift: host.middle(host_edge).minus(@middle(edge).turned(turn)) }
}

// A new piece whose first edge lies against one of this one's.
pub fn Piece.neighbor(self, edge: Edge, form: Form) -> Piece {
  loose = Piece { form }
  loose.moved(loose.docking(0, self, edge))
}
