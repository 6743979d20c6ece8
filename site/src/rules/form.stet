// The four outlines that a tile can have.
import json { Json }
import ./point { Point, Turn, Vec, steps_per_edge }

pub const most_sides = 6

// Edges are numbered clockwise.
pub type Edge = Int where 0 <= it < most_sides

// `period` is the least turn that leaves the outline looking the same. `radius` reaches from the
// center to the farthest corner.
pub table Form | sides: Size | period: Int | area: F64 | radius: F64 {
  triangle     | 3           | 4           | 0.433     | 0.578
  square       | 4           | 3           | 1.0       | 0.708
  diamond      | 4           | 6           | 0.866     | 0.867
  hexagon      | 6           | 2           | 2.598     | 1.0
}

pub Form is Json

// The way that an edge runs, on a clockwise walk around the tile.
pub fn Form.heading(self, edge: Edge) -> Turn {
  require edge < @sides

  if self is :diamond { [1, 5, 7, 11][edge] } else { edge * @period }
}

// The way that an edge faces, out of the tile.
pub fn Form.facing(self, edge: Edge) -> Turn { (@heading(edge) + 9) % 12 }

// Where an edge begins, measured from the tile's center.
pub fn Form.corner(self, edge: Edge) -> Point { corners[Int(self)][edge] }

pub fn Form.middle(self, edge: Edge) -> Point {
  @corner(edge).plus(Point { a: steps_per_edge / 2 }.turned(@heading(edge)))
}

const corners: List<List<Point>> = Form.all.map(walk_around)

fn walk_around(form: Form) -> List<Point> {
  var visited = List<Point>(), at = Point {}, sum = Point {}
  for edge in 0..form.sides {
    visited.push(at)
    sum = sum.plus(at)
    at = at.plus(Point { a: steps_per_edge }.turned(form.heading(edge)))
  }

  sides = form.sides
  center = Point { a: sum.a / sides, b: sum.b / sides, c: sum.c / sides, d: sum.d / sides }
  visited.map(corner => corner.minus(center))
}
