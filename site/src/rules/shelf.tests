import ./joins { site_at }
import ./patch { Patch, key, lock }
import ./point { Point }

type Tile = Int where 0 <= it < 12

// Hexagons that have keys on their even edges, and locks on the odd ones.
fn sticky_hexagons(count: Size) -> Joins {
  Joins(List.filled_by(count * 6, site => some(if site % 2 == 0 { key(:red) } else { lock(:red) })))
}

test "two bends are listed together, apart from a bar and a loose tile" {
  var joins = sticky_hexagons(10), pieces = List<Piece>()
  for (turn, edge) in [(0, 3), (7, 5), (2, 4)] {
    first = pieces.size
    middle = Piece { form: :hexagon, center: Point { b: 5 * turn }, turn }
    pieces.extend([middle, middle.neighbor(1, :hexagon), middle.neighbor(edge, :hexagon)])
    expect joins.join(site_at(first, 1), site_at(first + 1, 0))
    expect joins.join(site_at(first, edge), site_at(first + 2, 1 - edge % 2))
  }

  pieces.push(Piece { form: :hexagon })
  expect sort(joins, pieces).values() == [[[0, 1, 2], [3, 4, 5]], [[6, 7, 8]], [[9]]]
}

test "an empty bath has an empty shelf" { expect sort(sticky_hexagons(0), []).size == 0 }

test "two tiles share an assembly just when joins lead from one to the other" (
  pairs: List<(Tile, Tile, u8)>,
) {
  var joins = sticky_hexagons(12), labels = List.filled_by(12, tile => tile)
  for (one, other, edges) in pairs {
    if joins.join(site_at(one, edges % 3 * 2), site_at(other, edges / 3 % 3 * 2 + 1)) {
      (kept, dropped) = (labels[one], labels[other])
      labels = labels.map(label => if label == dropped { kept } else { label })
    }
  }

  for assembly in assemblies.find(joins) {
    for tile in 0..12 {
      expect assembly.has(tile) == (labels[tile] == labels[assembly[0]])
    }
  }
}
