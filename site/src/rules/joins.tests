import ./patch { key, lock }

// Each tile has the given patches on its first edges.
fn tiles_with(tiles: [List<Patch>]) -> Joins {
  Joins(tiles.flat_map(patches => List.filled_by(most_sides, edge => patches.get(edge))))
}

test "a lock takes a second key only after it has let the first go" {
  var joins = tiles_with([[lock(:red)], [key(:red)], [key(:red)]])
  expect joins.join(0, 6)
  expect not joins.join(12, 0)

  joins.release(6)
  expect joins.join(12, 0)
  expect joins.partners[0] == 12 and joins.partners[12] == 0 and joins.partners[6] is none
}

test "a key refuses its own tile, another key, another color and a bare edge" {
  var joins = tiles_with([[key(:red), lock(:red)], [key(:red), lock(:blue)]])
  expect not joins.join(0, each(1, 6, 7, 8))
}
