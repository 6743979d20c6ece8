// Finds the assemblies, by following the joins from tile to tile.
import ./form { most_sides }
import ./joins { Joins }

// The numbers of some tiles that hold together. A loose tile is an assembly of one.
pub type Assembly = List<Size>

pub spec fn times_listed(assemblies: [Assembly], tile: Size) -> Int {
  assemblies.sum(assembly => assembly.count_of(tile))
}

pub fn find(joins: Joins) -> List<Assembly> {
  claim every tile in 0..joins.tile_count() { times_listed(result, tile) == 1 }
  claim result.sum(assembly => assembly.size) == joins.tile_count()

  var found = List<Assembly>(), is_found = List.filled(joins.tile_count(), false)
  for first in 0..joins.tile_count() {
    invariant every tile in 0..first { is_found[tile] }
    invariant every tile in 0..is_found.size { times_listed(found, tile) == Int(is_found[tile]) }
    invariant found.sum(assembly => assembly.size) == is_found.count_of(true)

    if not is_found[first] { found.push(spread_from(first, joins, edit is_found)) }
  }

  found
}

// Lists and marks each unmarked tile that can be reached from the first.
fn spread_from(first: Size, joins: Joins, edit is_found: List<Bool>) -> Assembly {
  require first < is_found.size and not is_found[first]
  claim is_found.size == old is_found.size and is_found[first]
  claim lists_new_marks(result, old is_found, is_found)

  var tiles: Assembly = [first], next = 0
  is_found[first] = true
  while next < tiles.size {
    invariant lists_new_marks(tiles, old is_found, is_found) and is_found[first]

    for edge in 0..most_sides {
      if joins.neighbor(tiles[next], edge) is some(neighbor) and not is_found[neighbor] {
        is_found[neighbor] = true
        tiles.push(neighbor)
      }
    }

    next += 1
  }

  tiles
}

spec fn lists_new_marks(tiles: [Size], before: [Bool], after: [Bool]) -> Bool {
  after.size == before.size
    and tiles.size == after.count_of(true) - before.count_of(true)
    and every tile in 0..after.size { tiles.count_of(tile) == Int(after[tile]) - Int(before[tile]) }
}
