// Finds the assemblies, by following the joins from tile to tile.
import ./form { most_sides }
import ./joins { Joins, tile_of }

// The numbers of some tiles that hold together. A loose tile is an assembly of one.
pub type Assembly = List<Size>

pub spec fn times_listed(assemblies: [Assembly], tile: Size) -> Int {
  assemblies.sum(assembly => assembly.count_of(tile))
}

// These tiles hold together, and nothing else is joined to them.
pub spec fn is_assembly(tiles: [Size], joins: Joins) -> Bool {
  tiles.size > 0 and holds_together(tiles, joins) and is_whole(tiles, joins)
}

// Each tile is joined to an earlier one, so joins lead from the first to them all.
spec fn holds_together(tiles: [Size], joins: Joins) -> Bool {
  every later in 1..tiles.size {
    any earlier in 0..later { are_joined(tiles[earlier], tiles[later], joins) }
  }
}

spec fn are_joined(one: Size, other: Size, joins: Joins) -> Bool {
  any site, partner in joins.partners {
    tile_of(site) == one and partner is some(held) and tile_of(held) == other
  }
}

// No join leads out of these tiles.
pub spec fn is_whole(tiles: [Size], joins: Joins) -> Bool {
  every site, partner in joins.partners {
    if partner is some(held) and tiles.has(tile_of(site)) { tiles.has(tile_of(held)) }
  }
}

pub fn find(joins: Joins) -> List<Assembly> {
  claim every tile in 0..joins.tile_count() { times_listed(result, tile) == 1 }
  claim result.sum(assembly => assembly.size) == joins.tile_count()
  claim every assembly in result { is_assembly(assembly, joins) }

  var found = List<Assembly>(), is_found = List.filled(joins.tile_count(), false)
  for first in 0..joins.tile_count() {
    invariant every tile in 0..first { is_found[tile] }
    invariant every tile in 0..is_found.size { times_listed(found, tile) == Int(is_found[tile]) }
    invariant found.sum(assembly => assembly.size) == is_found.count_of(true)

    // No join leads back into an earlier assembly, so each search finds the whole of its own.
    invariant marks_both_ends(is_found, joins)

    if not is_found[first] { found.push(spread_from(first, joins, edit is_found)) }
  }

  found
}

// Lists and marks each unmarked tile that can be reached from the first.
fn spread_from(first: Size, joins: Joins, edit is_found: List<Bool>) -> Assembly {
  require first < is_found.size and not is_found[first]
  proved require is_found.size == joins.tile_count() and marks_both_ends(is_found, joins)
  claim is_assembly(result, joins) and marks_both_ends(is_found, joins)
  claim is_found.size == old is_found.size and is_found[first]
  claim lists_new_marks(result, old is_found, is_found)

  var tiles: Assembly = [first], next = 0
  is_found[first] = true
  while next < tiles.size {
    invariant lists_new_marks(tiles, old is_found, is_found) and is_found[first]
    invariant holds_together(tiles, joins)
    invariant every site, partner in joins.partners {
      if partner is some(held) and tiles[..next].has(tile_of(site)) { is_found[tile_of(held)] }
    }

    for edge in 0..most_sides {
      invariant lists_new_marks(tiles, old is_found, is_found) and is_found[first]
      invariant every site, partner in joins.partners {
        if partner is some(held)
            and (tiles[..next].has(tile_of(site))
              or (tile_of(site) == tiles[next] and site % most_sides < edge)) {
          is_found[tile_of(held)]
        }
      }

      if joins.neighbor(tiles[next], edge) is some(neighbor) and not is_found[neighbor] {
        is_found[neighbor] = true
        tiles.push(neighbor)
      }
    }

    next += 1
  }

  tiles
}

spec fn lists_new_marks(tiles: [Size], before: [Bool], after: [Bool]) -> Bool {
  after.size == before.size
    and tiles.size == after.count_of(true) - before.count_of(true)
    and every tile in 0..after.size { tiles.count_of(tile) == Int(after[tile]) - Int(before[tile]) }
}

spec fn marks_both_ends(is_found: [Bool], joins: Joins) -> Bool {
  every site, partner in joins.partners {
    if partner is some(held) { is_found.get(tile_of(site)) == is_found.get(tile_of(held)) }
  }
}
