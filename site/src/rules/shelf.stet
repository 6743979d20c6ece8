// The shelf, which sorts everything in the bath by its shape. It's worked out afresh from the joins
// each time, so it has no running totals that could drift.
import ./assemblies { Assembly, is_assembly, times_listed }
import ./joins { Joins }
import ./piece { Piece }
import ./shape { Shape }

pub type Shelf = Map<Shape, List<Assembly>>

// `pieces` has each tile's place within its own assembly.
pub fn sort(joins: Joins, pieces: [Piece]) -> Shelf {
  // Every tile is on the shelf exactly once, and nothing else is.
  claim every tile in 0..joins.tile_count() {
    result.values().sum(copies => times_listed(copies, tile)) == 1
  }

  claim result.values().sum(copies => copies.sum(assembly => assembly.size)) == joins.tile_count()
  claim is_sorted_by_shape(result, joins, pieces)

  found = assemblies.find(joins)
  var shelf: Shelf = Map()
  for at, assembly in found {
    invariant every tile in 0..joins.tile_count() {
      shelf.values().sum(copies => times_listed(copies, tile)) == times_listed(found[..at], tile)
    }

    invariant shelf.values().sum(copies => copies.sum(one => one.size))
      == found[..at].sum(one => one.size)
    invariant is_sorted_by_shape(shelf, joins, pieces)

    shelf.get_or_insert(shape_of(assembly, pieces), []).push(assembly)
  }

  shelf
}

fn shape_of(assembly: [Size], pieces: [Piece]) -> Shape {
  claim result == Shape.of(assembly.map(tile => pieces[tile]))

  Shape.of(assembly.map(tile => pieces[tile]))
}

spec fn is_sorted_by_shape(shelf: Shelf, joins: Joins, pieces: [Piece]) -> Bool {
  every shape, copies in shelf { are_copies_of(shape, copies, joins, pieces) }
}

// There's at least one copy, and each is a whole assembly that has this shape.
pub spec fn are_copies_of(shape: Shape, copies: [Assembly], joins: Joins, pieces: [Piece]) -> Bool {
  copies.size > 0 and every tiles in copies {
    is_assembly(tiles, joins) and shape == shape_of(tiles, pieces) and shape.size() == tiles.size
  }
}
