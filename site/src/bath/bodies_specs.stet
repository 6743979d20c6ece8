// The terms in which the claims about bodies are written.
part of bodies

// Each tile is listed once, in its owner's body, and nothing else is listed.
pub spec fn Bodies.are_sound(self) -> Bool {
  @all.size == @owners.size
    and @pieces.size == @owners.size
    and (every owner in @owners { @owners.get(owner) == owner })
    and every id, body in @all {
      every tile: Size { body.tiles.count_of(tile) == Int(@owners.get(tile) == id) }
    }
}

// The bodies may have moved, but each has the same tiles in the same exact places.
pub spec fn Bodies.are_built_as(self, other: Bodies) -> Bool {
  @owners == other.owners and @pieces == other.pieces and have_same_tiles(@all, other.all)
}

spec fn have_same_tiles(ours: [Body], theirs: [Body]) -> Bool {
  ours.size == theirs.size and every id, body in ours { body.tiles == theirs[id].tiles }
}

// These are some of one body's tiles, with none repeated.
pub spec fn Bodies.has_as_part(self, tiles: [Size]) -> Bool {
  tiles.size > 0 and every tile in tiles {
    tiles.count_of(tile) == 1 and @owners.get(tile) == @owners.get(tiles[0])
  }
}

spec fn are_given_to(id: Size, tiles: [Size], before: [Size], after: [Size]) -> Bool {
  after.size == before.size and every tile, owner in before {
    after[tile] == if tiles.has(tile) { id } else { owner }
  }
}

// The guest's tiles have made the move and gone to the host, and every other tile is as it was.
pub spec fn Bodies.are_merged(self, before: Bodies, guest: Size, host: Size, move: Move) -> Bool {
  @owners.size == before.owners.size
    and @pieces.size == @owners.size
    and before.pieces.size == @owners.size
    and every tile, owner in before.owners {
      if owner == guest {
        @owners[tile] == host and is_moved(before.pieces[tile], move, @pieces[tile])
      } else {
        @owners[tile] == owner and @pieces[tile] == before.pieces[tile]
      }
    }
}
