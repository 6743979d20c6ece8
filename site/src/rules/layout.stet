// What the copies of one build have in common: which kind lies where, and which way its patches
// point. It's made as a Shape is, so it's the same whichever way an assembly faces.
import ./design { Design }
import ./form { Edge }
import ./patch { Patch }
import ./piece { Piece }
import ./point { Turn }
import ./shape { Outline, measured_from_first }

// `kind` is a place in the design's list.
pub data Tile { kind: Size, piece: Piece }

// Make one with `Layout.of`. Its field is only public so that it can be copied out of Wasm.
pub data Layout { outlines: List<Outline> }
pub Layout is Ordered

// `periods` has an item for each kind.
fn outline(tile: Tile, periods: [Int], turn: Turn) -> Outline {
  Outline {
    center: tile.piece.center.turned(turn),
    sort: tile.kind,
    turn: (tile.piece.turn + turn) % 12 % periods[tile.kind],
  }
}

fn seen_from(tiles: [Tile], periods: [Int], turn: Turn) -> List<Outline> {
  measured_from_first(tiles.map(tile => outline(tile, periods, turn)).sorted())
}

pub fn Layout.of(tiles: [Tile], design: Design) -> Layout {
  periods = design.kinds.map(kind => kind.period())
  var least = seen_from(tiles, periods, 0)
  for turn in 1..12 {
    seen = seen_from(tiles, periods, turn)
    if seen < least { least = seen }
  }

  Layout { outlines: least }
}

pub fn Layout.tiles(self, design: Design) -> List<Tile> {
  @outlines.map(seen => Tile {
    kind: seen.sort,
    piece: Piece { form: design.kinds[seen.sort].form, center: seen.center, turn: seen.turn },
  })
}

// A patch, and where it is.
pub data Site { tile: Tile, edge: Edge, patch: Patch }

// A patch that lies against its mate isn't free, even in the moment that their join is mending.
pub fn free_sites(tiles: [Tile], design: Design) -> List<Site> {
  var sites = List<Site>()
  for tile in tiles {
    for edge, found in design.kinds[tile.kind].patches {
      if found is some(patch) { sites.push(Site { tile, edge, patch }) }
    }
  }

  placed = Set.of(sites.map(site => (site.tile.piece.middle(site.edge), site.patch)))
  sites.filter(site => not placed.has((site.tile.piece.middle(site.edge), site.patch.mate())))
}
