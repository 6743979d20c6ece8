// What the copies of one build have in common: which kind lies where, and which way its patches
// point. It's made as a Shape is, so it's the same whichever way an assembly faces.
import ./design { Design, KindIndex, Period, most_kinds }
import ./form { Edge }
import ./patch { Patch }
import ./piece { Move, Piece }
import ./point { Point, Turn }
import ./shape {
  Outline, equal_by_items, far, is_within, measured_from_first, shifting_keeps_the_view,
}

part layout_proofs

pub data Tile { kind: KindIndex, piece: Piece }

// Make one with `Layout.of`. Its field is only public so that it can be copied out of Wasm.
pub data Layout { outlines: List<Outline> }
pub Layout is Ordered

type Periods = [Period; most_kinds]

fn periods_in(design: Design) -> Periods {
  var periods: Periods = [12; most_kinds]
  for index, kind in design.kinds { periods[index] = kind.period() }
  periods
}

fn outline(tile: Tile, periods: Periods, turn: Turn) -> Outline {
  Outline {
    center: tile.piece.center.turned(turn),
    sort: tile.kind,
    turn: (tile.piece.turn + turn) % 12 % periods[tile.kind],
  }
}

fn seen_from(tiles: [Tile], periods: Periods, turn: Turn) -> List<Outline> {
  measured_from_first(tiles.map(tile => outline(tile, periods, turn)).sorted())
}

pub fn Layout.of(tiles: [Tile], design: Design) -> Layout {
  Layout { outlines: least_view(tiles, periods_in(design)) }
}

fn least_view(tiles: [Tile], periods: Periods) -> List<Outline> {
  claim is_least_view(result, tiles, periods)
  claim every turn in 0..12 { seen_from(tiles, periods, turn) returns _ }

  var least = seen_from(tiles, periods, 0)
  for turn in 1..12 {
    invariant any earlier in 0..turn { least == seen_from(tiles, periods, earlier) }
    invariant every earlier in 0..turn { least <= seen_from(tiles, periods, earlier) }

    seen = seen_from(tiles, periods, turn)
    if seen < least { least = seen }
  }

  least
}

pub fn Layout.tiles(self, design: Design) -> List<Tile> {
  @outlines.map(seen => Tile {
    kind: seen.sort,
    piece: Piece { form: design.kinds[seen.sort].form, center: seen.center, turn: seen.turn },
  })
}

// A patch, and where it is.
pub data Site { tile: Tile, edge: Edge, patch: Patch }

// A patch that lies against its mate isn't free, even in the moment that their join is mending.
pub fn free_sites(tiles: [Tile], design: Design) -> List<Site> {
  var sites = List<Site>()
  for tile in tiles {
    for edge, found in design.kinds[tile.kind].patches {
      if found is some(patch) { sites.push(Site { tile, edge, patch }) }
    }
  }

  placed = Set.of(sites.map(site => (site.tile.piece.middle(site.edge), site.patch)))
  sites.filter(site => not placed.has((site.tile.piece.middle(site.edge), site.patch.mate())))
}
