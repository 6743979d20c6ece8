// What the copies of one build have in common: which kind lies where, and which way its patches
// point. Like a Shape, it's the same whichever way an assembly faces and wherever it is.
import ./design { Design, KindIndex, most_kinds }
import ./form { Edge }
import ./outlines { Figure, Outline, far, is_within, least_view, moving_keeps_the_least_view }
import ./patch { Patch }
import ./piece { Move, Piece }
import ./point { Period, Point }

part layout_proofs

pub data Tile { kind: KindIndex, piece: Piece }

// An assembly that's just one tile of this kind.
pub fn lone_tile(kind: KindIndex, design: Design) -> List<Tile> {
  [Tile { kind, piece: Piece { form: design.kinds[kind].form } }]
}

// Make one with `Layout.of`. Its field is only public so that it can be copied out of Wasm.
pub data Layout { outlines: List<Outline> }
pub Layout is Ordered

type Periods = [Period; most_kinds]

fn periods_in(design: Design) -> Periods {
  var periods: Periods = [12; most_kinds]
  for index, kind in design.kinds { periods[index] = kind.period() }
  periods
}

fn figure_of(tile: Tile, periods: Periods) -> Figure {
  Figure {
    center: tile.piece.center,
    label: tile.kind,
    turn: tile.piece.turn,
    period: periods[tile.kind],
  }
}

fn figures_of(tiles: [Tile], periods: Periods) -> List<Figure> {
  tiles.map(tile => figure_of(tile, periods))
}

pub fn Layout.of(tiles: [Tile], design: Design) -> Layout {
  Layout { outlines: least_view(figures_of(tiles, periods_in(design))) }
}

pub fn Layout.tiles(self, design: Design) -> List<Tile> {
  @outlines.map(seen => Tile {
    kind: seen.label,
    piece: Piece { form: design.kinds[seen.label].form, center: seen.center, turn: seen.turn },
  })
}

pub data PlacedPatch { tile: Tile, edge: Edge, patch: Patch }

fn PlacedPatch.middle(self) -> Point { @tile.piece.middle(@edge) }

// A patch that lies against its mate isn't free, even in the moment that their join is mending.
pub fn free_patches(tiles: [Tile], design: Design) -> List<PlacedPatch> {
  var all = List<PlacedPatch>()
  for tile in tiles {
    for edge, found in design.kinds[tile.kind].patches {
      if found is some(patch) { all.push(PlacedPatch { tile, edge, patch }) }
    }
  }

  present = Set.of(all.map(placed => (placed.middle(), placed.patch)))
  all.filter(placed => not present.has((placed.middle(), placed.patch.mate())))
}
