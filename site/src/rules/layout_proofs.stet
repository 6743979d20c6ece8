// What outlines_proofs shows, for tiles that are labeled by their kinds.
part of layout

spec fn is_in_range(tiles: [Tile]) -> Bool {
  tiles.size <= far and every tile in tiles { is_within(tile.piece.center, far) }
}

spec fn Tile.moved(self, move: Move) -> Tile { Tile { kind: @kind, piece: @piece.moved(move) } }

// Copies that differ only by a turn, a shift and the order of their tiles are the same build.
pub proof fn moving_keeps_the_layout(tiles: [Tile], others: [Tile], move: Move, design: Design) {
  require is_in_range(tiles) and is_in_range(others)
  require is_within(move.shift, far)
  require is_permutation(others, tiles.map(tile => tile.moved(move)))
  claim Layout.of(others, design) == Layout.of(tiles, design)

  periods = periods_in(design)
  moved = tiles.map(tile => tile.moved(move))
  prove figures_of(moved, periods) == figures_of(tiles, periods).map(figure => figure.moved(move))
  permutation_map(others, moved, tile => figure_of(tile, periods))
  moving_keeps_the_least_view(figures_of(tiles, periods), figures_of(others, periods), move)
}
