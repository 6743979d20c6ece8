// These follow shape_proofs, with each tile's kind in place of its form.
part of layout

spec fn is_least_view(outlines: List<Outline>, tiles: [Tile], periods: Periods) -> Bool {
  (any turn in 0..12 { outlines == seen_from(tiles, periods, turn) })
    and every turn in 0..12 { outlines <= seen_from(tiles, periods, turn) }
}

spec fn is_in_range(tiles: [Tile]) -> Bool {
  tiles.size <= far and every tile in tiles { is_within(tile.piece.center, far) }
}

spec fn Tile.moved(self, move: Move) -> Tile { Tile { kind: @kind, piece: @piece.moved(move) } }

// Copies that differ only by a turn, a shift and the order of their tiles are the same build.
pub proof fn moving_keeps_the_layout(tiles: [Tile], others: [Tile], move: Move, design: Design) {
  require is_in_range(tiles) and is_in_range(others)
  require is_within(move.shift, far)
  require is_permutation(others, tiles.map(tile => tile.moved(move)))
  claim Layout.of(others, design) == Layout.of(tiles, design)

  least_view_of_moved(tiles, others, periods_in(design), move)
}

proof fn least_view_of_moved(tiles: [Tile], others: [Tile], periods: Periods, move: Move) {
  require is_in_range(tiles) and is_in_range(others) and is_within(move.shift, far)
  require is_permutation(others, tiles.map(tile => tile.moved(move)))
  claim least_view(others, periods) == least_view(tiles, periods)

  (ours, theirs) = (least_view(tiles, periods), least_view(others, periods))
  prove every turn in 0..12 { ours <= seen_from(others, periods, turn) } by {
    views_of_moved(tiles, others, periods, move, turn, (turn + move.turn) % 12)
  }

  prove every turn in 0..12 { theirs <= seen_from(tiles, periods, turn) } by {
    views_of_moved(tiles, others, periods, move, (turn + 12 - move.turn) % 12, turn)
    prove theirs <= seen_from(others, periods, (turn + 12 - move.turn) % 12)
  }

  least_is_a_view(ours, theirs, tiles, periods)
  least_is_a_view(theirs, ours, others, periods)
}

proof fn least_is_a_view(
  least: List<Outline>,
  bound: List<Outline>,
  tiles: [Tile],
  periods: Periods,
) {
  require is_least_view(least, tiles, periods)
  require every turn in 0..12 { bound <= seen_from(tiles, periods, turn) }
  claim bound <= least
}

proof fn views_of_moved(
  tiles: [Tile],
  others: [Tile],
  periods: Periods,
  move: Move,
  turn: Turn,
  total: Turn,
) {
  require is_in_range(tiles) and is_in_range(others) and is_within(move.shift, far)
  require is_permutation(others, tiles.map(tile => tile.moved(move)))
  require total == (turn + move.turn) % 12
  claim seen_from(others, periods, turn) == seen_from(tiles, periods, total)

  shift = move.shift.turned(turn)
  ours = tiles.map(tile => outline(tile, periods, total))
  theirs = others.map(tile => outline(tile, periods, turn))
  outlines_of_moved(tiles, periods, move, turn, total, shift)
  shifting_keeps_the_view(ours, theirs, shift)
  prove seen_from(tiles, periods, total) == measured_from_first(ours.sorted())
}

proof fn outlines_of_moved(
  tiles: [Tile],
  periods: Periods,
  move: Move,
  turn: Turn,
  total: Turn,
  shift: Point,
) {
  require is_in_range(tiles) and is_within(move.shift, far)
  require total == (turn + move.turn) % 12 and shift == move.shift.turned(turn)
  claim tiles.map(tile => tile.moved(move)).map(tile => outline(tile, periods, turn))
    == tiles.map(tile => outline(tile, periods, total)).map(seen => seen.shifted(shift))

  moved = tiles.map(tile => tile.moved(move))
  ours = tiles.map(tile => outline(tile, periods, total))
  prove every tile in moved { is_within(tile.piece.center, 3 * far) }

  prove every seen in ours { is_within(seen.center, 2 * far) }
  theirs = moved.map(tile => outline(tile, periods, turn))
  shifted = ours.map(seen => seen.shifted(shift))
  prove every i in 0..tiles.size { theirs[i] == shifted[i] } by {
    outline_of_moved(tiles[i], periods, move, turn)
    prove theirs[i] == outline(tiles[i].moved(move), periods, turn)
    prove shifted[i] == outline(tiles[i], periods, total).shifted(shift)
  }

  equal_by_items(theirs, shifted)
}

proof fn outline_of_moved(tile: Tile, periods: Periods, move: Move, turn: Turn) {
  require is_within(tile.piece.center, far) and is_within(move.shift, far)
  claim outline(tile.moved(move), periods, turn)
    == outline(tile, periods, (turn + move.turn) % 12).shifted(move.shift.turned(turn))

  prove ((tile.piece.turn + move.turn) % 12 + turn) % 12
    == (tile.piece.turn + (turn + move.turn) % 12) % 12
}
