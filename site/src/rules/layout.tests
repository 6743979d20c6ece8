import ./design { Kind }
import ./form { Form }
import ./patch { key, lock }
import ./piece { Move }
import ./point { Point, Turn }
import ./puzzles { Puzzle }

const three_locks = Kind(:hexagon, [lock(:green), none, lock(:green), none, lock(:green)])
const ray = Kind(:triangle, [key(:green)])

test "a kind's period goes by its patches as well as its form" {
  expect Form.all.all(form => Kind(form).period() == form.period)
  expect three_locks.period() == 4 and ray.period() == 12
  expect Kind(:square, [key(:red), none, key(:red)]).period() == 6
  expect Kind(:square, [key(:red), none, lock(:red)]).period() == 12
  expect Kind(:diamond, [some(key(:red)); 4]).period() == 6
  expect Kind(:diamond, [key(:red), lock(:red), key(:red), lock(:red)]).period() == 6
}

// A tile of the first kind, with one of the last kind on each of these edges.
fn hub_with(edges: [Edge], design: Design) -> List<Tile> {
  (hub, last) = (Piece { form: design.kinds[0].form }, design.kinds.size - 1)
  [Tile { kind: 0, piece: hub }]
    + edges.map(edge => Tile { kind: last, piece: hub.neighbor(edge, design.kinds[last].form) })
}

test "a layout is the same when its tiles are turned, shifted and listed backward" (
  turn: Turn,
  across: i16,
  down: i16,
) {
  design = Puzzle.sun.first_try()
  tiles = hub_with([0, 2], design)
  move = Move { turn, shift: Point { a: across, d: down } }
  moved = tiles.map(tile => Tile { ..tile, piece: tile.piece.moved(move) })
  layout = Layout.of(tiles, design)
  expect Layout.of(moved.reversed(), design) == layout
  expect Layout.of(layout.tiles(design), design) == layout
}

test "it matters which lock is taken only if the tile can't be turned to match" {
  even = Design { kinds: [three_locks, ray] }
  expect Layout.of(hub_with([0], even), even) == Layout.of(hub_with([each(2, 4)], even), even)

  uneven = Design { kinds: [Kind(:hexagon, [lock(:green), none, lock(:green)]), ray] }
  expect Layout.of(hub_with([0], uneven), uneven) != Layout.of(hub_with([2], uneven), uneven)
}

test "two kinds that look alike have different layouts, in the order of their numbers" {
  design = Design { kinds: [ray, ray] }
  piece = Piece { form: :triangle }
  expect Layout.of([Tile { kind: 0, piece }], design) < Layout.of([Tile { kind: 1, piece }], design)
}

test "a patch is free unless it lies against its mate" {
  design = Design { kinds: [three_locks, ray] }
  free = free_patches(hub_with([0, 1], design), design)
  expect free.map(placed => (placed.tile.kind, placed.edge)) == [(0, 2), (0, 4), (1, 0)]
}
