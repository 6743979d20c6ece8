import ./design { Design, Kind }
import ./patch { key, lock }
import ./puzzles { Puzzle }

const link = Kind(:square, [key(:red), none, lock(:red)])
const bend = Kind(:square, [key(:red), lock(:red)])
const hub = Kind(:triangle, [some(lock(:red)); 3])
const cap = Kind(:diamond, [key(:red), lock(:blue)])

// A tile that's laid by hand. It's loose, or else its first edge joins an edge of an earlier tile.
data Laid { kind: Kind, host: (Size, Size)? = none }

// The design has the tiles' kinds, and any that are `in_design` besides.
fn report_on_tiles(tiles: [Laid], in_design: [Kind], target: Shape?) -> Report {
  var joins =
    Joins(tiles.flat_map(tile => List.filled_by(6, edge => try tile.kind.patches.get(edge))))
  var pieces = List<Piece>(), kinds = in_design.list()
  for at, tile in tiles {
    kinds.push_unique(tile.kind)
    if tile.host is some((host, edge)) {
      pieces.push(pieces[host].neighbor(edge, tile.kind.form))
      expect joins.join(site_at(host, edge), site_at(at, 0))
    } else {
      pieces.push(Piece { form: tile.kind.form })
    }
  }

  numbers: List<Size> = tiles.map(tile => kinds.find(tile.kind) else panic("it was added"))
  Report.of(joins, pieces, numbers, Memory(Forecast(Design { kinds }, target)))
}

// Each assembly is a middle tile, and the tiles on its locks.
fn report_on(assemblies: [(Kind, List<Kind>)], target: Shape?) -> Report {
  var tiles = List<Laid>()
  for (middle, others) in assemblies {
    (host, first_lock) = (tiles.size, middle.patches.find(lock(:red)) else 0)
    tiles.push(Laid { kind: middle })
    for at, kind in others { tiles.push(Laid { kind, host: (host, first_lock + at) }) }
  }

  report_on_tiles(tiles, [link], target)
}

// Four squares in a block, with one of the four joins missing.
fn report_on_block(kind: Kind) -> Report {
  report_on_tiles([Laid { kind }] + List.filled_by(3, at => Laid { kind, host: (at, 1) }), [], none)
}

// An arc of hexagons from the ring's first try. A triangle caps its key, and its lock is free.
fn report_on_capped_arc(hexagons: Size) -> Report {
  kinds = Puzzle.ring.first_try().kinds
  arc = List.filled_by(hexagons, at => Laid {
    kind: kinds[0],
    host: (at, if at == 0 { 0 } else { 2 }),
  })

  report_on_tiles([Laid { kind: kinds[2] }] + arc, kinds, Puzzle.ring.target())
}

fn bar() -> Shape {
  square = Piece { form: :square }
  Shape.of([square, square.neighbor(0, :square), square.neighbor(2, :square)])
}

fn sample() -> Report {
  report_on(
    [
      (hub, []), (link, []), (bend, []),
      (link, [link]), (bend, [link]),
      (hub, [link, link]),
      (hub, [link, link, link]),
      (hub, [cap, cap, cap]),
    ],
    bar(),
  )
}

// Each card as its size and its number of copies.
fn counts(report: Report) -> List<List<(Size, Size)>> {
  report.sections.map(section => section.cards.map(card => (card.shape.size(), card.copies.size)))
}

test "each shape goes under its verdict" {
  expect counts(sample()) == [[], [(2, 2)], [], [(3, 1)], [(4, 1)], [(4, 1)], [(1, 2), (1, 1)]]
  expect sample().tiles() == 18 and sample().percent_finished() == 0
}

fn verdicts(report: Report) -> List<(Verdict, Size)> {
  report.cards().map(card => (card.verdict, card.copies.size))
}

test "a shape is a dead end only if none of its copies can grow, whichever comes first" {
  closed: (Kind, List<Kind>) = (Kind(:square, [lock(:red)]), [Kind(:square, [key(:red)])])
  open: (Kind, List<Kind>) = (link, [link])
  expect verdicts(report_on([closed, closed], none)) == [(Verdict.dead_end, 2)]

  mixed = each([closed, open], [open, closed])
  expect verdicts(report_on(mixed, none)) == [(Verdict.chain, 2)]
  expect verdicts(report_on(mixed, Puzzle.ladder.target())) == [(Verdict.false_start, 2)]
}

test "a shape is on the way only if one of its copies can be finished, whichever comes first" {
  bent: (Kind, List<Kind>) = (Kind(:square, [lock(:red), lock(:red)]), [bend])
  open: (Kind, List<Kind>) = (link, [link])
  expect verdicts(report_on([bent, bent], bar())) == [(Verdict.false_start, 2)]

  report = report_on(each([bent, open, bent], [open, bent, bent]), bar())
  expect verdicts(report) == [(Verdict.promising, 3)]
  expect report.cards()[0].copies_that_can_finish() == 1
}

test "a section only counts the tiles of its endless copies" {
  closed: (Kind, List<Kind>) = (Kind(:square, [lock(:red)]), [Kind(:square, [key(:red)])])
  report = report_on([closed, (link, [link]), closed, (link, [])], none)
  expect report.sections.map(section => section.endless_tiles()) == [0, 0, 0, 2, 0, 0, 1]
}

test "the target is finished even if it could grow, and no longer once it has" {
  triangle = Piece { form: :triangle }
  target = Shape.of([triangle, triangle.neighbor(0, :square)])
  expect verdicts(report_on([(hub, [link]), (hub, [link, link])], target))
    == [(Verdict.finished, 1), (Verdict.chain, 1)]
}

test "an empty bath has no cards and no yield" {
  report = report_on([], Puzzle.ring.target())
  expect report.cards().is_empty() and report.percent_finished() == 0
}

test "the yield counts tiles, and not assemblies" {
  square = Piece { form: :square }
  report = report_on([(link, [link]), (cap, [])], Shape.of([square, square.neighbor(1, :square)]))
  expect report.percent_finished() == 66
}

test "cards can keep an earlier order" {
  var report = sample()
  report.keep_order_of(report_on([(hub, [])], none))
  expect counts(report)[Int(Verdict.loose)] == [(1, 1), (1, 2)]
}

test "a closed loop is a dead end even while one of its joins is mending" {
  expect counts(report_on_block(bend))[Int(Verdict.dead_end)] == [(4, 1)]
}

test "a closed loop is a chain if a tile could join its side" {
  block = report_on_block(Kind(:square, [key(:red), lock(:red), lock(:red)]))
  expect verdicts(block) == [(Verdict.chain, 1)]
}

test "an arc is a dead end once its cap leaves no room at its free lock" {
  expect verdicts(report_on_capped_arc(4)) == [(Verdict.chain, 1)]
  expect verdicts(report_on_capped_arc(5)) == [(Verdict.dead_end, 1)]
}
