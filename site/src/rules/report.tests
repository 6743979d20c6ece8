import ./design { Design, Kind }
import ./patch { Patch, key, lock }
import ./puzzles { Puzzle }

const link = Kind(:square, [key(:red), none, lock(:red)])
const bend = Kind(:square, [key(:red), lock(:red)])
const hub = Kind(:triangle, [some(lock(:red)); 3])
const cap = Kind(:diamond, [key(:red), lock(:blue)])

// Each assembly is a middle tile, and the tiles on its locks.
fn report_on(assemblies: [(Kind, List<Kind>)], target: Shape?) -> Report {
  var kinds = List<Kind>(), pieces = List<Piece>(), pairs = List<(Size, Size)>()
  for (middle, others) in assemblies {
    (first, piece) = (kinds.size, Piece { form: middle.form })
    kinds.push(middle)
    pieces.push(piece)
    for at, other in others {
      edge = (middle.patches.find(lock(:red)) else 0) + at
      pairs.push((site_at(first, edge), site_at(kinds.size, 0)))
      kinds.push(other)
      pieces.push(piece.neighbor(edge, other.form))
    }
  }

  patches: List<Patch?> =
    kinds.flat_map(kind => List.filled_by(6, edge => try kind.patches.get(edge)))
  var joins = Joins(patches)
  for (one, other) in pairs { expect joins.join(one, other) }
  var design = Design { kinds: [link] }
  for kind in kinds { design.kinds.push_unique(kind) }
  numbers: List<Size> = kinds.map(kind => design.kinds.find(kind) else panic("it was added"))
  Report.of(joins, pieces, numbers, Memory(Forecast(design, target)))
}

fn bar() -> Shape {
  square = Piece { form: :square }
  Shape.of([square, square.neighbor(0, :square), square.neighbor(2, :square)])
}

fn sample() -> Report {
  report_on(
    [
      (hub, []), (link, []), (bend, []),
      (link, [link]), (bend, [link]),
      (hub, [link, link]),
      (hub, [link, link, link]),
      (hub, [cap, cap, cap]),
    ],
    bar(),
  )
}

// Each card as its size and its number of copies.
fn counts(report: Report) -> List<List<(Size, Size)>> {
  report.sections.map(section => section.cards.map(card => (card.shape.size(), card.copies.size)))
}

test "each shape goes under its verdict" {
  expect counts(sample()) == [[], [(2, 2)], [], [(3, 1)], [(4, 1)], [(4, 1)], [(1, 2), (1, 1)]]
  expect sample().tiles() == 18 and sample().percent_finished() == 0
}

fn verdicts(report: Report) -> List<(Verdict, Size)> {
  report.cards().map(card => (card.verdict, card.copies.size))
}

test "a shape is a dead end only if none of its copies can grow, whichever comes first" {
  closed: (Kind, List<Kind>) = (Kind(:square, [lock(:red)]), [Kind(:square, [key(:red)])])
  open: (Kind, List<Kind>) = (link, [link])
  expect verdicts(report_on([closed, closed], none)) == [(Verdict.dead_end, 2)]

  mixed = each([closed, open], [open, closed])
  expect verdicts(report_on(mixed, none)) == [(Verdict.chain, 2)]
  expect verdicts(report_on(mixed, Puzzle.ladder.target())) == [(Verdict.false_start, 2)]
}

test "a shape is on the way only if one of its copies can be finished, whichever comes first" {
  bent: (Kind, List<Kind>) = (Kind(:square, [lock(:red), lock(:red)]), [bend])
  open: (Kind, List<Kind>) = (link, [link])
  expect verdicts(report_on([bent, bent], bar())) == [(Verdict.false_start, 2)]

  report = report_on(each([bent, open, bent], [open, bent, bent]), bar())
  expect verdicts(report) == [(Verdict.promising, 3)]
  expect report.cards()[0].copies_that_can_finish() == 1
}

test "a section only counts the tiles of its endless copies" {
  closed: (Kind, List<Kind>) = (Kind(:square, [lock(:red)]), [Kind(:square, [key(:red)])])
  report = report_on([closed, (link, [link]), closed, (link, [])], none)
  expect report.sections.map(section => section.endless_tiles()) == [0, 0, 0, 2, 0, 0, 1]
}

test "the target is finished even if it could grow, and no longer once it has" {
  triangle = Piece { form: :triangle }
  target = Shape.of([triangle, triangle.neighbor(0, :square)])
  expect verdicts(report_on([(hub, [link]), (hub, [link, link])], target))
    == [(Verdict.finished, 1), (Verdict.chain, 1)]
}

test "an empty bath has no cards and no yield" {
  report = report_on([], Puzzle.ring.target())
  expect report.cards().is_empty() and report.percent_finished() == 0
}

test "the yield counts tiles, and not assemblies" {
  square = Piece { form: :square }
  report = report_on([(link, [link]), (cap, [])], Shape.of([square, square.neighbor(1, :square)]))
  expect report.percent_finished() == 66
}

test "cards can keep an earlier order" {
  var report = sample()
  report.keep_order_of(report_on([(hub, [])], none))
  expect counts(report)[Int(Verdict.loose)] == [(1, 1), (1, 2)]
}

// Four squares in a block, with one of the four joins missing.
fn report_on_block(kind: Kind) -> Report {
  var pieces: List<Piece> = [Piece { form: :square }]
  var joins = Joins(List.filled_by(24, site => try kind.patches.get(site % 6)))
  for tile in 0..3 {
    pieces.push(pieces[tile].neighbor(1, :square))
    expect joins.join(site_at(tile, 1), site_at(tile + 1, 0))
  }

  Report.of(joins, pieces, [0; 4], Memory(Forecast(Design { kinds: [kind] }, none)))
}

test "a closed loop is a dead end even while one of its joins is mending" {
  expect counts(report_on_block(bend))[Int(Verdict.dead_end)] == [(4, 1)]
}

test "a closed loop is a chain if a tile could join its side" {
  block = report_on_block(Kind(:square, [key(:red), lock(:red), lock(:red)]))
  expect verdicts(block) == [(Verdict.chain, 1)]
}

// An arc of hexagons from the ring's first try. A triangle caps its key, and its lock is free.
fn report_on_capped_arc(hexagons: Size) -> Report {
  design = Puzzle.ring.first_try()
  numbers: List<Size> = List.filled_by(hexagons + 1, tile => if tile == 0 { 2 } else { 0 })
  kinds = numbers.map(number => design.kinds[number])
  var joins = Joins(kinds.flat_map(kind => List.filled_by(6, edge => try kind.patches.get(edge))))
  var pieces: List<Piece> = [Piece { form: :triangle }]
  for tile in 0..hexagons {
    edge = if tile == 0 { 0 } else { 2 }
    pieces.push(pieces[tile].neighbor(edge, :hexagon))
    expect joins.join(site_at(tile, edge), site_at(tile + 1, 0))
  }

  Report.of(joins, pieces, numbers, Memory(Forecast(design, Puzzle.ring.target())))
}

test "an arc is a dead end once its cap leaves no room at its free lock" {
  expect verdicts(report_on_capped_arc(4)) == [(Verdict.chain, 1)]
  expect verdicts(report_on_capped_arc(5)) == [(Verdict.dead_end, 1)]
}
