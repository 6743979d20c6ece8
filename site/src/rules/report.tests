import ./design { Kind }
import ./patch { Patch, key, lock }

const link = Kind(:square, [key(:red), none, lock(:red)])
const bend = Kind(:square, [key(:red), lock(:red)])
const hub = Kind(:triangle, [some(lock(:red)); 3])
const cap = Kind(:diamond, [key(:red), lock(:blue)])

// Each assembly is a middle tile, and the tiles on its locks.
fn report_on(assemblies: [(Kind, List<Kind>)], target: Shape?) -> Report {
  var kinds = List<Kind>(), pieces = List<Piece>(), pairs = List<(Size, Size)>()
  for (middle, others) in assemblies {
    (first, piece) = (kinds.size, Piece { form: middle.form })
    kinds.push(middle)
    pieces.push(piece)
    for at, other in others {
      edge = (middle.patches.find(lock(:red)) else 0) + at
      pairs.push((site_at(first, edge), site_at(kinds.size, 0)))
      kinds.push(other)
      pieces.push(piece.neighbor(edge, other.form))
    }
  }

  patches: List<Patch?> =
    kinds.flat_map(kind => List.filled_by(6, edge => try kind.patches.get(edge)))
  var joins = Joins(patches)
  for (one, other) in pairs { expect joins.join(one, other) }
  Report.of(joins, pieces, Design { kinds: [link, bend, hub, cap] }, target)
}

fn sample() -> Report {
  square = Piece { form: :square }
  bar = Shape.of([square, square.neighbor(0, :square), square.neighbor(2, :square)])
  report_on(
    [
      (hub, []), (link, []), (bend, []),
      (link, [link]), (bend, [link]),
      (hub, [link, link]),
      (hub, [link, link, link]),
      (hub, [cap, cap, cap]),
    ],
    bar,
  )
}

// Each card as its size and its number of copies.
fn counts(report: Report) -> List<List<(Size, Size)>> {
  report.sections.map(section => section.cards.map(card => (card.shape.size(), card.copies.size)))
}

test "each shape goes under its verdict" {
  expect counts(sample()) == [[], [(2, 2)], [(3, 1)], [(4, 1)], [(4, 1)], [(1, 2), (1, 1)]]
  expect sample().tiles() == 18 and sample().percent_finished() == 0
}

test "the yield counts tiles, and not assemblies" {
  square = Piece { form: :square }
  report = report_on([(link, [link]), (cap, [])], Shape.of([square, square.neighbor(1, :square)]))
  expect report.percent_finished() == 66
}

test "cards can keep an earlier order" {
  var report = sample()
  report.keep_order_of(report_on([(hub, [])], none))
  expect counts(report)[5] == [(1, 1), (1, 2)]
}

test "a closed loop is a dead end even while one of its joins is mending" {
  var pieces: List<Piece> = [Piece { form: :square }]
  var joins = Joins(List.filled_by(24, site => try bend.patches.get(site % 6)))
  for tile in 0..3 {
    pieces.push(pieces[tile].neighbor(1, :square))
    expect joins.join(site_at(tile, 1), site_at(tile + 1, 0))
  }

  expect counts(Report.of(joins, pieces, Design { kinds: [bend] }, none))[Int(Verdict.dead_end)]
    == [(4, 1)]
}
