// A slow model of the shelf, which goes by the corners that are floating in the bath. It knows
// nothing of exact places or Shapes, so it doesn't share their mistakes.
import vectors { vec2 }
import ./bath/pose { Pose }
import ./rules/design { Kind }
import ./rules/form { Form }
import ./rules/patch { Patch, key, lock }
import ./rules/point { Vec, direction }
import ./rules/puzzles { Puzzle }
import ./rules/report { Verdict }

// The corners of each tile.
type Drawing = List<List<Vec>>

fn drawing_of(tiles: [Size], bath: Bath) -> Drawing {
  tiles.map(tile => bath.bodies.poses[tile].corners())
}

fn sketch_of(shape: Shape) -> Drawing {
  shape.pieces().map(
    piece => Pose {
      form: piece.form,
      at: piece.center.to_vec(),
      facing: direction(piece.turn),
    }.corners()
  )
}

fn has_corners(tile: [Vec], corners: [Vec]) -> Bool {
  corners.all(corner => tile.any(other => (other - corner).length() < 1e-6))
}

// Tries the part's first edge on every edge of the whole.
fn lies_on(part: Drawing, whole: Drawing) -> Bool {
  (start, along) = (part[0][0], part[0][1] - part[0][0])
  for tile in whole {
    for at, corner in tile {
      turn = (tile[(at + 1) % tile.size] - corner).rotate(vec2(along.x, -along.y))
      fits = part.all(corners => {
        laid = corners.map(point => corner + (point - start).rotate(turn))
        whole.any(under => under.size == laid.size and has_corners(under, laid))
      })

      if fits { return true }
    }
  }

  false
}

fn are_alike(one: Drawing, other: Drawing) -> Bool {
  one.size == other.size and lies_on(one, other)
}

fn can_grow(tiles: [Size], bath: Bath) -> Bool {
  drawing = drawing_of(tiles, bath)
  for at, tile in tiles {
    for edge, found in bath.design.kinds[bath.kinds[tile]].patches {
      patch = found else continue
      wanted = if patch.role == :key { lock(patch.glue) } else { key(patch.glue) }
      ends = [drawing[at][edge], drawing[at][(edge + 1) % drawing[at].size]]
      if bath.joins.partners[tile * 6 + edge] is none
          and bath.design.kinds.any(kind => kind.patches.has(wanted))
          and drawing.count(corners => has_corners(corners, ends)) == 1 {
        return true
      }
    }
  }

  false
}

fn verdict_on(copies: [List<Size>], bath: Bath, target: Drawing) -> Verdict {
  drawing = drawing_of(copies[0], bath)
  if are_alike(drawing, target) { return :finished }
  if drawing.size == 1 { return :loose }
  if copies.all(tiles => not can_grow(tiles, bath)) { return :dead_end }
  if lies_on(drawing, target) { return :promising }
  for tile in copies.flat_map(tiles => tiles) {
    if bath.joins.partners.count(partner => partner is some(site) and site / 6 == tile) >= 3 {
      return :clump
    }
  }

  :chain
}

// Runs the bath, and returns the verdicts that the shelf and the model then agree on.
fn Lab.compare_after(edit self, seconds: Size, celsius: F64) -> List<Verdict> {
  @advance(seconds * 60, Conditions { celsius })
  cards = @take_stock(none).sections.flat_map(section => section.cards)
  target = @target.map(shape => sketch_of(shape)) else []
  sketches = cards.map(card => sketch_of(card.shape))
  for at, card in cards {
    expect card.copies.all(tiles => are_alike(drawing_of(tiles, @bath), sketches[at]))
    expect not sketches[..at].any(earlier => are_alike(earlier, sketches[at]))
    expect card.verdict == verdict_on(card.copies, @bath, target)
  }

  cards.map(card => card.verdict)
}

test "the shelf agrees with the model on a full pour of each first try" {
  set_time_limit(300s)
  var seen = Set<Verdict>()
  for puzzle in Puzzle.all {
    var lab = pour(puzzle.first_try(), puzzle.target(), 2400, 1)
    for verdict in lab.compare_after(7, 45.0) + lab.compare_after(1, 75.0) { seen.add(verdict) }
  }

  expect seen.size == Verdict.all.size
}

// Bare edges are common, so that there are dead ends.
const choices: List<Patch?> = [key(:red), lock(:red), none, none, key(:blue), lock(:blue), none]

test "the shelf agrees with the model for any design and target" (
  kinds: [(Form, [u8; 6]); 3],
  puzzle: Puzzle,
  seed: Int,
) {
  set_time_limit(120s)
  design = Design {
    kinds: kinds[..].map(((form, picks)) => Kind(form, picks[..].map(pick => choices[pick % 7]))),
  }

  var lab = pour(design, puzzle.target(), 36, seed)
  _ = lab.compare_after(6, 30.0)
  _ = lab.compare_after(1, 70.0)
}
