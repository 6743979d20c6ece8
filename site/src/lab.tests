// A slow model of the shelf, which goes by the corners that are floating in the bath. It knows
// nothing of exact places or Shapes, so it doesn't share their mistakes.
import vectors { vec2 }
import ./bath/pose { Pose }
import ./rules/design { Kind }
import ./rules/form { Form }
import ./rules/patch { Patch, key, lock }
import ./rules/point { Vec, direction }
import ./rules/puzzles { Puzzle }
import ./rules/report { Card, Verdict }
import ./rules/samples {
  EditPicks, KindPicks, color_cycle, design_from, edited, often_bare, within,
}

// The corners of each tile.
type Drawing = List<List<Vec>>

fn drawing_of(tiles: [Size], bath: Bath) -> Drawing {
  tiles.map(tile => bath.bodies.poses[tile].corners())
}

fn sketch_of(shape: Shape) -> Drawing {
  shape.pieces().map(
    piece => Pose {
      form: piece.form,
      at: piece.center.to_vec(),
      facing: direction(piece.turn),
    }.corners()
  )
}

fn has_corners(tile: [Vec], corners: [Vec]) -> Bool {
  corners.all(corner => tile.any(other => (other - corner).length() < 1e-6))
}

// Tries the part's first edge on every edge of the whole.
fn lies_on(part: Drawing, whole: Drawing) -> Bool {
  (start, along) = (part[0][0], part[0][1] - part[0][0])
  for tile in whole {
    for at, corner in tile {
      turn = (tile[(at + 1) % tile.size] - corner).rotate(vec2(along.x, -along.y))
      fits = part.all(corners => {
        laid = corners.map(point => corner + (point - start).rotate(turn))
        whole.any(under => under.size == laid.size and has_corners(under, laid))
      })

      if fits { return true }
    }
  }

  false
}

fn are_alike(one: Drawing, other: Drawing) -> Bool {
  one.size == other.size and lies_on(one, other)
}

// Cuts away what's outside each edge of the other tile, and measures what's left.
fn shared_area(tile: [Vec], other: [Vec]) -> F64 {
  var left: List<Vec> = copy tile
  for at, start in other {
    along = other[(at + 1) % other.size] - start
    var kept = List<Vec>()
    for index, from in left {
      to = left[(index + 1) % left.size]
      (from_depth, to_depth) = (along.cross(from - start), along.cross(to - start))
      if from_depth > 0.0 { kept.push(from) }
      if (from_depth > 0.0) != (to_depth > 0.0) {
        kept.push(from.mix(to, from_depth / (from_depth - to_depth)))
      }
    }

    left = kept
  }

  List.filled_by(left.size, at => left[at].cross(left[(at + 1) % left.size])).sum() / 2.0
}

// The corners of a new tile, one of whose edges runs between these two points.
fn laid_along(form: Form, edge: Size, from: Vec, to: Vec) -> List<Vec> {
  corners = Pose { form, at: Vec.zero(), facing: direction(0) }.corners()
  along = corners[(edge + 1) % corners.size] - corners[edge]
  turn = (to - from).rotate(vec2(along.x, -along.y))
  corners.map(corner => from + (corner - corners[edge]).rotate(turn))
}

// The corners of each tile, which begin at its first edge, and its kind.
type Sample = List<(List<Vec>, Size)>

fn sample_of(tiles: [Size], bath: Bath) -> Sample {
  tiles.map(tile => (bath.bodies.poses[tile].corners(), bath.kinds[tile]))
}

// Tries every edge of every kind against every patch. A joined patch has its partner in the way.
fn newcomers(sample: Sample, design: Design) -> Sample {
  var found: Sample = []
  for (corners, host) in sample {
    for edge, held in design.kinds[host].patches {
      patch = held else continue
      wanted = if patch.role == :key { lock(patch.glue) } else { key(patch.glue) }
      (start, end) = (corners[edge], corners[(edge + 1) % corners.size])
      for number, kind in design.kinds {
        for its_edge, offered in kind.patches {
          if offered != wanted { continue }
          newcomer = laid_along(kind.form, its_edge, end, start)
          if sample.all(tile => shared_area(newcomer, tile.0) < 1e-9) {
            found.push((newcomer, number))
          }
        }
      }
    }
  }

  found
}

fn can_grow(tiles: [Size], bath: Bath) -> Bool {
  not newcomers(sample_of(tiles, bath), bath.design).is_empty()
}

// Adds one tile at a time, in every order. `tried` has what's been reached before, by rounded
// places.
fn can_finish(
  sample: Sample,
  target: Drawing,
  design: Design,
  edit tried: Set<List<Text>>,
) -> Bool {
  names = sample.map(
    ((
      corners,
      kind,
    )) => "{kind} {corners[..2].map(at => "{(at.x * 99.0).round()} {(at.y * 99.0).round()}").join(" ")}"
  )
  if not tried.add(names.sorted()) or not lies_on(sample.map(tile => tile.0), target) {
    return false
  }

  if sample.size == target.size { return true }
  for next in newcomers(sample, design) {
    if can_finish(sample + [next], target, design, edit tried) { return true }
  }

  false
}

fn can_be_finished(tiles: [Size], bath: Bath, target: Drawing) -> Bool {
  var tried = Set<List<Text>>()
  can_finish(sample_of(tiles, bath), target, bath.design, edit tried)
}

fn verdict_on(copies: [List<Size>], bath: Bath, target: Drawing) -> Verdict {
  drawing = drawing_of(copies[0], bath)
  if are_alike(drawing, target) { return :finished }
  if drawing.size == 1 { return :loose }
  if copies.all(tiles => not can_grow(tiles, bath)) { return :dead_end }
  if lies_on(drawing, target) {
    return if copies.any(tiles => can_be_finished(tiles, bath, target)) {
      :promising
    } else {
      :false_start
    }
  }

  for tile in copies.flat_map(tiles => tiles) {
    if bath.joins.partners.count(partner => partner is some(site) and site / 6 == tile) >= 3 {
      return :clump
    }
  }

  :chain
}

// The middle of each edge and the way that it faces, with its tile's kind and its patch.
type Marking = List<(Vec, Vec, Size, Patch?)>

fn marking_of(tiles: [Size], bath: Bath) -> Marking {
  tiles.flat_map(tile => {
    (pose, kind) = (bath.bodies.poses[tile], bath.kinds[tile])
    patches = bath.design.kinds[kind].patches
    List.filled_by(
      patches.size,
      edge => (pose.middle(edge), pose.normal(edge), kind, patches[edge]),
    )
  })
}

// Tries the first edge of one on every edge of the other.
fn are_built_alike(one: Marking, other: Marking) -> Bool {
  (start, outward, _, _) = one[0]
  other.any(((anchor, its_outward, _, _)) => {
    turn = its_outward.rotate(vec2(outward.x, -outward.y))
    one.all(((at, normal, kind, patch)) => {
      (laid, facing) = (anchor + (at - start).rotate(turn), normal.rotate(turn))
      other.any(
        under => (under.2, under.3) == (kind, patch)
          and (under.0 - laid).length() + (under.1 - facing).length() < 1e-6
      )
    })
  })
}

fn compare_builds(card: Card, bath: Bath) {
  expect card.builds.flat_map(build => build.copies).sorted() == card.copies.sorted()
  expect card.builds.is_sorted_by(build => -build.copies.size)
  firsts = card.builds.map(build => marking_of(build.copies[0], bath))
  for at, build in card.builds {
    expect build.copies[1..].all(tiles => are_built_alike(marking_of(tiles, bath), firsts[at]))
    expect not firsts[..at].any(earlier => are_built_alike(earlier, firsts[at]))
    expect build.outlook.can_grow == can_grow(build.copies[0], bath)
  }
}

// Runs the bath, and returns the verdicts that the shelf and the model then agree on.
fn Lab.compare_after(edit self, seconds: Size, celsius: F64) -> List<Verdict> {
  @advance(seconds * 60, Conditions { celsius })
  cards = @take_stock(none, none).sections.flat_map(section => section.cards)
  target = @memory.forecast.target.map(shape => sketch_of(shape)) else []
  sketches = cards.map(card => sketch_of(card.shape))
  for at, card in cards {
    expect card.copies.all(tiles => are_alike(drawing_of(tiles, @bath), sketches[at]))
    expect not sketches[..at].any(earlier => are_alike(earlier, sketches[at]))
    expect card.verdict == verdict_on(card.copies, @bath, target)
    compare_builds(card, @bath)
  }

  cards.map(card => card.verdict)
}

test "the shelf agrees with the model on a full pour of each first try" {
  set_time_limit(300s)
  var seen = Set<Verdict>()
  for puzzle in Puzzle.all {
    var lab = pour(puzzle.first_try(), puzzle.target(), 2400, 1)
    for verdict in lab.compare_after(7, 45.0) + lab.compare_after(1, 75.0) { seen.add(verdict) }
  }

  expect seen.size == Verdict.all.size
}

// Takes stock, and lets the lights settle.
fn Lab.lit_tiles(edit self, picked: Shape?, chosen: Layout?) -> List<Size> {
  _ = @take_stock(picked, chosen)
  var lit = List<Size>()
  for tile, sprite in @next_scene(1.0, Conditions { celsius: 0.0 }).tiles {
    if sprite.dim == 0 { lit.push(tile) }
  }

  lit
}

test "choosing a build lights just its copies, and the whole shape once they've gone" {
  set_time_limit(120s)
  kinds: List<Kind> = [Kind(:square, [key(:red)]), Kind(:square, [lock(:red)], share: 3)]
  var lab = pour(Design { kinds, strengths: [:strong, :firm, :firm, :firm, :firm] }, none, 200, 1)
  loose = lab.take_stock(none, none).sections[Int(Verdict.loose)].cards[0]
  scarce = loose.builds[1].layout
  expect lab.lit_tiles(loose.shape, none).size == 200
  expect lab.lit_tiles(loose.shape, scarce).map(tile => lab.bath.kinds[tile]) == [0; 50]

  lab.advance(3600, Conditions { celsius: 20.0 })
  expect lab.lit_tiles(loose.shape, scarce).map(tile => lab.bath.kinds[tile]) == [1; 100]
}

test "the shelf agrees with the model for any design and target" (
  kinds: [KindPicks; 3],
  puzzle: Puzzle,
  seed: Int,
) {
  set_time_limit(120s)
  var lab = pour(design_from(kinds, often_bare), puzzle.target(), 36, seed)
  _ = lab.compare_after(6, 30.0)
  _ = lab.compare_after(1, 70.0)
}

// With one key and one lock on each kind, tiles form strings, and many curl into their own way.
test "the shelf agrees with the model on strings that curl up" (
  links: [(Form, u8); 2],
  cap: Form,
  seed: Int,
) {
  set_time_limit(120s)
  kinds = links[..].map(((form, pick)) => {
    var kind = Kind(form, [key(:red)], share: 5)
    kind.patches[1 + pick % (form.sides - 1)] = lock(:red)
    kind
  })

  var lab = pour(Design { kinds: kinds + [Kind(cap, [lock(:red)])] }, none, 36, seed)
  _ = lab.compare_after(10, 30.0)
}

// The model tries every order of adding tiles, which takes minutes for a snowflake that lacks one.
const small_puzzles: List<Puzzle> = [:ring, :star, :sun, :pinwheel, :rocket, :free]

// Taking stock first leaves the old design's outlooks in the lab's memory.
test "the shelf agrees with the model as soon as a change is tried, and afterward" (
  edits: [EditPicks; 3],
  which: u8,
  seed: Int,
) {
  set_time_limit(120s)
  puzzle = small_puzzles[which % small_puzzles.size]
  var design = puzzle.solution() else puzzle.first_try()
  var lab = pour(design, puzzle.target(), 36, seed)
  _ = lab.compare_after(6, 30.0)
  design = edited(design, edits, often_bare)
  lab.redesign(design)
  expect lab.is_hopeless() == pour(design, puzzle.target(), 1, seed).is_hopeless()
  _ = lab.compare_after(0, 30.0)
  _ = lab.compare_after(1, 30.0)
}

test "colors that run in a cycle are sorted within a tenth of a second, and found endless" {
  set_time_limit(120s)
  var lab = pour(color_cycle, none, 2400, 2)
  for _ in 0..3 {
    lab.advance(200, Conditions { celsius: 45.0 })
    (bath, memory) = (lab.bath, lab.memory)
    report = within(100ms, () => Report.of(bath.joins, bath.bodies.pieces, bath.kinds, memory))
    expect report.sections.sum(section => section.endless_tiles()) > 2300
  }
}
