import random
import ./design { Kind }
import ./form { Form }
import ./patch { key, lock }
import ./puzzles { Puzzle }
import ./samples { grown, newcomers, overlap, scatter_patches, with_targets }

fn target_of(puzzle: Puzzle) -> Shape { puzzle.target() else panic("it has one") }

test "four first tries can never make their targets, and every solution can" {
  hopeless = with_targets.filter(one => not Plan(one.first_try(), target_of(one)).can_start())
  expect hopeless == [Puzzle.star, :sun, :pinwheel, :rocket]
  for puzzle in with_targets {
    design = puzzle.solution() else panic("it has one")
    plan = Plan(design, target_of(puzzle))
    for kind in 0..design.kinds.size { expect plan.can_finish(lone_tile(kind, design)) }
  }
}

test "a rocket needs both fins on one engine" {
  var design = Design {
    kinds: [
      Kind(:hexagon, [lock(:red), none, none, lock(:blue)]),
      Kind(:square, [key(:blue), lock(:red)]),
      Kind(:square, [key(:blue), none, none, lock(:red)]),
      Kind(:triangle, [key(:red)]),
    ],
  }

  expect not Plan(design, target_of(:rocket)).can_start()
  design.kinds[1].patches[3] = lock(:red)
  plan = Plan(design, target_of(:rocket))
  expect [0, 1, 2, 3].map(kind => plan.can_finish(lone_tile(kind, design)))
    == [true, true, false, true]
}

test "a ring can be finished even if its loop has no last join" {
  // Only the middle kind can follow itself, and the two caps end up side by side.
  design = Design {
    kinds: [
      Kind(:hexagon, [lock(:red)]),
      Kind(:hexagon, [key(:red), none, lock(:blue)]),
      Kind(:hexagon, [key(:blue), none, lock(:blue)]),
      Kind(:hexagon, [key(:blue)]),
      Kind(:hexagon, [key(:green), none, lock(:green), lock(:blue)]),
    ],
  }

  plan = Plan(design, target_of(:ring))
  for kind in 0..5 { expect plan.can_finish(lone_tile(kind, design)) }
}

// The slow model adds one tile at a time, in every order, and knows nothing of seams or trees.
fn can_become(target: Shape, tiles: [Tile], design: Design, edit tried: Set<List<Tile>>) -> Bool {
  if not tried.add(tiles.sorted_by(tile => tile.piece.center)) { return false }
  shape = Shape.of(tiles.map(tile => tile.piece))
  if shape == target { return true }
  if not shape.is_part_of(target) { return false }
  for next in tiles.flat_map(host => newcomers(host, design)) {
    if tiles.any(tile => overlap(next, tile)) { continue }
    if can_become(target, tiles.list() + [next], design, edit tried) { return true }
  }

  false
}

// A design that's a few patches away from a solution is often only just able, or just unable.
test "the plan agrees with the model on designs near each solution" {
  set_time_limit(300s)
  puzzle = each(with_targets)
  target = target_of(puzzle)
  var rng = random.new(Int(puzzle)), answers = List<Bool>()
  for round in 0..40 {
    var design = puzzle.solution() else panic("it has one")
    if design.kinds.size < 3 { design.kinds.push(design.kinds[round % design.kinds.size]) }
    scatter_patches(edit design, 1 + round % 4, 5, edit rng)
    plan = Plan(design, target)

    // The model takes too long to fill many places.
    for missing in 0..min(target.size(), 7) {
      tiles = grown(target.size() - missing, design, edit rng)
      if tiles.size < target.size() - 7 { continue }
      var tried = Set<List<Tile>>()
      answers.push(can_become(target, tiles, design, edit tried))
      expect plan.can_finish(tiles) == answers.last()
    }
  }

  expect answers.count(answer => answer) >= 10 and answers.count(answer => not answer) >= 10
}

// The target is something that one design grew, which may have several loops, and another tries it.
test "the plan agrees with the model on any small target" (seed: Int) {
  set_time_limit(300s)
  var rng = random.new(seed)
  var design = Design { kinds: List.filled_by(3, _ => Kind(Form.all[rng.below(4)])) }
  scatter_patches(edit design, 8, 2, edit rng)
  target = Shape.of(grown(5, design, edit rng).map(tile => tile.piece))
  scatter_patches(edit design, rng.below(2), 3, edit rng)
  plan = Plan(design, target)
  for size in 1..=4 {
    tiles = grown(size, design, edit rng)
    var tried = Set<List<Tile>>()
    expect plan.can_finish(tiles) == can_become(target, tiles, design, edit tried)
  }
}
