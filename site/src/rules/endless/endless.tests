import random
import ../design { Kind }
import ../form { Form }
import ../layout { Layout }
import ../patch { key, lock }
import ../piece { Piece }
import ../point { Point, steps_per_edge }
import ../puzzles { Puzzle }
import ../recipes { Recipe, surprise }
import ../samples { grown, newcomers, overlap, scatter_patches, wide_arc, wide_ring, within }

fn endless_kinds(design: Design) -> List<Bool> {
  strings = Strings(design)
  List.filled_by(design.kinds.size, kind => strings.is_endless(lone_tile(kind, design)))
}

const straight = Kind(:square, [key(:red), none, lock(:red)])

test "a string that runs straight is endless, and one that curls up isn't" {
  expect endless_kinds(Design { kinds: [straight] }) == [true]
  expect endless_kinds(Design { kinds: [Kind(:square, [key(:red), lock(:red)])] }) == [false]
  expect endless_kinds(Design { kinds: [Kind(:square)] }) == [false]
  expect endless_kinds(Recipe.vines.design()) == [true; 5]
}

test "nothing that Bracelets or a solution can make is endless" {
  design = each(Puzzle.all.filter_map(puzzle => puzzle.solution()) + [Recipe.bracelets.design()])
  strings = Strings(design)
  var rng = random.new(1)
  for size in 1..20 { expect not strings.is_endless(grown(size, design, edit rng)) }
}

// The mark "|" is a square whose red lock faces down, and "#" is a bare one.
fn squares(rows: [Str]) -> List<Tile> {
  var tiles = List<Tile>()
  for y, row in rows {
    for x, mark in row.bytes {
      center = Point { a: x * steps_per_edge, d: y * steps_per_edge }
      kind = "#|".bytes.find(mark) else continue
      tiles.push(Tile { kind, piece: Piece { form: :square, center } })
    }
  }

  tiles
}

const bare_and_lock: List<Kind> = [Kind(:square), Kind(:square, [none, none, lock(:red)])]

test "a copy's own tiles are in the way however far off they are, and a gap lets a string by" {
  strings = Strings(Design { kinds: bare_and_lock + [straight] })
  side = List.filled(each(0, 1, 8, 300), "#")
  expect not strings.is_endless(squares(["#|"] + side + ["##"]))
  expect strings.is_endless(squares(["#|#"] + side + ["# #"]))
}

test "a string can turn aside from what's in its way, but can't get out of a room" {
  strings =
    Strings(Design { kinds: bare_and_lock + [straight, Kind(:square, [key(:red), lock(:red)])] })
  expect strings.is_endless(squares(["##|##", "#   #", "#    ", "#####"]))
  expect not strings.is_endless(squares(["##|##", "#   #", "#   #", "#####"]))
}

test "a string is found if it takes six tiles to reach its way out" {
  strings =
    Strings(Design { kinds: bare_and_lock + [straight, Kind(:square, [key(:red), lock(:red)])] })

  // Four go down, the fifth turns, and the sixth is repeated.
  expect strings.is_endless(squares(["#|#", "# #", "# #", "# #", "# #", "#  ", "###"]))
}

// These three make thirteen links.
const bushy: List<Kind> = [
  Kind(:hexagon, [key(:red), lock(:red), lock(:red), key(:red), key(:red), lock(:red)]),
  Kind(:diamond, [key(:red), lock(:red), lock(:red), key(:red)]),
  Kind(:triangle, [key(:red), lock(:red), lock(:red)]),
]

// Trying every string in a room of this size would take minutes.
test "the search gives up on a large room that's shut, and finds the door of one that's open" {
  strings = Strings(Design { kinds: bare_and_lock + bushy })
  walls = ["#||||||#"].list() + List.filled(6, "#      #")
  expect not strings.is_endless(squares(walls + [each("########", "####### ")]))
  expect strings.is_endless(squares(walls + ["###  ###"]))
}

test "a ring that's open by a crack is soon judged, and one with a wide gap is endless" {
  strings = Strings(wide_ring(true))
  expect not within(10ms, () => strings.is_endless(wide_arc(35)))
  expect within(10ms, () => strings.is_endless(wide_arc(33)))
}

test "no build of a first try or a recipe loses its mark, even with a fifth of the attempts" {
  set_time_limit(300s)
  design = each(Puzzle.all.map(one => one.first_try()) + Recipe.all.map(one => one.design()))
  strings = Strings(design)
  var rng = random.new(1)
  for round in 0..120 {
    tiles = Layout.of(grown(2 + round % 30, design, edit rng), design).tiles(design)
    starts = free_patches(tiles, design)
    is_endless = strings.finder.finds_endless_string(starts, tiles, Int.max_value())
    expect strings.is_endless(tiles) == is_endless
    expect strings.finder.finds_endless_string(starts, tiles, attempts_per_tile * tiles.size / 5)
      == is_endless
  }
}

test "a search that gives up at any point finds no way out of a room" {
  design = Design { kinds: bare_and_lock + bushy }
  (strings, room) = (Strings(design), squares(["##|##", "#   #", "#   #", "#   #", "#####"]))
  for attempts in 0..300 {
    expect not strings.finder.finds_endless_string(free_patches(room, design), room, attempts)
  }
}

fn is_shifted_twin(one: Tile, other: Tile, design: Design) -> Bool {
  patches = design.kinds[one.kind].patches
  one.kind == other.kind and List.filled_by(patches.size, edge => edge).all(edge => {
    List.filled_by(patches.size, its_edge => its_edge).any(its_edge => {
      one.piece.facing(edge) == other.piece.facing(its_edge) and patches[edge] == patches[its_edge]
    })
  })
}

// Really lays fifty repeats, each clear of all that's there. That leaves any test's copy far
// behind.
fn can_be_repeated(block: [Tile], step: Point, present: [Tile]) -> Bool {
  var laid = present.list(), shift = step
  for _ in 0..50 {
    for tile in block {
      repeat = Tile { ..tile, piece: Piece { ..tile.piece, center: tile.piece.center.plus(shift) } }
      if laid.any(other => overlap(other, repeat)) { return false }
      laid.push(repeat)
    }

    shift = shift.plus(step)
  }

  true
}

// The slow model tries every string of real tiles, and knows nothing of links or ends.
fn model_finds(copy_tiles: [Tile], string: [Tile], longest: Size, design: Design) -> Bool {
  present = copy_tiles + string
  hosts = if string.is_empty() { copy_tiles } else { string.last_items(1) }
  for next in hosts.flat_map(host => newcomers(host, design)) {
    if present.any(tile => overlap(tile, next)) { continue }
    for first, original in string {
      step = next.piece.center.minus(original.piece.center)
      if is_shifted_twin(original, next, design)
          and can_be_repeated(string[first..], step, present) {
        return true
      }
    }

    if string.size < longest and model_finds(copy_tiles, string + [next], longest, design) {
      return true
    }
  }

  false
}

test "all that the model finds with six tiles is found, and nothing that it can't find with seven" {
  set_time_limit(300s)
  glues = each(1, 2, 3)
  var rng = random.new(glues), answers = List<Bool>()
  for round in 0..400 {
    var design = Design { kinds: List.filled_by(1 + round % 5, _ => Kind(Form.all[rng.below(4)])) }
    scatter_patches(edit design, design.kinds.size * 2 + glues, glues, edit rng)
    strings = Strings(design)
    for size in [1, 3, 8, 20] {
      tiles = Layout.of(grown(size, design, edit rng), design).tiles(design)
      is_endless = strings.is_endless(tiles)
      expect model_finds(tiles, [], if is_endless { 7 } else { 6 }, design) == is_endless
      answers.push(is_endless)
    }
  }

  expect answers.count(answer => answer) > 200 and answers.count(answer => not answer) > 200
}

test "a loose tile that takes a seventh to repeat is really endless" {
  set_time_limit(120s)
  design = surprise(each(7, 43))
  for kind, is_endless in endless_kinds(design) {
    expect is_endless and model_finds(lone_tile(kind, design), [], 7, design)
  }
}
