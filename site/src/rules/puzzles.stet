// The targets. Each comes with a first try that goes wrong in a telling way, and a design that
// works.
import ./design { Design, Kind }
import ./form { Edge, Form }
import ./patch { key, lock }
import ./piece { Piece }
import ./point { Point, steps_per_edge }
import ./recipes { Recipe }
import ./shape { Shape }

// `goal` is the percentage of the tiles that have to be in finished targets, for three stars.
pub table Puzzle | title: Str  | goal: Int {
  ring           | "Ring"      | 75
  star           | "Star"      | 75
  sun            | "Sun"       | 75
  pinwheel       | "Pinwheel"  | 75
  rocket         | "Rocket"    | 75
  wreath         | "Wreath"    | 54
  snowflake      | "Snowflake" | 36
  ladder         | "Ladder"    | 36
  free           | "Free play" | 100
}

// Each third of the goal earns a star.
pub fn Puzzle.stars(self, percent: Int) -> Int {
  require percent >= 0
  claim every star in 1..=3 { (result >= star) == (3 * percent >= star * @goal) }
  claim 0 <= result <= 3 and (percent > 0 or result == 0) and (percent < 100 or result == 3)

  min(percent * 3 / @goal, 3)
}

pub fn Puzzle.target(self) -> Shape? {
  (square, hexagon) = (Piece { form: :square }, Piece { form: :hexagon })
  Shape.of(match self {
    :ring => loop_of(6, [(:hexagon, 2)])
    :star => loop_of(6, [(:diamond, 1)])
    :sun => arms_on(hexagon, [:triangle])
    :pinwheel => arms_on(square, [:diamond])
    :wreath => loop_of(6, [(:square, 2), (:triangle, 1)])
    :snowflake => arms_on(hexagon, [:square, :square, :triangle])
    :rocket => rocket()
    :ladder => squares(["# #", "###", "# #", "###", "# #"])
    :free => return none
  })
}

// Each link gives a tile's form, and the edge that the next tile lies against.
fn loop_of(repeats: Int, links: [(Form, Edge)]) -> List<Piece> {
  var pieces = List<Piece>(), next = Piece { form: links[0].0 }
  for at in 0..repeats * links.size {
    pieces.push(next)
    next = next.neighbor(links[at % links.size].1, links[(at + 1) % links.size].0)
  }

  pieces
}

fn arms_on(hub: Piece, arm: [Form]) -> List<Piece> {
  var pieces: List<Piece> = [hub]
  for edge in 0..hub.form.sides {
    var tip = hub
    for at, form in arm {
      tip = tip.neighbor(if at == 0 { edge } else { 2 }, form)
      pieces.push(tip)
    }
  }

  pieces
}

fn rocket() -> List<Piece> {
  body = Piece { form: :hexagon }
  tail = body.neighbor(3, :square)
  [
    body,
    body.neighbor(0, :triangle),
    tail,
    tail.neighbor(1, :triangle),
    tail.neighbor(3, :triangle),
  ]
}

fn squares(rows: [Str]) -> List<Piece> {
  var pieces = List<Piece>()
  for y, row in rows {
    for x, mark in row.bytes {
      if mark == '#' {
        pieces.push(Piece {
          form: :square,
          center: Point { a: x * steps_per_edge, d: y * steps_per_edge },
        })
      }
    }
  }

  pieces
}

pub fn Puzzle.first_try(self) -> Design {
  Design {
    kinds: match self {
      :ring => [
        Kind(:hexagon, [key(:red), none, lock(:red)], share: 12),
        Kind(:square, [key(:red), none, lock(:red)], share: 2),
        Kind(:triangle, [lock(:red)]),
      ]
      :star => [Kind(:diamond, [key(:yellow), none, none, lock(:yellow)])]
      :sun => [
        Kind(:hexagon, [lock(:green), none, lock(:green), none, lock(:green)]),
        Kind(:triangle, [key(:green)]),
      ]
      :pinwheel => [
        Kind(:square, [some(lock(:blue)); 4]),
        Kind(:diamond, [none, key(:blue)], share: 4),
      ]
      :wreath => [
        Kind(:square, [lock(:red), none, lock(:red)]),
        Kind(:triangle, [key(:red), key(:red)]),
      ]
      :snowflake => [
        Kind(:hexagon, [some(lock(:blue)); 6]),
        Kind(:square, [key(:blue), none, lock(:blue)], share: 12),
        Kind(:triangle, [key(:blue)], share: 6),
      ]
      :rocket => [
        Kind(:hexagon, [lock(:red), none, none, lock(:red)]),
        Kind(:triangle, [key(:red)], share: 2),
      ]
      :ladder => [
        Kind(:square, [key(:red), lock(:blue), lock(:red)], share: 2),
        Kind(:square, [key(:blue), none, key(:blue)]),
      ]
      :free => return Recipe.mosaic.design()
    },
  }
}

pub fn Puzzle.solution(self) -> Design? {
  Design {
    kinds: match self {
      :ring => [Kind(:hexagon, [key(:red), none, lock(:red)])]
      :star => [Kind(:diamond, [key(:yellow), lock(:yellow)])]
      :sun => [Kind(:hexagon, [some(lock(:green)); 6]), Kind(:triangle, [key(:green)], share: 6)]
      :pinwheel => [Kind(:square, [some(lock(:blue)); 4]), Kind(:diamond, [key(:blue)], share: 4)]
      :wreath => [
        Kind(:square, [lock(:red), none, lock(:blue)]),
        Kind(:triangle, [key(:red), key(:blue)]),
      ]
      :snowflake => [
        Kind(:hexagon, [some(lock(:blue)); 6]),
        Kind(:square, [key(:blue), none, lock(:green)], share: 6),
        Kind(:square, [key(:green), none, lock(:red)], share: 6),
        Kind(:triangle, [key(:red)], share: 6),
      ]
      :rocket => [
        Kind(:hexagon, [lock(:red), none, none, lock(:blue)]),
        Kind(:square, [key(:blue), lock(:red), none, lock(:red)]),
        Kind(:triangle, [key(:red)], share: 3),
      ]
      :ladder => [
        Kind(:square, [lock(:violet), lock(:red), lock(:yellow)]),
        Kind(:square, [lock(:violet), none, lock(:green), lock(:blue)]),
        Kind(:square, [key(:red), none, key(:blue)]),
        Kind(:square, [key(:yellow), none, key(:green)]),
        Kind(:square, [key(:violet)], share: 2),
      ]
      :free => return none
    },
    // A loop needs joins that can come undone, so that its leftovers are used again. An arm can
    // only lose by that.
    strengths: match self {
      :sun | :pinwheel | :snowflake | :rocket => [:strong, :strong, :strong, :strong, :strong]
      :ring | :star | :wreath | :ladder | :free => [:firm, :firm, :firm, :firm, :strong]
    },
  }
}
