import ../bath/bath { Bath }
import ../bath/conditions { Conditions }
import ./samples { with_targets }
import ./shelf

// The most stars that a small pour earns within this time.
fn stars_earned(puzzle: Puzzle, design: Design, seconds: Int) -> Int {
  target = puzzle.target() else panic("it has a target")
  var bath = Bath(design, 456, 1), stars = 0
  for _ in 0..seconds {
    for _ in 0..60 { bath.step(Conditions { celsius: 45.0 }) }
    copies = shelf.sort(bath.joins, bath.bodies.pieces).get(target)?.size else 0
    stars = max(stars, puzzle.stars(copies * target.size() * 100 / 456))
    if stars == 3 { break }
  }

  stars
}

test "every solution earns three stars" {
  set_time_limit(120s)
  puzzle = each(with_targets)
  expect stars_earned(puzzle, puzzle.solution() else panic("it has one"), 300) == 3
}

test "no first try earns a star" {
  set_time_limit(120s)
  puzzle = each(with_targets)
  expect stars_earned(puzzle, puzzle.first_try(), 30) == 0
}

expect Puzzle.all.map(puzzle => puzzle.target()?.size() else 0) == [6, 6, 7, 5, 5, 12, 19, 12, 0]

expect [0, 24, 25, 49, 50, 74, 75, 100].map(percent => Puzzle.ring.stars(percent))
  == [0, 0, 1, 1, 2, 2, 3, 3]
