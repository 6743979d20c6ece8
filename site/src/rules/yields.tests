test "a yield replaces a lower or a damaged one, and not a higher one" {
  var percents = Map<Text, u8>()
  (percents["ring"], percents["star"], percents["sun"]) = (29, 100, 101)
  for puzzle in [Puzzle.ring, :star, :sun, :ladder] { record(edit percents, puzzle, 30) }
  expect Puzzle.all.map(puzzle => best(percents, puzzle)) == [30, 100, 30, 0, 0, 0, 0, 30, 0]
}
