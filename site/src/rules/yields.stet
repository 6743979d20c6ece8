// Each puzzle's best yield, which is saved under the puzzle's name.
import ./puzzles { Puzzle }

// No pour yields over 100%, so such a number is damage, and counts as no yield.
pub fn is_possible(percent: u8) -> Bool { percent <= 100 }

pub fn best(percents: Map<Text, u8>, puzzle: Puzzle) -> Int {
  claim 0 <= result <= 100

  if percents.get(puzzle.name) is some(percent) and is_possible(percent) { percent } else { 0 }
}

pub fn record(edit percents: Map<Text, u8>, puzzle: Puzzle, percent: Int) {
  require 0 <= percent <= 100
  claim best(percents, puzzle) == max(best(old percents, puzzle), percent)

  // No star is ever taken away, and no other puzzle gains one.
  claim puzzle.stars(best(percents, puzzle)) >= puzzle.stars(best(old percents, puzzle))
  claim every other: Puzzle {
    other == puzzle or best(percents, other) == best(old percents, other)
  }

  percents[puzzle.name] = u8(max(best(percents, puzzle), percent))
}
