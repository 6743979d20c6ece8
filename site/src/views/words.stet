// What the page says about puzzles and shapes.
import ../rules/puzzles { Puzzle }
import ../rules/report { Card }

pub fn tally(card: Card) -> Text {
  "{card.copies.size.with_noun("copy", "copies")} of {card.shape.size().with_noun("tile", "tiles")}"
}

pub table brief(puzzle: Puzzle) -> Str {
  :ring      => "Six hexagons around a hole. This design makes a few, and a lot of junk. Mend it, and pour again."
  :star      => "Six diamonds meet at their tips. These ones close up too soon."
  :sun       => "A hexagon with a ray on every side."
  :pinwheel  => "Four sails that lean the same way. A mirror image won't do."
  :rocket    => "A nose, a hull, an engine and two fins."
  :wreath    => "Squares and triangles take turns around a circle. These ones wander off."
  :snowflake => "Six arms, each exactly two squares long. But tiles can't count, can they?"
  :ladder    => "Two rails and two rungs. The hard part is getting it to stop."
  :free      => "There's no target here. Grow crystals, vines or something that nobody has seen."
}
