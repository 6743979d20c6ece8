// What the page says about puzzles, stars and shapes.
import ../rules/builds { Outlook }
import ../rules/design { Design }
import ../rules/layout { Layout, free_patches }
import ../rules/progress { Stars }
import ../rules/puzzles { Puzzle }
import ../rules/report { Card, Verdict }

pub fn tally(card: Card) -> Text {
  "{card.copies.size.with_noun("copy", "copies")} of {card.shape.size().with_noun("tile", "tiles")}"
}

// How many of a card's copies can be finished, if it's on the way but they aren't all.
pub fn some_can_finish(card: Card) -> Int? {
  count = card.copies_that_can_finish()
  if card.verdict == :promising and count < card.copies.size { count } else { none }
}

pub fn card_label(card: Card) -> Text {
  var label = tally(card)
  if some_can_finish(card) is some(count) { label.add(", {count.with_commas()} can be finished") }
  if card.endless_copies() > 0 { label.add(", endless") }
  label
}

// What will come of a build, on a card that has this verdict.
pub fn prospects(outlook: Outlook, verdict: Verdict, puzzle: Puzzle) -> List<Text> {
  var said = List<Text>()
  if verdict == :finished {
    said.push("Finished")
  } else if outlook.can_finish {
    said.push("Can be finished")
  } else if outlook.can_grow and puzzle != :free {
    said.push("Can't be finished")
  }

  if outlook.is_endless { said.push("Endless") }
  if not outlook.can_grow { said.push("Can't grow") }
  if said.is_empty() { said.push("Can grow") }
  said
}

// What a build's drawing shows, for a screen reader.
pub fn makeup(layout: Layout, design: Design) -> Text {
  tiles = layout.tiles(design)
  kinds = tiles.sorted_by(tile => tile.kind).group_by(tile => tile.kind).map((kind, alike) => {
    "{alike.size.with_commas()} of tile {kind + 1}, a {design.kinds[kind].form.name}"
  })

  free = free_patches(tiles, design)
    .sorted_by(placed => (placed.tile.kind, placed.edge))
    .group_by(placed => (placed.tile.kind, placed.edge, placed.patch))
    .map((place, alike) => {
      (kind, edge, patch) = place
      name = "{patch.glue.name} {patch.role.name}"
      "{alike.size.with_noun(name, "{name}s")} on edge {edge + 1} of tile {kind + 1}"
    })

  "Made of {kinds.join("; ")}. Free patches: {if free.is_empty() { "none" } else { free.join("; ") }}."
}

pub fn none_left(kinds: [Size]) -> Text {
  kinds.map(kind => "Tile {kind + 1} has none left.").join(" ")
}

pub const helped_star = "✦"

pub fn star_count(stars: Stars) -> Text {
  "{stars.total()} of 3 stars" + if stars.helped > 0 { ", {stars.helped} helped" } else { "" }
}

pub fn new_star(puzzle: Puzzle, stars: Stars, percent: Int) -> Text {
  marks = "★".repeat(stars.own) + helped_star.repeat(stars.helped)
  news = "{marks} {puzzle.title}: {percent}% of the tiles have found their places."
  if stars.helped == 0 { return news }
  "{news} {stars.helped.with_noun("star is", "stars are")} helped."
}

pub table brief(puzzle: Puzzle) -> Str {
  :ring      => "Six hexagons around a hole. This design makes a few, and a lot of junk. Mend it, and pour again."
  :star      => "Six diamonds meet at their tips. These ones close up too soon."
  :sun       => "A hexagon with a ray on every side."
  :pinwheel  => "Four sails that lean the same way. A mirror image won't do."
  :rocket    => "A nose, a hull, an engine and two fins."
  :wreath    => "Squares and triangles take turns around a circle. These ones wander off."
  :snowflake => "Six arms, each exactly two squares long. But tiles can't count, can they?"
  :ladder    => "Two rails and two rungs. The hard part is getting it to stop."
  :free      => "There's no target here. Grow crystals, vines or something that nobody has seen."
}

pub table hint(puzzle: Puzzle) -> Str {
  :ring      => "The hexagon already bends the right way, and the other tiles only get in between. If half-built rings linger, warm the bath until they trade tiles. A closed ring can stand more heat than an open one."
  :star      => "The diamonds wheel around whichever corner is between the key and the lock. Three blunt corners fill a circle, and so do six sharp ones."
  :sun       => "Every side of the hexagon needs a lock, and the pour needs enough rays to go around. A ray hangs by just one join, so use strong glue or cool water."
  :pinwheel  => "Look closely at the dead ends on the shelf. Tiles can't flip over, so the edge that has the key decides which way a sail leans."
  :rocket    => "The two ends of the hull need different colors, so that one takes a nose and the other an engine. Noses and fins can be the same tile."
  :wreath    => "With one color, a triangle can go in either way around, so the chain bends left and right. Two colors can make every bend go the same way."
  :snowflake => "Colors can do the counting. Make an inner square and an outer one, with another color at each step along the arm. It takes strong glue and a few minutes, so fast forward."
  :ladder    => "Build the loop of eight squares first, and give it four legs. A half turn leaves a ladder the same, so two kinds of corner, a rung, a rail and a leg are enough."
  :free      => "Crystals grow best just below their melting point, where a misplaced tile soon falls off."
}
