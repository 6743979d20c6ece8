// What the shelf says: its figures, its chart, its verdicts, and what's endless.
import test_tabs { becomes_true, css, wait }
import ../rules/design { Design, Kind }
import ../rules/patch { key, lock }
import ../rules/point { heading }
import ../rules/puzzles { Puzzle }
import ../rules/samples { color_cycle }
import ./driving { add_missing_locks, choose, open_page, open_with_design, pour_solution, unfold }
import ./reading {
  endless_tiles, expect_figures_to_add_up, fresh_ring_cards, is_within, never_line, numbers_in,
  points_in_chart, sizes_in,
}

with test_tabs

const missed_line = "A shape without ∞ may still be endless."

// A string of nine of these can be repeated, which is more than the page looks for.
const slow_to_repeat = Design {
  kinds: [
    Kind(:triangle, [key(:red), lock(:red), key(:yellow)]),
    Kind(:square, [none, lock(:yellow), key(:red)]),
  ],
}

test "the shelf starts with loose tiles, and its cards add up to the pour as they join" {
  tab = open_page()
  expect tab.texts(css(".verdict-loose .shape")) == fresh_ring_cards
  expect tab.is_visible("2,400 tiles in 3 shapes")
  for _ in 0..3 {
    wait(2s)
    expect_figures_to_add_up(tab)
  }

  expect tab.count(css(".verdict-chain .shape")) == 7
  tab.click(css(".verdict-chain .rest"))
  expect tab.count(css(".verdict-chain .shape")) > 20
  expect tab.has_text(css(".bath"), "This browser has no WebGPU")
}

test "the chart gains no point while the bath is paused, and keeps the last 150" {
  set_time_limit(300s)
  tab = open_page()
  tab.click("Pause")
  wait(5s)
  expect points_in_chart(tab) == 1
  tab.click("Pause")
  wait(80s)
  expect points_in_chart(tab) == 150
  wait(5s)
  expect points_in_chart(tab) == 150
}

// ## Why a design fails

test "the sun's first try only makes false starts, until a better design is poured" {
  set_time_limit(300s)
  tab = open_page()
  choose(tab, "Sun")
  expect tab.is_visible(never_line)
  wait(20s)
  tab.click("Pause")
  headings = tab.texts(css(".shelf h3"))
  expect headings == ["False starts", "Dead ends", "Loose tiles"]
  expect sizes_in(tab, :false_start).sorted() == [2, 3] and sizes_in(tab, :dead_end) == [4]
  expect tab.count(css(".endless")) == 0
  expect_figures_to_add_up(tab)

  add_missing_locks(tab)
  wait(1s)
  expect tab.is_visible(never_line) and tab.texts(css(".shelf h3")) == headings
  tab.click("Pour this design")
  expect not tab.is_visible(never_line)
}

test "just four first tries can never make their targets, and no solution is told so" {
  set_time_limit(120s)
  tab = open_page()
  for puzzle in Puzzle.all {
    choose(tab, puzzle.title)
    expect tab.is_visible(never_line) == (puzzle is :sun | :star | :pinwheel | :rocket)
    if puzzle == :free { continue }
    tab.click("Hint")
    tab.click("Show me a solution")
    expect not tab.is_visible(never_line)
  }
}

test "a rocket that can have either fin, but never both, is never on the way" {
  set_time_limit(300s)
  tab = open_with_design(:rocket, Design {
    kinds: [
      Kind(:hexagon, [lock(:red), none, none, lock(:blue)]),
      Kind(:square, [key(:blue), lock(:red)]),
      Kind(:square, [key(:blue), none, none, lock(:red)]),
      Kind(:triangle, [key(:red)]),
    ],
  })

  for _ in 0..25 {
    expect tab.is_visible(never_line) and sizes_in(tab, :promising).is_empty()
    wait(400ms)
  }

  expect sizes_in(tab, :false_start).has(3)
  tab.click("Edge 4 of tile 2: bare")
  tab.click("Edge 4 of tile 2: red key")
  tab.click("Pour this design")
  expect not tab.is_visible(never_line)
  expect becomes_true(5s, () => not sizes_in(tab, :promising).is_empty())
}

// ## What's endless

test "squares that run straight are all endless, and squares that curl up never are" {
  set_time_limit(300s)
  tab = open_with_design(:free, Design { kinds: [Kind(:square, [key(:red), none, lock(:red)])] })
  for _ in 0..4 {
    expect tab.texts(css(".endless")) == List.filled(tab.count(css(".shape")), "∞")
    expect endless_tiles(tab) == 2400
    wait(1500ms)
  }

  expect tab.count(css(".shelf h3")) == 2
  for edge in ["3 of tile 1: red lock", "2 of tile 1: bare", "2 of tile 1: red key"] {
    tab.click("Edge {edge}")
  }

  tab.click("Pour this design")
  wait(5s)
  expect tab.count(css(".endless")) == 0 and endless_tiles(tab) == 0
  expect sizes_in(tab, :chain).sorted() == [2, 3] and sizes_in(tab, :dead_end) == [4]
  tab.click("Vines")
  expect tab.count(css(".verdict-loose .endless")) == 4
}

test "no card of Bracelets or of a solution is marked as endless" {
  set_time_limit(300s)
  puzzle = each(Puzzle.all)
  tab = open_page()
  if puzzle == :free {
    for control in [css("[role=tab]", showing: puzzle.title), "Bracelets", "Fast forward"] {
      tab.click(control)
    }
  } else {
    pour_solution(tab, puzzle.title)
  }

  for _ in 0..6 {
    expect tab.count(css(".endless")) == 0 and endless_tiles(tab) == 0
    wait(400ms)
  }
}

test "the arcs of the ring's first try are endless, and its rings and dead ends aren't" {
  set_time_limit(120s)
  tab = open_page()
  wait(8s)
  expect sizes_in(tab, :promising).sorted() == [2, 3, 4, 5]
  expect tab.count(css(".verdict-promising .endless")) == 4
  expect tab.texts(css(".verdict-promising .endless-tiles")).flat_map(numbers_in)
    == tab.texts(css(".verdict-promising .tiles")).flat_map(numbers_in)
  for verdict in ["finished", "dead_end"] {
    expect tab.texts(css(".verdict-{verdict} .endless-tiles")) == ["0 found endless"]
    expect tab.count(css(".verdict-{verdict} .endless")) == 0
  }
}

test "the shelf of a design that's endless beyond the search doesn't say that it stops" {
  set_time_limit(120s)
  tab = open_with_design(:free, slow_to_repeat)
  wait(15s)
  expect tab.texts(css(".endless-tiles"))
    == List.filled(tab.count(css(".shelf h3")), "0 found endless")
  expect tab.is_visible(missed_line)
}

test "every count of endless tiles says that they were found, and no heading is cut off" {
  set_time_limit(300s)
  (width, height) = each((1280, 720), (390, 800))
  title = each("Ring", "Sun", "Free play")
  tab = open_page()
  tab.resize(width, height)
  expect tab.texts(css(".figures")) == ["2,400 tiles · 2,400 found endless"]
  choose(tab, title)
  for second in 0..8 {
    if second == 6 { unfold(tab, ".verdict-chain") }
    shelf = tab.texts(css(".shelf"))[0].replace(missed_line, "").replace("found endless", "")
    expect tab.is_visible(missed_line) and not shelf.contains("endless")
    expect not tab.overflows_horizontally(css(".shelf, .shelf header"))
    headers = tab.bounding_boxes(css(".shelf section header"))
    for at, figures in tab.bounding_boxes(css(".figures")) {
      heading = tab.bounding_boxes(css(".shelf h3"))[at]
      expect is_within(figures, headers[at]) and is_within(heading, headers[at])
      expect not figures.overlaps(heading)
    }

    wait(1s)
  }
}

test "colors that run in a cycle are marked as endless from the start" {
  set_time_limit(300s)
  tab = open_with_design(:free, color_cycle)
  expect tab.texts(css(".shape")) == ["2400 × 1 ∞"]
  wait(30s)
  tab.click("Pause")
  expect becomes_true(5s, () => endless_tiles(tab) > 2300)
}
