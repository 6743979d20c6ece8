// Which designs earn stars, and whether those are her own or helped.
import test_tabs { BrowserTab, becomes_true, css, wait }
import ../rules/puzzles { Puzzle }
import ../rules/samples { with_targets }
import ./driving { choose, open_page, play_until, pour_solution }
import ./reading {
  call_to_change, expect_stars, has_best_yield, is_on, loose_tiles, messages, star_marks, stars,
  total_of, yield_shown,
}

with test_tabs

// Gives the star's diamond the patches that its solution has, and pours it.
fn solve_the_star(tab: BrowserTab) {
  for edge in ["4 of tile 1: yellow lock", "2 of tile 1: bare", "2 of tile 1: yellow key"] {
    tab.click("Edge {edge}")
  }

  tab.click("Pour this design")
  tab.click("Fast forward")
}

// ## Earning stars

// This is the example in README.md.
test "hexagons alone earn the ring a star at a yield of 25%, and three at 75%" {
  set_time_limit(300s)
  tab = open_page()
  for control in ["Remove tile 3", "Remove tile 2", "Pour this design"] { tab.click(control) }
  expect tab.texts(css(".shape")) == ["2400 × 1"] and tab.is_visible("45 °C")
  tab.click("Fast forward")
  expect_stars(tab, "☆☆☆", "0 of 3 stars")
  play_until(tab, 25)
  expect_stars(tab, "★☆☆", "1 of 3 stars")
  play_until(tab, 75)
  expect_stars(tab, "★★★", "3 of 3 stars")
}

test "mending the ring earns a star, and both outlast a reload" {
  tab = open_page()
  tab.click("Remove tile 3")
  tab.click("Remove tile 2")
  tab.click("strong")
  tab.click("Pour this design")
  expect becomes_true(20s, () => tab.texts(css(".stars b")).has("★"))
  expect tab.has_text(css(".toast"), "★ Ring: 2")

  tab.reload()
  expect tab.texts(css(".stars b")).join("") == "★" and tab.count(css(".kind")) == 1
  expect is_on(tab, "strong")
}

test "every solution earns its puzzle three helped stars in a full pour" {
  set_time_limit(720s)
  puzzle = each(with_targets)
  tab = open_page()
  pour_solution(tab, puzzle.title)
  for _ in 0..75 {
    if stars(tab).has(3) { break }
    wait(1s)
  }

  expect stars(tab) == List.filled_by(8, at => if at == Int(puzzle) { 3 } else { 0 })
  expect star_marks(tab)[Int(puzzle)] == "✦✦✦"
}

test "no first try yields enough for a star in half a minute of a full pour" {
  set_time_limit(300s)
  puzzle = each(Puzzle.all)
  tab = open_page()
  choose(tab, puzzle.title)
  tab.click("Fast forward")
  for _ in 0..25 {
    wait(300ms)
    if puzzle != :free { expect 3 * yield_shown(tab) < puzzle.goal }
  }

  expect loose_tiles(tab) < 1200 and stars(tab) == [0; 8]
  expect tab.is_visible(call_to_change) == (puzzle != :free)
}

test "the ring's first try earns no star however well it does, and a mended design does" {
  set_time_limit(300s)
  tab = open_page()
  tab.type("Heat", "58")
  tab.click("Fast forward")
  wait(30s)
  expect yield_shown(tab) > 25 and tab.count(css(".verdict-finished .shape")) == 1
  expect stars(tab) == [0; 8] and tab.count(css(".toast")) == 0 and tab.is_visible(call_to_change)

  // What counts is the design in the bath, and not the one on the workbench.
  tab.click("Remove tile 3")
  tab.click("Remove tile 2")
  wait(1s)
  expect yield_shown(tab) > 25 and stars(tab) == [0; 8] and tab.is_visible(call_to_change)

  // A page that's loaded now finds no star in the save.
  other = open_page()
  expect stars(other) == [0; 8]
  other.close()

  tab.click("Pour this design")
  expect not tab.is_visible(call_to_change)
  expect becomes_true(20s, () => yield_shown(tab) >= 25)
  expect tab.name_of(css("[aria-selected=true] .stars")) == "1 of 3 stars"

  tab.click("Undo")
  tab.click("Undo")
  expect not tab.is_visible(call_to_change)
  tab.click("Pour this design")
  expect tab.is_visible(call_to_change) and stars(tab) == [1, 0, 0, 0, 0, 0, 0, 0]
}

type WayBack = undo | start_over | by_hand | other_tab | reload | not_at_all

test "a first try sets no best yield however she came back to it, and the least change does" {
  set_time_limit(300s)
  way = each(WayBack.all)
  tab = open_page()

  // No tile has this glue, so the bath can't tell the difference.
  tab.click("violet glue")
  tab.click("weak")
  tab.click("Pour this design")
  match way {
    :undo => tab.click("Undo")
    :start_over => {
      tab.click("Hint")
      tab.click("Start over")
    }
    :by_hand => tab.click("firm")
    :other_tab => {
      other = open_page()
      other.click("Undo")
      other.close()
    }
    :reload => {
      tab.click("Undo")
      tab.reload()
    }
    :not_at_all => {}
  }

  tab.click(css(".pour"))

  // The workbench now has the opposite of what's in the bath.
  tab.click(if way == :not_at_all { "Undo" } else { "Add a diamond" })
  tab.click("Fast forward")
  expect becomes_true(10s, () => yield_shown(tab) > 0)
  expect has_best_yield(tab) == (way == :not_at_all)
  expect tab.is_visible(call_to_change) == (way != :not_at_all)
}

test "leaving a puzzle with a high yield earns the next one nothing" {
  set_time_limit(120s)
  tab = open_page()
  pour_solution(tab, "Pinwheel")
  wait(4s)
  expect stars(tab) == [0, 0, 0, 2, 0, 0, 0, 0]
  finished = total_of(tab, ".verdict-finished .tiles")
  expect tab.texts(css(".yield p b")) == ["{finished / 24}%"]

  // Picking a shape makes a report due at the very next frame.
  tab.click(css(".verdict-finished .shape"))
  saved = tab.stored(:local, "progress")
  choose(tab, each("Rocket", "Free play"))
  expect tab.count(css(".verdict-finished .shape")) == 0
  wait(1s)
  expect stars(tab) == [0, 0, 0, 2, 0, 0, 0, 0] and tab.stored(:local, "progress") == saved

  // Coming back starts from no yield, which takes no star away.
  choose(tab, "Pinwheel")
  expect tab.texts(css(".yield p b")) == ["0%"] and stars(tab) == [0, 0, 0, 2, 0, 0, 0, 0]
}

// ## Helped stars

test "the same design's stars are helped if she looked at the solution, and her own if she didn't" {
  set_time_limit(300s)
  way_out = each("Start over", "Undo", "Let me try")
  tab = open_page()
  choose(tab, "Star")
  tab.click("Hint")
  expect tab.has_text(css("dialog"), "every further star in this puzzle is a helped star (✦)")
  has_looked = way_out != "Let me try"
  if has_looked { tab.click("Show me a solution") }
  if way_out == "Start over" { tab.click("Hint") }
  tab.click(way_out)
  tab.reload()
  choose(tab, "Star")
  solve_the_star(tab)
  play_until(tab, 50)
  if has_looked {
    expect_stars(tab, "✦✦☆", "2 of 3 stars, 2 helped")
  } else {
    expect_stars(tab, "★★☆", "2 of 3 stars")
    expect messages(tab).first()
      == "★★ Star: {yield_shown(tab)}% of the tiles have found their places."

    // Her design is now exactly the solution, and looking still marks the puzzle.
    tab.click("violet glue")
    tab.click("strong")
    tab.click("Hint")
    tab.click("Show me a solution")
    play_until(tab, 75)
    expect_stars(tab, "★★✦", "3 of 3 stars, 1 helped")
  }
}

test "a solution that's seen in one tab makes another's stars helped" {
  set_time_limit(120s)
  (first, second) = (open_page(), open_page())
  pour_solution(first, "Sun")
  first.click("Pause")
  choose(second, "Sun")
  second.click("Pour again")
  second.click("Fast forward")
  play_until(second, 25)
  for tab in [first, second] { expect_stars(tab, "✦☆☆", "1 of 3 stars, 1 helped") }
}

test "a star is helped even if the mark hasn't been heard of yet, or couldn't be saved" {
  set_time_limit(120s)
  tab = open_page()
  choose(tab, "Star")
  if each(true, false) {
    solve_the_star(tab)
    saved = tab.stored(:local, "progress") else panic("the design is saved")
    marked = saved.replace(`"own_stars_when_seen":{}`, `"own_stars_when_seen":{"star":0}`)
    tab.store(:local, "progress", marked, is_heard: false)
  } else {
    tab.set_storage_full(true)
    pour_solution(tab, "Star")
    tab.set_storage_full(false)
  }

  play_until(tab, 25)
  expect_stars(tab, "✦☆☆", "1 of 3 stars, 1 helped")
}
