// Trying a change in the bath that she already has.
import test_tabs { BoundingBox, BrowserTab, becomes_true, css, wait }
import ../rules/design { Design, Kind }
import ../rules/patch { Glue, key, lock }
import ../rules/puzzles { Puzzle }
import ../rules/samples { wide_ring }
import ./driving {
  add_missing_locks, choose, open_over_a_triangle, open_page, open_with_design, play_until,
  pour_solution, unfold,
}
import ./reading {
  band, builds, call_to_change, cards_in, chart_of, copies_in, endless_tiles,
  expect_figures_to_add_up, expect_stars, has_best_yield, is_on, is_within, never_line,
  points_in_chart, sizes_in, stars, try_button, yield_shown,
}

with test_tabs

const new_pour_line = "This change needs a new pour."

// Each dot's heat and glue, from the left.
fn dots_on_scale(tab: BrowserTab) -> List<(Int, Text)> {
  var dots = List<(Int, Text)>()
  for celsius in [55, 75, 95] {
    for glue in Glue.all {
      dot = css(".melts[style*='left: {celsius}%'] .glue-{glue.name}")
      dots.grow_by(tab.count(dot), (celsius, glue.name))
    }
  }

  expect dots.size == tab.count(css(".melts i"))
  dots
}

test "giving the paused sun its missing locks puts its false starts and dead ends on the way" {
  set_time_limit(300s)
  tab = open_page()
  choose(tab, "Sun")
  wait(20s)
  tab.click("Pause")
  wait(500ms)
  expect tab.is_disabled(try_button) and not tab.is_visible(new_pour_line)
  shelf = tab.texts(css(".shelf"))
  (joined, loose) = (cards_in(tab, :false_start) + cards_in(tab, :dead_end), cards_in(tab, :loose))
  add_missing_locks(tab)
  wait(1s)
  expect tab.texts(css(".shelf")) == shelf and tab.is_visible(never_line)

  tab.click(try_button)
  for _ in 0..2 {
    expect is_on(tab, "Pause") and not tab.is_visible(never_line)
    expect sizes_in(tab, :promising).sorted() == [2, 3, 4]
    expect cards_in(tab, :promising).sorted_by(card => card.text)
      == joined.sorted_by(card => card.text)
    expect cards_in(tab, :loose) == loose
    expect tab.is_disabled(try_button) and tab.texts(css(".pour")) == ["Pour again"]
    wait(1s)
  }

  // Taking the locks away again brings back the old verdicts.
  for _ in 0..6 { tab.click("Undo") }
  tab.click(try_button)
  expect tab.texts(css(".shelf")) == shelf
}

test "the sun's dead ends grow into three stars of her own, and the chart goes on" {
  set_time_limit(720s)
  tab = open_with_design(:sun, Design {
    kinds: [Puzzle.sun.first_try().kinds[0], Kind(:triangle, [key(:green)], share: 6)],
    strengths: [:firm, :firm, :strong, :firm, :firm],
  })

  wait(20s)
  expect copies_in(tab, :dead_end) > 300 and tab.is_visible("45 °C")
  add_missing_locks(tab)
  tab.click("Fast forward")
  (chart, points) = (chart_of(tab), points_in_chart(tab))
  tab.click(try_button)
  expect chart_of(tab) == chart and is_on(tab, "Fast forward")
  wait(450ms)
  expect points_in_chart(tab) == points + 1
  expect becomes_true(44s, () => stars(tab).has(3))
  expect_stars(tab, "★★★", "3 of 3 stars")
}

test "a lock that now fits keeps its card picked, makes it endless and lets its build go" {
  set_time_limit(300s)
  tab = open_with_design(:free, Design { kinds: [Kind(:square, [key(:red), none, lock(:blue)])] })
  wait(10s)
  tab.click("2,400 copies of 1 tile")
  tab.click(css(".build"))
  tab.click("Edge 3 of tile 1: blue lock")
  tab.click("Edge 3 of tile 1: red key")
  wait(500ms)
  expect builds(tab) == ["2,400 copies Can't grow 1"] and is_on(tab, css(".build"))
  lock_drawn = tab.attribute(css(".locks.glue-blue"), "d")
  expect lock_drawn != "" and tab.attribute(css(".locks.glue-red"), "d") == ""

  tab.click(try_button)
  expect tab.texts(css(".shape[aria-pressed=true]")) == ["2400 × 1 ∞"]
  expect builds(tab) == ["2,400 copies Endless 1"] and not is_on(tab, css(".build"))
  expect tab.attribute(css(".locks.glue-red"), "d") == lock_drawn
  expect tab.attribute(css(".locks.glue-blue"), "d") == ""
  expect tab.name_of(css(".build")).ends_with("1 red lock on edge 3 of tile 1.")
  expect becomes_true(5s, () => copies_in(tab, :chain) > 0)
}

test "patches that are tried inside an open ring mark the shelf at once, and never the ring" {
  set_time_limit(720s)
  tab = open_with_design(:free, wide_ring(false))
  tab.click("Fast forward")
  wait(40s)
  tab.click("Pause")
  tab.click("green glue")
  for tile, kind in wide_ring(true).kinds {
    for edge, held in kind.patches {
      if held?.glue != :green { continue }
      tab.click("Edge {edge + 1} of tile {tile + 1}: bare")
      if held == lock(:green) { tab.click("Edge {edge + 1} of tile {tile + 1}: green key") }
    }
  }

  tab.click(try_button)
  expect tab.count(css(".verdict-loose .endless")) == 3 and endless_tiles(tab) > 2200
  wait(5s)
  unfold(tab, ".verdict-chain")
  expect cards_in(tab, :chain).any(card => card.text == "1 × 35")
}

test "glue that's made weak lets its pairs melt, and glue that's made strong brings them back" {
  set_time_limit(300s)
  tab = open_with_design(:free, Design {
    kinds: [Kind(:square, [key(:red)]), Kind(:square, [lock(:red)])],
    strengths: [:strong, :firm, :firm, :firm, :firm],
  })

  tab.type("Heat", "75")
  wait(20s)
  expect copies_in(tab, :dead_end) > 700
  tab.click("weak")
  tab.click(try_button)
  wait(5s)
  expect copies_in(tab, :dead_end) < 100 and tab.is_visible("75 °C")
  tab.click("strong")
  tab.click(try_button)
  wait(20s)
  expect copies_in(tab, :dead_end) > 700
}

test "the dots on the heat's scale go by the glues that the tiles in the bath have" {
  tab = open_page()
  expect dots_on_scale(tab) == [(75, "red")]
  tab.click("strong")
  expect dots_on_scale(tab) == [(75, "red")]
  tab.click(try_button)
  expect dots_on_scale(tab) == [(95, "red")]

  for control in ["blue glue", "weak", try_button] { tab.click(control) }
  expect tab.is_disabled(try_button) and dots_on_scale(tab) == [(95, "red")]
  for control in ["Edge 2 of tile 1: bare", try_button] { tab.click(control) }
  expect dots_on_scale(tab) == [(55, "blue"), (95, "red")]
}

test "a design that's tried is then the one in the bath, and Undo changes only the workbench" {
  tab = open_page()
  tab.click("yellow glue")
  tab.click("strong")
  saved = tab.stored(:local, "progress")
  expect tab.is_visible(call_to_change)
  tab.click(try_button)
  expect not tab.is_visible(call_to_change) and tab.stored(:local, "progress") == saved
  tab.click("Undo")
  wait(500ms)
  expect not tab.is_visible(call_to_change) and tab.is_enabled(try_button)
  expect tab.is_disabled("Undo")
  tab.click(try_button)
  expect tab.is_visible(call_to_change)
}

test "a change of a share or a form needs a new pour" {
  tab = open_page()
  tab.click("blue glue")
  tab.click("Edge 2 of tile 3: bare")
  changes: List<(List<Text>, List<Text>)> = [
    (["More of tile 2"], ["Less of tile 2"]),
    (["Add a square"], ["Remove tile 4"]),
    (["Remove tile 3"], ["Undo"]),
    (["Remove tile 3", "Add a diamond"], ["Remove tile 3", "Add a triangle"]),
  ]

  for (away, back) in changes {
    for button in away { tab.click(button) }
    tab.fire_event(try_button, "click")
    expect tab.is_disabled(try_button) and tab.is_visible(new_pour_line)
    expect tab.is_visible(call_to_change)
    for button in back { tab.click(button) }
    expect tab.is_enabled(try_button) and not tab.is_visible(new_pour_line)
  }

  tab.click("More of tile 2")
  tab.click("Pour this design")
  expect tab.is_disabled(try_button) and not tab.is_visible(new_pour_line)
}

test "joins that no longer match part at once in a paused bath, and earn nothing" {
  set_time_limit(300s)
  tab = open_page()
  tab.type("Heat", "58")
  tab.click("Fast forward")
  play_until(tab, 26)
  tab.click("Pause")
  wait(500ms)
  tab.click(css(".verdict-finished .shape"))
  tab.click(css(".build"))
  rings = cards_in(tab, :finished)
  keeps_rings = each(true, false)
  tab.click(if keeps_rings { "Edge 2 of tile 3: bare" } else { "Edge 3 of tile 1: red lock" })
  tab.click(try_button)
  expect_figures_to_add_up(tab)
  if keeps_rings {
    // The first try made these, but they now count toward her design.
    expect cards_in(tab, :finished) == rings
    expect tab.count(css(".build[aria-pressed=false]")) == 1
    expect_stars(tab, "★☆☆", "1 of 3 stars")
  } else {
    expect yield_shown(tab) == 0 and not has_best_yield(tab) and tab.is_visible(never_line)
    expect tab.count(css(".closer-look, .caption")) == 0
  }
}

test "a first try that's tried earns nothing, whatever design was poured before it" {
  set_time_limit(300s)
  tab = open_page()
  tab.click("weak")
  tab.click("Pour this design")
  tab.click("Undo")
  tab.click(try_button)
  tab.click("Fast forward")
  expect becomes_true(10s, () => yield_shown(tab) > 0)
  expect not has_best_yield(tab)
}

test "an edit that isn't tried, or one that's tried and taken back, leaves the bath on its course" {
  set_time_limit(300s)
  (edited, tried, untouched) =
    (open_page(), open_page(browser: "second"), open_page(browser: "third"))
  wait(3s)
  for tab in [edited, tried] { tab.click("Edge 2 of tile 1: bare") }
  for button in [try_button, "Undo", try_button] { tried.click(button) }
  wait(2s)
  for tab in [edited, tried] {
    expect tab.texts(css(".shelf")) == untouched.texts(css(".shelf"))
    expect band(tab, :chain) == band(untouched, :chain)
  }
}

test "waiting for a change to try takes no more memory with each frame" {
  set_time_limit(300s)
  tab = open_page()
  tab.click("Pause")
  tab.set_frame_rate(60)
  wait(5s)
  before = tab.memory()
  wait(30s)
  expect tab.memory() - before < 60_000
}

test "trying a change leaves the view where it was" {
  tab = open_over_a_triangle()
  tab.click("strong")
  tab.click(try_button)
  wait(1s)
  tab.click(css("canvas"))
  expect tab.texts(css(".caption b")) == ["160 copies of 1 tile"]
}

test "both buttons can be read, and trying by keyboard keeps the focus and shows the bath" {
  set_time_limit(300s)
  (width, height) = each((1280, 720), (390, 800))
  tab = open_page()
  tab.resize(width, height)
  pour_solution(tab, "Ladder")
  wait(1s)
  tab.click("Pause")
  tab.click("strong")
  tab.focus(try_button)
  window = BoundingBox { x: 0.0, y: 0.0, width: F64(width), height: F64(height) }
  for button in [try_button, "Pour this design"] {
    box = tab.bounding_box(button)
    expect is_within(box, window) and is_within(box, tab.bounding_box(css(".bench")))
    expect not tab.overflows_horizontally(button)
  }

  for _ in 0..2 {
    tab.press("enter")
    expect tab.is_disabled(try_button) and tab.is_focused(try_button) and is_on(tab, "Pause")
  }

  expect tab.is_visible("Pour again") and is_within(tab.bounding_box(css("canvas")), window)
}
