import math { tau }
import test_tabs { BoundingBox, BrowserTab, TestColor, becomes_true, css, open_blank_tab, wait }
import vectors { vec2 }
import ./page_tests/driving {
  add_missing_locks, pick_card, play_until, choose, open_over_a_triangle, open_page,
  open_with_design, picked_at, pour_solution, unfold, zoom_all_the_way_in,
}
import ./page_tests/reading {
  band, build_at, build_figures, builds, call_to_change, cards_in, chart_of, copies_in,
  endless_tiles, expect_figures_to_add_up, expect_stars, fresh_ring_cards, has_best_yield, is_on,
  is_within, loose_tiles, messages, middle_of_bath, never_line, numbers_in, picked_card,
  points_in_chart, shelf_of, sizes_in, star_marks, stars, tiles_sketched, total_of, try_button,
  yield_shown,
}
import ./rules/design { Design, Kind }
import ./rules/patch { key, lock }
import ./rules/point { Vec, heading }
import ./rules/puzzles { Puzzle }
import ./rules/samples { color_cycle, wide_ring }

with test_tabs

test "choosing a puzzle shows its target, and pours its first try" {
  tab = open_page()
  choose(tab, "Star")
  expect tab.texts(css(".goal h2")) == ["Star"]
  expect tiles_sketched(tab, ".goal", "diamond") == 6
  expect tab.texts(css(".shape")) == ["2400 × 1"]

  // The first try closes up in threes.
  wait(6s)
  expect sizes_in(tab, :dead_end) == [3]
  expect tab.texts(css(".yield p")) == ["0% of tiles in targets · goal 75%", call_to_change]
}

test "an edge goes from a key to a lock to bare, and Undo goes back" {
  tab = open_page()
  tab.click("green glue")
  tab.click("Edge 2 of tile 1: bare")
  tab.click("Edge 2 of tile 1: green key")
  tab.click("Edge 2 of tile 1: green lock")
  expect tab.is_visible("Edge 2 of tile 1: bare") and tab.is_visible("Pour again")
  tab.click("Undo")
  expect tab.is_visible("Edge 2 of tile 1: green lock") and tab.is_visible("Pour this design")
}

test "a design only reaches the bath when it's poured, and then by its shares" {
  tab = open_page()
  tab.click("Remove tile 1")
  tab.click("Add a diamond")
  tab.click("More of tile 1")
  tab.click("More of tile 3")
  expect tab.texts(css(".shape")) != ["1200 × 1 ∞", "800 × 1", "400 × 1 ∞"]
  tab.click("Pour this design")
  expect tab.texts(css(".shape")) == ["1200 × 1 ∞", "800 × 1", "400 × 1 ∞"]
}

test "the bath can be hurried, paused and boiled" {
  tab = open_page()
  tab.click("Fast forward")
  wait(2s)
  tab.click("Pause")
  tab.type("Heat", "100")
  wait(1s)
  expect loose_tiles(tab) < 600 and tab.is_visible("100 °C")
  tab.click("Pause")
  wait(1s)
  expect loose_tiles(tab) > 2200
}

test "a hint offers a solution, which Undo takes back" {
  tab = open_page()
  choose(tab, "Sun")
  tab.click("Hint")
  expect tab.has_text(css("dialog"), "enough rays to go around")
  tab.click("Show me a solution")
  expect tab.texts(css(".shape")) == ["2057 × 1", "343 × 1"]
  tab.click("Undo")
  expect tab.texts(css(".share span")) == ["1 part", "1 part"]
}

test "a design that a solution has replaced can be had back after a look at another puzzle" {
  tab = open_page()
  tab.click("Add a diamond")
  tab.click("Hint")
  tab.click("Show me a solution")
  choose(tab, "Star")
  choose(tab, "Ring")
  expect tab.is_enabled("Undo")
  tab.click("Undo")
  expect tab.texts(css(".share span")) == ["12 parts", "2 parts", "1 part", "1 part"]
}

test "free play has no goal, and each recipe brings its own heat" {
  tab = open_page()
  choose(tab, "Free play")
  expect tab.count(css(".yield")) == 0 and tab.is_visible("76 °C")
  tab.click("Vines")
  expect tab.count(css(".kind")) == 5 and tab.is_visible("45 °C")
  expect not tab.is_visible("Add a tile")
  tab.click("Surprise me")
  expect tab.is_visible("Add a tile")
}

test "the page fits a phone" {
  tab = open_page()
  tab.resize(390, 800)
  expect not tab.overflows_horizontally(css("html"))
  expect tab.bounding_box(css("canvas")).width > 370.0 and tab.bounding_box("Heat").width > 70.0
}

test "on a phone, the caption leaves the zoom buttons clear" {
  tab = open_page()
  tab.resize(360, 740)
  tab.click("160 copies of 1 tile, endless")
  expect not tab.bounding_box(css(".caption")).overlaps(tab.bounding_box("Zoom in"))
}

test "at any size, nothing that floats covers a control when Tab reaches it" {
  set_time_limit(300s)
  (width, height) = each((1280, 620), (980, 600), (700, 500), (320, 640))
  tab = open_page()
  tab.resize(width, height)

  // The ladder's solution fills the workbench.
  pour_solution(tab, "Ladder")
  wait(1s)
  tab.click("Pause")
  tab.click(css(".verdict-promising .shape:first-child"))
  tab.focus("Hint")
  while not tab.is_focused(css(".trend")) {
    tab.press("tab")
    if tab.is_focused(css("canvas")) { continue }
    control = tab.bounding_box(css(":focus"))
    floating = css(":is(.bench footer, .caption, .toolbar, .zoom button):not(:focus-within)")
    expect not tab.bounding_boxes(floating).any(box => box.overlaps(control))
  }
}

// ## With only a keyboard

test "whatever a tip tells a mouse, the keyboard can find out" {
  tab = open_page()
  expect tab.count(css("[data-tip]:not(button, [tabindex], .melts, .shelf header)")) == 0

  // Those last two say what a button or the caption does.
  expect tab.attribute(css(".melts:nth-child(2)"), "data-tip") == "Melts near 75 °C"
  expect tab.attribute("firm", "data-tip") == "The red glue melts near 75 °C"
  tab.press_in("160 copies of 1 tile, endless", "enter")
  expect tab.texts(css(".caption span")).first()
    == tab.attribute(css(".verdict-loose header"), "data-tip")
}

// ## A closer look

test "the workbench numbers its tiles, clear of every button" {
  set_time_limit(300s)
  (width, height) = each((1280, 720), (390, 800))
  tab = open_page()
  tab.resize(width, height)
  pour_solution(tab, "Ladder")
  numbers = css(".tile-number")
  expect tab.texts(numbers) == ["1", "2", "3", "4", "5"]
  tab.click("Remove tile 1")
  expect tab.texts(numbers) == ["1", "2", "3", "4"]

  // Each form has its edges' buttons in other places.
  for form in ["hexagon", "diamond", "triangle"] {
    tab.click("Remove tile 1")
    tab.click("Add a {form}")
  }

  buttons = tab.bounding_boxes(css(".kind button"))
  for at, number in tab.bounding_boxes(numbers) {
    expect number.height >= 12.0 and is_within(number, tab.bounding_boxes(css(".kind"))[at])
    expect not buttons.any(button => button.overlaps(number))
  }
}

// ## Trying a change

const new_pour_line = "This change needs a new pour."

test "giving the paused sun its missing locks puts its false starts and dead ends on the way" {
  set_time_limit(300s)
  tab = open_page()
  choose(tab, "Sun")
  wait(20s)
  tab.click("Pause")
  wait(500ms)
  expect tab.is_disabled(try_button) and not tab.is_visible(new_pour_line)
  shelf = tab.texts(css(".shelf"))
  (joined, loose) = (cards_in(tab, :false_start) + cards_in(tab, :dead_end), cards_in(tab, :loose))
  add_missing_locks(tab)
  wait(1s)
  expect tab.texts(css(".shelf")) == shelf and tab.is_visible(never_line)

  tab.click(try_button)
  for _ in 0..2 {
    expect is_on(tab, "Pause") and not tab.is_visible(never_line)
    expect sizes_in(tab, :promising).sorted() == [2, 3, 4]
    expect cards_in(tab, :promising).sorted_by(card => card.text)
      == joined.sorted_by(card => card.text)
    expect cards_in(tab, :loose) == loose
    expect tab.is_disabled(try_button) and tab.texts(css(".pour")) == ["Pour again"]
    wait(1s)
  }

  // Taking the locks away again brings back the old verdicts.
  for _ in 0..6 { tab.click("Undo") }
  tab.click(try_button)
  expect tab.texts(css(".shelf")) == shelf
}

test "the sun's dead ends grow into three stars of her own, and the chart goes on" {
  set_time_limit(720s)
  tab = open_with_design(:sun, Design {
    kinds: [Puzzle.sun.first_try().kinds[0], Kind(:triangle, [key(:green)], share: 6)],
    strengths: [:firm, :firm, :strong, :firm, :firm],
  })

  wait(20s)
  expect copies_in(tab, :dead_end) > 300 and tab.is_visible("45 °C")
  add_missing_locks(tab)
  tab.click("Fast forward")
  (chart, points) = (chart_of(tab), points_in_chart(tab))
  tab.click(try_button)
  expect chart_of(tab) == chart and is_on(tab, "Fast forward")
  wait(450ms)
  expect points_in_chart(tab) == points + 1
  expect becomes_true(44s, () => stars(tab).has(3))
  expect_stars(tab, "★★★", "3 of 3 stars")
}

test "a lock that now fits keeps its card picked, makes it endless and lets its build go" {
  set_time_limit(300s)
  tab = open_with_design(:free, Design { kinds: [Kind(:square, [key(:red), none, lock(:blue)])] })
  wait(10s)
  tab.click("2,400 copies of 1 tile")
  tab.click(css(".build"))
  tab.click("Edge 3 of tile 1: blue lock")
  tab.click("Edge 3 of tile 1: red key")
  wait(500ms)
  expect builds(tab) == ["2,400 copies Can't grow 1"] and is_on(tab, css(".build"))
  lock_drawn = tab.attribute(css(".locks.glue-blue"), "d")
  expect lock_drawn != "" and tab.attribute(css(".locks.glue-red"), "d") == ""

  tab.click(try_button)
  expect tab.texts(css(".shape[aria-pressed=true]")) == ["2400 × 1 ∞"]
  expect builds(tab) == ["2,400 copies Endless 1"] and not is_on(tab, css(".build"))
  expect tab.attribute(css(".locks.glue-red"), "d") == lock_drawn
  expect tab.attribute(css(".locks.glue-blue"), "d") == ""
  expect tab.name_of(css(".build")).ends_with("1 red lock on edge 3 of tile 1.")
  expect becomes_true(5s, () => copies_in(tab, :chain) > 0)
}

test "patches that are tried inside an open ring mark the shelf at once, and never the ring" {
  set_time_limit(720s)
  tab = open_with_design(:free, wide_ring(false))
  tab.click("Fast forward")
  wait(40s)
  tab.click("Pause")
  tab.click("green glue")
  for tile, kind in wide_ring(true).kinds {
    for edge, held in kind.patches {
      if held?.glue != :green { continue }
      tab.click("Edge {edge + 1} of tile {tile + 1}: bare")
      if held == lock(:green) { tab.click("Edge {edge + 1} of tile {tile + 1}: green key") }
    }
  }

  tab.click(try_button)
  expect tab.count(css(".verdict-loose .endless")) == 3 and endless_tiles(tab) > 2200
  wait(5s)
  unfold(tab, ".verdict-chain")
  expect cards_in(tab, :chain).any(card => card.text == "1 × 35")
}

test "glue that's made weak lets its pairs melt, and glue that's made strong brings them back" {
  set_time_limit(300s)
  tab = open_with_design(:free, Design {
    kinds: [Kind(:square, [key(:red)]), Kind(:square, [lock(:red)])],
    strengths: [:strong, :firm, :firm, :firm, :firm],
  })

  tab.type("Heat", "75")
  wait(20s)
  expect copies_in(tab, :dead_end) > 700
  tab.click("weak")
  tab.click(try_button)
  wait(5s)
  expect copies_in(tab, :dead_end) < 100 and tab.is_visible("75 °C")
  tab.click("strong")
  tab.click(try_button)
  wait(20s)
  expect copies_in(tab, :dead_end) > 700
}

test "a design that's tried counts as the poured one, and Undo changes only the workbench" {
  tab = open_page()
  tab.click("yellow glue")
  tab.click("strong")
  saved = tab.stored(:local, "progress")
  expect tab.is_visible(call_to_change)
  tab.click(try_button)
  expect not tab.is_visible(call_to_change) and tab.stored(:local, "progress") == saved
  tab.click("Undo")
  wait(500ms)
  expect not tab.is_visible(call_to_change) and tab.is_enabled(try_button)
  expect tab.is_disabled("Undo")
  tab.click(try_button)
  expect tab.is_visible(call_to_change)
}

test "a change of a share or a form needs a new pour" {
  tab = open_page()
  tab.click("blue glue")
  tab.click("Edge 2 of tile 3: bare")
  changes: List<(List<Text>, List<Text>)> = [
    (["More of tile 2"], ["Less of tile 2"]),
    (["Add a square"], ["Remove tile 4"]),
    (["Remove tile 3"], ["Undo"]),
    (["Remove tile 3", "Add a diamond"], ["Remove tile 3", "Add a triangle"]),
  ]

  for (away, back) in changes {
    for button in away { tab.click(button) }
    tab.fire_event(try_button, "click")
    expect tab.is_disabled(try_button) and tab.is_visible(new_pour_line)
    expect tab.is_visible(call_to_change)
    for button in back { tab.click(button) }
    expect tab.is_enabled(try_button) and not tab.is_visible(new_pour_line)
  }

  tab.click("More of tile 2")
  tab.click("Pour this design")
  expect tab.is_disabled(try_button) and not tab.is_visible(new_pour_line)
}

test "joins that no longer match part at once in a paused bath, and earn nothing" {
  set_time_limit(300s)
  tab = open_page()
  tab.type("Heat", "58")
  tab.click("Fast forward")
  play_until(tab, 26)
  tab.click("Pause")
  wait(500ms)
  tab.click(css(".verdict-finished .shape"))
  tab.click(css(".build"))
  rings = cards_in(tab, :finished)
  keeps_rings = each(true, false)
  tab.click(if keeps_rings { "Edge 2 of tile 3: bare" } else { "Edge 3 of tile 1: red lock" })
  tab.click(try_button)
  expect_figures_to_add_up(tab)
  if keeps_rings {
    // The first try made these, but they now count toward her design.
    expect cards_in(tab, :finished) == rings
    expect tab.count(css(".build[aria-pressed=false]")) == 1
    expect_stars(tab, "★☆☆", "1 of 3 stars")
  } else {
    expect yield_shown(tab) == 0 and not has_best_yield(tab) and tab.is_visible(never_line)
    expect tab.count(css(".closer-look, .caption")) == 0
  }
}

test "a first try that's tried earns nothing, whatever design was poured before it" {
  set_time_limit(300s)
  tab = open_page()
  tab.click("weak")
  tab.click("Pour this design")
  tab.click("Undo")
  tab.click(try_button)
  tab.click("Fast forward")
  expect becomes_true(10s, () => yield_shown(tab) > 0)
  expect not has_best_yield(tab)
}

// Pours are seeded, so two baths that are worked alike have the same shelf.
test "an edit that isn't tried, or one that's tried and taken back, leaves the bath on its course" {
  set_time_limit(300s)
  (edited, tried, untouched) =
    (open_page(), open_page(browser: "second"), open_page(browser: "third"))
  wait(3s)
  for tab in [edited, tried] { tab.click("Edge 2 of tile 1: bare") }
  for button in [try_button, "Undo", try_button] { tried.click(button) }
  wait(2s)
  for tab in [edited, tried] {
    expect tab.texts(css(".shelf")) == untouched.texts(css(".shelf"))
    expect band(tab, :chain) == band(untouched, :chain)
  }
}

test "waiting for a change to try takes no more memory with each frame" {
  set_time_limit(300s)
  tab = open_page()
  tab.click("Pause")
  tab.set_frame_rate(60)
  wait(5s)
  before = tab.memory()
  wait(30s)
  expect tab.memory() - before < 60_000
}

test "trying a change leaves the view where it was" {
  tab = open_over_a_triangle()
  tab.click("strong")
  tab.click(try_button)
  wait(1s)
  tab.click(css("canvas"))
  expect tab.texts(css(".caption b")) == ["160 copies of 1 tile"]
}

test "both buttons can be read, and trying by keyboard keeps the focus and shows the bath" {
  set_time_limit(300s)
  (width, height) = each((1280, 720), (390, 800))
  tab = open_page()
  tab.resize(width, height)
  pour_solution(tab, "Ladder")
  wait(1s)
  tab.click("Pause")
  tab.click("strong")
  tab.focus(try_button)
  window = BoundingBox { x: 0.0, y: 0.0, width: F64(width), height: F64(height) }
  for button in [try_button, "Pour this design"] {
    box = tab.bounding_box(button)
    expect is_within(box, window) and is_within(box, tab.bounding_box(css(".bench")))
    expect not tab.overflows_horizontally(button)
  }

  for _ in 0..2 {
    tab.press("enter")
    expect tab.is_disabled(try_button) and tab.is_focused(try_button) and is_on(tab, "Pause")
  }

  expect tab.is_visible("Pour again") and is_within(tab.bounding_box(css("canvas")), window)
}

// ## Keeping designs

// Everything that the workbench shows of the design.
fn design_shown(tab: BrowserTab) -> Text {
  (_, some(rest)) = tab.screen().cut_text("[Edge 1 of tile 1") else panic("it has a tile")
  rest.cut_text("Press an edge").0
}

type Interruption = other_puzzle | other_tab | reload | pour

fn interrupt(tab: BrowserTab, title: Str, interruption: Interruption) {
  match interruption {
    :other_puzzle => {
      choose(tab, "Star")
      tab.click("Add a square")
    }
    :other_tab => {
      other = open_page()
      other.click("weak")
      other.close()
    }
    :reload => tab.reload()
    :pour => tab.click(css(".pour"))
  }

  choose(tab, title)
}

test "Undo goes back through every design that a puzzle has had, whatever came in between" {
  set_time_limit(300s)
  (title, replacement) = each(
    ("Sun", "Show me a solution"),
    ("Sun", "Start over"),
    ("Sun", "Remove tile 1"),
    ("Free play", "Vines"),
    ("Free play", "Surprise me"),
  )
  tab = open_page()
  choose(tab, title)
  first_try = design_shown(tab)
  tab.click("Add a diamond")
  her_own = design_shown(tab)
  if replacement is "Show me a solution" | "Start over" { tab.click("Hint") }
  tab.click(replacement)

  interruption = each(Interruption.all)
  for design in [her_own, first_try] {
    interrupt(tab, title, interruption)
    expect tab.is_enabled("Undo") and design_shown(tab) != design
    tab.click("Undo")
    expect design_shown(tab) == design
  }

  expect tab.is_disabled("Undo")
}

// ## The picture

// Drawing in software is slow, so it's only turned on just before a look.
fn draw_after(tab: BrowserTab, delay: Duration) {
  wait(delay)
  tab.set_gpu_drawing(true)
  wait(100ms)
  tab.set_gpu_drawing(false)
}

// The offsets are from the middle of the canvas, as shares of its shorter side.
fn colors_at(tab: BrowserTab, offsets: [Vec]) -> List<TestColor> {
  box = tab.bounding_box(css("canvas"))
  offsets.map(offset => {
    pixel = vec2(box.width, box.height) / 2.0 + offset * min(box.width, box.height)
    tab.color_at(css("canvas"), pixel.x, pixel.y)
  })
}

fn middle_color(tab: BrowserTab) -> TestColor { colors_at(tab, [Vec.zero()])[0] }

// The color at every 10°, clockwise around the middle.
fn colors_around(tab: BrowserTab, radius: F64) -> List<TestColor> {
  colors_at(tab, List.filled_by(36, step => heading(F64(step) * tau / 36.0) * radius))
}

fn is_dark(color: TestColor) -> Bool { max(color.r, max(color.g, color.b)) < 110 }
fn is_red(color: TestColor) -> Bool { color.r > 230 and color.g < 90 }
fn is_gold(color: TestColor) -> Bool { color.r > 190 and color.r > color.g > color.b + 40 }

// Pauses once the tiles have landed, while they're still loose.
fn open_paused() -> BrowserTab {
  tab = open_page(has_gpu: true)
  wait(1500ms)
  tab.click("Pause")
  tab
}

test "the pour lands inside a glass rim, on a dark bench" {
  set_time_limit(720s)
  tab = open_page(has_gpu: true)
  draw_after(tab, 0s)
  expect colors_around(tab, 0.4).all(color => is_dark(color) and color.b > color.r + 20)
  draw_after(tab, 1400ms)
  expect colors_around(tab, 0.4).count(color => not is_dark(color)) >= 4
  expect colors_around(tab, 0.47).all(color => color.r > 25)
  expect colors_around(tab, 0.495).all(color => color.r < 20 and color.b < 45)
}

test "each form is drawn in its own color, where the shelf says that it is" {
  set_time_limit(720s)
  tab = open_page(has_gpu: true)
  tab.click("Add a diamond")
  for _ in 0..4 { tab.click("More of tile 4") }
  tab.click("Pour this design")
  wait(1500ms)
  tab.click("Pause")
  [hexagon, diamond, square, triangle] = [1440, 600, 240, 120].map(copies => {
    mark = if copies == 600 { "" } else { ", endless" }
    tab.click("{copies.with_commas()} copies of 1 tile{mark}")
    draw_after(tab, 3s)
    middle_color(tab)
  }) else panic("there are four")

  expect hexagon.g > hexagon.b > hexagon.r + 60
  expect diamond.r > diamond.b > diamond.g + 25
  expect square.b > square.g + 35 and square.g > square.r > 90
  expect triangle.r > triangle.g + 35 and triangle.g > triangle.b
}

test "a hexagon has a red knob for its key, and a red notch two edges on for its lock" {
  set_time_limit(720s)
  tab = open_paused()
  tab.click("1,920 copies of 1 tile, endless")
  for _ in 0..3 { tab.click("Zoom in") }
  draw_after(tab, 4s)

  // The view is eight edges across, and a hexagon's edges are 0.87 from its center.
  notch = colors_around(tab, 0.78 / 8.0).find_where(is_dark) else panic("no notch is drawn")
  around_notch = colors_around(tab, 0.635 / 8.0)
  outside = colors_around(tab, 0.96 / 8.0)
  expect [35, 0, 1].any(step => is_red(around_notch[(notch + step) % 36]))
  expect [23, 24, 25].any(step => is_red(outside[(notch + step) % 36]))
}

test "a paused hexagon shows three more notches once they're tried, and not before" {
  set_time_limit(720s)
  tab = open_page(has_gpu: true)
  choose(tab, "Sun")
  wait(1500ms)
  tab.click("Pause")
  pick_card(tab, :loose, [("hexagon", 1)])
  for _ in 0..3 { tab.click("Zoom in") }
  add_missing_locks(tab)
  draw_after(tab, 4s)
  expect notches_around(tab) == 3
  tab.click(try_button)
  draw_after(tab, 0s)
  expect notches_around(tab) == 6
}

// Counts the dark stretches on a circle just inside the edges of a hexagon in the closest view.
fn notches_around(tab: BrowserTab) -> Int {
  dark = colors_around(tab, 0.78 / 8.0).map(is_dark)
  List.filled_by(36, step => Int(dark[step] and not dark[(step + 1) % 36])).sum()
}

// The card of the loose tiles that have this color, which is none for water or a patch.
fn card_colored(color: TestColor) -> Text? {
  if is_dark(color) { return none }
  if color.g > color.b > color.r + 60 { return "1,920 copies of 1 tile" }
  if color.b > color.g + 35 and color.g > color.r > 90 { return "320 copies of 1 tile" }
  if color.r > color.g + 35 and color.g > color.b { return "160 copies of 1 tile" }
  none
}

test "wherever a tile is drawn, a tap picks that tile's shape" {
  set_time_limit(720s)
  tab = open_over_a_triangle(has_gpu: true)
  zoom_all_the_way_in(tab)
  draw_after(tab, 0s)
  middle = middle_of_bath(tab)
  var drawn = List<(Vec, Text)>()
  for step in 0..240 {
    pixel = middle + heading(F64(step) * 2.4) * (30.0 + F64(step) * 0.4)
    card = card_colored(tab.color_at(css("canvas"), pixel.x, pixel.y)) else continue
    drawn.push((pixel, card))
  }

  for (pixel, card) in drawn { expect picked_at(tab, pixel) == [card] }
  expect drawn.size > 40
}

test "picking a shape dims the others" {
  set_time_limit(720s)
  tab = open_paused()
  tab.click("160 copies of 1 tile, endless")
  draw_after(tab, 3s)
  expect colors_around(tab, 0.3).count(is_dark) >= 34
  tab.click("Light everything")
  draw_after(tab, 1s)
  expect colors_around(tab, 0.3).count(is_dark) <= 30
}

test "choosing a build dims the shape's other builds" {
  set_time_limit(720s)
  tab = open_page(has_gpu: true)
  pour_solution(tab, "Ladder")
  wait(400ms)
  tab.click("Pause")
  tab.click(css(".verdict-loose .shape"))
  tab.click(build_at(2))
  draw_after(tab, 3s)
  expect not is_dark(middle_color(tab)) and colors_around(tab, 0.3).count(is_dark) >= 32
  tab.click(build_at(2))
  draw_after(tab, 1s)
  expect colors_around(tab, 0.3).count(is_dark) <= 28
}

test "a finished ring is gold, and glows through its hole" {
  set_time_limit(720s)
  tab = open_page(has_gpu: true)
  wait(7s)
  tab.click("Pause")
  wait(500ms)
  tab.click(css(".verdict-finished .shape"))
  for _ in 0..3 { tab.click("Zoom in") }
  draw_after(tab, 4s)
  expect colors_around(tab, 1.85 / 8.0).count(is_gold) >= 30
  hole = middle_color(tab)

  // Plain water has almost no red in it.
  expect hole.r > 40 and is_dark(hole)
}

test "snaps throw sparks in their glue's color" {
  set_time_limit(720s)
  tab = open_page(has_gpu: true)
  choose(tab, "Sun")
  tab.click("Add a diamond")
  tab.click("Pour this design")
  wait(4s)
  tab.click("Pause")

  // With the bare diamonds picked, every patch is dimmed, so only a spark can be bright green.
  tab.click("800 copies of 1 tile")
  draw_after(tab, 3s)
  samples = List
    .filled_by(20, ring => colors_around(tab, 0.09 + F64(ring) * 0.02))
    .flat_map(colors => colors)
  expect samples.any(color => color.g > 120 and color.g > color.b + 15 and color.g > color.r + 15)
}

test "the water shows its heat, and the tool that's held in it" {
  set_time_limit(720s)
  tab = open_page(has_gpu: true)
  tab.click("Pause")
  tab.type("Heat", "100")
  draw_after(tab, 0s)
  boiling = tab.color_at(css("canvas"), 120.0, 180.0)
  expect boiling.r > 2 * boiling.b

  tab.type("Heat", "0")
  [spoon, flame, ice, plain] = ["Stir", "Melt a spot", "Chill a spot", "Move the view"].map(
    tool => {
      tab.click(tool)
      tab.point_at(css("canvas"), 120.0, 180.0)
      tab.pointer_down()
      draw_after(tab, 350ms)
      tab.pointer_up()
      expect is_dark(tab.color_at(css("canvas"), 400.0, 360.0))
      tab.color_at(css("canvas"), 120.0, 180.0)
    }
  ) else panic("there are four")

  expect is_dark(plain) and plain.b > 2 * plain.r
  expect spoon.g > plain.g + 20 and flame.r > 180 and ice.b > 150
}

test "a drag with no tool carries the picture along" {
  set_time_limit(720s)
  tab = open_paused()
  tab.click("160 copies of 1 tile, endless")
  draw_after(tab, 3s)
  box = tab.bounding_box(css("canvas"))
  tab.click("Move the view")
  tab.point_at(css("canvas"), 100.0, 200.0)
  tab.pointer_down()
  tab.point_at(css("canvas"), 180.0, 250.0)
  tab.pointer_up()
  draw_after(tab, 0s)
  expect is_dark(middle_color(tab))
  expect tab.color_at(css("canvas"), box.width / 2.0 + 80.0, box.height / 2.0 + 50.0).r > 150
}

test "the same bath is drawn again after the GPU is lost" {
  set_time_limit(720s)
  tab = open_paused()
  tab.lose_gpu(missing_for: 1s)
  tab.click("160 copies of 1 tile, endless")
  draw_after(tab, 4s)
  expect middle_color(tab).r > 150
}
