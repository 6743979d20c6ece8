import math { tau }
import test_tabs { BoundingBox, BrowserTab, TestColor, becomes_true, css, open_blank_tab, wait }
import vectors { vec2 }
import ./page_tests/driving {
  add_missing_locks, pick_card, play_until, choose, open_over_a_triangle, open_page,
  open_with_design, picked_at, pour_solution, unfold, zoom_all_the_way_in,
}
import ./page_tests/reading {
  band, build_at, build_figures, builds, call_to_change, cards_in, chart_of, copies_in,
  endless_tiles, expect_figures_to_add_up, expect_stars, fresh_ring_cards, has_best_yield, is_on,
  is_within, loose_tiles, messages, middle_of_bath, never_line, numbers_in, picked_card,
  points_in_chart, shelf_of, sizes_in, star_marks, stars, tiles_sketched, total_of, try_button,
  yield_shown,
}
import ./rules/point { Vec, heading }

with test_tabs

test "choosing a puzzle shows its target, and pours its first try" {
  tab = open_page()
  choose(tab, "Star")
  expect tab.texts(css(".goal h2")) == ["Star"]
  expect tiles_sketched(tab, ".goal", "diamond") == 6
  expect tab.texts(css(".shape")) == ["2400 × 1"]

  // The first try closes up in threes.
  wait(6s)
  expect sizes_in(tab, :dead_end) == [3]
  expect tab.texts(css(".yield p")) == ["0% of tiles in targets · goal 75%", call_to_change]
}

test "an edge goes from a key to a lock to bare, and Undo goes back" {
  tab = open_page()
  tab.click("green glue")
  tab.click("Edge 2 of tile 1: bare")
  tab.click("Edge 2 of tile 1: green key")
  tab.click("Edge 2 of tile 1: green lock")
  expect tab.is_visible("Edge 2 of tile 1: bare") and tab.is_visible("Pour again")
  tab.click("Undo")
  expect tab.is_visible("Edge 2 of tile 1: green lock") and tab.is_visible("Pour this design")
}

test "a design only reaches the bath when it's poured, and then by its shares" {
  tab = open_page()
  tab.click("Remove tile 1")
  tab.click("Add a diamond")
  tab.click("More of tile 1")
  tab.click("More of tile 3")
  expect tab.texts(css(".shape")) != ["1200 × 1 ∞", "800 × 1", "400 × 1 ∞"]
  tab.click("Pour this design")
  expect tab.texts(css(".shape")) == ["1200 × 1 ∞", "800 × 1", "400 × 1 ∞"]
}

test "the bath can be hurried, paused and boiled" {
  tab = open_page()
  tab.click("Fast forward")
  wait(2s)
  tab.click("Pause")
  tab.type("Heat", "100")
  wait(1s)
  expect loose_tiles(tab) < 600 and tab.is_visible("100 °C")
  tab.click("Pause")
  wait(1s)
  expect loose_tiles(tab) > 2200
}

test "a hint offers a solution, which Undo takes back" {
  tab = open_page()
  choose(tab, "Sun")
  tab.click("Hint")
  expect tab.has_text(css("dialog"), "enough rays to go around")
  tab.click("Show me a solution")
  expect tab.texts(css(".shape")) == ["2057 × 1", "343 × 1"]
  tab.click("Undo")
  expect tab.texts(css(".share span")) == ["1 part", "1 part"]
}

test "a design that a solution has replaced can be had back after a look at another puzzle" {
  tab = open_page()
  tab.click("Add a diamond")
  tab.click("Hint")
  tab.click("Show me a solution")
  choose(tab, "Star")
  choose(tab, "Ring")
  expect tab.is_enabled("Undo")
  tab.click("Undo")
  expect tab.texts(css(".share span")) == ["12 parts", "2 parts", "1 part", "1 part"]
}

test "free play has no goal, and each recipe brings its own heat" {
  tab = open_page()
  choose(tab, "Free play")
  expect tab.count(css(".yield")) == 0 and tab.is_visible("76 °C")
  tab.click("Vines")
  expect tab.count(css(".kind")) == 5 and tab.is_visible("45 °C")
  expect not tab.is_visible("Add a tile")
  tab.click("Surprise me")
  expect tab.is_visible("Add a tile")
}

test "the page fits a phone" {
  tab = open_page()
  tab.resize(390, 800)
  expect not tab.overflows_horizontally(css("html"))
  expect tab.bounding_box(css("canvas")).width > 370.0 and tab.bounding_box("Heat").width > 70.0
}

test "on a phone, the caption leaves the zoom buttons clear" {
  tab = open_page()
  tab.resize(360, 740)
  tab.click("160 copies of 1 tile, endless")
  expect not tab.bounding_box(css(".caption")).overlaps(tab.bounding_box("Zoom in"))
}

test "at any size, nothing that floats covers a control when Tab reaches it" {
  set_time_limit(300s)
  (width, height) = each((1280, 620), (980, 600), (700, 500), (320, 640))
  tab = open_page()
  tab.resize(width, height)

  // The ladder's solution fills the workbench.
  pour_solution(tab, "Ladder")
  wait(1s)
  tab.click("Pause")
  tab.click(css(".verdict-promising .shape:first-child"))
  tab.focus("Hint")
  while not tab.is_focused(css(".trend")) {
    tab.press("tab")
    if tab.is_focused(css("canvas")) { continue }
    control = tab.bounding_box(css(":focus"))
    floating = css(":is(.bench footer, .caption, .toolbar, .zoom button):not(:focus-within)")
    expect not tab.bounding_boxes(floating).any(box => box.overlaps(control))
  }
}

// ## With only a keyboard

test "whatever a tip tells a mouse, the keyboard can find out" {
  tab = open_page()
  expect tab.count(css("[data-tip]:not(button, [tabindex], .melts, .shelf header)")) == 0

  // Those last two say what a button or the caption does.
  expect tab.attribute(css(".melts:nth-child(2)"), "data-tip") == "Melts near 75 °C"
  expect tab.attribute("firm", "data-tip") == "The red glue melts near 75 °C"
  tab.press_in("160 copies of 1 tile, endless", "enter")
  expect tab.texts(css(".caption span")).first()
    == tab.attribute(css(".verdict-loose header"), "data-tip")
}

// ## A closer look

test "the workbench numbers its tiles, clear of every button" {
  set_time_limit(300s)
  (width, height) = each((1280, 720), (390, 800))
  tab = open_page()
  tab.resize(width, height)
  pour_solution(tab, "Ladder")
  numbers = css(".tile-number")
  expect tab.texts(numbers) == ["1", "2", "3", "4", "5"]
  tab.click("Remove tile 1")
  expect tab.texts(numbers) == ["1", "2", "3", "4"]

  // Each form has its edges' buttons in other places.
  for form in ["hexagon", "diamond", "triangle"] {
    tab.click("Remove tile 1")
    tab.click("Add a {form}")
  }

  buttons = tab.bounding_boxes(css(".kind button"))
  for at, number in tab.bounding_boxes(numbers) {
    expect number.height >= 12.0 and is_within(number, tab.bounding_boxes(css(".kind"))[at])
    expect not buttons.any(button => button.overlaps(number))
  }
}

// ## Keeping designs

// Everything that the workbench shows of the design.
fn design_shown(tab: BrowserTab) -> Text {
  (_, some(rest)) = tab.screen().cut_text("[Edge 1 of tile 1") else panic("it has a tile")
  rest.cut_text("Press an edge").0
}

type Interruption = other_puzzle | other_tab | reload | pour

fn interrupt(tab: BrowserTab, title: Str, interruption: Interruption) {
  match interruption {
    :other_puzzle => {
      choose(tab, "Star")
      tab.click("Add a square")
    }
    :other_tab => {
      other = open_page()
      other.click("weak")
      other.close()
    }
    :reload => tab.reload()
    :pour => tab.click(css(".pour"))
  }

  choose(tab, title)
}

test "Undo goes back through every design that a puzzle has had, whatever came in between" {
  set_time_limit(300s)
  (title, replacement) = each(
    ("Sun", "Show me a solution"),
    ("Sun", "Start over"),
    ("Sun", "Remove tile 1"),
    ("Free play", "Vines"),
    ("Free play", "Surprise me"),
  )
  tab = open_page()
  choose(tab, title)
  first_try = design_shown(tab)
  tab.click("Add a diamond")
  her_own = design_shown(tab)
  if replacement is "Show me a solution" | "Start over" { tab.click("Hint") }
  tab.click(replacement)

  interruption = each(Interruption.all)
  for design in [her_own, first_try] {
    interrupt(tab, title, interruption)
    expect tab.is_enabled("Undo") and design_shown(tab) != design
    tab.click("Undo")
    expect design_shown(tab) == design
  }

  expect tab.is_disabled("Undo")
}

// ## The picture

// Drawing in software is slow, so it's only turned on just before a look.
fn draw_after(tab: BrowserTab, delay: Duration) {
  wait(delay)
  tab.set_gpu_drawing(true)
  wait(100ms)
  tab.set_gpu_drawing(false)
}

// The offsets are from the middle of the canvas, as shares of its shorter side.
fn colors_at(tab: BrowserTab, offsets: [Vec]) -> List<TestColor> {
  box = tab.bounding_box(css("canvas"))
  offsets.map(offset => {
    pixel = vec2(box.width, box.height) / 2.0 + offset * min(box.width, box.height)
    tab.color_at(css("canvas"), pixel.x, pixel.y)
  })
}

fn middle_color(tab: BrowserTab) -> TestColor { colors_at(tab, [Vec.zero()])[0] }

// The color at every 10°, clockwise around the middle.
fn colors_around(tab: BrowserTab, radius: F64) -> List<TestColor> {
  colors_at(tab, List.filled_by(36, step => heading(F64(step) * tau / 36.0) * radius))
}

fn is_dark(color: TestColor) -> Bool { max(color.r, max(color.g, color.b)) < 110 }
fn is_red(color: TestColor) -> Bool { color.r > 230 and color.g < 90 }
fn is_gold(color: TestColor) -> Bool { color.r > 190 and color.r > color.g > color.b + 40 }

// Pauses once the tiles have landed, while they're still loose.
fn open_paused() -> BrowserTab {
  tab = open_page(has_gpu: true)
  wait(1500ms)
  tab.click("Pause")
  tab
}

test "the pour lands inside a glass rim, on a dark bench" {
  set_time_limit(720s)
  tab = open_page(has_gpu: true)
  draw_after(tab, 0s)
  expect colors_around(tab, 0.4).all(color => is_dark(color) and color.b > color.r + 20)
  draw_after(tab, 1400ms)
  expect colors_around(tab, 0.4).count(color => not is_dark(color)) >= 4
  expect colors_around(tab, 0.47).all(color => color.r > 25)
  expect colors_around(tab, 0.495).all(color => color.r < 20 and color.b < 45)
}

test "each form is drawn in its own color, where the shelf says that it is" {
  set_time_limit(720s)
  tab = open_page(has_gpu: true)
  tab.click("Add a diamond")
  for _ in 0..4 { tab.click("More of tile 4") }
  tab.click("Pour this design")
  wait(1500ms)
  tab.click("Pause")
  [hexagon, diamond, square, triangle] = [1440, 600, 240, 120].map(copies => {
    mark = if copies == 600 { "" } else { ", endless" }
    tab.click("{copies.with_commas()} copies of 1 tile{mark}")
    draw_after(tab, 3s)
    middle_color(tab)
  }) else panic("there are four")

  expect hexagon.g > hexagon.b > hexagon.r + 60
  expect diamond.r > diamond.b > diamond.g + 25
  expect square.b > square.g + 35 and square.g > square.r > 90
  expect triangle.r > triangle.g + 35 and triangle.g > triangle.b
}

test "a hexagon has a red knob for its key, and a red notch two edges on for its lock" {
  set_time_limit(720s)
  tab = open_paused()
  tab.click("1,920 copies of 1 tile, endless")
  for _ in 0..3 { tab.click("Zoom in") }
  draw_after(tab, 4s)

  // The view is eight edges across, and a hexagon's edges are 0.87 from its center.
  notch = colors_around(tab, 0.78 / 8.0).find_where(is_dark) else panic("no notch is drawn")
  around_notch = colors_around(tab, 0.635 / 8.0)
  outside = colors_around(tab, 0.96 / 8.0)
  expect [35, 0, 1].any(step => is_red(around_notch[(notch + step) % 36]))
  expect [23, 24, 25].any(step => is_red(outside[(notch + step) % 36]))
}

test "a paused hexagon shows three more notches once they're tried, and not before" {
  set_time_limit(720s)
  tab = open_page(has_gpu: true)
  choose(tab, "Sun")
  wait(1500ms)
  tab.click("Pause")
  pick_card(tab, :loose, [("hexagon", 1)])
  for _ in 0..3 { tab.click("Zoom in") }
  add_missing_locks(tab)
  draw_after(tab, 4s)
  expect notches_around(tab) == 3
  tab.click(try_button)
  draw_after(tab, 0s)
  expect notches_around(tab) == 6
}

// Counts the dark stretches on a circle just inside the edges of a hexagon in the closest view.
fn notches_around(tab: BrowserTab) -> Int {
  dark = colors_around(tab, 0.78 / 8.0).map(is_dark)
  List.filled_by(36, step => Int(dark[step] and not dark[(step + 1) % 36])).sum()
}

// The card of the loose tiles that have this color, which is none for water or a patch.
fn card_colored(color: TestColor) -> Text? {
  if is_dark(color) { return none }
  if color.g > color.b > color.r + 60 { return "1,920 copies of 1 tile" }
  if color.b > color.g + 35 and color.g > color.r > 90 { return "320 copies of 1 tile" }
  if color.r > color.g + 35 and color.g > color.b { return "160 copies of 1 tile" }
  none
}

test "wherever a tile is drawn, a tap picks that tile's shape" {
  set_time_limit(720s)
  tab = open_over_a_triangle(has_gpu: true)
  zoom_all_the_way_in(tab)
  draw_after(tab, 0s)
  middle = middle_of_bath(tab)
  var drawn = List<(Vec, Text)>()
  for step in 0..240 {
    pixel = middle + heading(F64(step) * 2.4) * (30.0 + F64(step) * 0.4)
    card = card_colored(tab.color_at(css("canvas"), pixel.x, pixel.y)) else continue
    drawn.push((pixel, card))
  }

  for (pixel, card) in drawn { expect picked_at(tab, pixel) == [card] }
  expect drawn.size > 40
}

test "picking a shape dims the others" {
  set_time_limit(720s)
  tab = open_paused()
  tab.click("160 copies of 1 tile, endless")
  draw_after(tab, 3s)
  expect colors_around(tab, 0.3).count(is_dark) >= 34
  tab.click("Light everything")
  draw_after(tab, 1s)
  expect colors_around(tab, 0.3).count(is_dark) <= 30
}

test "choosing a build dims the shape's other builds" {
  set_time_limit(720s)
  tab = open_page(has_gpu: true)
  pour_solution(tab, "Ladder")
  wait(400ms)
  tab.click("Pause")
  tab.click(css(".verdict-loose .shape"))
  tab.click(build_at(2))
  draw_after(tab, 3s)
  expect not is_dark(middle_color(tab)) and colors_around(tab, 0.3).count(is_dark) >= 32
  tab.click(build_at(2))
  draw_after(tab, 1s)
  expect colors_around(tab, 0.3).count(is_dark) <= 28
}

test "a finished ring is gold, and glows through its hole" {
  set_time_limit(720s)
  tab = open_page(has_gpu: true)
  wait(7s)
  tab.click("Pause")
  wait(500ms)
  tab.click(css(".verdict-finished .shape"))
  for _ in 0..3 { tab.click("Zoom in") }
  draw_after(tab, 4s)
  expect colors_around(tab, 1.85 / 8.0).count(is_gold) >= 30
  hole = middle_color(tab)

  // Plain water has almost no red in it.
  expect hole.r > 40 and is_dark(hole)
}

test "snaps throw sparks in their glue's color" {
  set_time_limit(720s)
  tab = open_page(has_gpu: true)
  choose(tab, "Sun")
  tab.click("Add a diamond")
  tab.click("Pour this design")
  wait(4s)
  tab.click("Pause")

  // With the bare diamonds picked, every patch is dimmed, so only a spark can be bright green.
  tab.click("800 copies of 1 tile")
  draw_after(tab, 3s)
  samples = List
    .filled_by(20, ring => colors_around(tab, 0.09 + F64(ring) * 0.02))
    .flat_map(colors => colors)
  expect samples.any(color => color.g > 120 and color.g > color.b + 15 and color.g > color.r + 15)
}

test "the water shows its heat, and the tool that's held in it" {
  set_time_limit(720s)
  tab = open_page(has_gpu: true)
  tab.click("Pause")
  tab.type("Heat", "100")
  draw_after(tab, 0s)
  boiling = tab.color_at(css("canvas"), 120.0, 180.0)
  expect boiling.r > 2 * boiling.b

  tab.type("Heat", "0")
  [spoon, flame, ice, plain] = ["Stir", "Melt a spot", "Chill a spot", "Move the view"].map(
    tool => {
      tab.click(tool)
      tab.point_at(css("canvas"), 120.0, 180.0)
      tab.pointer_down()
      draw_after(tab, 350ms)
      tab.pointer_up()
      expect is_dark(tab.color_at(css("canvas"), 400.0, 360.0))
      tab.color_at(css("canvas"), 120.0, 180.0)
    }
  ) else panic("there are four")

  expect is_dark(plain) and plain.b > 2 * plain.r
  expect spoon.g > plain.g + 20 and flame.r > 180 and ice.b > 150
}

test "a drag with no tool carries the picture along" {
  set_time_limit(720s)
  tab = open_paused()
  tab.click("160 copies of 1 tile, endless")
  draw_after(tab, 3s)
  box = tab.bounding_box(css("canvas"))
  tab.click("Move the view")
  tab.point_at(css("canvas"), 100.0, 200.0)
  tab.pointer_down()
  tab.point_at(css("canvas"), 180.0, 250.0)
  tab.pointer_up()
  draw_after(tab, 0s)
  expect is_dark(middle_color(tab))
  expect tab.color_at(css("canvas"), box.width / 2.0 + 80.0, box.height / 2.0 + 50.0).r > 150
}

test "the same bath is drawn again after the GPU is lost" {
  set_time_limit(720s)
  tab = open_paused()
  tab.lose_gpu(missing_for: 1s)
  tab.click("160 copies of 1 tile, endless")
  draw_after(tab, 4s)
  expect middle_color(tab).r > 150
}
