import test_tabs { BoundingBox, BrowserTab, TestColor, becomes_true, css, open_blank_tab, wait }
import ./page_tests/driving {
  add_missing_locks, pick_card, play_until, choose, open_over_a_triangle, open_page,
  open_with_design, picked_at, pour_solution, unfold, zoom_all_the_way_in,
}
import ./page_tests/reading {
  band, build_at, build_figures, builds, call_to_change, cards_in, chart_of, copies_in,
  endless_tiles, expect_figures_to_add_up, expect_stars, fresh_ring_cards, has_best_yield, is_on,
  is_within, loose_tiles, messages, middle_of_bath, never_line, numbers_in, picked_card,
  points_in_chart, shelf_of, sizes_in, star_marks, stars, tiles_sketched, total_of, try_button,
  yield_shown,
}

with test_tabs

test "choosing a puzzle shows its target, and pours its first try" {
  tab = open_page()
  choose(tab, "Star")
  expect tab.texts(css(".goal h2")) == ["Star"]
  expect tiles_sketched(tab, ".goal", "diamond") == 6
  expect tab.texts(css(".shape")) == ["2400 × 1"]

  // The first try closes up in threes.
  wait(6s)
  expect sizes_in(tab, :dead_end) == [3]
  expect tab.texts(css(".yield p")) == ["0% of tiles in targets · goal 75%", call_to_change]
}

test "an edge goes from a key to a lock to bare, and Undo goes back" {
  tab = open_page()
  tab.click("green glue")
  tab.click("Edge 2 of tile 1: bare")
  tab.click("Edge 2 of tile 1: green key")
  tab.click("Edge 2 of tile 1: green lock")
  expect tab.is_visible("Edge 2 of tile 1: bare") and tab.is_visible("Pour again")
  tab.click("Undo")
  expect tab.is_visible("Edge 2 of tile 1: green lock") and tab.is_visible("Pour this design")
}

test "a design only reaches the bath when it's poured, and then by its shares" {
  tab = open_page()
  tab.click("Remove tile 1")
  tab.click("Add a diamond")
  tab.click("More of tile 1")
  tab.click("More of tile 3")
  expect tab.texts(css(".shape")) != ["1200 × 1 ∞", "800 × 1", "400 × 1 ∞"]
  tab.click("Pour this design")
  expect tab.texts(css(".shape")) == ["1200 × 1 ∞", "800 × 1", "400 × 1 ∞"]
}

test "the bath can be hurried, paused and boiled" {
  tab = open_page()
  tab.click("Fast forward")
  wait(2s)
  tab.click("Pause")
  tab.type("Heat", "100")
  wait(1s)
  expect loose_tiles(tab) < 600 and tab.is_visible("100 °C")
  tab.click("Pause")
  wait(1s)
  expect loose_tiles(tab) > 2200
}

test "a hint offers a solution, which Undo takes back" {
  tab = open_page()
  choose(tab, "Sun")
  tab.click("Hint")
  expect tab.has_text(css("dialog"), "enough rays to go around")
  tab.click("Show me a solution")
  expect tab.texts(css(".shape")) == ["2057 × 1", "343 × 1"]
  tab.click("Undo")
  expect tab.texts(css(".share span")) == ["1 part", "1 part"]
}

test "a design that a solution has replaced can be had back after a look at another puzzle" {
  tab = open_page()
  tab.click("Add a diamond")
  tab.click("Hint")
  tab.click("Show me a solution")
  choose(tab, "Star")
  choose(tab, "Ring")
  expect tab.is_enabled("Undo")
  tab.click("Undo")
  expect tab.texts(css(".share span")) == ["12 parts", "2 parts", "1 part", "1 part"]
}

test "free play has no goal, and each recipe brings its own heat" {
  tab = open_page()
  choose(tab, "Free play")
  expect tab.count(css(".yield")) == 0 and tab.is_visible("76 °C")
  tab.click("Vines")
  expect tab.count(css(".kind")) == 5 and tab.is_visible("45 °C")
  expect not tab.is_visible("Add a tile")
  tab.click("Surprise me")
  expect tab.is_visible("Add a tile")
}

test "the page fits a phone" {
  tab = open_page()
  tab.resize(390, 800)
  expect not tab.overflows_horizontally(css("html"))
  expect tab.bounding_box(css("canvas")).width > 370.0 and tab.bounding_box("Heat").width > 70.0
}

test "on a phone, the caption leaves the zoom buttons clear" {
  tab = open_page()
  tab.resize(360, 740)
  tab.click("160 copies of 1 tile, endless")
  expect not tab.bounding_box(css(".caption")).overlaps(tab.bounding_box("Zoom in"))
}

test "at any size, nothing that floats covers a control when Tab reaches it" {
  set_time_limit(300s)
  (width, height) = each((1280, 620), (980, 600), (700, 500), (320, 640))
  tab = open_page()
  tab.resize(width, height)

  // The ladder's solution fills the workbench.
  pour_solution(tab, "Ladder")
  wait(1s)
  tab.click("Pause")
  tab.click(css(".verdict-promising .shape:first-child"))
  tab.focus("Hint")
  while not tab.is_focused(css(".trend")) {
    tab.press("tab")
    if tab.is_focused(css("canvas")) { continue }
    control = tab.bounding_box(css(":focus"))
    floating = css(":is(.bench footer, .caption, .toolbar, .zoom button):not(:focus-within)")
    expect not tab.bounding_boxes(floating).any(box => box.overlaps(control))
  }
}

// ## With only a keyboard

test "whatever a tip tells a mouse, the keyboard can find out" {
  tab = open_page()
  expect tab.count(css("[data-tip]:not(button, [tabindex], .melts, .shelf header)")) == 0

  // Those last two say what a button or the caption does.
  expect tab.attribute(css(".melts:nth-child(2)"), "data-tip") == "Melts near 75 °C"
  expect tab.attribute("firm", "data-tip") == "The red glue melts near 75 °C"
  tab.press_in("160 copies of 1 tile, endless", "enter")
  expect tab.texts(css(".caption span")).first()
    == tab.attribute(css(".verdict-loose header"), "data-tip")
}

// ## A closer look

test "the workbench numbers its tiles, clear of every button" {
  set_time_limit(300s)
  (width, height) = each((1280, 720), (390, 800))
  tab = open_page()
  tab.resize(width, height)
  pour_solution(tab, "Ladder")
  numbers = css(".tile-number")
  expect tab.texts(numbers) == ["1", "2", "3", "4", "5"]
  tab.click("Remove tile 1")
  expect tab.texts(numbers) == ["1", "2", "3", "4"]

  // Each form has its edges' buttons in other places.
  for form in ["hexagon", "diamond", "triangle"] {
    tab.click("Remove tile 1")
    tab.click("Add a {form}")
  }

  buttons = tab.bounding_boxes(css(".kind button"))
  for at, number in tab.bounding_boxes(numbers) {
    expect number.height >= 12.0 and is_within(number, tab.bounding_boxes(css(".kind"))[at])
    expect not buttons.any(button => button.overlaps(number))
  }
}

// ## Keeping designs

// Everything that the workbench shows of the design.
fn design_shown(tab: BrowserTab) -> Text {
  (_, some(rest)) = tab.screen().cut_text("[Edge 1 of tile 1") else panic("it has a tile")
  rest.cut_text("Press an edge").0
}

type Interruption = other_puzzle | other_tab | reload | pour

fn interrupt(tab: BrowserTab, title: Str, interruption: Interruption) {
  match interruption {
    :other_puzzle => {
      choose(tab, "Star")
      tab.click("Add a square")
    }
    :other_tab => {
      other = open_page()
      other.click("weak")
      other.close()
    }
    :reload => tab.reload()
    :pour => tab.click(css(".pour"))
  }

  choose(tab, title)
}

test "Undo goes back through every design that a puzzle has had, whatever came in between" {
  set_time_limit(300s)
  (title, replacement) = each(
    ("Sun", "Show me a solution"),
    ("Sun", "Start over"),
    ("Sun", "Remove tile 1"),
    ("Free play", "Vines"),
    ("Free play", "Surprise me"),
  )
  tab = open_page()
  choose(tab, title)
  first_try = design_shown(tab)
  tab.click("Add a diamond")
  her_own = design_shown(tab)
  if replacement is "Show me a solution" | "Start over" { tab.click("Hint") }
  tab.click(replacement)

  interruption = each(Interruption.all)
  for design in [her_own, first_try] {
    interrupt(tab, title, interruption)
    expect tab.is_enabled("Undo") and design_shown(tab) != design
    tab.click("Undo")
    expect design_shown(tab) == design
  }

  expect tab.is_disabled("Undo")
}
