// Choosing a puzzle, pouring and working the bath, in any window and by keyboard too.
import test_tabs { BrowserTab, css, wait }
import ./driving { choose, open_page, pour_solution }
import ./reading {
  call_to_change, chart_of, is_on, loose_tiles, picked_card, points_in_chart, shelf_of, sizes_in,
  tiles_sketched,
}

with test_tabs

// Pauses a bath in which every control has been changed, and picks a card that's on the way.
fn open_with_a_card_picked() -> BrowserTab {
  tab = open_page()
  tab.type("Heat", "30")
  tab.click("Melt a spot")
  tab.click("Fast forward")
  wait(3s)
  tab.click("Pause")
  tab.click(css(".verdict-promising .shape:first-child"))

  // The pointer has held the cards since before the last report, and they sort once it leaves.
  tab.hover(css("h1"))
  wait(500ms)
  tab
}

// ## Puzzles, heat and pace

test "choosing a puzzle shows its target, and pours its first try" {
  tab = open_page()
  choose(tab, "Star")
  expect tab.texts(css(".goal h2")) == ["Star"]
  expect tiles_sketched(tab, ".goal", "diamond") == 6
  expect tab.texts(css(".shape")) == ["2400 × 1"]

  // The first try closes up in threes.
  wait(6s)
  expect sizes_in(tab, :dead_end) == [3]
  expect tab.texts(css(".yield p")) == ["0% of tiles in targets · goal 75%", call_to_change]
}

test "free play has no goal, and each recipe brings its own heat" {
  tab = open_page()
  choose(tab, "Free play")
  expect tab.count(css(".yield")) == 0 and tab.is_visible("76 °C")
  tab.click("Vines")
  expect tab.count(css(".kind")) == 5 and tab.is_visible("45 °C")
  expect not tab.is_visible("Add a tile")
  tab.click("Surprise me")
  expect tab.is_visible("Add a tile")
}

test "choosing a puzzle sets the usual heat, unless its design is exactly a recipe" {
  tab = open_page()
  choose(tab, "Free play")
  tab.click("Lace")
  expect tab.is_visible("60 °C")
  tab.type("Heat", "10")
  choose(tab, "Ring")
  expect tab.is_visible("45 °C")
  choose(tab, "Free play")
  expect tab.is_visible("60 °C")

  tab.click("More of tile 1")
  choose(tab, "Ring")
  choose(tab, "Free play")
  expect tab.is_visible("45 °C")
}

test "the bath can be hurried, paused and boiled" {
  tab = open_page()
  tab.click("Fast forward")
  wait(2s)
  tab.click("Pause")
  tab.type("Heat", "100")
  wait(1s)
  expect loose_tiles(tab) < 600 and tab.is_visible("100 °C")
  tab.click("Pause")
  wait(1s)
  expect loose_tiles(tab) > 2200
}

test "choosing the puzzle that she's on changes nothing" {
  set_time_limit(120s)
  tab = open_with_a_card_picked()
  (shelf, chart, card) = (shelf_of(tab), chart_of(tab), picked_card(tab))
  choose(tab, "Ring")
  wait(5s)
  expect is_on(tab, "Pause") and shelf_of(tab) == shelf and chart_of(tab) == chart
  expect picked_card(tab) == card and tab.count(css(".caption, .closer-look")) == 2

  tab.click(css(".shape[aria-pressed=true]"))
  expect tab.count(css(".caption, .closer-look")) == 0
}

test "pouring again starts afresh and unpauses, and keeps the heat, the pace and the tool" {
  set_time_limit(120s)
  tab = open_with_a_card_picked()
  tab.click("Pour again")
  expect tab.is_visible("2,400 tiles in 3 shapes") and points_in_chart(tab) == 1
  expect tab.count(css(".shape[aria-pressed=true], .caption, .closer-look")) == 0
  expect not is_on(tab, "Pause") and tab.is_visible("30 °C")
  expect is_on(tab, "Fast forward") and is_on(tab, "Melt a spot")
}

// ## Reaching the controls

test "the page fits a phone" {
  tab = open_page()
  tab.resize(390, 800)
  expect not tab.overflows_horizontally(css("html"))
  expect tab.bounding_box(css("canvas")).width > 370.0 and tab.bounding_box("Heat").width > 70.0
}

test "on a phone, the caption leaves the zoom buttons clear" {
  tab = open_page()
  tab.resize(360, 740)
  tab.click("160 copies of 1 tile, endless")
  expect not tab.bounding_box(css(".caption")).overlaps(tab.bounding_box("Zoom in"))
}

test "at any size, nothing that floats covers a control when Tab reaches it" {
  set_time_limit(300s)
  (width, height) = each((1280, 620), (980, 600), (700, 500), (320, 640))
  tab = open_page()
  tab.resize(width, height)

  // The ladder's solution fills the workbench.
  pour_solution(tab, "Ladder")
  wait(1s)
  tab.click("Pause")
  tab.click(css(".verdict-promising .shape:first-child"))
  tab.focus("Hint")
  while not tab.is_focused(css(".trend")) {
    tab.press("tab")
    if tab.is_focused(css("canvas")) { continue }
    control = tab.bounding_box(css(":focus"))
    floating = css(":is(.bench footer, .caption, .toolbar, .zoom button):not(:focus-within)")
    expect not tab.bounding_boxes(floating).any(box => box.overlaps(control))
  }
}

test "whatever a tip tells a mouse, the keyboard can find out" {
  tab = open_page()
  expect tab.count(css("[data-tip]:not(button, [tabindex], .melts, .shelf header)")) == 0

  // Those last two say what a button or the caption does.
  expect tab.attribute(css(".melts:nth-child(2)"), "data-tip") == "Melts near 75 °C"
  expect tab.attribute("firm", "data-tip") == "The red glue melts near 75 °C"
  tab.press_in("160 copies of 1 tile, endless", "enter")
  expect tab.texts(css(".caption span")).first()
    == tab.attribute(css(".verdict-loose header"), "data-tip")
}
