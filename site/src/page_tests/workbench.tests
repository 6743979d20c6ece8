// Editing a design, and going back to an earlier one.
import test_tabs { BrowserTab, css }
import ./driving { choose, open_page, pour_solution }
import ./reading { is_on, is_within }

with test_tabs

// Everything that the workbench shows of the design.
fn design_shown(tab: BrowserTab) -> Text {
  (_, some(rest)) = tab.screen().cut_text("[Edge 1 of tile 1") else panic("it has a tile")
  rest.cut_text("Press an edge").0
}

type Interruption = other_puzzle | other_tab | reload | pour

fn interrupt(tab: BrowserTab, title: Str, interruption: Interruption) {
  match interruption {
    :other_puzzle => {
      choose(tab, "Star")
      tab.click("Add a square")
    }
    :other_tab => {
      other = open_page()
      other.click("weak")
      other.close()
    }
    :reload => tab.reload()
    :pour => tab.click(css(".pour"))
  }

  choose(tab, title)
}

// ## Editing

test "an edge goes from a key to a lock to bare, and Undo goes back" {
  tab = open_page()
  tab.click("green glue")
  tab.click("Edge 2 of tile 1: bare")
  tab.click("Edge 2 of tile 1: green key")
  tab.click("Edge 2 of tile 1: green lock")
  expect tab.is_visible("Edge 2 of tile 1: bare") and tab.is_visible("Pour again")
  tab.click("Undo")
  expect tab.is_visible("Edge 2 of tile 1: green lock") and tab.is_visible("Pour this design")
}

test "a design only reaches the bath when it's poured, and then by its shares" {
  tab = open_page()
  tab.click("Remove tile 1")
  tab.click("Add a diamond")
  tab.click("More of tile 1")
  tab.click("More of tile 3")
  expect tab.texts(css(".shape")) != ["1200 × 1 ∞", "800 × 1", "400 × 1 ∞"]
  tab.click("Pour this design")
  expect tab.texts(css(".shape")) == ["1200 × 1 ∞", "800 × 1", "400 × 1 ∞"]
}

test "a share stays between 1 and 12 parts, and the last tile can't be removed" {
  tab = open_page()
  expect tab.texts(css(".share span")) == ["12 parts", "2 parts", "1 part"]
  expect tab.is_disabled("More of tile 1") and tab.is_enabled("Less of tile 1")
  expect tab.is_disabled("Less of tile 3") and tab.is_enabled("More of tile 3")
  tab.click("Remove tile 3")
  expect tab.count(css(".remove")) == 2
  tab.click("Remove tile 2")
  expect tab.count(css(".kind")) == 1 and tab.count(css(".remove")) == 0
}

test "the glue in hand starts as the first that the puzzle's design uses" {
  tab = open_page()
  expect is_on(tab, "red glue")
  choose(tab, "Sun")
  expect is_on(tab, "green glue") and not is_on(tab, "red glue")
}

test "the workbench numbers its tiles, clear of every button" {
  set_time_limit(300s)
  (width, height) = each((1280, 720), (390, 800))
  tab = open_page()
  tab.resize(width, height)
  pour_solution(tab, "Ladder")
  numbers = css(".tile-number")
  expect tab.texts(numbers) == ["1", "2", "3", "4", "5"]
  tab.click("Remove tile 1")
  expect tab.texts(numbers) == ["1", "2", "3", "4"]

  // Each form has its edges' buttons in other places.
  for form in ["hexagon", "diamond", "triangle"] {
    tab.click("Remove tile 1")
    tab.click("Add a {form}")
  }

  buttons = tab.bounding_boxes(css(".kind button"))
  for at, number in tab.bounding_boxes(numbers) {
    expect number.height >= 12.0 and is_within(number, tab.bounding_boxes(css(".kind"))[at])
    expect not buttons.any(button => button.overlaps(number))
  }
}

// ## Undo

test "a hint offers a solution, which Undo takes back" {
  tab = open_page()
  choose(tab, "Sun")
  tab.click("Hint")
  expect tab.has_text(css("dialog"), "enough rays to go around")
  tab.click("Show me a solution")
  expect tab.texts(css(".shape")) == ["2057 × 1", "343 × 1"]
  tab.click("Undo")
  expect tab.texts(css(".share span")) == ["1 part", "1 part"]
}

test "a design that a solution has replaced can be had back after a look at another puzzle" {
  tab = open_page()
  tab.click("Add a diamond")
  tab.click("Hint")
  tab.click("Show me a solution")
  choose(tab, "Star")
  choose(tab, "Ring")
  expect tab.is_enabled("Undo")
  tab.click("Undo")
  expect tab.texts(css(".share span")) == ["12 parts", "2 parts", "1 part", "1 part"]
}

test "Undo goes back through every design that a puzzle has had, whatever came in between" {
  set_time_limit(300s)
  (title, replacement) = each(
    ("Sun", "Show me a solution"),
    ("Sun", "Start over"),
    ("Sun", "Remove tile 1"),
    ("Free play", "Vines"),
    ("Free play", "Surprise me"),
  )
  tab = open_page()
  choose(tab, title)
  first_try = design_shown(tab)
  tab.click("Add a diamond")
  her_own = design_shown(tab)
  if replacement is "Show me a solution" | "Start over" { tab.click("Hint") }
  tab.click(replacement)

  interruption = each(Interruption.all)
  for design in [her_own, first_try] {
    interrupt(tab, title, interruption)
    expect tab.is_enabled("Undo") and design_shown(tab) != design
    tab.click("Undo")
    expect design_shown(tab) == design
  }

  expect tab.is_disabled("Undo")
}
