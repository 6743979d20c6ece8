// Cards and builds keep their places while the pointer or the keyboard is on them.
import test_tabs { BrowserTab, becomes_true, css, wait }
import ../rules/design { Design, Kind }
import ../rules/patch { key, lock }
import ../rules/report { Verdict }
import ./driving { open_page, open_with_design, unfold }
import ./reading {
  build_at, build_figures, cards_in, expect_figures_to_add_up, picked_card, sizes_in,
}

with test_tabs

// Tile 1 starts as the commonest and runs out, and tile 2 starts as the rarest and never joins.
const overtaking = Design {
  kinds: [
    Kind(:square, [key(:red)], share: 4),
    Kind(:square, share: 1),
    Kind(:triangle, [lock(:red)], share: 12),
    Kind(:square, [key(:blue)], share: 2),
  ],
  strengths: [:strong, :firm, :firm, :firm, :firm],
}

fn are_chains_sorted(tab: BrowserTab) -> Bool {
  cards_in(tab, :chain).is_sorted_by(card => -card.tiles())
}

fn tab_to(tab: BrowserTab, target: Str) {
  tab.press_in("Pour again", "tab")
  for _ in 0..60 {
    if tab.is_focused(target) { return }
    tab.press("tab")
  }

  panic("Tab doesn't reach it")
}

// `card` selects the card that has the focus, by its section and its sketch, in any tab.
data Focus { section: Text, index: Int, card: Text? }

fn focus_on_shelf(tab: BrowserTab) -> Focus {
  sections = Verdict.all.map(verdict => ".shelf .verdict-{verdict.name}")
  section = sections.first_where(one => tab.count(css("{one} button:focus")) == 1)
    else panic("the shelf has lost the focus")
  index = tab.count(css(".shape:has(~ :focus)"))
  if tab.count(css(".shape:focus")) == 0 { return Focus { section, index, card: none } }

  var card = "{section} .shape"
  for form in ["hexagon", "square", "triangle"] {
    card.add(":has(.form-{form}[d='{tab.attribute(css(":focus .form-{form}"), "d") else ""}'])")
  }

  Focus { section, index, card }
}

fn build_numbers(tab: BrowserTab) -> Text { tab.texts(css(".build text")).join("") }

fn open_over_loose_squares() -> BrowserTab {
  tab = open_with_design(:free, overtaking)
  tab.type("Heat", "20")
  tab.click(css(".verdict-loose .shape:nth-child(2)"))
  expect build_numbers(tab) == "142"
  tab
}

// ## The shelf

test "under the pointer, the cards keep their places while their figures go on changing" {
  set_time_limit(120s)
  tab = open_page()
  wait(3s)
  tab.hover(css(".shelf"))
  first_card = cards_in(tab, :promising)[0]
  expect sizes_in(tab, :promising)[..3] == [2, 3, 4]

  wait(5s)
  expect sizes_in(tab, :promising) == [2, 3, 4, 5]
  expect cards_in(tab, :promising)[0] != first_card
  expect_figures_to_add_up(tab)

  // Once the pointer has left, the cards with the most tiles come first again.
  tab.hover(css("h1"))
  wait(500ms)
  expect sizes_in(tab, :promising) != [2, 3, 4, 5]
  expect cards_in(tab, :chain).size == 7
  expect are_chains_sorted(tab)
}

test "the keyboard keeps its place among the chains, and they sort again when it leaves" {
  set_time_limit(300s)
  tab = open_page()
  wait(4s)
  tab_to(tab, css(".verdict-chain .shape:nth-child({each(3, 5, 7)})"))
  for _ in 0..50 {
    wait(200ms)
    expect tab.count(css(".shape:focus")) == 1
  }

  expect_figures_to_add_up(tab)
  expect not are_chains_sorted(tab)
  tab.focus(css("canvas"))
  wait(500ms)
  expect are_chains_sorted(tab)
}

// Pours are seeded, so a second tab, under the pointer and unfolded, says what's on the shelf.
test "wherever the keyboard is on the shelf, it stays there, or goes nearby if its card must go" {
  set_time_limit(300s)
  (start, celsius) = each(
    (".verdict-chain .shape:nth-child(3)", "45"),
    (".verdict-chain .shape:nth-child(7)", "45"),
    (".verdict-chain .shape:nth-child(5)", "100"),
    (".verdict-chain .rest", "100"),
    (".verdict-dead_end .shape:nth-child(8):last-child", "45"),
  )
  (by_keys, by_mouse) = (open_page(), open_page())
  wait(4s)
  expect becomes_true(20s, () => by_keys.count(css(start)) == 1)
  for tab in [by_keys, by_mouse] { tab.type("Heat", celsius) }
  by_mouse.hover(css(".shelf h2"))
  tab_to(by_keys, css(start))

  var before = focus_on_shelf(by_keys)
  for _ in 0..25 {
    wait(400ms)
    unfold(by_mouse, before.section)
    after = focus_on_shelf(by_keys)
    cards = css("{before.section} .shape")
    shown = by_keys.texts(cards)
    expect shown == by_mouse.texts(cards)[..shown.size]
    if before.card is some(card) and by_mouse.count(css(card)) == 1 {
      expect after.card == card
    } else if by_keys.count(css(".rest:focus")) == 0 and not shown.is_empty() {
      expect after.section == before.section and after.index == min(before.index, shown.size - 1)
    }

    before = after
  }

  expect_figures_to_add_up(by_keys)
}

test "a button that unfolds or folds a section hands the keyboard's focus to a card there" {
  set_time_limit(120s)
  tab = open_page()
  wait(4s)
  tab.click("Pause")
  tab_to(tab, css(".verdict-chain .rest"))
  var index = 0
  while tab.count(css(".rest:focus")) == 1 {
    index = focus_on_shelf(tab).index
    tab.press("enter")
  }

  expect tab.is_focused(css(".verdict-chain .shape:nth-child({index + 1})"))
  tab.press_in("Show fewer", "enter")
  expect tab.is_focused(css(".verdict-chain .shape:first-child"))
}

type Visit = chart | click | tab_then_click | click_then_key | tab_then_hover

test "the cards are held once the pointer has left only if the keyboard is on the shelf" {
  set_time_limit(300s)
  visit = each(Visit.all)
  tab = open_page()
  wait(4s)
  card = css(".verdict-promising .shape:first-child")
  if visit == :chart { tab_to(tab, css(".trend")) }
  if visit is :tab_then_click | :tab_then_hover { tab_to(tab, card) }
  if visit is :click | :tab_then_click | :click_then_key {
    tab.click(card)
  } else {
    tab.hover(card)
  }

  if visit == :click_then_key { tab.press("enter") }
  tab.hover(css("h1"))
  wait(3s)
  expect are_chains_sorted(tab) == (visit is :click | :tab_then_click)
}

// ## The closer look

type Stay = pointer | keyboard | click | click_then_key | on_shelf

test "builds keep their places under the pointer or the keyboard, while their figures change" {
  set_time_limit(300s)
  stay = each(Stay.all)
  tab = open_over_loose_squares()
  if stay == :keyboard { tab.press("tab") }
  if stay is :click | :click_then_key { tab.click(build_at(2)) }
  if stay == :click_then_key { tab.press("enter") }
  tab.hover(
    if stay == :pointer {
      build_at(3)
    } else if stay == :on_shelf {
      css(".shelf h2")
    } else {
      css("h1")
    }
  )
  expect becomes_true(10s, () => build_figures(tab).any(copies => copies < 100))
  expect build_numbers(tab) == if stay is :click | :on_shelf { "421" } else { "142" }
  expect build_figures(tab).sum() == picked_card(tab).copies

  tab.hover(css("h1"))
  tab.focus(css("canvas"))
  wait(500ms)
  expect build_numbers(tab) == "421"
}

test "if the build that the keyboard is on goes, the one that takes its place gets the focus" {
  set_time_limit(300s)
  tab = open_over_loose_squares()
  tab.press_in("Fast forward", "enter")
  tab.press_in(css(".shape[aria-pressed=true]"), "tab")
  expect tab.is_focused(build_at(1))
  expect becomes_true(30s, () => build_numbers(tab) == "42")
  expect tab.is_focused(build_at(1))
}

test "if the closer look goes from under the keyboard, a card gets the focus" {
  set_time_limit(300s)
  tab = open_with_design(:free, Design {
    ..overtaking,
    kinds: [overtaking.kinds[0], overtaking.kinds[2]],
  })

  tab.type("Heat", "20")
  tab.press_in("Fast forward", "enter")
  tab.press_in("600 copies of 1 tile", "enter")
  tab.press("tab")
  expect tab.is_focused(css(".build"))
  expect becomes_true(30s, () => tab.count(css(".closer-look")) == 0)
  expect tab.is_focused(css(".verdict-loose .shape"))
}
