// Ways to read back what the page shows, which the tests of several subjects share.
import json
import test_tabs { BoundingBox, BrowserTab, css }
import vectors { vec2 }
import ../rules/point { Vec }
import ../rules/report { Verdict }

pub const never_line = "This design can never make the target."
pub const call_to_change = "Change the design to earn stars."
pub const try_button = "Try in this bath"

pub fn numbers_in(text: Str) -> List<Int> {
  text.replace(",", "").split(' ').list().filter_map(word => word.to_int())
}

// Adds up the numbers in every element that matches.
pub fn total_of(tab: BrowserTab, selector: Str) -> Int {
  tab.texts(css(selector)).flat_map(numbers_in).sum()
}

pub fn is_on(tab: BrowserTab, button: Str) -> Bool {
  tab.attribute(button, "aria-pressed") == "true"
}

// ## The shelf

// The cards of the Ring's first try, before any tile has joined.
pub const fresh_ring_cards: List<Text> = ["1920 × 1 ∞", "320 × 1 ∞", "160 × 1 ∞"]

// A card's text is such as "12 × 4 5 can finish ∞", where the last two parts may be missing.
pub data ShownCard { text: Text, copies: Int, size: Int, can_finish: Int? }

pub fn ShownCard.tiles(self) -> Int { @copies * @size }

pub fn cards_at(tab: BrowserTab, selector: Str) -> List<ShownCard> {
  tab.texts(css(selector)).map(text => {
    numbers = numbers_in(text)
    ShownCard { text, copies: numbers[0], size: numbers[1], can_finish: numbers.get(2) }
  })
}

// The cards that a section shows, in its order.
pub fn cards_in(tab: BrowserTab, verdict: Verdict) -> List<ShownCard> {
  cards_at(tab, ".verdict-{verdict.name} .shape")
}

pub fn sizes_in(tab: BrowserTab, verdict: Verdict) -> List<Int> {
  cards_in(tab, verdict).map(card => card.size)
}

pub fn copies_in(tab: BrowserTab, verdict: Verdict) -> Int {
  cards_in(tab, verdict).sum(card => card.copies)
}

pub fn picked_card(tab: BrowserTab) -> ShownCard { cards_at(tab, ".shape[aria-pressed=true]")[0] }

// How many tiles of this form are in the sketch that's inside an element.
pub fn tiles_sketched(tab: BrowserTab, selector: Str, form: Str) -> Int? {
  tab.attribute(css("{selector} .form-{form}"), "d")?.bytes.count(byte => byte == 'M')
}

pub fn loose_tiles(tab: BrowserTab) -> Int { total_of(tab, ".verdict-loose .tiles") }
pub fn endless_tiles(tab: BrowserTab) -> Int { total_of(tab, ".endless-tiles") }

// Every figure on the shelf.
pub fn shelf_of(tab: BrowserTab) -> List<Text> {
  tab.texts(css(".shelf :is(.total, .figures, .shape)"))
}

pub fn expect_figures_to_add_up(tab: BrowserTab) {
  on_cards = cards_at(tab, ".shape").sum(card => card.tiles())
  expect on_cards + total_of(tab, ".rest span") == 2400
  expect total_of(tab, ".shelf .tiles") == 2400

  shapes = tab.count(css(".shape")) + total_of(tab, ".rest b")
  expect tab.texts(css(".total")).flat_map(numbers_in) == [2400, shapes]
}

// The outline of the chart's band for this section, which has a point for each report.
pub fn band(tab: BrowserTab, verdict: Verdict) -> Text {
  tab.attribute(css(".trend .verdict-{verdict.name}"), "d") else panic("it has a band")
}

pub fn chart_of(tab: BrowserTab) -> List<Text> { Verdict.all.map(verdict => band(tab, verdict)) }

pub fn points_in_chart(tab: BrowserTab) -> Int {
  band(tab, :loose).bytes.count(byte => byte == 'L')
}

// ## The closer look

// Each build as its figure, what it says and its tiles' numbers.
pub fn builds(tab: BrowserTab) -> List<Text> { tab.texts(css(".build")) }

pub fn build_figures(tab: BrowserTab) -> List<Int> {
  tab.texts(css(".build b")).flat_map(numbers_in)
}

pub fn build_at(place: Int) -> Text { css(".build:nth-child({place})") }

// ## Stars and the save

// Each target's stars, from the ring to the ladder.
pub fn star_marks(tab: BrowserTab) -> List<Text> { tab.texts(css(".stars")) }

pub fn stars(tab: BrowserTab) -> List<Int> {
  star_marks(tab).map(text => text.replace("☆", "").char_count())
}

// The chosen puzzle's stars in the row, for a screen reader, and on the track.
pub fn expect_stars(tab: BrowserTab, marks: Str, spoken: Str) {
  chosen = css("[aria-selected=true] .stars")
  expect tab.texts(chosen) == [marks] and tab.name_of(chosen) == spoken
  expect tab.texts(css(".track .earned")).join("") == marks.replace("☆", "")
}

pub fn yield_shown(tab: BrowserTab) -> Int {
  tab.texts(css(".yield p b"))[0].replace("%", "").to_int() else panic("it's a number")
}

// Whether the save has a yield for the Ring.
pub fn has_best_yield(tab: BrowserTab) -> Bool {
  saved = tab.stored(:local, "progress") else return false
  json.parse(saved).at("best_percents").at("ring").has_value()
}

// Each one's text, without its × button.
pub fn messages(tab: BrowserTab) -> List<Text> {
  tab.texts(css(".toast")).map(text => text.replace(" ×", ""))
}

// ## Places on the screen

pub fn middle_of_bath(tab: BrowserTab) -> Vec {
  box = tab.bounding_box(css("canvas"))
  vec2(box.width, box.height) / 2.0
}

pub fn is_within(box: BoundingBox, outer: BoundingBox) -> Bool {
  box.x >= outer.x - 1.0
    and box.y >= outer.y - 1.0
    and box.x + box.width <= outer.x + outer.width + 1.0
    and box.y + box.height <= outer.y + outer.height + 1.0
}
