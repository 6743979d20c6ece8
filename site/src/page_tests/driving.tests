// Ways to open the page and work it, which the tests of several subjects share.
import json
import test_tabs { BrowserTab, css, open_blank_tab, wait }
import ../rules/design { Design }
import ../rules/point { Vec }
import ../rules/puzzles { Puzzle }
import ../rules/report { Verdict }
import ./reading { cards_in, tiles_sketched, yield_shown }

// ## Opening the page

// Tabs of one `browser` share their save. Pours are seeded, so two tabs that are worked alike have
// the same bath.
pub fn open_page(saved: Str? = none, has_gpu: Bool = false, browser: Str = "tab") -> BrowserTab {
  tab = open_blank_tab(browser: browser)
  if saved is some(text) { tab.store(:local, "progress", text) }
  if has_gpu { tab.add_gpu() }
  tab.resize(1100, 600)
  tab.set_frame_rate(20)
  tab.visit("/")
  if has_gpu { tab.set_gpu_drawing(false) }
  tab
}

pub fn open_with_design(puzzle: Puzzle, design: Design) -> BrowserTab {
  tab = open_page(saved: `{"designs":{"` + puzzle.name + `":` + json.encode(design) + `}}`)
  choose(tab, puzzle.title)
  tab
}

// Pauses with a loose triangle in the middle of the view, and nothing picked.
pub fn open_over_a_triangle(has_gpu: Bool = false) -> BrowserTab {
  tab = open_page(has_gpu: has_gpu)
  tab.resize(1280, 720)
  wait(1500ms)
  for control in ["Pause", "160 copies of 1 tile, endless", "Light everything"] {
    tab.click(control)
  }

  wait(3s)
  tab
}

// ## The puzzles and the workbench

pub fn choose(tab: BrowserTab, title: Str) { tab.click(css("[role=tab]", showing: title)) }

pub fn pour_solution(tab: BrowserTab, title: Str) {
  choose(tab, title)
  tab.click("Hint")
  tab.click("Show me a solution")
  tab.click("Fast forward")
}

// Mends the hexagon of the Sun's first try. The glue in hand has to be green.
pub fn add_missing_locks(tab: BrowserTab) {
  for edge in [2, 4, 6] {
    tab.click("Edge {edge} of tile 1: bare")
    tab.click("Edge {edge} of tile 1: green key")
  }
}

// ## The bath

pub fn zoom_all_the_way_in(tab: BrowserTab) {
  while tab.is_enabled("Zoom in") { tab.click("Zoom in") }
  wait(4s)
}

// What the caption says after a click at this pixel of the bath.
pub fn picked_at(tab: BrowserTab, pixel: Vec) -> List<Text> {
  tab.point_at(css("canvas"), pixel.x, pixel.y)
  tab.pointer_down()
  tab.pointer_up()
  tab.texts(css(".caption b"))
}

pub fn play_until(tab: BrowserTab, percent: Int) {
  for _ in 0..190 {
    if yield_shown(tab) >= percent { return }
    wait(400ms)
  }

  panic("the yield stays lower")
}

// ## The shelf

// Picks the card in this section whose sketch has so many of each form.
pub fn pick_card(tab: BrowserTab, verdict: Verdict, forms: [(Str, Int)]) {
  for at, card in cards_in(tab, verdict) {
    selector = ".verdict-{verdict.name} .shape:nth-child({at + 1})"
    is_wanted = card.size == forms.sum(form => form.1)
      and forms.all(((form, count)) => tiles_sketched(tab, selector, form) == count)
    if is_wanted { return tab.click(css(selector)) }
  }

  panic("there's no such card")
}

pub fn unfold(tab: BrowserTab, section: Str) {
  while tab.count(css("{section} .rest")) == 1 { tab.fire_event(css("{section} .rest"), "click") }
}
