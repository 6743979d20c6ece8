// While the pointer or the keyboard's focus is on a panel, its cards or builds keep their order. If
// the one that has the focus goes, a nearby one gets it. The browser knows where the focus is, so
// this asks it.
import page
import ../rules/report { Verdict }

// The columns are CSS selectors, for all that can have the focus, and for what shows that it has.
pub table Panel | controls: Str                    | lit_by_keyboard: Str {
  shelf         | ".shelf :is(button, [tabindex])" | ".shelf :focus-visible"
  closer_look   | ".build"                         | ".build:focus-visible"
}

// ## Whether a panel is held

var under_pointer = Set<Panel>()

// A click gives a card the focus too, but that isn't the keyboard's.
var is_by_keyboard = false

pub fn is_held(panel: Panel) -> Bool {
  @under_pointer.has(panel) or focus_among(panel.controls) is not none
}

pub fn hear_pointer_enter(panel: Panel) { @under_pointer.add(panel) }
pub fn hear_pointer_leave(panel: Panel) { @under_pointer.swap_remove(panel) }
pub fn hear_click() { @is_by_keyboard = false }
pub fn hear_focus(panel: Panel) { @is_by_keyboard = page.exists(panel.lit_by_keyboard) }

pub fn hear_key(event: KeyEvent) {
  if not (event.alt or event.ctrl or event.meta) { @is_by_keyboard = true }
}

// Which of the elements that match has the keyboard's focus.
fn focus_among(selector: Str) -> Size? {
  if not @is_by_keyboard { return none }
  Window.find(selector, "class").find_where(((_, has_focus)) => has_focus)
}

// ## Passing the focus on

// `index` counts the section's cards that come before the focused button.
pub data Place { verdict: Verdict, index: Size, is_card: Bool }

// Where the keyboard was when the cards last changed.
pub var place: Place? = none

// Call this when the cards change. If that removes the focused button, a nearby card gets the
// focus.
pub action keep_place() {
  restart if running

  @place = Verdict.all.filter_map(verdict => place_in(verdict)).first()
  had = @place else return
  await next_draw()
  if Window.find(".shelf button", "class").any(((_, has_focus)) => has_focus) { return }
  focus_near(had.verdict, had.index)
}

// Call this when the builds change, with the place that their card had.
pub action keep_place_in_builds(verdict: Verdict, card_index: Size) {
  restart if running

  had = focus_among(".build") else return
  await next_draw()
  left = Window.find(".build", "class")
  if left.is_empty() {
    focus_near(verdict, card_index)
  } else if not left.any(((_, has_focus)) => has_focus) {
    Window.focus_match(".build", min(had, left.size - 1))
  }
}

fn focus_near(wanted: Verdict, index: Size) {
  counts = Verdict.all.map(verdict => Window.find(within(verdict, ".shape"), "class").size)
  Window.focus_match(".shelf .shape", nearest_card(counts, wanted, index))
}

fn within(verdict: Verdict, selector: Str) -> Text { ".shelf .verdict-{verdict.name} {selector}" }

fn place_in(verdict: Verdict) -> Place? {
  _ = try focus_among(within(verdict, "button"))
  Place {
    verdict,
    index: focus_among(within(verdict, ".cards button")) else 0,
    is_card: focus_among(within(verdict, ".shape")) is not none,
  }
}

// Given how many cards each section shows, this counts along the whole shelf to the card that's at
// that index now. Failing that, it's the section's last, the next section's first, or the very
// last.
fn nearest_card(counts: [Int], verdict: Verdict, index: Size) -> Int {
  before = counts[..Int(verdict)].sum()
  min(before + min(index, max(counts[Int(verdict)] - 1, 0)), counts.sum() - 1)
}

expect [0, 2, 3].map(index => nearest_card([1, 4, 0, 3, 0, 2, 0], :chain, index)) == [5, 7, 7]
expect nearest_card([1, 4, 0, 3, 0, 2, 0], :clump, 5) == 8
expect nearest_card([1, 4, 0, 3, 0, 2, 0], :loose, 1) == 9
