// The pour that's in the bath now. It's stepped 60 times a second, and drawn on each frame.
import widgets/toasts
import ../bath/motion { step_seconds }
import ../lab { Lab }
import ../rules/builds { Build }
import ../rules/design { Design }
import ../rules/layout { Layout }
import ../rules/order
import ../rules/puzzles { Puzzle }
import ../rules/recipes { Recipe }
import ../rules/report { Card, Report }
import ../rules/shape { Shape }
import ../views/words
import ./controls
import ./screen
import ./holding
import ./workbench

pub const tile_count = 2400

const seconds_between_reports = 0.4
const reports_in_trend = 150

pub var latest = Report {}

// The design in the bath can never make the target.
pub var is_hopeless = false

var seconds_until_report = 0.0

// The number of tiles in each section, for each recent report.
pub var trend = List<List<Int>>()

// The shape that's lit up in the bath, for as long as any copy of it lasts.
pub var picked: Shape? = none
pub live picked_card = @latest.card_for(@picked)

// That shape's builds, in the order in which they're shown.
pub var picked_builds = List<Build>()

// If she has chosen one of those, only its copies are lit, for as long as any lasts.
pub var chosen: Layout? = none

// The design that's in the bath, whether it was poured or tried.
pub var poured = workbench.draft
pub live needs_pour = not workbench.draft.has_same_tiles_as(@poured)
pub live can_try = workbench.draft != @poured and not @needs_pour

// Pours are numbered, and each one's number seeds its randomness.
var pour_number = 1

// Only the task below can reach the bath, so a design that she tries is left here for it, and so is
// a tile that she taps.
var to_try: Design? = none
var tapped: Size? = none

pub fn pour() {
  @poured = workbench.draft
  @pour_number += 1
  @to_try = none
  @tapped = none
  pick(none)
  @trend.clear()
  controls.set_paused(false)

  // On a phone, the workbench is below the bath.
  Window.scroll_into_view("bath")
}

pub fn try_in_bath() {
  if not @can_try { return }
  @to_try = workbench.draft
  Window.scroll_into_view("bath")
}

pub fn open(puzzle: Puzzle) {
  if puzzle == workbench.puzzle { return }
  workbench.open(puzzle)
  recipe = Recipe.all.first_where(recipe => recipe.design() == workbench.draft)
  controls.set_celsius(recipe?.celsius else controls.usual_celsius)
  pour()
}

pub fn pick(card: Card?) {
  @picked = card?.shape
  @picked_builds = card?.builds else []

  // A closer look that goes from under the pointer never hears it leave.
  holding.hear_pointer_leave(:closer_look)
  choose(none)
}

pub fn pick_tile(tile: Size?) {
  if tile is none { pick(none) } else { @tapped = tile }
}

pub fn choose(layout: Layout?) {
  @chosen = layout
  @seconds_until_report = 0.0
}

task play {
  restart on @pour_number

  var bath = lab.pour(@poured, workbench.puzzle.target(), tile_count, @pour_number)
  @is_hopeless = bath.is_hopeless()
  screen.look_at_new_dish(bath.dish_radius())
  report(edit bath)

  var last_frame = await next_frame(edit bath)
  var unspent = step_seconds / 2.0
  loop {
    now = await next_frame(edit bath)

    // A hidden tab gets no frames, and a slow machine mustn't fall ever further behind.
    seconds = min((now - last_frame) / 1000.0, 3.0 * step_seconds)
    last_frame = now
    unspent += seconds * controls.pace
    steps = (unspent / step_seconds).to_int_clamped(0, 100)
    unspent -= F64(steps) * step_seconds
    conditions = controls.next_conditions(now, seconds)
    bath.advance(steps, conditions)

    @seconds_until_report -= seconds
    if @seconds_until_report <= 0.0 { report(edit bath) }

    screen.glide(seconds)
    screen.draw(bath.next_scene(seconds, conditions), @poured)
  }
}

// The time of a frame that has come, and hasn't been played yet.
var due_frame: F64? = none

// A `race` between a frame and a try would be shorter, but it leaks each `await until` that loses.
task watch_frames {
  loop { @due_frame = await Window.next_frame() }
}

// Waits for a frame. A try or a tap that comes meanwhile doesn't have to wait for it.
fn next_frame(edit bath: Lab) -> F64 {
  loop {
    await until @due_frame is not none or @to_try is not none or @tapped is not none
    if @to_try.take() is some(design) { redesign(edit bath, design) }
    if @tapped.take() is some(tile) { pick_shape_of(edit bath, tile) }
    if @due_frame.take() is some(now) { return now }
  }
}

fn redesign(edit bath: Lab, design: Design) {
  bath.redesign(design)
  @poured = design
  @is_hopeless = bath.is_hopeless()
  @chosen = none
  take_stock(edit bath)
}

// The tile may have joined or left an assembly since the last report.
fn pick_shape_of(edit bath: Lab, tile: Size) {
  take_stock(edit bath)
  pick(@latest.card_with(tile))
}

// Only these reports go in the chart, so trying a change doesn't shift it.
fn report(edit bath: Lab) {
  take_stock(edit bath)
  @seconds_until_report = seconds_between_reports
  if not controls.is_paused { extend_trend() }
}

fn take_stock(edit bath: Lab) {
  var fresh = bath.take_stock(@picked, @chosen)
  if holding.is_held(:shelf) { fresh.keep_order_of(@latest) }
  holding.keep_place()
  if @picked_card is some(card) {
    holding.keep_place_in_builds(card.verdict, @latest.index_of(card))
  }

  @latest = fresh
  follow_picked()
  award_stars()
}

fn follow_picked() {
  card = @picked_card else {
    @picked = none
    @chosen = none
    return
  }

  if card.build_for(@chosen) is none { @chosen = none }
  var fresh = copy card.builds
  if holding.is_held(:closer_look) {
    order.keep(edit fresh, @picked_builds, build => build.layout)
  }

  @picked_builds = fresh
}

fn extend_trend() {
  @trend.push(@latest.sections.map(section => section.tiles()))
  if @trend.size > reports_in_trend { _ = @trend.remove(0) }
}

fn award_stars() {
  percent = @latest.percent_finished()
  if workbench.record_yield(@poured, percent) {
    puzzle = workbench.puzzle
    toasts.show(words.new_star(puzzle, workbench.stars(puzzle), percent), kind: :success)
  }
}
