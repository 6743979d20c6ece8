// The pour that's in the bath now. It's stepped 60 times a second, and drawn on each frame.
import ../bath/conditions { Conditions }
import ../bath/pacing { Pacing }
import ../lab { Lab }
import ../rules/design { Design }
import ../rules/puzzles { Puzzle }
import ../rules/recipes { Recipe }
import ./chart
import ./controls
import ./hand
import ./inbox
import ./picked
import ./reports
import ./screen
import ./workbench

pub const tile_count = 2400

// This was either poured, or tried since.
pub var design_in_bath = workbench.draft
pub live needs_pour = not workbench.draft.has_same_tiles_as(@design_in_bath)
pub live can_try = workbench.draft != @design_in_bath and not @needs_pour

// The design in the bath can never make the target.
pub var is_hopeless = false

// Pours are numbered, and each one's number seeds its randomness.
var pour_number = 1

pub fn pour() {
  @design_in_bath = workbench.draft
  @pour_number += 1
  inbox.drop_requests()
  picked.pick(none)
  chart.clear()
  controls.set_paused(false)

  // On a phone, the workbench is below the bath.
  Window.scroll_into_view("bath")
}

pub fn try_in_bath() {
  if not @can_try { return }
  inbox.leave_design(workbench.draft)
  Window.scroll_into_view("bath")
}

pub fn open(puzzle: Puzzle) {
  if puzzle == workbench.puzzle { return }
  workbench.open(puzzle)
  recipe = Recipe.all.first_where(recipe => recipe.design() == workbench.draft)
  controls.set_celsius(recipe?.celsius else controls.usual_celsius)
  pour()
}

task play {
  restart on @pour_number

  var bath = lab.pour(@design_in_bath, workbench.puzzle.target(), tile_count, @pour_number)
  @is_hopeless = bath.is_hopeless()
  screen.look_at_new_dish(bath.dish_radius())
  reports.refresh_and_chart(edit bath)

  var pacing = Pacing()
  loop {
    match await inbox.next() {
      :design_to_try(design) => redesign(edit bath, design)
      :tapped_tile(tile) => pick_shape_of(edit bath, tile)
      :frame(now) => play_frame(edit bath, edit pacing, now)
    }
  }
}

fn redesign(edit bath: Lab, design: Design) {
  bath.redesign(design)
  @design_in_bath = design
  @is_hopeless = bath.is_hopeless()
  picked.forget_chosen()
  reports.refresh(edit bath)
}

// The tile may have joined or left an assembly since the last report.
fn pick_shape_of(edit bath: Lab, tile: Size) {
  reports.refresh(edit bath)
  picked.pick(reports.latest.card_with(tile))
}

fn play_frame(edit bath: Lab, edit pacing: Pacing, now: F64) {
  (seconds, steps) = pacing.count_frame(now, controls.pace) else return
  conditions = Conditions { celsius: F64(controls.celsius), hand: hand.move_tool(now, seconds) }
  bath.advance(steps, conditions)
  reports.keep_schedule(edit bath, seconds)
  screen.glide(seconds)
  screen.draw(bath.next_scene(seconds, conditions), @design_in_bath)
}
