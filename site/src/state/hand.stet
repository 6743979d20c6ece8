// Her hand in the bath. This tells a Press what the pointers and Space are doing, and carries out
// what it decides.
import vectors { vec2 }
import extra/gestures
import ../bath/conditions { Hand }
import ../rules/point { Vec }
import ../rules/press { Press }
import ./controls
import ./inbox
import ./picked
import ./screen

// The tool chases the pressed point, which gives it a steady velocity between pointer events. Its
// speed is this many times its distance from there, each second.
const chase_rate = 16.0

// A tool's radius, as a share of the view's shorter side.
const tool_reach = 0.2

var press = Press()

// This only measures drags and pinches, for the press to judge.
var gauge = gestures.Pointers.new()

var held: Hand? = none

// ## The mouse and fingers

pub fn pointer_down(event: PointerEvent) {
  // Any button but the main one is the browser's.
  if event.button != 0 { return }
  @gauge.press(event)
  @press.land(:pointer(event.id), point_under(event), event.time_stamp)
}

pub fn pointer_move(event: PointerEvent) {
  motion = @gauge.move(event) else return
  @press.move(:pointer(event.id), point_under(event), vec2(motion.dx, motion.dy))
  if @press.moves_view(controls.tool, motion.pointer_count) {
    screen.follow(motion, size_of(event))
  }
}

pub fn pointer_up(event: PointerEvent) {
  has_stayed = @gauge.lift(event)
  if @press.lift(:pointer(event.id), controls.tool, event.time_stamp, has_stayed) {
    pick_at(point_under(event))
  }
}

pub fn pointer_cancel(event: PointerEvent) {
  @gauge.cancel(event)
  @press.cancel(:pointer(event.id))
}

pub fn wheel(event: PointerEvent) {
  screen.follow(gestures.wheel(event, always_zooms: true), size_of(event))
}

fn pick_at(point: Vec) {
  if screen.tile_at_or_near(point) is some(tile) {
    inbox.leave_tap(tile)
  } else {
    picked.pick(none)
  }
}

fn size_of(event: PointerEvent) -> Vec { vec2(event.width, event.height) }

fn point_under(event: PointerEvent) -> Vec {
  screen.lens.point_under(vec2(event.x, event.y), size_of(event))
}

// ## The keyboard

// Space is a finger in the middle of the view.
pub fn space_down(event: KeyEvent) {
  if not event.repeat {
    @press.land(:space, screen.lens.view.center, event.time_stamp)
  }
}

pub fn space_up() { @press.cancel(:space) }

pub fn move_by_key(event: KeyEvent, size: Vec) {
  motion = gestures.key(event, size.x, size.y) else return
  event.prevent_default()
  screen.follow(motion, size)
  @press.move(:space, screen.lens.view.center, vec2(motion.dx, motion.dy))
}

pub fn lose_focus() { @press.lose_focus() }

// ## The tool

// Moves the tool on, if it's in the water. `now` is the frame's time, and `seconds` have passed
// since the last.
pub fn move_tool(now: F64, seconds: F64) -> Hand? {
  @press.offer_tool(controls.tool, now)
  if @press.tool_at() is some(goal) and controls.tool is some(tool) {
    from = @held?.at else goal
    velocity = (goal - from) * chase_rate
    radius = screen.lens.view.span * tool_reach
    @held = Hand { tool, at: from + velocity * seconds, radius, velocity }
  } else {
    @held = none
  }

  @held
}
