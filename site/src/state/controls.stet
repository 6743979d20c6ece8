// The bath's heat and pace, and the tool in the player's hand.
import ../bath/conditions { Conditions, Hand, Tool }
import ../rules/point { Vec }
import ../rules/press { Finger, Press }
import ./screen

pub type Celsius = Int where 0 <= it <= 100

pub const usual_celsius = 45

pub var celsius: Celsius = usual_celsius
pub var is_paused = false
pub var is_hurried = false

// Seconds in the bath for each real one.
pub live pace = if @is_paused { 0.0 } else if @is_hurried { 4.0 } else { 1.0 }

// With no tool, a drag moves the view.
pub var tool: Tool? = :spoon

pub var press = Press()

// The hand chases the pressed point, which gives it a steady velocity between pointer events.
var hand: Hand? = none

pub fn set_celsius(degrees: Celsius) { @celsius = degrees }
pub fn set_paused(is_on: Bool) { @is_paused = is_on }
pub fn set_hurried(is_on: Bool) { @is_hurried = is_on }
pub fn take_up(chosen: Tool?) { @tool = chosen }
pub fn move(finger: Finger, to: Vec, pixels: Vec) { @press.move(finger, to, pixels) }
pub fn cancel(finger: Finger) { @press.lift(finger) }
pub fn put_tool_away() { @press.put_tool_away() }

pub fn land(finger: Finger, at: Vec, time: F64) {
  // A button that was let go in another window may never have been reported.
  cancel(finger)
  @press.land(finger, at, time)
}

// Returns true if the press may pick a shape.
pub fn lift(finger: Finger, time: F64) -> Bool {
  offer_tool(time)
  @press.lift(finger)
}

fn offer_tool(now: F64) {
  if @tool is not none { @press.offer_tool(now) }
}

// `now` is the frame's time, and `seconds` have passed since the last.
pub fn next_conditions(now: F64, seconds: F64) -> Conditions {
  offer_tool(now)
  if @press.tool_at() is some(goal) and @tool is some(held) {
    from = @hand?.at else goal
    velocity = (goal - from) * 16.0
    @hand = Hand {
      tool: held,
      at: from + velocity * seconds,
      radius: screen.lens.view.span * 0.2,
      velocity,
    }
  } else {
    @hand = none
  }

  Conditions { celsius: F64(@celsius), hand: @hand }
}
