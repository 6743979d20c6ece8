// The bath's heat and pace, and the tool in the player's hand.
import ../bath/conditions { Conditions, Hand, Tool }
import ../rules/point { Vec }
import ./screen

pub type Celsius = Int where 0 <= it <= 100

pub const usual_celsius = 45

pub var celsius: Celsius = usual_celsius
pub var is_paused = false
pub var is_hurried = false

// Seconds in the bath for each real one.
pub live pace = if @is_paused { 0.0 } else if @is_hurried { 4.0 } else { 1.0 }

// With no tool, a drag moves the view.
pub var tool: Tool? = :spoon

// The hand chases the pressed point, which gives it a steady velocity between pointer events.
var pressed_at: Vec? = none
var hand: Hand? = none

pub fn set_celsius(degrees: Celsius) { @celsius = degrees }
pub fn set_paused(is_on: Bool) { @is_paused = is_on }
pub fn set_hurried(is_on: Bool) { @is_hurried = is_on }
pub fn take_up(chosen: Tool?) { @tool = chosen }
pub fn press(at: Vec?) { @pressed_at = at }

pub fn next_conditions(seconds: F64) -> Conditions {
  if @pressed_at is some(goal) and @tool is some(held) {
    from = @hand?.at else goal
    velocity = (goal - from) * 16.0
    @hand = Hand {
      tool: held,
      at: from + velocity * seconds,
      radius: screen.lens.view.span * 0.2,
      velocity,
    }
  } else {
    @hand = none
  }

  Conditions { celsius: F64(@celsius), hand: @hand }
}
