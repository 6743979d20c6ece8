// What the toolbar sets: the bath's heat and pace, and the tool.
import ../bath/conditions { Tool }

pub type Celsius = Int where 0 <= it <= 100

pub const usual_celsius = 45

pub var celsius: Celsius = usual_celsius
pub var is_paused = false
pub var is_hurried = false

// Seconds in the bath for each real one.
pub live pace = if @is_paused { 0.0 } else if @is_hurried { 4.0 } else { 1.0 }

// With no tool, a drag moves the view.
pub var tool: Tool? = :spoon

pub fn set_celsius(degrees: Celsius) { @celsius = degrees }
pub fn set_paused(is_on: Bool) { @is_paused = is_on }
pub fn set_hurried(is_on: Bool) { @is_hurried = is_on }
pub fn take_up(chosen: Tool?) { @tool = chosen }
