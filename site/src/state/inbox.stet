// Only the session's task can reach the bath, so whatever it has to deal with is left here for it.
import ../rules/design { Design }

// A frame's time is in milliseconds.
pub type Message = design_to_try(Design) | tapped_tile(Size) | frame(F64)

// Just the latest of each sort is kept.
var design_to_try: Design? = none
var tapped_tile: Size? = none
var frame: F64? = none

pub fn leave_design(design: Design) { @design_to_try = design }
pub fn leave_tap(tile: Size) { @tapped_tile = tile }

// A design or a tap that was meant for one bath mustn't reach the next.
pub fn drop_requests() { (@design_to_try, @tapped_tile) = (none, none) }

// A `race` between a frame and the rest would be shorter, but it leaks each `await until` that
// loses.
task watch_frames {
  loop { @frame = await Window.next_frame() }
}

// Waits for a message. A design or a tap comes first, and doesn't have to wait for a frame.
pub fn next() -> Message {
  loop {
    if @design_to_try.take() is some(design) { return :design_to_try(design) }
    if @tapped_tile.take() is some(tile) { return :tapped_tile(tile) }
    if @frame.take() is some(now) { return :frame(now) }
    await until @design_to_try is not none or @tapped_tile is not none or @frame is not none
  }
}
