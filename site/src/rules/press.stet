// A press in the bath, from when the first finger lands until the last one lifts. It picks a shape,
// or pinches, or uses the tool, and never two of those. All of that is decided here. Wherever
// a `tool` is none, she has chosen to move the view.
import ../bath/conditions { Tool }
import ./point { Vec }

// The tool starts once a lone press has lasted this long, or moved this far. A finger may slide a
// little before a second one lands beside it.
const hold_ms = 350.0
const drag_pixels = 20.0

// The mouse and Space count as fingers.
pub type Finger = pointer(Int) | space

// A press is `spent` once it has used the tool and been interrupted.
type Purpose = undecided | tool | pinch | spent

// `at` is a place in the bath. `shift` is in pixels, and `since` is on the frames' clock.
pub type Press {
  purpose: Purpose = :undecided,
  fingers: List<Finger> = [],
  at: Vec = Vec.zero(),
  shift: Vec = Vec.zero(),
  since: F64 = 0.0,
}
  // Only a lone finger can use the tool or pick.
  claim if @purpose == :tool { @fingers.size == 1 }
  claim if @purpose == :undecided { @fingers.size <= 1 } else { @fingers.size > 0 }

// What a press is for is settled just once, until all of its fingers have lifted.
spec fn Press.follows(self, before: Press) -> Bool {
  @fingers.is_empty()
    or before.purpose == :undecided
    or @purpose == before.purpose
    or (before.purpose == :tool and @purpose == :spent)
}

pub fn Press.new() -> Press { Press {} }

// A button that was let go in another window may never have been reported, so a finger that's
// already down lands afresh.
pub fn Press.land(edit self, finger: Finger, at: Vec, time: F64) {
  spec others = old @fingers.filter(other => other != finger)
  claim @purpose != :tool and @fingers == others + [finger]
  claim if others.is_empty() {
    @purpose == :undecided and identical(@since, time)
  } else {
    @follows(old self)
  }

  @cancel(finger)
  if @fingers.is_empty() {
    (@at, @shift, @since) = (at, Vec.zero(), time)
  } else if @purpose == :undecided {
    @purpose = :pinch
  }

  @put_tool_away()
  @fingers.push(finger)
}

pub fn Press.move(edit self, finger: Finger, to: Vec, pixels: Vec) {
  claim @purpose == old @purpose and @fingers == old @fingers and identical(@since, old @since)

  if @fingers.has(finger) { (@at, @shift) = (to, @shift + pixels) }
}

// Whether the view follows a motion that so many pointers have made together.
pub fn Press.moves_view(self, tool: Tool?, pointer_count: Size) -> Bool {
  // A drag that uses the tool never moves the view, and nor does the finger that puts it away.
  claim if tool is not none and @purpose is :tool | :spent { not result }

  tool is none or (@purpose == :pinch and pointer_count > 1)
}

// Starts the tool if it's due. If she has none, even a long press can still pick.
pub fn Press.offer_tool(edit self, tool: Tool?, now: F64) {
  claim @follows(old self) and @fingers == old @fingers
  claim (@purpose != old @purpose)
    == (old @purpose == :undecided and @fingers.size == 1 and @is_due(tool, now))
  claim @purpose == old @purpose or @purpose == :tool

  if @purpose == :undecided and not @fingers.is_empty() and @is_due(tool, now) { @purpose = :tool }
}

fn Press.is_due(self, tool: Tool?, now: F64) -> Bool {
  tool is not none and (now - @since >= hold_ms or @shift.length() >= drag_pixels)
}

pub fn Press.tool_at(self) -> Vec? {
  claim (result is not none) == (@purpose == :tool)

  if @purpose == :tool { @at } else { none }
}

// Returns true if that ends a tap, which picks a shape. `has_stayed` is whether the finger has
// hardly moved.
pub fn Press.lift(edit self, finger: Finger, tool: Tool?, now: F64, has_stayed: Bool) -> Bool {
  claim @follows(old self) and (@purpose != :tool or not old @fingers.has(finger))
  claim result
    == (old @purpose == :undecided
      and old @fingers.has(finger)
      and not old @is_due(tool, now)
      and has_stayed)

  // The tool may have come due since the last frame.
  @offer_tool(tool, now)
  is_tap = @purpose == :undecided and @fingers.has(finger) and has_stayed
  @cancel(finger)
  is_tap
}

// Takes a finger away, and picks nothing.
pub fn Press.cancel(edit self, finger: Finger) {
  claim @follows(old self) and (@purpose != :tool or identical(self, old self))
  claim @fingers == old @fingers.filter(other => other != finger)

  @fingers.retain(other => other != finger)
  if @fingers.is_empty() { @purpose = :undecided }
}

// Once the bath has lost the focus, it won't hear Space come up.
pub fn Press.lose_focus(edit self) {
  claim @follows(old self) and @purpose != :tool and not @fingers.has(:space)

  @cancel(:space)
  @put_tool_away()
}

fn Press.put_tool_away(edit self) {
  claim @follows(old self) and @purpose != :tool and @fingers == old @fingers

  if @purpose == :tool { @purpose = :spent }
}
