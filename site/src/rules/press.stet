// A press in the bath, from when the first finger lands until the last one lifts. It picks a shape,
// or pinches, or uses the tool, and never two of those.
import ./point { Vec }

// The tool starts once a lone press has lasted this long, or moved this far. A finger may slide a
// little before a second one lands beside it.
const hold_ms = 350.0
const drag_pixels = 20.0

// The mouse and Space count as fingers.
pub type Finger = pointer(Int) | space

// A press is `spent` once it has used the tool and been interrupted.
pub type Purpose = undecided | tool | pinch | spent

// `at` is a place in the bath. `shift` is in pixels, and `since` is on the frames' clock.
pub type Press {
  pub readonly purpose: Purpose = :undecided,
  fingers: List<Finger> = [],
  at: Vec = Vec.zero(),
  shift: Vec = Vec.zero(),
  since: F64 = 0.0,
}
  // Only a lone finger can use the tool or pick.
  claim if @purpose == :tool { @fingers.size == 1 }
  claim if @purpose == :undecided { @fingers.size <= 1 } else { @fingers.size > 0 }

// What a press is for is settled just once, until all of its fingers have lifted.
spec fn Press.follows(self, before: Press) -> Bool {
  @fingers.is_empty()
    or before.purpose == :undecided
    or @purpose == before.purpose
    or (before.purpose == :tool and @purpose == :spent)
}

pub fn Press.new() -> Press { Press {} }

pub fn Press.land(edit self, finger: Finger, at: Vec, time: F64) {
  claim @follows(old self) and @purpose != :tool and @fingers == old @fingers + [finger]
  claim if old @fingers.is_empty() { @purpose == :undecided and identical(@since, time) }

  if @fingers.is_empty() {
    (@at, @shift, @since) = (at, Vec.zero(), time)
  } else if @purpose == :undecided {
    @purpose = :pinch
  }

  @put_tool_away()
  @fingers.push(finger)
}

pub fn Press.move(edit self, finger: Finger, to: Vec, pixels: Vec) {
  claim @purpose == old @purpose and @fingers == old @fingers and identical(@since, old @since)

  if @fingers.has(finger) { (@at, @shift) = (to, @shift + pixels) }
}

// Starts the tool if it's due. Don't call this if she has none, so that a long press still picks.
pub fn Press.offer_tool(edit self, now: F64) {
  claim @follows(old self) and @fingers == old @fingers
  claim (@purpose != old @purpose)
    == (old @purpose == :undecided and @fingers.size == 1 and @is_due(now))
  claim @purpose == old @purpose or @purpose == :tool

  if @purpose == :undecided and not @fingers.is_empty() and @is_due(now) { @purpose = :tool }
}

fn Press.is_due(self, now: F64) -> Bool {
  now - @since >= hold_ms or @shift.length() >= drag_pixels
}

pub fn Press.put_tool_away(edit self) {
  claim @follows(old self) and @purpose != :tool and @fingers == old @fingers

  if @purpose == :tool { @purpose = :spent }
}

// Returns true if that ends a press which has done nothing else, and so may pick a shape.
pub fn Press.lift(edit self, finger: Finger) -> ignorable Bool {
  claim @follows(old self) and (@purpose != :tool or identical(self, old self))
  claim result == (old @purpose == :undecided and old @fingers.has(finger))

  at = @fingers.find(finger) else return false
  may_pick = @purpose == :undecided
  _ = @fingers.remove(at)
  if @fingers.is_empty() { @purpose = :undecided }
  may_pick
}

pub fn Press.tool_at(self) -> Vec? {
  claim (result is not none) == (@purpose == :tool)

  if @purpose == :tool { @at } else { none }
}
