// Turns the browser's frames, which come at any rate, into the bath's steps.
import ./motion { step_seconds }

// `unspent` is the bath's time that hasn't yet added up to a step.
pub type Pacing { last_frame: F64? = none, unspent: F64 = step_seconds / 2.0 }

pub fn Pacing.new() -> Pacing { Pacing {} }

// Returns the real seconds since the last frame, and the steps to take for them. The first frame
// only starts the clock. `now` is in milliseconds, and `pace` is the bath's seconds for each real
// one.
pub fn Pacing.count_frame(edit self, now: F64, pace: F64) -> (F64, Size)? {
  before = try replace(edit @last_frame, now)

  // A hidden tab gets no frames, and a slow machine mustn't fall ever further behind.
  seconds = min((now - before) / 1000.0, 3.0 * step_seconds)
  @unspent += seconds * pace
  steps = (@unspent / step_seconds).to_int_clamped(0, 100)
  @unspent -= F64(steps) * step_seconds
  (seconds, steps)
}

test "steps keep up with the pace at any frame rate, but don't make up for a long gap" {
  (frames, pace, steps) =
    each((60, 1.0, 60), (144, 1.0, 60), (20, 4.0, 240), (60, 0.0, 0), (1, 1.0, 3))
  var pacing = Pacing(), taken = 0
  expect pacing.count_frame(0.0, pace) is none
  for frame in 1..=frames {
    now = F64(frame) * 1000.0 / F64(frames)
    (_, more) = pacing.count_frame(now, pace) else panic("the clock has started")
    taken += more
  }

  expect taken == steps
}
