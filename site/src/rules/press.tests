import vectors { vec2 }

const here = vec2(1.0, 2.0)
const there = vec2(3.0, 4.0)

fn pressed() -> Press {
  var press = Press()
  press.land(:pointer(1), here, 1000.0)
  press
}

test "the tool starts after 350 ms, and the press can pick until then" {
  (now, is_due) = each((1349.0, false), (1350.0, true))
  var press = pressed()
  press.offer_tool(:spoon, now)
  expect press.tool_at() == if is_due { here } else { none }
  expect press.lift(:pointer(1), :spoon, now, true) == not is_due and press.tool_at() is none
}

test "the tool starts 20 pixels from where the press began, however much it has wobbled" {
  var press = pressed()
  for pixels in [19.0, -19.0, -19.0] {
    press.move(:pointer(1), there, vec2(pixels, 0.0))
    press.offer_tool(:spoon, 1000.0)
    expect press.tool_at() is none
  }

  press.move(:pointer(1), there, vec2(-1.0, 0.0))
  press.offer_tool(:spoon, 1000.0)
  expect press.tool_at() == there
}

test "a finger that isn't down can't move the tool or lift it" {
  var press = pressed()
  press.offer_tool(:spoon, 2000.0)
  press.move(:space, there, vec2(50.0, 0.0))
  expect not press.lift(:space, :spoon, 2000.0, true) and press.tool_at() == here
}

test "a late lift picks only if she has no tool, and a finger that has moved never does" {
  (tool, has_stayed, picks) =
    each<(Tool?, Bool, Bool)>((:flame, true, false), (none, true, true), (none, false, false))
  var press = pressed()
  expect press.lift(:pointer(1), tool, 1350.0, has_stayed) == picks
}

test "a button whose release was never heard starts a new press" {
  var press = pressed()
  press.offer_tool(:spoon, 2000.0)
  press.land(:pointer(1), there, 3000.0)
  expect press.tool_at() is none and press.lift(:pointer(1), :spoon, 3100.0, true)
}

test "with a tool, only a pinch of two pointers moves the view" {
  var press = pressed()
  expect press.moves_view(none, 1) and not press.moves_view(:spoon, 1)
  press.land(:pointer(2), there, 1000.0)
  expect press.moves_view(:spoon, 2)
  press.cancel(:pointer(2))
  expect not press.moves_view(:spoon, 1)
}
