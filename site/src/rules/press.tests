import vectors { vec2 }

const here = vec2(1.0, 2.0)
const there = vec2(3.0, 4.0)

fn pressed() -> Press {
  var press = Press()
  press.land(:pointer(1), here, 1000.0)
  press
}

test "the tool starts after 350 ms, and the press can pick until then" {
  (now, is_due) = each((1349.0, false), (1350.0, true))
  var press = pressed()
  press.offer_tool(now)
  expect press.tool_at() == if is_due { here } else { none }
  expect press.lift(:pointer(1)) == not is_due and press.tool_at() is none
}

test "the tool starts 20 pixels from where the press began, however much it has wobbled" {
  var press = pressed()
  for pixels in [19.0, -19.0, -19.0] {
    press.move(:pointer(1), there, vec2(pixels, 0.0))
    press.offer_tool(1000.0)
    expect press.tool_at() is none
  }

  press.move(:pointer(1), there, vec2(-1.0, 0.0))
  press.offer_tool(1000.0)
  expect press.tool_at() == there
}

test "a finger that isn't down can't move the tool or lift it" {
  var press = pressed()
  press.offer_tool(2000.0)
  press.move(:space, there, vec2(50.0, 0.0))
  expect not press.lift(:space) and press.tool_at() == here
}
