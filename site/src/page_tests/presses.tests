// A press in the bath picks a shape, or pinches, or uses the tool, and never two of those.
import random { Rng }
import test_tabs { BrowserTab, css, wait }
import vectors { vec2 }
import ../rules/point { Vec }
import ./driving { open_over_a_triangle, open_page, pour_solution }
import ./reading { copies_in, middle_of_bath, shelf_of }

with test_tabs

fn press_for(tab: BrowserTab, time: Duration) {
  tab.hover(css("canvas"))
  tab.pointer_down()
  wait(time)
  tab.pointer_up()
}

fn touch(tab: BrowserTab, finger: Int, at: Vec) {
  tab.finger_down(css("canvas"), at.x, at.y, finger: finger)
}

fn slide(tab: BrowserTab, finger: Int, to: Vec) {
  tab.finger_move(css("canvas"), to.x, to.y, finger: finger)
}

fn solve_twice(title: Str, width: Int, height: Int, time: Duration) -> (BrowserTab, BrowserTab) {
  (one, other) = (open_page(), open_page(browser: "second"))
  for tab in [one, other] {
    tab.resize(width, height)
    tab.set_frame_rate(60)
    pour_solution(tab, title)

    // This moves the test to Chromium, which would otherwise have to go through the wait again.
    _ = middle_of_bath(tab)
  }

  wait(time)
  for tab in [one, other] { tab.click("Fast forward") }
  (one, other)
}

// The first finger is soon lifted or joined, and then any number come and go until none is left.
fn tap_or_pinch(tabs: [BrowserTab], edit rng: Rng) {
  middle = middle_of_bath(tabs[0])
  for tab in tabs { touch(tab, 1, middle) }
  wait(100ms * rng.below(4))
  for tab in tabs { slide(tab, 1, middle + vec2(5.0, 0.0)) }
  var down: List<Int> = [1]
  if rng.below(3) > 0 {
    for step in 0..8 {
      finger = if step == 0 { 2 } else { 1 + rng.below(3) }
      at = middle + vec2(F64(finger * 40 - 80), F64(rng.below(80)))
      is_lifted = down.has(finger) and down.size > 1 and rng.below(3) > 0
      for tab in tabs {
        if is_lifted {
          tab.finger_up(finger: finger)
        } else if down.has(finger) {
          slide(tab, finger, at)
        } else {
          touch(tab, finger, at)
        }
      }

      if is_lifted { down.retain(other => other != finger) } else { down.push_unique(finger) }
      wait(200ms * rng.below(3))
    }
  }

  for tab in tabs {
    for finger in down { tab.finger_up(finger: finger) }
  }
}

// ## The mouse and fingers

type Press = quick | held | dragged | right_button

test "a press in the bath changes what's picked only if it does nothing else" {
  set_time_limit(300s)
  tool = each("Move the view", "Stir", "Melt a spot", "Chill a spot")
  tab = open_over_a_triangle()
  tab.click(tool)
  for press in Press.all {
    match press {
      :quick => press_for(tab, 150ms)
      :held => press_for(tab, 600ms)
      :dragged => {
        tab.hover(css("canvas"))
        tab.pointer_down()
        tab.point_at(css("canvas"), 100.0, 200.0)
        box = tab.bounding_box(css("canvas"))
        tab.point_at(css("canvas"), box.width / 2.0, box.height / 2.0)
        tab.pointer_up()
      }
      :right_button => tab.right_click(css("canvas"))
    }

    if press == :quick or (press == :held and tool == "Move the view") {
      expect tab.texts(css(".caption b")) == ["160 copies of 1 tile"]
      tab.click("Light everything")
    }

    expect tab.count(css(".caption")) == 0
  }
}

test "a click picks the suns and does nothing else, and a flame that's held only melts them" {
  set_time_limit(720s)
  (tab, toolless) = solve_twice("Sun", 1280, 720, 15s)
  for one in [tab, toolless] {
    for control in ["Pause", css(".verdict-finished .shape"), "Light everything", "Move the view"] {
      one.click(control)
    }
  }

  wait(3s)
  for one in [tab, toolless] { one.click("Pause") }
  for tool in ["Melt a spot", "Stir", "Chill a spot"] {
    tab.click(tool)
    for one in [tab, toolless] {
      one.hover(css("canvas"))
      one.pointer_down()
    }

    wait(120ms)
    for one in [tab, toolless] { one.pointer_up() }
    if tool == "Melt a spot" {
      expect tab.texts(css(".caption span")) == ["Exactly the target"]
    }

    wait(1s)
    expect shelf_of(tab) == shelf_of(toolless)
    expect tab.texts(css(".caption")) == toolless.texts(css(".caption"))
  }

  if tab.count(css(".caption")) == 1 { tab.click("Light everything") }
  tab.click("Melt a spot")
  press_for(tab, 2s)
  expect copies_in(tab, :finished) < copies_in(toolless, :finished)
  expect tab.count(css(".caption")) == 0
}

test "a pinch with the flame only zooms, and the next lone finger melts snowflakes" {
  set_time_limit(720s)
  (tab, untouched) = solve_twice("Snowflake", 390, 800, 30s)
  for one in [tab, untouched] { one.click("Show all") }
  wait(3s)
  tab.click("Melt a spot")
  expect tab.is_disabled("Zoom out") and copies_in(tab, :finished) > 40
  (middle, aside) = (middle_of_bath(tab), vec2(20.0, 0.0))
  touch(tab, 1, middle - aside)
  wait(50ms)
  touch(tab, 2, middle + aside)
  slide(tab, 1, middle - aside * 2.0)
  slide(tab, 2, middle + aside * 2.0)
  tab.finger_up(finger: 1)
  slide(tab, 2, middle)
  wait(1s)
  tab.finger_up(finger: 2)
  wait(2s)
  expect tab.is_enabled("Zoom out") and tab.count(css(".caption")) == 0
  expect shelf_of(tab) == shelf_of(untouched)

  touch(tab, 1, middle)
  wait(2s)
  expect copies_in(tab, :finished) < copies_in(untouched, :finished)
}

test "any tap or pinch leaves the bath on its course, whichever tool is chosen" {
  set_time_limit(300s)
  tool = each("Stir", "Melt a spot", "Chill a spot")
  (tab, toolless) = (open_page(), open_page(browser: "second"))
  tab.click(tool)
  toolless.click("Move the view")
  wait(2s)
  var rng = random.new(tool.size)
  for _ in 0..10 {
    tap_or_pinch([tab, toolless], edit rng)
    wait(400ms)
    expect shelf_of(tab) == shelf_of(toolless)
  }
}

test "a second finger puts a tool away until both have lifted, and doesn't zoom" {
  set_time_limit(120s)
  (tab, lifted) = (open_page(), open_page(browser: "second"))
  middle = middle_of_bath(tab)
  for one in [tab, lifted] { one.click("Show all") }
  wait(3s)
  for one in [tab, lifted] {
    one.click("Melt a spot")
    touch(one, 1, middle)
  }

  wait(1s)
  lifted.finger_up()
  touch(tab, 2, middle + vec2(30.0, 0.0))
  slide(tab, 2, middle + vec2(120.0, 0.0))
  tab.finger_up(finger: 2)
  wait(1s)
  tab.finger_up()
  expect shelf_of(tab) == shelf_of(lifted)
  expect tab.is_disabled("Zoom out") and tab.count(css(".caption")) == 0
}

test "a drag uses the tool at once, and a short press of Space doesn't" {
  set_time_limit(120s)
  (dragged, by_keys, untouched) = (open_page(), open_page(), open_page())
  middle = middle_of_bath(dragged)
  wait(3s)
  touch(dragged, 1, middle)
  slide(dragged, 1, middle + vec2(21.0, 0.0))
  by_keys.focus(css("canvas"))
  by_keys.key_down("space")
  wait(200ms)
  dragged.cancel_touch()
  by_keys.key_up("space")
  wait(1s)
  expect shelf_of(dragged) != shelf_of(untouched) and shelf_of(by_keys) == shelf_of(untouched)
}

// ## The keyboard

test "Tab stops at the bath" {
  tab = open_page()
  tab.press_in("Pour again", "tab")
  expect tab.is_focused(css("canvas"))
}

test "holding Space does to the bath just what holding the mouse in its middle does" {
  set_time_limit(300s)
  tool = each("Stir", "Melt a spot", "Chill a spot")
  (by_mouse, by_keys, untouched) = (open_page(), open_page(), open_page())
  wait(2s)
  by_mouse.click(tool)
  by_keys.press_in(tool, "enter")
  by_keys.focus(css("canvas"))
  by_keys.key_down("space")
  by_mouse.hover(css("canvas"))
  by_mouse.pointer_down()
  for _ in 0..5 {
    wait(200ms)
    by_keys.key_repeat("space")
  }

  by_mouse.pointer_up()

  // Leaving the bath lets go of the tool too.
  if each(true, false) { by_keys.key_up("space") } else { by_keys.press("tab") }
  wait(1s)
  expect by_keys.texts(css(".shape")) == by_mouse.texts(css(".shape"))
  expect by_keys.texts(css(".shape")) != untouched.texts(css(".shape"))
}

test "each arrow key moves the view as a drag of a tenth of the bath does" {
  set_time_limit(120s)
  tab = open_over_a_triangle()
  tab.click("Move the view")
  box = tab.bounding_box(css("canvas"))
  for (arrow, x, y) in [
    ("right", 0.1, 0.0), ("down", 0.0, 0.1), ("left", -0.1, 0.0), ("up", 0.0, -0.1),
  ] {
    tab.point_at(css("canvas"), 200.0, 200.0)
    tab.pointer_down()
    tab.point_at(css("canvas"), 200.0 + x * box.width, 200.0 + y * box.width)
    tab.pointer_up()

    // The key goes after the triangle, and brings it back to the middle.
    tab.press_in(css("canvas"), arrow)
    tab.click(css("canvas"))
    expect tab.texts(css(".caption b")) == ["160 copies of 1 tile"]
    tab.click("Light everything")
  }
}
