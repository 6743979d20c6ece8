// What the GPU draws in the bath.
import math { tau }
import test_tabs { BrowserTab, TestColor, css, wait }
import vectors { vec2 }
import ../rules/point { Vec, heading }
import ./driving {
  add_missing_locks, choose, open_over_a_triangle, open_page, pick_card, picked_at, pour_solution,
  zoom_all_the_way_in,
}
import ./reading { build_at, middle_of_bath, try_button }

with test_tabs

// Drawing in software is slow, so it's only turned on just before a look.
fn draw_after(tab: BrowserTab, delay: Duration) {
  wait(delay)
  tab.set_gpu_drawing(true)
  wait(100ms)
  tab.set_gpu_drawing(false)
}

// The offsets are from the middle of the canvas, as shares of its shorter side.
fn colors_at(tab: BrowserTab, offsets: [Vec]) -> List<TestColor> {
  box = tab.bounding_box(css("canvas"))
  offsets.map(offset => {
    pixel = vec2(box.width, box.height) / 2.0 + offset * min(box.width, box.height)
    tab.color_at(css("canvas"), pixel.x, pixel.y)
  })
}

fn middle_color(tab: BrowserTab) -> TestColor { colors_at(tab, [Vec.zero()])[0] }

// The color at every 10°, clockwise around the middle.
fn colors_around(tab: BrowserTab, radius: F64) -> List<TestColor> {
  colors_at(tab, List.filled_by(36, step => heading(F64(step) * tau / 36.0) * radius))
}

fn is_dark(color: TestColor) -> Bool { max(color.r, max(color.g, color.b)) < 110 }
fn is_red(color: TestColor) -> Bool { color.r > 230 and color.g < 90 }
fn is_gold(color: TestColor) -> Bool { color.r > 190 and color.r > color.g > color.b + 40 }

// Pauses once the tiles have landed, while they're still loose.
fn open_paused() -> BrowserTab {
  tab = open_page(has_gpu: true)
  wait(1500ms)
  tab.click("Pause")
  tab
}

// Counts the dark stretches on a circle just inside the edges of a hexagon in the closest view.
fn notches_around(tab: BrowserTab) -> Int {
  dark = colors_around(tab, 0.78 / 8.0).map(is_dark)
  List.filled_by(36, step => Int(dark[step] and not dark[(step + 1) % 36])).sum()
}

// The card of the loose tiles that have this color, which is none for water or a patch.
fn card_colored(color: TestColor) -> Text? {
  if is_dark(color) { return none }
  if color.g > color.b > color.r + 60 { return "1,920 copies of 1 tile" }
  if color.b > color.g + 35 and color.g > color.r > 90 { return "320 copies of 1 tile" }
  if color.r > color.g + 35 and color.g > color.b { return "160 copies of 1 tile" }
  none
}

test "the pour lands inside a glass rim, on a dark bench" {
  set_time_limit(720s)
  tab = open_page(has_gpu: true)
  draw_after(tab, 0s)
  expect colors_around(tab, 0.4).all(color => is_dark(color) and color.b > color.r + 20)
  draw_after(tab, 1400ms)
  expect colors_around(tab, 0.4).count(color => not is_dark(color)) >= 4
  expect colors_around(tab, 0.47).all(color => color.r > 25)
  expect colors_around(tab, 0.495).all(color => color.r < 20 and color.b < 45)
}

test "each form is drawn in its own color, where the shelf says that it is" {
  set_time_limit(720s)
  tab = open_page(has_gpu: true)
  tab.click("Add a diamond")
  for _ in 0..4 { tab.click("More of tile 4") }
  tab.click("Pour this design")
  wait(1500ms)
  tab.click("Pause")
  [hexagon, diamond, square, triangle] = [1440, 600, 240, 120].map(copies => {
    mark = if copies == 600 { "" } else { ", endless" }
    tab.click("{copies.with_commas()} copies of 1 tile{mark}")
    draw_after(tab, 3s)
    middle_color(tab)
  }) else panic("there are four")

  expect hexagon.g > hexagon.b > hexagon.r + 60
  expect diamond.r > diamond.b > diamond.g + 25
  expect square.b > square.g + 35 and square.g > square.r > 90
  expect triangle.r > triangle.g + 35 and triangle.g > triangle.b
}

test "a hexagon has a red knob for its key, and a red notch two edges on for its lock" {
  set_time_limit(720s)
  tab = open_paused()
  tab.click("1,920 copies of 1 tile, endless")
  for _ in 0..3 { tab.click("Zoom in") }
  draw_after(tab, 4s)

  // The view is eight edges across, and a hexagon's edges are 0.87 from its center.
  notch = colors_around(tab, 0.78 / 8.0).find_where(is_dark) else panic("no notch is drawn")
  around_notch = colors_around(tab, 0.635 / 8.0)
  outside = colors_around(tab, 0.96 / 8.0)
  expect [35, 0, 1].any(step => is_red(around_notch[(notch + step) % 36]))
  expect [23, 24, 25].any(step => is_red(outside[(notch + step) % 36]))
}

test "a paused hexagon shows three more notches once they're tried, and not before" {
  set_time_limit(720s)
  tab = open_page(has_gpu: true)
  choose(tab, "Sun")
  wait(1500ms)
  tab.click("Pause")
  pick_card(tab, :loose, [("hexagon", 1)])
  for _ in 0..3 { tab.click("Zoom in") }
  add_missing_locks(tab)
  draw_after(tab, 4s)
  expect notches_around(tab) == 3
  tab.click(try_button)
  draw_after(tab, 0s)
  expect notches_around(tab) == 6
}

test "wherever a tile is drawn, a tap picks that tile's shape" {
  set_time_limit(720s)
  tab = open_over_a_triangle(has_gpu: true)
  zoom_all_the_way_in(tab)
  draw_after(tab, 0s)
  middle = middle_of_bath(tab)
  var drawn = List<(Vec, Text)>()
  for step in 0..240 {
    pixel = middle + heading(F64(step) * 2.4) * (30.0 + F64(step) * 0.4)
    card = card_colored(tab.color_at(css("canvas"), pixel.x, pixel.y)) else continue
    drawn.push((pixel, card))
  }

  for (pixel, card) in drawn { expect picked_at(tab, pixel) == [card] }
  expect drawn.size > 40
}

test "picking a shape dims the others" {
  set_time_limit(720s)
  tab = open_paused()
  tab.click("160 copies of 1 tile, endless")
  draw_after(tab, 3s)
  expect colors_around(tab, 0.3).count(is_dark) >= 34
  tab.click("Light everything")
  draw_after(tab, 1s)
  expect colors_around(tab, 0.3).count(is_dark) <= 30
}

test "choosing a build dims the shape's other builds" {
  set_time_limit(720s)
  tab = open_page(has_gpu: true)
  pour_solution(tab, "Ladder")
  wait(400ms)
  tab.click("Pause")
  tab.click(css(".verdict-loose .shape"))
  tab.click(build_at(2))
  draw_after(tab, 3s)
  expect not is_dark(middle_color(tab)) and colors_around(tab, 0.3).count(is_dark) >= 32
  tab.click(build_at(2))
  draw_after(tab, 1s)
  expect colors_around(tab, 0.3).count(is_dark) <= 28
}

test "a finished ring is gold, and glows through its hole" {
  set_time_limit(720s)
  tab = open_page(has_gpu: true)
  wait(7s)
  tab.click("Pause")
  wait(500ms)
  tab.click(css(".verdict-finished .shape"))
  for _ in 0..3 { tab.click("Zoom in") }
  draw_after(tab, 4s)
  expect colors_around(tab, 1.85 / 8.0).count(is_gold) >= 30
  hole = middle_color(tab)

  // Plain water has almost no red in it.
  expect hole.r > 40 and is_dark(hole)
}

test "snaps throw sparks in their glue's color" {
  set_time_limit(720s)
  tab = open_page(has_gpu: true)
  choose(tab, "Sun")
  tab.click("Add a diamond")
  tab.click("Pour this design")
  wait(4s)
  tab.click("Pause")

  // With the bare diamonds picked, every patch is dimmed, so only a spark can be bright green.
  tab.click("800 copies of 1 tile")
  draw_after(tab, 3s)
  samples = List
    .filled_by(20, ring => colors_around(tab, 0.09 + F64(ring) * 0.02))
    .flat_map(colors => colors)
  expect samples.any(color => color.g > 120 and color.g > color.b + 15 and color.g > color.r + 15)
}

test "the water shows its heat, and the tool that's held in it" {
  set_time_limit(720s)
  tab = open_page(has_gpu: true)
  tab.click("Pause")
  tab.type("Heat", "100")
  draw_after(tab, 0s)
  boiling = tab.color_at(css("canvas"), 120.0, 180.0)
  expect boiling.r > 2 * boiling.b

  tab.type("Heat", "0")
  [spoon, flame, ice, plain] = ["Stir", "Melt a spot", "Chill a spot", "Move the view"].map(
    tool => {
      tab.click(tool)
      tab.point_at(css("canvas"), 120.0, 180.0)
      tab.pointer_down()
      draw_after(tab, 350ms)
      tab.pointer_up()
      expect is_dark(tab.color_at(css("canvas"), 400.0, 360.0))
      tab.color_at(css("canvas"), 120.0, 180.0)
    }
  ) else panic("there are four")

  expect is_dark(plain) and plain.b > 2 * plain.r
  expect spoon.g > plain.g + 20 and flame.r > 180 and ice.b > 150
}

test "a drag with no tool carries the picture along" {
  set_time_limit(720s)
  tab = open_paused()
  tab.click("160 copies of 1 tile, endless")
  draw_after(tab, 3s)
  box = tab.bounding_box(css("canvas"))
  tab.click("Move the view")
  tab.point_at(css("canvas"), 100.0, 200.0)
  tab.pointer_down()
  tab.point_at(css("canvas"), 180.0, 250.0)
  tab.pointer_up()
  draw_after(tab, 0s)
  expect is_dark(middle_color(tab))
  expect tab.color_at(css("canvas"), box.width / 2.0 + 80.0, box.height / 2.0 + 50.0).r > 150
}

test "the same bath is drawn again after the GPU is lost" {
  set_time_limit(720s)
  tab = open_paused()
  tab.lose_gpu(missing_for: 1s)
  tab.click("160 copies of 1 tile, endless")
  draw_after(tab, 4s)
  expect middle_color(tab).r > 150
}
