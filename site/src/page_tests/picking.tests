// Picking a shape, on the shelf or in the bath, and the closer look at its builds.
import test_tabs { BoundingBox, BrowserTab, becomes_true, css, wait }
import vectors { vec2 }
import ../rules/design { Design, Kind }
import ../rules/patch { key, lock }
import ./driving {
  choose, open_over_a_triangle, open_page, open_with_design, pick_card, picked_at, pour_solution,
  unfold, zoom_all_the_way_in,
}
import ./reading {
  build_at, build_figures, builds, cards_in, is_on, is_within, middle_of_bath, numbers_in,
  picked_card,
}

with test_tabs

const six_and_three = Design {
  kinds: [
    Kind(:hexagon, [some(lock(:green)); 6]),
    Kind(:hexagon, [lock(:green), none, lock(:green), none, lock(:green)]),
    Kind(:triangle, [key(:green)], share: 9),
  ],
}

const few_keys = Design {
  kinds: [Kind(:square, [key(:red)]), Kind(:square, [lock(:red)], share: 3)],
  strengths: [:strong, :firm, :firm, :firm, :firm],
}

// Of the shapes that have three rays, tile 2 can only make the evenly spaced one.
fn pick_mixed_card_of_four(tab: BrowserTab) {
  for _ in 0..25 {
    wait(400ms)
    unfold(tab, ".verdict-promising")
    cards = cards_in(tab, :promising)
    at = cards.find_where(card => card.size == 4 and card.can_finish is not none) else continue
    return tab.fire_event(css(".verdict-promising .shape:nth-child({at + 1})"), "click")
  }

  panic("it has taken over ten seconds")
}

// ## Picking

test "a shape can be picked from the shelf, or by tapping it in the bath" {
  tab = open_page()
  wait(1s)
  tab.click("Pause")
  tab.click("160 copies of 1 tile, endless")
  expect tab.texts(css(".caption span")) == ["Not joined to anything"]
  tab.click("Light everything")
  expect tab.count(css(".caption")) == 0

  // The camera has gone to one of those triangles.
  wait(3s)
  tab.click(css("canvas"))
  expect tab.texts(css(".caption b")) == ["160 copies of 1 tile"]
}

test "a click inside a hexagon's corner picks the hexagons, though a triangle's center is nearer" {
  set_time_limit(120s)
  tab = open_over_a_triangle()
  zoom_all_the_way_in(tab)
  expect picked_at(tab, vec2(276.0, 317.0)) == ["1,920 copies of 1 tile"]
  expect picked_at(tab, middle_of_bath(tab)) == ["160 copies of 1 tile"]
}

test "a tap picks what a tile is part of now, however lately it has joined" {
  set_time_limit(120s)
  tab = open_page()
  middle = middle_of_bath(tab)
  wait(2s)
  tab.click("Fast forward")
  wait(each(500ms, 600ms))
  tab.click("Pause")

  // This stops the camera's glide.
  tab.press_in(css("canvas"), "+")
  pixels = List.filled_by(24, step => middle + vec2(F64(step - 12) * 15.0, 60.0))
  at_once = pixels.map(pixel => picked_at(tab, pixel))
  wait(1s)
  expect pixels.map(pixel => picked_at(tab, pixel)) == at_once
  expect at_once.any(caption => caption.any(text => text.ends_with("tiles")))
}

test "a pick outlasts a change of the view, and a click outside the dish ends it" {
  set_time_limit(120s)
  tab = open_page()
  tab.resize(1280, 720)
  wait(1500ms)
  tab.click("Pause")
  tab.click("160 copies of 1 tile, endless")
  wait(3s)
  tab.click("Show all")
  wait(3s)
  expect picked_card(tab).text == "160 × 1 ∞" and tab.count(css(".closer-look")) == 1
  expect picked_at(tab, vec2(4.0, 150.0)).is_empty()
  expect tab.count(css(".shape[aria-pressed=true], .closer-look")) == 0
}

// ## A closer look

test "a loose card's builds say what will come of each kind, to a screen reader too" {
  tab = open_page()
  tab.click("Pause")
  expect tab.count(css(".closer-look")) == 0
  tab.click("1,920 copies of 1 tile, endless")
  expect builds(tab) == ["1,920 copies Can be finished Endless 1"]
  tab.click("320 copies of 1 tile, endless")
  expect builds(tab) == ["320 copies Can't be finished Endless 2"]
  expect tab.name_of(css(".build"))
    == "320 copies. Can't be finished. Endless. Made of 1 of tile 2, a square. "
      + "Free patches: 1 red key on edge 1 of tile 2; 1 red lock on edge 3 of tile 2."
  expect tab.attribute(css(".knobs.glue-red"), "d") == "M-0.00 -0.59h0"
  expect tab.attribute(css(".notches"), "d") == "M0.00 0.43h0"
  expect tab.count(css(".used-up")) == 0
  tab.click("Light everything")
  expect tab.count(css(".closer-look")) == 0
}

test "a shape that's tapped in the bath gets a closer look too" {
  tab = open_over_a_triangle()
  tab.click(css("canvas"))
  expect builds(tab) == ["160 copies Can't be finished Endless 3"]
}

test "a hexagon with three rays has a build that can be finished, and one that can't grow" {
  set_time_limit(300s)
  tab = open_with_design(:sun, six_and_three)
  pick_mixed_card_of_four(tab)
  var verdicts = Set<Text>()
  for _ in 0..60 {
    unfold(tab, ".verdict-promising")
    (said, card) = (builds(tab), picked_card(tab))
    open = said.filter(text => text.contains("Can be finished"))
    closed = said.filter(text => text.contains("Can't grow"))
    expect open.all(text => numbers_in(text)[1..].sorted() == [1, 3, 3, 3])
    expect closed.map(text => numbers_in(text)[1..].sorted()) == [[2, 3, 3, 3]]
    expect said.size == open.size + 1 and build_figures(tab).sum() == card.copies
    expect card.size == 4 and open.size <= 1
    expect card.can_finish == open.first().map(text => numbers_in(text)[0])
    section = if open.is_empty() { "dead_end" } else { "promising" }
    expect tab.count(css(".verdict-{section} [aria-pressed=true]")) == 1
    verdicts.add(section)

    // In cold water no ray falls off, so tile 1's build dies out.
    tab.type("Heat", "0")
    wait(400ms)
  }

  expect verdicts.size == 2
}

test "each of the rocket's fins makes a build, and a sun's hexagon has one however it's turned" {
  set_time_limit(300s)
  tab = open_page()
  pour_solution(tab, "Rocket")
  wait(2500ms)
  tab.click("Pause")
  pick_card(tab, :promising, [("square", 1), ("triangle", 1)])
  expect tab.texts(css(".build .facts span")) == ["Can be finished", "Can be finished"]
  expect build_figures(tab).sum() == picked_card(tab).copies
  names = [1, 2].map(place => tab.name_of(build_at(place)))
  for edge in [2, 4] {
    expect names.count(name => name.ends_with("; 1 red lock on edge {edge} of tile 2.")) == 1
  }

  for (place, pressed) in [(1, [true, false]), (2, [false, true]), (2, [false, false])] {
    tab.press_in(build_at(place), "enter")
    wait(500ms)
    expect [1, 2].map(at => is_on(tab, build_at(at))) == pressed
  }

  tab.click("Fast forward")
  pour_solution(tab, "Sun")
  wait(1200ms)
  tab.click("Pause")
  unfold(tab, ".verdict-promising")
  expect tab.count(css(".verdict-promising .shape")) == 12
  for place in 1..=12 {
    tab.click(css(".verdict-promising .shape:nth-child({place})"))
    expect build_figures(tab) == [picked_card(tab).copies]
  }

  pick_card(tab, :finished, [("hexagon", 1), ("triangle", 6)])
  expect tab.texts(css(".build .facts span")) == ["Finished", "Can't grow"]
}

test "when a chosen kind runs out, the closer look names it, and the choice is forgotten" {
  set_time_limit(300s)
  tab = open_with_design(:free, few_keys)
  tab.type("Heat", "20")
  tab.click("2,400 copies of 1 tile")
  expect builds(tab) == ["1,800 copies Can grow 2", "600 copies Can grow 1"]
  expect tab.count(css(".used-up")) == 0
  tab.click(build_at(2))
  tab.click("Fast forward")
  expect becomes_true(60s, () => tab.count(css(".build[aria-pressed=true]")) == 0)
  expect builds(tab) == ["1,200 copies Can grow 2"]
  expect tab.texts(css(".used-up")) == ["Tile 1 has none left."]

  tab.click("600 copies of 2 tiles")
  expect tab.texts(css(".build .facts")) == ["600 copies Can't grow"]
  expect tab.name_of(css(".build")).ends_with("Free patches: none.")
  expect tab.count(css(".used-up")) == 0
}

test "a build that comes back isn't still chosen" {
  set_time_limit(300s)
  tab = open_with_design(:free, few_keys)
  tab.type("Heat", "20")
  tab.click("2,400 copies of 1 tile")
  tab.click(build_at(2))
  tab.click("Fast forward")
  expect becomes_true(60s, () => tab.count(css(".build")) == 1)
  tab.type("Heat", "100")
  wait(1s)
  expect tab.count(css(".build[aria-pressed=false]")) == 2 and tab.count(css(".used-up")) == 0
}

test "the ladder's five loose builds go by the poured design, and Tab brings each into sight" {
  set_time_limit(300s)
  (width, height) = each((1280, 720), (390, 800))
  tab = open_page()
  tab.resize(width, height)
  pour_solution(tab, "Ladder")
  tab.click("Pause")
  tab.press_in("2,400 copies of 1 tile", "enter")
  expected = [(800, 5), (400, 1), (400, 2), (400, 3), (400, 4)].map(
    ((copies, tile)) => "{copies} copies Can be finished {tile}"
  )
  expect builds(tab) == expected
  window = BoundingBox { x: 0.0, y: 0.0, width: F64(width), height: F64(height) }
  expect is_within(tab.bounding_box(css(".closer-look")), window)

  tab.click("Remove tile 1")
  wait(1s)
  expect builds(tab) == expected
  tab.focus(css(".shape"))
  for place in 1..=5 {
    tab.press("tab")
    expect tab.is_focused(build_at(place))
    box = tab.bounding_box(build_at(place))
    expect is_within(box, window) and is_within(box, tab.bounding_box(css(".builds")))
    expect tab.bounding_box(css(":focus text")).height >= 12.0
  }

  look = tab.bounding_box(css(".closer-look"))
  expect not tab.bounding_boxes(css(".top, .bench, .bath, .shelf")).any(box => box.overlaps(look))
  expect not tab.overflows_horizontally(css("html"))

  // The new design has no tile 5.
  tab.click("Pour this design")
  expect tab.count(css(".closer-look")) == 0
  tab.click(css(".shape"))
  expect tab.texts(css(".build text")) == ["4", "1", "2", "3"]
}

test "a large build keeps its keys and locks readable, and leaves out its numbers" {
  set_time_limit(300s)
  tab = open_page()
  choose(tab, "Free play")
  tab.click("Fast forward")
  wait(3s)
  tab.click("Pause")
  wait(500ms)
  tab.click(css(".verdict-clump .shape:first-child"))
  expect picked_card(tab).size > 20 and tab.count(css(".build text")) == 0
  [_, _, edges, _] =
    tab.attribute(css(".build svg"), "viewBox")?.split(' ').list() else panic("it has four")
  expect tab.bounding_box(css(".build svg")).width / (edges.to_float() else panic("it's a number"))
    > 17.9
  expect not tab.overflows_horizontally(css("html"))
}
