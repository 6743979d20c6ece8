import test_tabs { BrowserTab, becomes_true, css, open_blank_tab, wait }

with test_tabs

fn open_page(has_gpu: Bool = false) -> BrowserTab {
  tab = open_blank_tab()
  if has_gpu { tab.add_gpu() }
  tab.resize(1100, 600)
  tab.set_frame_rate(20)
  tab.visit("/")
  tab
}

fn numbers_in(text: Str) -> List<Int> {
  text.replace(",", "").split(' ').list().filter_map(word => word.to_int())
}

test "the page opens on blue water" {
  tab = open_page(has_gpu: true)
  wait(150ms)
  color = tab.color_at(css("canvas"), 100.0, 200.0)
  expect color.b > color.g > color.r + 10
}

test "the shelf starts with loose tiles, and its cards add up to the pour as they join" {
  tab = open_page()
  expect tab.texts(css(".verdict-loose .shape")) == ["1920 × 1", "320 × 1", "160 × 1"]
  expect tab.is_visible("2,400 tiles in 3 shapes")
  for _ in 0..3 {
    wait(2s)
    on_cards = tab.texts(css(".shape")).map(numbers_in).sum(numbers => numbers[0] * numbers[1])
    folded = tab.texts(css(".rest span")).flat_map(numbers_in).sum()
    expect on_cards + folded == 2400
    expect tab.texts(css(".shelf .tiles")).flat_map(numbers_in).sum() == 2400
  }

  expect tab.count(css(".verdict-chain .shape")) == 7
  tab.click(css(".verdict-chain .rest"))
  expect tab.count(css(".verdict-chain .shape")) > 20
  expect tab.has_text(css(".bath"), "This browser has no WebGPU")
}

fn choose(tab: BrowserTab, title: Str) { tab.click(css("[role=tab]", showing: title)) }

test "choosing a puzzle shows its target, and pours its first try" {
  tab = open_page()
  choose(tab, "Star")
  expect tab.texts(css(".goal h2")) == ["Star"]
  expect tab.attribute(css(".goal .form-diamond"), "d")?.bytes.count(byte => byte == 'M') == 6
  expect tab.texts(css(".shape")) == ["2400 × 1"]

  // The first try closes up in threes.
  wait(6s)
  expect tab.texts(css(".verdict-dead_end .shape")).map(text => numbers_in(text)[1]) == [3]
  expect tab.texts(css(".yield p")) == ["0% of tiles in targets · goal 75%"]
}

test "an edge goes from a key to a lock to bare, and Undo goes back" {
  tab = open_page()
  tab.click("green glue")
  tab.click("Edge 2 of tile 1: bare")
  tab.click("Edge 2 of tile 1: green key")
  tab.click("Edge 2 of tile 1: green lock")
  expect tab.is_visible("Edge 2 of tile 1: bare") and tab.is_visible("Pour again")
  tab.click("Undo")
  expect tab.is_visible("Edge 2 of tile 1: green lock") and tab.is_visible("Pour this design")
}

test "a design only reaches the bath when it's poured, and then by its shares" {
  tab = open_page()
  tab.click("Remove tile 1")
  tab.click("Add a diamond")
  tab.click("More of tile 1")
  tab.click("More of tile 3")
  expect tab.texts(css(".shape")) != ["1200 × 1", "800 × 1", "400 × 1"]
  tab.click("Pour this design")
  expect tab.texts(css(".shape")) == ["1200 × 1", "800 × 1", "400 × 1"]
}

test "mending the ring earns a star, and both outlast a reload" {
  tab = open_page()
  tab.click("Remove tile 3")
  tab.click("Remove tile 2")
  tab.click("strong")
  tab.click("Pour this design")
  expect becomes_true(20s, () => tab.texts(css(".stars b")).has("★"))
  expect tab.has_text(css(".toast"), "★ Ring: 2")

  tab.reload()
  expect tab.texts(css(".stars b")).join("") == "★" and tab.count(css(".kind")) == 1
  expect tab.attribute("strong", "aria-pressed") == "true"
}

fn loose_tiles(tab: BrowserTab) -> Int {
  tab.texts(css(".verdict-loose .tiles")).flat_map(numbers_in).sum()
}

test "the bath can be hurried, paused and boiled" {
  tab = open_page()
  tab.click("Fast forward")
  wait(2s)
  tab.click("Pause")
  tab.type("Heat", "100")
  wait(1s)
  expect loose_tiles(tab) < 600 and tab.is_visible("100 °C")
  tab.click("Pause")
  wait(1s)
  expect loose_tiles(tab) > 2200
}

test "a shape can be picked from the shelf, or by tapping it in the bath" {
  tab = open_page()
  wait(1s)
  tab.click("Pause")
  tab.click("160 copies of 1 tile")
  expect tab.texts(css(".caption span")) == ["Not joined to anything"]
  tab.click("Light everything")
  expect tab.count(css(".caption")) == 0

  // The camera has gone to one of those triangles.
  wait(3s)
  tab.click(css("canvas"))
  expect tab.texts(css(".caption b")) == ["160 copies of 1 tile"]
}

test "a hint offers a solution, which Undo takes back" {
  tab = open_page()
  choose(tab, "Sun")
  tab.click("Hint")
  expect tab.has_text(css("dialog"), "enough rays to go around")
  tab.click("Show me a solution")
  expect tab.texts(css(".shape")) == ["2057 × 1", "343 × 1"]
  tab.click("Undo")
  expect tab.texts(css(".share span")) == ["1 part", "1 part"]
}

test "free play has no goal, and each recipe brings its own heat" {
  tab = open_page()
  choose(tab, "Free play")
  expect tab.count(css(".yield")) == 0 and tab.is_visible("76 °C")
  tab.click("Vines")
  expect tab.count(css(".kind")) == 5 and tab.is_visible("45 °C")
  expect not tab.is_visible("Add a tile")
  tab.click("Surprise me")
  expect tab.is_visible("Add a tile")
}
