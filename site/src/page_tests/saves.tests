// What the page makes of a save that is sound, older or damaged, or that other tabs share.
import test_tabs { BrowserTab, css, wait }
import ./driving { choose, open_page, play_until, pour_solution }
import ./reading { expect_stars, fresh_ring_cards, is_on, messages, star_marks, stars, yield_shown }

with test_tabs

const saved_kind = `{"form":"triangle","patches":[{"glue":"red","role":"key"},null,null],"share":4}`
const saved_strengths = `"strengths":["weak","firm","firm","firm","firm"]`
const saved_yields = `"best_percents":{"ring":25,"star":100,"ladder":24}`

const saved_progress =
  `{"designs":{"ring":{"kinds":[` + saved_kind + `],` + saved_strengths + `}},` + saved_yields + `}`

const afresh_message = "Your saved game couldn't be read, so the game starts afresh."
const rest_kept_message = "Part of your saved game couldn't be read. The rest was kept."
const older_save = `{` + saved_yields + `}`

// Checks that she's told, saves a change to the ring's design, and checks that the damaged text can
// still be had.
fn expect_to_be_set_aside(tab: BrowserTab, damaged: Str, under: Str) {
  earned = stars(tab)
  expect messages(tab)
    == [if under == "progress.unread" { afresh_message } else { rest_kept_message }]
  tab.click("strong")
  tab.reload()
  expect stars(tab) == earned and messages(tab).is_empty()
  expect is_on(tab, "strong") and tab.stored(:local, under) == damaged
}

// ## Sound saves

test "saved progress brings back the designs and the stars" {
  tab = open_page(saved: saved_progress)
  expect stars(tab) == [1, 3, 0, 0, 0, 0, 0, 2]
  expect tab.texts(css(".share span")) == ["4 parts"] and tab.texts(css(".shape")) == ["2400 × 1"]
}

test "a sound save, an older one or none at all brings no message" {
  tab = open_page()
  tab.store(:local, "progress", each(none, some("\{}"), some(older_save), some(saved_progress)))
  tab.reload()
  expect messages(tab).is_empty()
  tab.click("strong")
  tab.reload()
  expect messages(tab).is_empty()
}

test "an older save's stars stay her own, and those that she earns after a solution are helped" {
  set_time_limit(300s)
  tab = open_page(saved: older_save)
  expect star_marks(tab) == ["★☆☆", "★★★", "☆☆☆", "☆☆☆", "☆☆☆", "☆☆☆", "☆☆☆", "★★☆"]
  expect messages(tab).is_empty()
  pour_solution(tab, "Ring")
  expect_stars(tab, "★☆☆", "1 of 3 stars")
  play_until(tab, 50)
  expect messages(tab).first()
    == "★✦ Ring: {yield_shown(tab)}% of the tiles have found their places. 1 star is helped."
  play_until(tab, 75)
  expect messages(tab).first()
    == "★✦✦ Ring: {yield_shown(tab)}% of the tiles have found their places. 2 stars are helped."
  expect_stars(tab, "★✦✦", "3 of 3 stars, 2 helped")
  tab.reload()
  expect_stars(tab, "★✦✦", "3 of 3 stars, 2 helped")

  pour_solution(tab, "Star")
  play_until(tab, 25)
  expect_stars(tab, "★★★", "3 of 3 stars")
  expect messages(tab).is_empty()
}

test "a saved yield for an unknown puzzle is passed over" {
  tab = open_page(saved: saved_progress.replace(`"star"`, `"moon"`))
  expect stars(tab) == [1, 0, 0, 0, 0, 0, 0, 2] and messages(tab).is_empty()
}

// ## Damaged saves

test "a save that can't be read at all starts a new game, and is set aside at the next save" {
  damaged = each("[]", saved_progress.replace(`24}}`, "2"))
  tab = open_page(saved: damaged)
  expect stars(tab) == [0; 8] and tab.texts(css(".shape")) == fresh_ring_cards
  expect_to_be_set_aside(tab, damaged, "progress.unread")
}

test "a damaged save brings a message that says what was kept, and stays until it's dismissed" {
  set_time_limit(120s)
  (damaged, message, kept) = each(
    (older_save.first_bytes(older_save.size - 3), afresh_message, [0; 8]),
    (older_save.replace("100", "256"), rest_kept_message, [1, 0, 0, 0, 0, 0, 0, 2]),
  )
  tab = open_page(saved: damaged)
  expect stars(tab) == kept and messages(tab) == [message]
  tab.click("Pause")
  tab.click("strong")
  choose(tab, "Star")
  wait(20s)
  expect messages(tab) == [message]
  tab.click("Dismiss")
  wait(1s)
  expect messages(tab).is_empty()

  // Her change has mended the save, so more damage is news again.
  tab.store(:local, "progress", older_save.replace("100", "256"))
  expect messages(tab) == [rest_kept_message]
}

test "whatever part of a save is lost, she's told so once, even if it happens as she plays" {
  set_time_limit(300s)
  (good, bad, message) = each(
    (saved_progress, "", afresh_message),
    (saved_progress, "null", afresh_message),
    (`24}}`, `24}}}`, afresh_message),
    (`"star":100`, `"star":101`, rest_kept_message),
    (`"star":100`, `"star":null`, rest_kept_message),
    (`"star":100`, `"star":100,"star":0`, rest_kept_message),
    (saved_yields, `"best_percents":null`, rest_kept_message),
    (`"best_percents"`, `"best_pertents"`, rest_kept_message),
    (`"share"`, `"shore"`, rest_kept_message),
    (`{"designs"`, `{"earlier_designs":{"sun":[7]},"designs"`, rest_kept_message),
  )
  damaged = saved_progress.replace(good, bad)
  tab = open_page(saved: damaged)
  expect messages(tab) == [message]

  // Another tab's saves don't bring it back, even where they keep the damaged entry.
  tab.click("Dismiss")
  other = open_page()
  other.click("strong")
  other.click("weak")
  wait(1s)
  expect messages(tab).is_empty()

  tab.store(:local, "progress", saved_progress)
  expect messages(tab).is_empty()
  tab.store(:local, "progress", damaged)
  if message == afresh_message {
    // An open tab loses nothing to a save that it can't read at all, and saves its own over it.
    tab.click("strong")
    expect messages(tab).is_empty()
    tab.reload()
    expect stars(tab) == [1, 3, 0, 0, 0, 0, 0, 2] and messages(tab).is_empty()
  } else {
    expect messages(tab) == [message]
  }
}

test "a damaged design gives way to the first try, and is set aside at the next save" {
  set_time_limit(120s)
  (good, bad) = each(
    (`"triangle"`, `"pentagon"`),
    (`"red"`, `"pink"`),
    (`null,null`, `null`),
    (`null,null`, `null,null,{"glue":"red","role":"lock"}`),
    (`"share":4`, `"share":0`),
    (`"share":4`, `"share":13`),
    (saved_kind, ""),
    (saved_kind, List.filled(6, saved_kind).join(",")),
    (`"weak",`, ""),
  )
  damaged = saved_progress.replace(good, bad)
  tab = open_page(saved: damaged)
  expect stars(tab) == [1, 3, 0, 0, 0, 0, 0, 2]
  expect tab.texts(css(".shape")) == fresh_ring_cards
  expect_to_be_set_aside(tab, damaged, "progress.replaced")
}

test "one bad number in a save costs no other star, and no design" {
  damaged = saved_progress.replace(`"star":100`, `"star":` + each("-1", "256", `"all"`))
  tab = open_page(saved: damaged)
  expect stars(tab) == [1, 0, 0, 0, 0, 0, 0, 2] and tab.texts(css(".share span")) == ["4 parts"]
  expect_to_be_set_aside(tab, damaged, "progress.replaced")
}

test "damage to all the yields costs no design, and damage to all the designs costs no star" {
  bad = each("null", "-1", "256", "0.5", `"all"`, "true", "[7]", `{"kinds":[]}`)
  tab = open_page(saved: saved_progress.replace(saved_yields, `"best_percents":` + bad))
  expect stars(tab) == [0; 8] and tab.texts(css(".share span")) == ["4 parts"]
  tab.store(:local, "progress", `{"designs":` + "{bad},{saved_yields}}")
  tab.reload()
  expect stars(tab) == [1, 3, 0, 0, 0, 0, 0, 2] and tab.count(css(".kind")) == 3
}

test "a saved yield of over 100% earns nothing, and gives way to a real one" {
  set_time_limit(120s)
  tab = open_page(
    saved: saved_progress.replace(`"ring":25`, `"ring":25,"pinwheel":` + each("101", "255"))
  )
  expect stars(tab) == [1, 3, 0, 0, 0, 0, 0, 2] and tab.texts(css(".share span")) == ["4 parts"]
  pour_solution(tab, "Pinwheel")
  wait(4s)
  tab.reload()
  expect stars(tab) == [1, 3, 0, 2, 0, 0, 0, 2]
}

test "a damaged mark counts as none, and costs no other entry" {
  set_time_limit(120s)
  marks = `{"own_stars_when_seen":{"star":` + each("4", "-1", "null", `"all"`) + `,"ladder":1},`
  damaged = saved_progress.replace(`{"designs"`, marks + `"designs"`)
  tab = open_page(saved: damaged)
  expect star_marks(tab) == ["★☆☆", "★★★", "☆☆☆", "☆☆☆", "☆☆☆", "☆☆☆", "☆☆☆", "★✦☆"]
  expect tab.texts(css(".share span")) == ["4 parts"]
  expect_to_be_set_aside(tab, damaged, "progress.replaced")
}

// ## Several tabs

test "tabs that play at the same time keep each other's stars" {
  set_time_limit(120s)
  (first, second, third) = (open_page(), open_page(), open_page())
  pour_solution(first, "Pinwheel")
  pour_solution(second, "Star")
  choose(third, "Pinwheel")
  wait(4s)
  first.reload()
  for tab in [first, second, third] { expect stars(tab) == [0, 1, 0, 2, 0, 0, 0, 0] }
}

test "a tab that missed another's save doesn't lose that design by saving over it" {
  tab = open_page()
  tab.store(:local, "progress", saved_progress, is_heard: false)
  tab.click("Add a diamond")
  expect tab.count(css(".kind")) == 4 and tab.is_enabled("Undo")
  tab.click("Undo")
  expect tab.texts(css(".share span")) == ["4 parts"]
}
