import ./puzzles { Puzzle }
import ./recipes { surprise }

// None of these is a design, a yield, or a table of either.
const junk: List<Text> = ["null", "-1", "256", "0.5", `"all"`, "true", "[7]", `{"kinds":[]}`]

fn table_of(entries: [Text]) -> Text { `{` + entries.join(",") + `}` }

// About half of the picks leave their entries sound.
test "whichever entries of a save are damaged, all the others are kept" (picks: [(u8, u8); 9]) {
  var designs = List<Text>(), percents = List<Text>(), sound = Progress {}
  for at, (design_pick, yield_pick) in picks {
    (name, design, percent) = (Puzzle.all[at].name, surprise(at), u8(at * 10))
    (bad_design, bad_yield) = (junk.get(design_pick % 16), junk.get(yield_pick % 16))
    designs.push("\"{name}\":{bad_design else json.encode(design)}")
    percents.push("\"{name}\":{bad_yield else json.encode(percent)}")
    if bad_design is none { sound.designs[name] = design }
    if bad_yield is none { sound.best_percents[name] = percent }
  }

  text = table_of([`"designs":` + table_of(designs), `"best_percents":` + table_of(percents)])
  expect read_progress(text) == sound
}
