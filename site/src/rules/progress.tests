import ./design { Kind, Strength }
import ./patch { lock }
import ./recipes { surprise }

// None of these is a design, a list of designs, a yield or a mark.
const junk: List<Text> = ["null", "-1", "256", "0.5", `"all"`, "true", "[7]", `{"kinds":[]}`]

fn table_of(entries: [Text]) -> Text { `{` + entries.join(",") + `}` }

// About half of the picks leave their entries sound.
fn add_entry<T: Json + Copy + Owned>(
  name: Str,
  value: T,
  pick: u8,
  edit texts: List<Text>,
  edit sound: Map<Text, T>,
) {
  bad = junk.get(pick % 16)
  texts.push("\"{name}\":{bad else json.encode(value)}")
  if bad is none { sound[name] = value }
}

test "whichever entries of a save are damaged, all the others are kept" (picks: [[u8; 4]; 9]) {
  var designs = List<Text>(), earlier = List<Text>(), percents = List<Text>()
  var marks = List<Text>(), sound = Progress()
  for at, pick in picks {
    name = Puzzle.all[at].name
    history: List<Design> = [surprise(at + 10), surprise(at + 20)]
    add_entry(name, surprise(at), pick[0], edit designs, edit sound.designs)
    add_entry(name, history, pick[1], edit earlier, edit sound.earlier_designs)
    add_entry(name, u8(at * 10), pick[2], edit percents, edit sound.best_percents)
    add_entry<StarCount>(name, at % 4, pick[3], edit marks, edit sound.own_stars_when_seen)
  }

  text = table_of([
    `"designs":` + table_of(designs),
    `"earlier_designs":` + table_of(earlier),
    `"best_percents":` + table_of(percents),
    `"own_stars_when_seen":` + table_of(marks),
  ])
  expect read_progress(text) == sound
  is_whole = picks.all(four => four.all(pick => pick % 16 >= junk.size))
  expect how_much_is_read(text) == if is_whole { Reading.whole } else { :partial }
  expect how_much_is_read(json.encode(sound)) == :whole
}

type Play = see | adopt_solution | start_over | undo | reload | reach(u8)

// The model has a list of each puzzle's stars, which says of each whether it's helped.
test "a star is helped just if its puzzle's solution had been seen" (plays: List<(Bool, Play)>) {
  var progress = Progress(), seen = Set<Puzzle>(), earned = Map<Puzzle, List<Bool>>()
  for (is_ring, play) in plays {
    puzzle = if is_ring { Puzzle.ring } else { :ladder }
    edit stars = earned.get_or_insert(puzzle, [])
    match play {
      :see => {
        progress.mark_seen(puzzle)
        seen.add(puzzle)
      }
      :adopt_solution => progress.adopt(puzzle, puzzle.solution() else panic("it has one"))
      :start_over => progress.adopt(puzzle, puzzle.first_try())
      :undo => progress.undo(puzzle)
      :reload => progress = read_progress(json.encode(progress)) else panic("it's sound")
      :reach(number) => {
        (in_bath, percent, had) = (progress.design(puzzle), Int(number) % 101, stars.size)
        while in_bath != puzzle.first_try()
            and stars.size < 3
            and 3 * percent >= (stars.size + 1) * puzzle.goal {
          stars.push(seen.has(puzzle))
        }

        expect progress.record(puzzle, in_bath, percent) == (stars.size > had)
      }
    }

    helped = stars.count(is_helped => is_helped)
    expect progress.tally(puzzle) == Stars { own: stars.size - helped, helped }
  }
}

test "stars that a seen puzzle has lost to damage come back as helped" {
  text = `{"best_percents":{"ring":` + each("101", "256") + `},"own_stars_when_seen":{"ring":2}}`
  var progress = read_progress(text) else panic("it's an object")
  expect progress.tally(:ring) == Stars { own: 0, helped: 0 }
  expect progress.record(:ring, surprise(1), 75)
    and progress.tally(:ring) == Stars { own: 0, helped: 3 }
}

// No design takes more text than these, and each step's differs from the one before.
fn largest_design(step: Int) -> Design {
  Design {
    kinds: List.filled(5, Kind(:hexagon, [some(lock(:yellow)); 6], share: 10 + step % 3)),
    strengths: List.filled(5, Strength.strong),
  }
}

test "Undo goes back a hundred steps in each puzzle, and the fullest save fits a browser" {
  var progress = Progress()
  for puzzle in Puzzle.all {
    for step in 0..=110 { progress.adopt(puzzle, largest_design(step)) }
  }

  text = json.encode(progress)
  expect text.size < 1_200_000 and read_progress(text) == progress
  expect how_much_is_read(text) == :whole
  for step in reverse 10..110 {
    progress.undo(:sun)
    expect progress.design(:sun) == largest_design(step)
  }

  expect not progress.can_undo(:sun) and progress.can_undo(:star)
}
