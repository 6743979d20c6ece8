// All that the browser keeps for a player.
import json { Json, RawJson }
import ./design { Design }
import ./puzzles { Puzzle }
import ./yields

// With this many for every puzzle, a save takes at most 1.2 of the 5 MB that a browser allows.
const most_undos = 100

pub type StarCount = Int where 0 <= it <= 3

// Each map's keys are the names of puzzles. A puzzle's earlier designs are oldest first. An entry
// in `own_stars_when_seen` is the mark that its solution has been shown.
pub type Progress {
  designs: Map<Text, Design> = Map(),
  earlier_designs: Map<Text, List<Design>> = Map(),
  best_percents: Map<Text, u8> = Map(),
  own_stars_when_seen: Map<Text, StarCount> = Map(),
}

pub Progress is Json { is_saved = true }

pub fn Progress.new() -> Progress { Progress {} }

pub fn Progress.design(self, puzzle: Puzzle) -> Design {
  @designs.get(puzzle.name) else puzzle.first_try()
}

fn Progress.history(self, puzzle: Puzzle) -> [Design] { @earlier_designs.get(puzzle.name) else [] }

pub fn Progress.can_undo(self, puzzle: Puzzle) -> Bool { not @history(puzzle).is_empty() }

pub fn Progress.adopt(edit self, puzzle: Puzzle, design: Design) {
  claim @design(puzzle) == design and @differs_only_in(puzzle, old self)

  // The design that's replaced is kept, and only the oldest of a full history is forgotten.
  claim if design == old @design(puzzle) {
    identical(self, old self)
  } else {
    @history(puzzle)
      == (old @history(puzzle))[Int(old @history(puzzle).size >= 100)..] + [old @design(puzzle)]
  }

  replaced = @design(puzzle)
  if design == replaced { return }
  var history: List<Design> = @history(puzzle)
  if history.size >= most_undos { _ = history.remove(0) }
  history.push(replaced)
  @earlier_designs[puzzle.name] = history
  @designs[puzzle.name] = design
}

pub fn Progress.undo(edit self, puzzle: Puzzle) {
  claim @differs_only_in(puzzle, old self)
  claim if old @history(puzzle).is_empty() {
    identical(self, old self)
  } else {
    @history(puzzle) + [@design(puzzle)] == old @history(puzzle)
  }

  var history: List<Design> = @history(puzzle)
  @designs[puzzle.name] = history.pop() else return
  @earlier_designs[puzzle.name] = history
}

// Every yield and mark is as it was, and so are the other puzzles' designs and histories.
spec fn Progress.differs_only_in(self, puzzle: Puzzle, before: Progress) -> Bool {
  @best_percents == before.best_percents
    and @own_stars_when_seen == before.own_stars_when_seen
    and every other: Puzzle {
      other == puzzle
        or (@design(other) == before.design(other) and @history(other) == before.history(other))
    }
}

// ## Stars

fn Progress.best_percent(self, puzzle: Puzzle) -> Int { yields.best(@best_percents, puzzle) }

fn Progress.stars(self, puzzle: Puzzle) -> Int { puzzle.stars(@best_percent(puzzle)) }

fn Progress.has_seen(self, puzzle: Puzzle) -> Bool { @own_stars_when_seen.has(puzzle.name) }

fn Progress.own_stars(self, puzzle: Puzzle) -> Int {
  claim 0 <= result <= @stars(puzzle) and (@has_seen(puzzle) or result == @stars(puzzle))

  // There are fewer stars than the mark says if the yield has been damaged since.
  min(@own_stars_when_seen.get(puzzle.name) else return @stars(puzzle), @stars(puzzle))
}

pub data Stars { own: Int, helped: Int }

pub fn Stars.total(self) -> Int { @own + @helped }

pub fn Progress.tally(self, puzzle: Puzzle) -> Stars {
  claim result.own == @own_stars(puzzle) and result.total() == @stars(puzzle)

  own = @own_stars(puzzle)
  Stars { own, helped: @stars(puzzle) - own }
}

pub fn Progress.mark_seen(edit self, puzzle: Puzzle) {
  claim every each_puzzle: Puzzle {
    @has_seen(each_puzzle) == (each_puzzle == puzzle or old @has_seen(each_puzzle))
  }

  // Looking costs her no star, makes none helped, and makes no helped one her own.
  claim every each_puzzle: Puzzle { @own_stars(each_puzzle) == old @own_stars(each_puzzle) }
  claim identical(self, Progress { ..old self, own_stars_when_seen: @own_stars_when_seen })

  @own_stars_when_seen[puzzle.name] = @own_stars(puzzle)
}

pub fn Progress.is_new_best(self, puzzle: Puzzle, in_bath: Design, percent: Int) -> Bool {
  percent > @best_percent(puzzle) and in_bath != puzzle.first_try()
}

// This is the only way to earn a star. Returns true if it earns a new one.
pub fn Progress.record(edit self, puzzle: Puzzle, in_bath: Design, percent: Int) -> Bool {
  require 0 <= percent <= 100

  // A first try changes nothing, and any other design's yield counts.
  claim if in_bath == puzzle.first_try() {
    identical(self, old self)
  } else {
    @best_percent(puzzle) == max(old @best_percent(puzzle), percent)
  }

  claim result == (@stars(puzzle) > old @stars(puzzle))
  claim every other: Puzzle {
    other == puzzle or @best_percent(other) == old @best_percent(other)
  }

  claim @designs == old @designs and @earlier_designs == old @earlier_designs
  claim every each_puzzle: Puzzle { @has_seen(each_puzzle) == old @has_seen(each_puzzle) }

  // No star is ever taken away, and none of her own turns into a helped one.
  claim every each_puzzle: Puzzle {
    @stars(each_puzzle) >= old @stars(each_puzzle)
      and @own_stars(each_puzzle) >= old @own_stars(each_puzzle)
  }

  // No star that she earns after seeing a solution is her own.
  claim every each_puzzle: Puzzle {
    not old @has_seen(each_puzzle) or @own_stars(each_puzzle) == old @own_stars(each_puzzle)
  }

  if not @is_new_best(puzzle, in_bath, percent) { return false }
  had = @stars(puzzle)

  // A mark mustn't go on counting stars that were lost to damage, or they'd come back as her own.
  if @has_seen(puzzle) { @mark_seen(puzzle) }
  yields.record(edit @best_percents, puzzle, percent)
  @stars(puzzle) > had
}

// ## Reading a save

// A damaged save is read an entry at a time, so that a bad one costs no other.
pub fn read_progress(text: Str) -> Progress? {
  if json.try_decode<Progress>(text) is some(whole) { return whole }
  tables = try json.try_decode<Map<Text, RawJson>>(text)
  Progress {
    designs: sound_entries<Design>(tables, "designs"),
    earlier_designs: sound_entries<List<Design>>(tables, "earlier_designs"),
    best_percents: sound_entries<u8>(tables, "best_percents"),
    own_stars_when_seen: sound_entries<StarCount>(tables, "own_stars_when_seen"),
  }
}

// How much of a save the page can use.
pub type Reading = whole | partial | nothing

pub fn how_much_is_read(text: Str) -> Reading {
  if is_sound(text) { :whole } else if read_progress(text) is none { :nothing } else { :partial }
}

// This is stricter than reading, which passes over a null table or a name that it doesn't know.
fn is_sound(text: Str) -> Bool {
  saved = json.decode_strict<Progress>(text) catch _ { return false }
  saved.best_percents.all((_, percent) => yields.is_possible(percent))
}

fn sound_entries<T: Json + Owned>(tables: Map<Text, RawJson>, name: Str) -> Map<Text, T> {
  var sound = Map<Text, T>()
  found = tables.get(name) else return sound
  entries = json.try_decode<Map<Text, RawJson>>(found.text()) else return sound
  for puzzle, entry in entries {
    if json.try_decode<T>(entry.text()) is some(value) { sound[puzzle] = value }
  }

  sound
}
