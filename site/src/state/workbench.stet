// The puzzle that the player is on, and her designs and best yields, which the browser keeps.
import storage
import ../rules/design { Design }
import ../rules/progress { Progress, read_progress }
import ../rules/puzzles { Puzzle }

live progress = storage.slot("progress", Progress(), from_text: read_progress)

pub var puzzle = Puzzle.ring
pub live draft = @progress.value.design(@puzzle)
pub live can_undo = @progress.value.can_undo(@puzzle)

pub fn open(chosen: Puzzle) { @puzzle = chosen }

pub fn change(make_change: fn(edit Design)) {
  var design = copy @draft
  make_change(edit design)
  adopt(design)
}

pub fn adopt(design: Design) {
  played = @puzzle
  @progress.change(it => it.adopt(played, design))
}

pub fn undo_change() {
  played = @puzzle
  @progress.change(it => it.undo(played))
}

pub fn stars(of: Puzzle) -> Int { @progress.value.stars(of) }

// Returns true if this yield earns a new star.
pub fn record_yield(poured: Design, percent: Int) -> Bool {
  played = @puzzle
  if not @progress.value.is_new_best(played, poured, percent) { return false }

  // Another tab may have saved a better yield, which this one hasn't heard of yet.
  @progress.change(it => it.record(played, poured, percent))
}
