// The puzzle that the player is on, and her designs and stars, which the browser keeps.
import storage
import widgets/toasts
import ../rules/design { Design }
import ../rules/progress { Progress, Reading, Stars, how_much_is_read, read_progress }
import ../rules/puzzles { Puzzle }
import ../views/words

const save_key = "progress"

live progress =
  storage.slot(save_key, Progress(), from_text: read_progress, on.outside_change: check_save())

// What the last check of the save found. Some damage outlasts saving, and she's told just once.
var reading: Reading? = none

pub var puzzle = Puzzle.ring
pub live draft = @progress.value.design(@puzzle)
pub live can_undo = @progress.value.can_undo(@puzzle)

pub fn open(chosen: Puzzle) { @puzzle = chosen }

pub fn change(make_change: fn(edit Design)) {
  var design = copy @draft
  make_change(edit design)
  adopt(design)
}

pub fn adopt(design: Design) {
  played = @puzzle
  @progress.change(it => it.adopt(played, design))
}

pub fn undo_change() {
  played = @puzzle
  @progress.change(it => it.undo(played))
}

pub fn mark_seen() {
  played = @puzzle
  @progress.change(it => it.mark_seen(played))
}

pub fn stars(of: Puzzle) -> Stars { @progress.value.tally(of) }

// Records a yield, and tells her if it earns a new star.
pub fn award_stars(in_bath: Design, percent: Int) {
  played = @puzzle
  if not @progress.value.is_new_best(played, in_bath, percent) { return }

  // Another tab may have saved a better yield or a mark, which this one hasn't heard of yet.
  has_new_star = @progress.change(it => it.record(played, in_bath, percent))
  if has_new_star {
    toasts.show(words.new_star(played, stars(played), percent), kind: :success)
  }
}

// Checks the save as the page opens, and after each of this tab's changes until it's whole.
task watch_save {
  restart on @progress.value

  if @reading != :whole { check_save() }
}

fn check_save() {
  found = Storage.get(:local, save_key).map(text => how_much_is_read(text)) else Reading.whole
  if found == @reading { return }
  @reading = found
  message = match found {
    :whole => return
    :partial => "Part of your saved game couldn't be read. The rest was kept."
    :nothing => "Your saved game couldn't be read, so the game starts afresh."
  }

  toasts.show(message, kind: :warning, duration: 0s)
}
