// The puzzle that the player is on, and her designs and best yields, which the browser keeps.
import storage
import extra/undo
import ../rules/design { Design }
import ../rules/progress { Progress, read_progress }
import ../rules/puzzles { Puzzle }
import ../rules/yields

live progress = storage.slot(
  "progress",
  Progress {},
  from_text: read_progress,
  on.outside_change: @history.clear(),
)

pub var puzzle = Puzzle.ring
pub live draft = @progress.value.designs.get(@puzzle.name) else @puzzle.first_try()
pub var history = undo.History<Design>.new()

pub fn open(chosen: Puzzle) {
  @puzzle = chosen
  @history.clear()
}

pub fn change(make_change: fn(edit Design)) {
  var design = copy @draft
  make_change(edit design)
  adopt(design)
}

pub fn adopt(design: Design) {
  if design == @draft { return }
  @history.record(@draft)
  save(design)
}

pub fn undo_change() {
  var design = copy @draft
  if @history.undo(edit design) { save(design) }
}

fn save(design: Design) {
  name = @puzzle.name
  @progress.change(it => it.designs[name] = design)
}

pub fn stars(of: Puzzle) -> Int { of.stars(best_percent(of)) }
pub fn best_percent(of: Puzzle) -> Int { yields.best(@progress.value.best_percents, of) }

// Returns true if this yield earns a new star.
pub fn record_yield(percent: Int) -> Bool {
  (played, is_new_star) = (@puzzle, @puzzle.stars(percent) > stars(@puzzle))
  if percent > best_percent(@puzzle) {
    // Another tab may have saved a better yield, which this one hasn't heard of yet.
    @progress.change(it => yields.record(edit it.best_percents, played, percent))
  }

  is_new_star
}
