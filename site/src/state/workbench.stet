// The puzzle that the player is on, and her designs and best yields, which the browser keeps.
import json { Json }
import storage
import ../rules/design { Design }
import ../rules/puzzles { Puzzle }

// Each map's keys are the names of puzzles.
data Progress { designs: Map<Text, Design> = Map(), best_percents: Map<Text, u8> = Map() }
Progress is Json

live progress = storage.slot("progress", Progress {})

pub var puzzle = Puzzle.ring
pub live draft = @progress.value.designs.get(@puzzle.name) else @puzzle.first_try()

pub fn open(chosen: Puzzle) { @puzzle = chosen }

pub fn stars(of: Puzzle) -> Int { of.stars(best_percent(of)) }
pub fn best_percent(of: Puzzle) -> Int { @progress.value.best_percents.get(of.name) else 0 }

// Returns true if this yield earns a new star.
pub fn record_yield(percent: Int) -> Bool {
  (name, is_new_star) = (@puzzle.name, @puzzle.stars(percent) > stars(@puzzle))
  if percent > best_percent(@puzzle) {
    @progress.change(it => it.best_percents[name] = u8(percent))
  }

  is_new_star
}
