// All that the browser keeps for a player.
import json { Json, RawJson }
import ./design { Design }

// Each map's keys are the names of puzzles.
pub data Progress { designs: Map<Text, Design> = Map(), best_percents: Map<Text, u8> = Map() }
pub Progress is Json { is_saved = true }

// A damaged save is read an entry at a time, so that a bad one costs no other.
pub fn read_progress(text: Str) -> Progress? {
  if json.try_decode<Progress>(text) is some(whole) { return whole }
  tables = try json.try_decode<Map<Text, RawJson>>(text)
  Progress {
    designs: sound_entries<Design>(tables, "designs"),
    best_percents: sound_entries<u8>(tables, "best_percents"),
  }
}

fn sound_entries<T: Json + Owned>(tables: Map<Text, RawJson>, name: Str) -> Map<Text, T> {
  var sound = Map<Text, T>()
  found = tables.get(name) else return sound
  entries = json.try_decode<Map<Text, RawJson>>(found.text()) else return sound
  for puzzle, entry in entries {
    if json.try_decode<T>(entry.text()) is some(value) { sound[puzzle] = value }
  }

  sound
}
