// Whatever the design, working out what can become of its builds mustn't hold up the page.
import random { Rng }
import ./design { Kind }
import ./form { Form }
import ./patch { Glue, key, lock }
import ./point { Point, steps_per_edge }
import ./puzzles { Puzzle }
import ./samples { color_cycle, grown, scatter_patches, wide_arc, wide_ring, within }

// This is done once for each pour or try.
fn forecast_in_time(design: Design) -> Forecast {
  within(500ms, () => Forecast(design, Puzzle.ladder.target()))
}

// Each report may have to judge all 2,400 tiles, so no build may take more than its share.
fn outlook_in_time(forecast: Forecast, tiles: [Tile]) -> Outlook {
  layout = Layout.of(tiles, forecast.design)
  outlook = within(100us * max(tiles.size, 20), () => forecast.outlook(layout))
  expect outlook.can_grow or not outlook.is_endless
  outlook
}

// Designs that have many strings, and few that repeat.
fn tangled(edit rng: Rng) -> Design {
  var design = copy color_cycle
  for edit kind in design.kinds {
    if rng.below(3) == 0 { kind = Kind(Form.all[rng.below(4)], copy kind.patches) }
  }

  scatter_patches(edit design, rng.below(3) * rng.below(20), 5, edit rng)
  design
}

test "any build of any design is judged in its share of a report" (seed: Int) {
  set_time_limit(120s)
  var rng = random.new(seed)
  design = tangled(edit rng)
  forecast = forecast_in_time(design)
  for size in [1, 2, 5, 20, 30] { _ = outlook_in_time(forecast, grown(size, design, edit rng)) }
}

test "a ring is judged in its share of a report, whatever faces into it" (seed: Int) {
  set_time_limit(120s)
  var rng = random.new(seed), design = wide_ring(true)
  scatter_patches(edit design, rng.below(4), 5, edit rng)
  forecast = forecast_in_time(design)
  for size in 32..=36 { _ = outlook_in_time(forecast, wide_arc(size)) }
}

test "a crystal whose free patches are all walled in is judged in its share of a report" {
  set_time_limit(120s)
  kinds: List<Kind> = [Kind(:square), Kind(:square, [some(key(:red)); 4])]
  design = Design { kinds: kinds + [Kind(:hexagon, [some(lock(:red)); 6])] }
  tiles = List.filled_by(48 * 50, at => {
    (x, y) = (at % 48, at / 48)
    Tile {
      kind: Int(0 < x < 47 and 0 < y < 49),
      piece: Piece {
        form: :square,
        center: Point { a: x * steps_per_edge, d: y * steps_per_edge },
      },
    }
  })

  expect not outlook_in_time(forecast_in_time(design), tiles).can_grow
}

// These are the slowest that a search among designs has found.
const slow_kinds: List<List<Kind>> = [
  [
    Kind(:diamond, [key(:violet), lock(:red), lock(:blue)]),
    Kind(:diamond, [key(:red), key(:violet), lock(:blue), key(:blue)]),
    Kind(:hexagon, [lock(:blue), lock(:violet), none, key(:yellow), none, key(:green)]),
    Kind(:square, [key(:violet), lock(:blue), key(:blue), key(:red)]),
    Kind(:hexagon, [key(:red), key(:violet), key(:violet), lock(:blue), lock(:blue), key(:blue)]),
  ],
  [
    Kind(:square, [lock(:violet), key(:violet), key(:red), lock(:yellow)]),
    Kind(:square, [key(:green), lock(:yellow), key(:violet), lock(:yellow)]),
    Kind(:diamond, [lock(:yellow), lock(:violet), key(:violet), key(:red)]),
    Kind(:hexagon, [lock(:blue), lock(:violet), key(:yellow), key(:violet), key(:red)]),
    Kind(:diamond, [none, lock(:blue), lock(:red), key(:violet)]),
  ],
]

test "a design whose loose tiles take a long search is still poured and judged in time" {
  set_time_limit(120s)
  design = Design { kinds: each(slow_kinds) }
  forecast = forecast_in_time(design)
  var rng = random.new(1)
  for size in 1..=20 { _ = outlook_in_time(forecast, grown(size, design, edit rng)) }
}
