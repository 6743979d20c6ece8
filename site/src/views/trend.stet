// A chart of how the tiles have moved among the shelf's sections in the last minute.
import ../rules/report { Verdict }
import ../state/chart
import ../state/session { tile_count }

pub view Trend() {
  <svg
    class="trend"
    viewBox="0 0 100 100"
    preserveAspectRatio="none"
    role="img"
    tabindex="0"
    aria-label="Each section's share of the tiles, over the last minute"
    data-tip="Each section's share of the tiles, over the last minute"
  >
    // Each band reaches down to the floor, and the earlier sections are drawn over it.
    for verdict in Verdict.all.reversed() {
      <path class="verdict-{verdict.name}" d={band(chart.points, verdict)}/>
    }
  </svg>
}

fn band(samples: [List<Int>], verdict: Verdict) -> Text {
  var path = "M0 100"
  for at, tiles in samples {
    x = 100.0 * F64(at) / F64(max(samples.size - 1, 1))
    y = 100.0 - 100.0 * F64(tiles[..Int(verdict) + 1].sum()) / F64(tile_count)
    path.add("L{x.to_fixed(1)} {y.to_fixed(1)}")
  }

  path + "H100V100Z"
}

expect band([[0, 0, 2400], [240, 360, 1800]], :promising) == "M0 100L0.0 100.0L100.0 75.0H100V100Z"
