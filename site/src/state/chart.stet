// What the shelf's chart is drawn from.
import ../rules/report { Report }

const most_points = 150

// Each point has the number of tiles in each section. The oldest comes first.
pub var points = List<List<Int>>()

pub fn clear() { @points.clear() }

pub fn add_point(report: Report) {
  @points.push(report.sections.map(section => section.tiles()))
  if @points.size > most_points { _ = @points.remove(0) }
}
