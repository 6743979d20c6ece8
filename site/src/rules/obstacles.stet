// An assembly's own tiles, as they lie in the way of a string that grows from it.
import vectors { vec2 }
import ../bath/grid { Grid }
import ../bath/pose { Pose }
import ./point { Vec }

// Tiles whose centers are farther apart than this can't overlap.
pub const touching_distance = 2.0

// The tiles' centers are all within `radius` of the origin.
pub type Obstacles { pub readonly radius: F64, poses: List<Pose>, grid: Grid }

pub fn Obstacles.new(take poses: List<Pose>) -> Obstacles {
  radius = radius_of(poses)
  var grid = Grid(radius, touching_distance, poses.size)
  for at, pose in poses { grid.add(at, pose.at) }
  Obstacles { radius, poses, grid }
}

pub fn radius_of(poses: [Pose]) -> F64 {
  var radius = 0.0
  for pose in poses { radius = max(radius, pose.at.length()) }
  radius
}

pub fn Obstacles.block(self, pose: Pose) -> Bool { @any_near(pose.at, own => own.overlaps(pose)) }

fn Obstacles.any_near(self, at: Vec, test: fn(Pose) -> Bool) -> Bool {
  var is_found = false
  @grid.each_near(at, other => {
    if not is_found { is_found = test(@poses[other]) }
  })

  is_found
}

// A path runs along any string, through the middle of each join, with 0.43 of an edge to spare on
// both sides. No point of a cell is 0.09 from its center, so that path only meets cells whose
// centers are clear by this much.
const clearance = 0.34
const cells_per_edge = 8.0

pub type Cell = (Int, Int)

// Returns false only if no string with a join at this point could ever get away from the assembly.
// `walled_in` saves the cells that earlier calls have found no way out of.
pub fn Obstacles.let_out(self, from: Vec, edit walled_in: Set<Cell>) -> Bool {
  var pending: List<Cell> = [(line_of(from.x), line_of(from.y))], seen = Set<Cell>()
  while pending.pop() is some((x, y)) {
    if walled_in.has((x, y)) or not seen.add((x, y)) { continue }
    at = vec2(F64(x), F64(y)) / cells_per_edge
    if at.length() > @radius + touching_distance { return true }
    if @any_near(at, own => own.has_edge_within(clearance, at)) { continue }
    pending.extend([(x - 1, y), (x, y - 1), (x, y + 1), (x + 1, y)])
  }

  walled_in.add_all(seen)
  false
}

fn line_of(coordinate: F64) -> Int {
  (coordinate * cells_per_edge).round().to_int() else panic("an assembly is finite")
}
