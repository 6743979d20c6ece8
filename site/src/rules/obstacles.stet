// An assembly's own tiles, as they lie in the way of whatever grows from it.
import ../bath/grid { Grid }
import ../bath/pose { Pose }
import ./layout { Tile }

// Tiles whose centers are farther apart than this can't overlap.
pub const touching_distance = 2.0

// The tiles' centers are all within `radius` of the origin.
pub type Obstacles { pub readonly radius: F64, poses: List<Pose>, grid: Grid }

pub fn Obstacles.of(tiles: [Tile]) -> Obstacles {
  poses = tiles.map(tile => Pose.of(tile.piece))
  radius = radius_of(poses)
  var grid = Grid(radius, touching_distance, poses.size)
  for at, pose in poses { grid.add(at, pose.at) }
  Obstacles { radius, poses, grid }
}

pub fn radius_of(poses: [Pose]) -> F64 {
  var radius = 0.0
  for pose in poses { radius = max(radius, pose.at.length()) }
  radius
}

pub fn Obstacles.block(self, pose: Pose) -> Bool {
  var is_blocked = false
  @grid.each_near(pose.at, own => {
    if not is_blocked { is_blocked = @poses[own].overlaps(pose) }
  })

  is_blocked
}
