// The upright box around some points.
import ../rules/point { Vec }

pub type Bounds { low: Vec, high: Vec }

pub fn Bounds.of(points: [Vec]) -> Bounds {
  var low = points[0], high = points[0]
  for point in points { (low, high) = (low.min(point), high.max(point)) }
  Bounds { low, high }
}

pub fn Bounds.size(self) -> Vec { @high - @low }
pub fn Bounds.center(self) -> Vec { (@low + @high) / 2.0 }
