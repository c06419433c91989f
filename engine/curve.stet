// Lookup curves, which join their points with straight lines, and are flat beyond the ends.

import ../definition { Point }
import ./validity { is_curve }

pub type Polyline { pub readonly points: List<Point> } where points.size > 0
  claim every at in 1..@points.size { @points[at - 1].x < @points[at].x }

// Returns none unless there are points, they and the steps between them are finite, and x rises.
pub fn Polyline.through(points: [Point]) -> Polyline? {
  claim (result is not none) == is_curve(points)
  claim if result is some(line) { identical(line.points, points) }

  if points.is_empty() or not (points[0].x.is_finite() and points[0].y.is_finite()) { return none }
  for at in 1..points.size {
    run = points[at].x - points[at - 1].x
    rise = points[at].y - points[at - 1].y
    if not (run > 0.0 and run.is_finite() and rise.is_finite()) { return none }
  }

  Polyline { points }
}

pub fn Polyline.at(self, x: F64) -> F64 {
  claim identical(result, height(@points, x))

  passed = @points.partition_point(point => point.x <= x)
  if passed == 0 { return @points[0].y }

  left = @points[passed - 1]
  right = @points.get(passed) else return left.y
  left.y + (right.y - left.y) * ((x - left.x) / (right.x - left.x))
}

// Only for claims. It starts from the last point that isn't to the right of x.
pub spec fn height(points: [Point], x: F64) -> F64 {
  require points.size > 0

  at = points.find_last_where(point => point.x <= x) else return points[0].y
  if at == points.size - 1 { return points[at].y }
  along = (x - points[at].x) / (points[at + 1].x - points[at].x)
  points[at].y + (points[at + 1].y - points[at].y) * along
}
