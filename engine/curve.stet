// Lookup curves, which join their points with straight lines, and are flat beyond the ends.

import ../definition { Point }

pub type Polyline { pub readonly points: List<Point> } where points.size > 0

// Returns none unless there are points, they and the steps between them are finite, and x rises.
pub fn Polyline.through(points: [Point]) -> Polyline? {
  claim if result is some(line) { identical(line.points, points) }

  if points.is_empty() or not (points[0].x.is_finite() and points[0].y.is_finite()) { return none }
  for at in 1..points.size {
    run = points[at].x - points[at - 1].x
    rise = points[at].y - points[at - 1].y
    if not (run > 0.0 and run.is_finite() and rise.is_finite()) { return none }
  }

  Polyline { points }
}

pub fn Polyline.at(self, x: F64) -> F64 {
  passed = @points.partition_point(point => point.x <= x)
  if passed == 0 { return @points[0].y }

  left = @points[passed - 1]
  right = @points.get(passed) else return left.y
  left.y + (right.y - left.y) * ((x - left.x) / (right.x - left.x))
}
