// Lookup curves, which join their points with straight lines, and are flat beyond the ends.

import ../definition { Point }
import ./claims/validity { is_curve }

pub type Polyline { pub readonly points: List<Point> } where points.size > 0
  claim every at in 1..@points.size { @points[at - 1].x < @points[at].x }

// Returns none unless there are points, they and the steps between them are finite, and x rises.
pub fn Polyline.through(points: [Point]) -> Polyline? {
  claim (result is not none) == is_curve(points)
  claim if result is some(line) { identical(line.points, points) }

  if points.is_empty() or not (points[0].x.is_finite() and points[0].y.is_finite()) { return none }
  for at in 1..points.size {
    run = points[at].x - points[at - 1].x
    rise = points[at].y - points[at - 1].y
    if not (run > 0.0 and run.is_finite() and rise.is_finite()) { return none }
  }

  Polyline { points }
}

pub fn Polyline.at(self, x: F64) -> F64 {
  claim identical(result, height(@points, x))

  passed = @points.partition_point(point => point.x <= x)
  if passed == 0 { return @points[0].y }

  left = @points[passed - 1]
  right = @points.get(passed) else return left.y

  // Measured from a far point, such as -1e99 for no limit, x would be rounded away.
  if x - left.x <= right.x - x { interpolate(left, right, x) } else { interpolate(right, left, x) }
}

fn interpolate(near: Point, far: Point, x: F64) -> F64 {
  (run, rise) = (far.x - near.x, far.y - near.y)
  along = (x - near.x) / run

  // Putting back what the division rounded off keeps a whole answer whole, for formulas that
  // compare it. Multiplying before dividing would too, but that can overflow.
  rounded_off = along.mul_add(-run, x - near.x) / run
  near.y + rise.mul_add(along, rise * rounded_off)
}

// Only for claims. It starts from the nearer of the two points around x.
pub spec fn height(points: [Point], x: F64) -> F64 {
  require points.size > 0

  at = points.find_last_where(point => point.x <= x) else return points[0].y
  if at == points.size - 1 { return points[at].y }
  (left, right) = (points[at], points[at + 1])
  (from, to) = if x - left.x <= right.x - x { (left, right) } else { (right, left) }
  (run, rise) = (to.x - from.x, to.y - from.y)
  along = (x - from.x) / run
  from.y + rise.mul_add(along, rise * (along.mul_add(-run, x - from.x) / run))
}
