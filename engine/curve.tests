fn line(pairs: [(F64, F64)]) -> Polyline? {
  Polyline.through(pairs.map(((x, y)) => Point { x, y }))
}

fn hill(x: F64) -> F64? { line([(0.0, 10.0), (4.0, 30.0), (6.0, 0.0)])?.at(x) }

test "a curve passes through its points, and is straight between them" {
  expect hill(0.0) == 10.0 and hill(4.0) == 30.0 and hill(6.0) == 0.0
  expect hill(1.0) == 15.0 and hill(5.5) == 7.5
}

test "a curve is flat beyond its ends" {
  expect hill(-1.0e300) == 10.0 and hill(1.0e300) == 0.0
  expect line([(1.0, 2.0)])?.at(each(0.0, 1.0, 5.0)) == 2.0
}

test "points that don't give one finite y for each x are refused" {
  expect line([]) is none
  expect line([(1.0, 0.0), (each(0.0, 1.0), 5.0)]) is none
  expect line([(-1.0e308, 0.0), (1.0e308, 1.0)]) is none

  bad = each(0.0 / 0.0, F64.infinity())
  expect line([(bad, 0.0)]) is none and line([(0.0, bad)]) is none
  expect line([(0.0, 0.0), (bad, 0.0)]) is none and line([(0.0, 0.0), (1.0, bad)]) is none
}

// The straight line through (x, y) that rises by `rise` in each step of `run`.
data Slope { x: i16, y: i16, run: u8, rise: i8 } where run > 0

// Reads x from a curve with one point on each side of it, which are some steps along the line.
fn Slope.read_between(self, steps_before: F64, steps_after: F64) -> F64 {
  ends = [-steps_before, steps_after].map(steps => {
    (F64(@x) + steps * F64(@run), F64(@y) + steps * F64(@rise))
  })

  (line(ends) else panic("x rises")).at(F64(@x))
}

test "a reading that's whole on paper is exactly that number" (
  slope: Slope,
  before: u32,
  after: u32,
) {
  limit = each(100, 1 << 32)
  expect slope.read_between(F64(before % limit), F64(after % limit + 1)) == F64(slope.y)
}

test "a reading near one point is accurate, however far off the other is" (
  slope: Slope,
  steps: u8,
  digits: u8,
) {
  near = F64(steps) + 0.1
  far = 10.0.powi(Int(digits) + each(0, 50))
  expect (slope.read_between(near, far) - F64(slope.y)).abs() < 1.0e-8
  expect (slope.read_between(far, near) - F64(slope.y)).abs() < 1.0e-8
}

test "a reading is never above or below both of its points" (a: Point, b: Point) {
  curve = Polyline.through(if a.x < b.x { [a, b] } else { [b, a] }) else return
  y = curve.at(each(a.x - 0.001, a.x + 0.001, a.x / 2.0 + b.x / 2.0))
  expect min(a.y, b.y) <= y <= max(a.y, b.y)
  expect curve.at(a.x) == a.y and curve.at(b.x) == b.y
}
