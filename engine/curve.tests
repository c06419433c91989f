fn line(pairs: [(F64, F64)]) -> Polyline? {
  Polyline.through(pairs.map(((x, y)) => Point { x, y }))
}

fn hill(x: F64) -> F64? { line([(0.0, 10.0), (4.0, 30.0), (6.0, 0.0)])?.at(x) }

test "a curve passes through its points, and is straight between them" {
  expect hill(0.0) == 10.0 and hill(4.0) == 30.0 and hill(6.0) == 0.0
  expect hill(1.0) == 15.0 and hill(5.5) == 7.5
}

test "a curve is flat beyond its ends" {
  expect hill(-1.0e300) == 10.0 and hill(1.0e300) == 0.0
  expect line([(1.0, 2.0)])?.at(each(0.0, 1.0, 5.0)) == 2.0
}

test "points that don't give one finite y for each x are refused" {
  expect line([]) is none
  expect line([(1.0, 0.0), (each(0.0, 1.0), 5.0)]) is none
  expect line([(-1.0e308, 0.0), (1.0e308, 1.0)]) is none

  bad = each(0.0 / 0.0, F64.infinity())
  expect line([(bad, 0.0)]) is none and line([(0.0, bad)]) is none
  expect line([(0.0, 0.0), (bad, 0.0)]) is none and line([(0.0, 0.0), (1.0, bad)]) is none
}
