import big { Integer }

fn cross(a: Shortage, b: Shortage) -> Integer { Integer.from_i128(b.requested).mul_int(a.left) }

test "fractions that are as near as can be are told apart" (left: Units, times: u32) {
  requested = (i128(left) + 2) * (i128(times) + 1)
  a = Shortage { pool: 1, left, requested }
  b = Shortage {
    pool: each(0, 2),
    left: max(left - each(0, 1), 0),
    requested: max(requested + each(-1, 0, 1, -Int(times) - 1), i128(left) + 1),
  }

  order = cross(a, b).compare(cross(b, a))
  expect is_worse(a, b) == (order < 0 or (order == 0 and a.pool < b.pool))
  expect is_worse(b, a) != is_worse(a, b)
}
