fn requests(rates: [F64]) -> List<Int> {
  var carry: Fraction = first_carry, units = List<Int>()
  for rate in rates {
    next = request(rate, carry, 0) else panic("these rates are small")
    units.push(next.units)
    carry = next.carry
  }

  units
}

test "fractions are carried until they round to a unit" {
  expect requests([2.5, 2.5, 2.5, 2.5]) == [3, 2, 3, 2]
  expect requests(List.filled(6, 1.0 / 3.0)) == [0, 1, 0, 0, 1, 0]
  expect requests(List.filled(10_000, 0.1)).sum() == 1000
}

test "a negative rate asks for nothing, and leaves the carry alone" {
  expect requests([0.25, -7.5, 0.25]) == [0, 0, 1]
}

test "a rate that can't be counted has no request" {
  expect request(each(9223372036854775808.0, F64.infinity(), 0.0 / 0.0), 0, 0) is none
  expect requests([9223372036854774784.0]) == [9223372036854774784]
}

test "the requests add up to the rounded total of the rates" (hundredths: List<u16>) {
  rates = hundredths.map(n => F64(n) / 100.0)
  expect requests(rates).sum() == (hundredths.sum(n => Int(n)) + 50) / 100
}

test "a rate with ten decimal places counts as the nearest billionth" (whole: u16, digits: u32) {
  nearest = Int(whole) * 1_000_000_000 + Int(digits)
  rate = F64(nearest * 10 + each(-4, 0, 4)) / 1.0e10
  (units, carry) = (nearest / 1_000_000_000, nearest % 1_000_000_000)
  expect request(rate, 0, 0) == Request { rate: nearest, units, carry, still_due: 0 }
}

test "units that were put off never lift a request above its rate, rounded up" {
  expect request(2.25, 0, 5)?.units == 3 and request(2.25, 0, 5)?.still_due == 4
  expect request(2.25, 900_000_000, 5)?.units == 3 and request(2.25, 900_000_000, 5)?.still_due == 5
  expect request(each(3.0, 2.999_999_999_6, 3.000_000_000_4), 0, 5)?.units == 3
  expect request(each(0.0, -1.5, 0.4e-9), 0, 5)?.units == 0
}
