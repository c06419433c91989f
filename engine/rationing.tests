fn shared(available: Units, asked: [Units]) -> List<Units> {
  share(available, asked.map(units => Portion { units })).map(portion => portion.units)
}

// Returns each flow's total after the same shortage has come up again and again.
fn totals_over(periods: Size, available: Units, asked: [Units]) -> List<Int> {
  var bids = asked.map(units => Portion { units }), totals = List.filled(asked.size, 0)
  for _ in 0..periods {
    for at, portion in share(available, bids) {
      totals[at] += portion.units
      bids[at].credit = portion.credit
    }
  }

  totals
}

test "everyone is served when there's enough" {
  expect shared(each(9, 100), [4, 0, 5]) == [4, 0, 5]
  expect shared(3, []).is_empty()
}

test "a shortage is shared in proportion" {
  expect shared(50, [60, 30, 10]) == [30, 15, 5]
  expect shared(0, [1, 2]) == [0, 0]
}

test "an odd unit goes to the largest fraction, and then to the earlier bid" {
  expect shared(5, [2, 4]) == [2, 3]
  expect shared(2, [0, 1, 1, 1]) == [0, 1, 1, 0]
}

test "credit never lifts a bid above an exact share" {
  bids = [
    Portion { units: 2, credit: 9 * parts_per_unit },
    Portion { units: 1 },
    Portion { units: 1 },
  ]
  expect share(2, bids).map(portion => portion.units) == [1, 1, 0]
}

test "in a long shortage, nobody is starved by rounding" {
  expect totals_over(100, 1, [5, 5]) == [50, 50]
  expect totals_over(100, 1, [90, 9, 1]) == [90, 9, 1]
}

test "bids may add up to more than an Int holds" {
  most = Int.max_value()
  expect shared(most, [most, most]) == [most / 2 + 1, most / 2]
}

test "the shares use all that they can, and no more" (available: Units, asked: List<Units>) {
  var wanted: i128 = 0
  for units in asked { wanted += units }
  expect i128(shared(available, asked).sum()) == min(i128(available), wanted)
}
