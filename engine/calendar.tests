import ./snapshot { Movement }

fn shipping(sent: Int, due: Int?) -> Snapshot {
  Snapshot { levels: [], movements: [Movement { sent }], due_in: [due] }
}

test "a rewind takes out just the later shipments, and leaves no keys behind" {
  history: List<Snapshot> = [
    shipping(4, 7),
    shipping(0, 8),
    shipping(5, 7),
    shipping(6, 9),
    shipping(3, none),
  ]
  var calendar = Calendar()
  for count in 1..=history.size { calendar.book(history[..count]) }
  expect calendar.totals == Map.of_pairs([((7, 0), i128(9)), ((9, 0), i128(6))])

  calendar.rewind(history, 2)
  expect calendar.totals == Map.of_pairs([((7, 0), i128(4))])
}
