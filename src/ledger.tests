// Two rooms of three chests. The first has an entry for each way of being 270 over.
fn two_rooms(tallies: [Int?; 2], gap: Int, mistake_count: Size) -> Ledger {
  entries: List<Entry> = [415, 540, 300, 520, 77, 131]
  rooms: List<Room> = [
    Room { name: "Cave", first: 0, end: 3, tally: tallies[0] },
    Room { name: "Crypt", first: 3, end: 6, tally: tallies[1] },
  ]

  Ledger { entries, rooms, total: entries.sum() - gap, mistake_count }
}

test "a room's tally rules out a lookalike in another room" {
  expect two_rooms([985, 728], 270, 1).explanations().sorted()
    == [[145, 540, 300, 520, 77, 131], [415, 270, 300, 520, 77, 131], [415, 540, 30, 520, 77, 131]]
}

test "without the tallies, the lookalike explains the gap too" {
  found = two_rooms([none, none], 270, 1).explanations()
  expect found.size == 4 and found.has([415, 540, 300, 250, 77, 131])
}

test "two mistakes can cancel in a room that balances" {
  ledger = Ledger {
    entries: [21, 34, 88],
    rooms: [Room { name: "Cave", first: 0, end: 2, tally: 55 }],
    total: 99,
    mistake_count: 3,
  }

  expect ledger.explanations() == [[12, 43, 44]]
}

test "a gap that no slip makes has no explanation" {
  expect two_rooms([none, none], 1, 1).explanations().is_empty()
}
