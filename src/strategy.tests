// One hoard for each chest, in which only that chest is wrong.
fn lone_suspects(count: Size) -> List<Hoard> {
  List.filled_by(count, wrong => List.filled_by(count, chest => if chest == wrong { 2 } else { 1 }))
}

test "the last suspect needs no recount, but all of the others do" {
  count = each(2..6)
  expect can_settle(lone_suspects(count), count, count - 1)
  expect not can_settle(lone_suspects(count), count, count - 2)
}

test "one explanation, or none, is settled already" {
  expect can_settle(lone_suspects(1), 1, 0) and can_settle([], 0, 0)
}

test "it picks the chest that tells the most, and not the first in doubt" {
  hoards: List<Hoard> = [[1, 5, 7], [2, 5, 8], [2, 5, 9]]
  expect safe_recount(hoards, 3, 1) == 2
}

test "the second recount can depend on how the first came out" {
  hoards: List<Hoard> = [[1, 1, 1], [1, 2, 1], [2, 1, 1], [2, 1, 2]]
  expect safe_recount(hoards, 3, 2) == 0
  expect safe_recount(hoards, 3, 1) is none
}

// Tries every chest and every outcome, with no shortcuts.
fn settles_by_trying_all(hoards: [Hoard], recounts: Int) -> Bool {
  if Set.of(hoards).size <= 1 { return true }
  recounts > 0 and [0, 1, 2, 3].any(chest => hoards.all(truth => {
    settles_by_trying_all(hoards.filter(hoard => hoard[chest] == truth[chest]), recounts - 1)
  }))
}

test "it misses no way to settle a case" (patterns: List<u8>) {
  hoards: List<Hoard> = patterns.first_items(8).map(pattern => {
    List.filled_by(4, chest => 1 + Int(pattern) / 3.pow(chest) % 3)
  })

  for recounts in 0..=3 {
    expect can_settle(hoards, 4, recounts) == settles_by_trying_all(hoards, recounts)
  }
}
