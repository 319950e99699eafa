import ./samples { cave_and_crypt, three_suspects }

test "the gap shows up in the room where the mistake is" {
  ledger = three_suspects().ledger
  list = ledger.as_listed()
  expect ledger.gap(list) == 270 and ledger.mistake_count == 1
  expect ledger.rooms.map(room => room.gap(list)) == [270, 0]
  expect ledger.scorched_gap(list) == 0
}

test "scorched rooms share one gap" {
  mystery = cave_and_crypt(3, is_scorched: true) else panic("three recounts settle it")
  list = mystery.ledger.as_listed()
  expect mystery.ledger.rooms.all(room => room.gap(list) is none)
  expect mystery.ledger.scorched_gap(list) == 270
}

test "a case that would take luck is refused" {
  expect cave_and_crypt(1) is none
  expect cave_and_crypt(2, is_scorched: true) is none
}
