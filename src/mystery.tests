import ./samples { cave_and_crypt, honest, three_suspects }

test "the gap shows up in the room where the mistake is" {
  ledger = three_suspects().ledger
  list = ledger.as_listed()
  expect ledger.gap(list) == 270 and ledger.mistake_count == 1
  expect ledger.rooms.map(room => room.gap(list)) == [270, 0]
  expect ledger.burnt_gap(list) == 0
}

test "burnt rooms share one gap" {
  mystery = cave_and_crypt(3, is_burnt: true) else panic("three recounts settle it")
  list = mystery.ledger.as_listed()
  expect mystery.ledger.rooms.all(room => room.gap(list) is none)
  expect mystery.ledger.burnt_gap(list) == 270
}

test "the burnt gap leaves out a mistake that a legible tally shows" {
  chests: List<Chest> = [
    Chest { coins: 470, entry: 47, slip: :dropped_zero },
    Chest { coins: 270, entry: 540, slip: :doubled },
    honest(86),
  ]
  plans =
    List.filled_by(3, at => RoomPlan { name: "Cave", first: at, end: at + 1, is_burnt: at != 1 })
  ledger = (Mystery.new(chests, plans, 3) else panic("there's a recount for each chest")).ledger
  expect ledger.gap(ledger.as_listed()) == -153 and ledger.burnt_gap(ledger.as_listed()) == -423
}

fn covers_six_chests(spans: [(Size, Size)]) -> Bool {
  plans = spans.map(((first, end)) => RoomPlan { name: "Cave", first, end, is_burnt: false })
  covers_each_chest_once(plans, 6)
}

test "the rooms may not overlap, or leave a chest out" {
  expect covers_six_chests([(0, 4), (4, 6)])
  expect not covers_six_chests([(0, 4), (each(3, 5), 6)])
  expect not covers_six_chests([(1, 6)]) and not covers_six_chests([(0, 5)])
  expect not covers_six_chests([])
}

test "a case that would take luck is refused" {
  expect cave_and_crypt(1) is none
  expect cave_and_crypt(2, is_burnt: true) is none
}
