import ./levels { levels }

fn dealt(level: Level, seed: Int) -> Mystery {
  var rng = random.new(seed)
  deal(level, edit rng)
}

test "every level deals a case of its own shape" {
  level = levels[each(0..levels.size)]
  for seed in 0..10 {
    mystery = dealt(level, seed)
    ledger = mystery.ledger
    expect ledger.rooms.size == level.room_count
    expect ledger.entries.size == level.room_count * level.room_size
    for at, room in ledger.rooms {
      expect room.first == at * level.room_size and room.end == room.first + level.room_size
    }

    expect ledger.rooms.count(room => room.tally is none) == level.scorched_rooms.size
    expect ledger.mistake_count == level.plots.size and mystery.recounts == level.recounts
    expect ledger.gap(ledger.as_listed()) != 0
  }
}

test "the first case is 270 over, and any kind of slip may be to blame" {
  var kinds = Set<Kind>()
  for seed in 0..30 {
    mystery = dealt(levels[0], seed)
    expect mystery.ledger.gap(mystery.ledger.as_listed()) == 270
    expect mystery.explanations.size == 3
    kinds.extend(mystery.chests.filter_map(chest => chest.kind()))
  }

  expect kinds.size == 3
}

test "a seed always deals the same case" {
  expect dealt(levels[3], 7).chests == dealt(levels[3], 7).chests
  expect dealt(levels[3], 7).chests != dealt(levels[3], 8).chests
}
