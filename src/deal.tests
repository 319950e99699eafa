import ./levels { levels }
import ./samples { honest }

fn dealt(level: Level, seed: Int) -> Mystery {
  var rng = random.new(seed)
  deal(level, edit rng)
}

test "every level deals a case of its own shape" {
  level = levels[each(0..levels.size)]
  for seed in 0..10 {
    mystery = dealt(level, seed)
    ledger = mystery.ledger
    expect ledger.rooms.size == level.room_count
    expect ledger.entries.size == level.room_count * level.room_size
    for at, room in ledger.rooms {
      expect room.first == at * level.room_size and room.end == room.first + level.room_size
    }

    expect ledger.rooms.count(room => room.tally is none) == level.burnt_rooms.size
    expect ledger.mistake_count == level.plots.size and mystery.recounts == level.recounts
    expect ledger.gap(ledger.as_listed()) != 0
  }
}

test "the first case is 270 over, and any kind of slip may be to blame" {
  var kinds = Set<Kind>()
  for seed in 0..30 {
    mystery = dealt(levels[0], seed)
    expect mystery.ledger.gap(mystery.ledger.as_listed()) == 270
    expect mystery.explanations.size == 3
    kinds.extend(mystery.chests.filter_map(chest => chest.kind()))
  }

  expect kinds.size == 3
}

test "a seed always deals the same case" {
  expect dealt(levels[3], 7).chests == dealt(levels[3], 7).chests
  expect dealt(levels[3], 7).chests != dealt(levels[3], 8).chests
}

test "entries have two or three digits, and no two are equal" (seed: Int) {
  for level in levels {
    entries = dealt(level, seed).ledger.entries
    expect entries.all(entry => 10 <= entry <= 999) and Set.of(entries).size == entries.size
  }
}

// The first room has these chests. The second is 270 over, with two suspects.
fn beside_two_suspects(first_room: List<Chest>) -> Mystery {
  chests = first_room + [Chest { coins: 270, entry: 540, slip: :doubled }, honest(415)]
  plans = [
    RoomPlan { name: "Cave", first: 0, end: first_room.size, is_burnt: false },
    RoomPlan { name: "Crypt", first: first_room.size, end: chests.size, is_burnt: false },
  ]

  Mystery.new(chests, plans, chests.size) else panic("there's a recount for each chest")
}

// These come up too seldom to wait for in a deal.
test "a case is turned down if two of its mistakes cancel, or all of them do" {
  over_by_9 = Chest { coins: 12, entry: 21, slip: :last_digits_swapped }
  short_by_9 = Chest { coins: 43, entry: 34, slip: :last_digits_swapped }
  short_by_279 = Chest { coins: 310, entry: 31, slip: :dropped_zero }
  expect is_worth_playing(beside_two_suspects([over_by_9]))
  expect is_worth_playing(beside_two_suspects([short_by_9, short_by_279]))
  expect not is_worth_playing(beside_two_suspects([over_by_9, short_by_9]))
  expect not is_worth_playing(beside_two_suspects([over_by_9, short_by_279]))
}

test "a case is turned down if it has only one explanation" {
  chests: List<Chest> = [Chest { coins: 270, entry: 540, slip: :doubled }, honest(86)]
  plans = [RoomPlan { name: "Cave", first: 0, end: 2, is_burnt: false }]
  expect not is_worth_playing(Mystery.new(chests, plans, 1) else panic("it's settled already"))
}
