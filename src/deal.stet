// Makes up a case for a level. The proposals don't have to be trusted, since a Mystery checks its
// own rules and `deal` checks the rest. They only have to be fun, and to pass soon.
import random { Rng }
import ./levels { Level, Plot }
import ./mystery { Chest, Mystery, RoomPlan }
import ./slips { Kind, Slip }
import ./strategy { is_settled }

const room_names: List<Text> = [
  "Great Hall", "Grotto", "Crypt", "Lava Shelf", "Bone Cellar", "Old Mine", "Nest", "Bell Tower",
]

// Every mistake in which both numbers have two or three digits.
fn list_mistakes() -> List<Chest> {
  var found = List<Chest>()
  for slip in Slip.all {
    for coins in 10..=999 {
      if slip.miscopy(coins) is some(entry) and entry >= 10 {
        found.push(Chest { coins, entry, slip })
      }
    }
  }

  found
}

const mistakes: List<Chest> = list_mistakes()

// The same entry, on a chest that really holds that much.
fn lookalike(mistake: Chest) -> Chest { Chest { coins: mistake.entry, entry: mistake.entry } }

// Each kind of slip is as likely as the others, although there are far more possible swaps.
fn random_mistake(edit rng: Rng) -> Chest {
  kind = Kind.all[rng.below(Kind.all.size)]
  rng.choice(mistakes.filter(mistake => mistake.kind() == kind)) else panic("each kind has some")
}

// Returns the mistakes that leave this gap, in a random order, but with one of each kind first.
fn mistakes_with_gap(gap: Int, edit rng: Rng) -> List<Chest> {
  var matching = mistakes.filter(mistake => mistake.gap() == gap)
  rng.shuffle(edit matching)
  var firsts = List<Chest>(), others = List<Chest>()
  for mistake in matching {
    is_new_kind = not firsts.any(first => first.kind() == mistake.kind())
    if is_new_kind { firsts.push(mistake) } else { others.push(mistake) }
  }

  firsts + others
}

// Returns a plot's suspects, and then any other mistakes that leave the same gap.
fn choose_suspects(plot: Plot, edit rng: Rng) -> List<Chest> {
  loop {
    found = mistakes_with_gap(plot.gap else random_mistake(edit rng).gap(), edit rng)
    if found.size >= plot.suspects { return found }
  }
}

// A chest that's listed correctly. Many are round, so that a zero isn't a giveaway.
fn ordinary_chest(edit rng: Rng) -> Chest {
  coins = match rng.below(10) {
    0..=1 => rng.between(10, 99)
    2..=4 => 10 * rng.between(10, 99)
    else => rng.between(100, 999)
  }

  Chest { coins, entry: coins }
}

// Returns the chests of each room, in the level's own order.
fn fill_rooms(level: Level, edit rng: Rng) -> List<List<Chest>> {
  var rooms = List.filled(level.room_count, List<Chest>())
  var red_herrings = List<Chest>()
  for plot in level.plots {
    // Each suspect is as likely to be the guilty one, so that only the evidence can tell.
    guilty = rng.below(plot.suspects)
    first_room = rng.below(plot.rooms.size)
    found = choose_suspects(plot, edit rng)
    for at, suspect in found[..plot.suspects] {
      room = plot.rooms[(first_room + at) % plot.rooms.size]
      rooms[room].push(if at == guilty { suspect } else { lookalike(suspect) })
    }

    if found.get(plot.suspects) is some(spare) { red_herrings.push(lookalike(spare)) }
  }

  // No plot uses the last room, so its tally clears these.
  rooms[level.room_count - 1].extend(red_herrings)
  for edit room in rooms {
    while room.size < level.room_size { room.push(ordinary_chest(edit rng)) }
    rng.shuffle(edit room)
  }

  rooms
}

// Each has two or three digits. Equal entries would look like a line that was copied twice.
fn has_plain_entries(chests: [Chest]) -> Bool {
  entries = chests.map(chest => chest.entry)
  entries.all(entry => entry >= 10) and Set.of(entries).size == entries.size
}

fn propose(level: Level, edit rng: Rng) -> Mystery? {
  claim if result is some(mystery) { mystery.recounts == level.recounts }

  rooms = fill_rooms(level, edit rng)
  names = rng.sample(room_names, rooms.size)
  var order = List.filled_by(rooms.size, room => room)
  rng.shuffle(edit order)

  var chests = List<Chest>(), plans = List<RoomPlan>()
  for room in order {
    first = chests.size
    chests.extend(rooms[room])
    is_burnt = level.burnt_rooms.has(room)
    plans.push(RoomPlan { name: names[room], first, end: chests.size, is_burnt })
  }

  if not has_plain_entries(chests) { return none }
  Mystery.new(chests, plans, level.recounts)
}

// The explanations agree on the number of mistakes in each room that has a tally.
fn has_certain_counts(mystery: Mystery) -> Bool {
  ledger = mystery.ledger
  ledger.rooms.all(room => {
    planted = ledger.mistakes_in(room, mystery.truth)
    room.tally is none
      or mystery.explanations.all(hoard => ledger.mistakes_in(room, hoard) == planted)
  })
}

// No mistake may hide behind another that cancels it, and there has to be something to recount.
fn is_worth_playing(mystery: Mystery) -> Bool {
  gaps = mystery.chests.map(chest => chest.gap()).filter(gap => gap != 0)
  mystery.ledger.gap(mystery.ledger.as_listed()) != 0
    and not gaps.any(gap => gaps.has(-gap))
    and not is_settled(mystery.explanations)
    and has_certain_counts(mystery)
}

pub fn deal(level: Level, edit rng: Rng) -> Mystery {
  claim result.recounts == level.recounts

  // The list is never off by 0, and no mistake cancels another.
  claim result.ledger.entries.sum() != result.ledger.total
  claim every one in result.chests {
    every other in result.chests { one.slip is none or one.gap() + other.gap() != 0 }
  }

  // The evidence alone never gives the answer away.
  claim any hoard in result.explanations { hoard != result.truth }

  // A briefing may say how many mistakes are behind a gap, and the hints don't read briefings. So
  // the evidence has to settle that for each tally, which leaves the rest to the burnt rooms.
  claim every hoard in result.explanations {
    every room in result.ledger.rooms {
      room.tally is none
        or result.ledger.mistakes_in(room, hoard) == result.ledger.mistakes_in(room, result.truth)
    }
  }

  loop {
    if propose(level, edit rng) is some(mystery) and is_worth_playing(mystery) { return mystery }
  }
}

// The case has the level's rooms and number of mistakes. So it fits the board, and the search for
// its explanations is short.
fn has_shape_of(level: Level, chests: [Chest], plans: [RoomPlan]) -> Bool {
  chests.size == level.room_count * level.room_size
    and chests.count(chest => chest.slip is not none) == level.plots.size
    and plans.size == level.room_count
    and plans.count(plan => plan.is_burnt) == level.burnt_rooms.size
    and every at, plan in plans {
      room_names.has(plan.name)
        and plan.first == at * level.room_size
        and plan.end == plan.first + level.room_size
    }
}

// Rebuilds a case that was saved. It's trusted no more than a proposal is.
pub fn load_deal(level: Level, chests: List<Chest>, plans: [RoomPlan]) -> Mystery? {
  claim if result is some(mystery) {
    mystery.chests == chests and mystery.plans() == plans and mystery.recounts == level.recounts
  }

  if not has_shape_of(level, chests, plans) or not has_plain_entries(chests) { return none }
  mystery = try Mystery.new(chests, plans, level.recounts)
  if is_worth_playing(mystery) { mystery } else { none }
}
