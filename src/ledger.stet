// The evidence that a case opens with, and the search for every hoard that would explain it.
// Nothing here knows what the chests really hold.
import ./slips { Coins, Entry, could_hold, possible_contents }

// What each chest holds, or might.
pub type Hoard = List<Coins>

// A room has the chests at `first..end`. Its tally is the dragon's own count of them, or none if
// he has burnt it.
pub data Room { name: Text, first: Size, end: Size, tally: Int? } where first < end

// `entries` is the clerk's list, and `total` is the dragon's count of the whole hoard.
pub data Ledger { entries: List<Entry>, rooms: List<Room>, total: Int, mistake_count: Size }
  where rooms.all(room => room.end <= entries.size)

// How far `list` is over the dragon's total. It's the clerk's list, or a corrected copy.
pub fn Ledger.gap(self, list: [Coins]) -> Int { list.sum() - @total }

// How far `list` is over this room's tally, or none if that's burnt.
pub fn Room.gap(self, list: [Coins]) -> Int? { list[@first..@end].sum() - try @tally }

// The part of the gap that the legible tallies don't account for.
pub fn Ledger.burnt_gap(self, list: [Coins]) -> Int {
  require list.size == @entries.size
  claim result == list.sum() - @total - @rooms.sum(room => legible_gap(room, list))

  @gap(list) - @rooms.sum(room => room.gap(list) else 0)
}

spec fn legible_gap(room: Room, list: [Coins]) -> Int {
  if room.tally is some(tally) { held_in(room, list) - tally } else { 0 }
}

pub spec fn held_in(room: Room, hoard: [Coins]) -> Int {
  if room.end <= hoard.size { hoard[room.first..room.end].sum() } else { 0 }
}

// The rooms follow one another from the first chest to the last, so each chest is in just one.
pub spec fn is_divided_into(chest_count: Int, rooms: [Room]) -> Bool {
  rooms.size > 0
    and rooms[0].first == 0
    and rooms[rooms.size - 1].end == chest_count
    and every at in 1..rooms.size { rooms[at].first == rooms[at - 1].end }
}

// The clerk's list, as a hoard that the player can correct.
pub fn Ledger.as_listed(self) -> Hoard { @entries.map(entry => Coins(entry)) }

// How many entries are wrong, if the list begins with chests that hold these amounts.
pub spec fn wrong_count(entries: [Entry], start: [Coins]) -> Int {
  claim 0 <= result <= start.size

  last = start.last() else return 0
  chest = start.size - 1
  wrong_count(entries, start[..chest]) + if entries.get(chest) == last { 0 } else { 1 }
}

// Nothing rules out a hoard that begins with these amounts, going by those chests alone.
pub spec fn could_begin(ledger: Ledger, start: [Coins]) -> Bool {
  start.size <= ledger.entries.size
    and (every chest in 0..start.size { could_hold(ledger.entries[chest], start[chest]) })
    and wrong_count(ledger.entries, start) <= ledger.mistake_count
    and every room in ledger.rooms {
      if room.end <= start.size and room.tally is some(tally) {
        start[room.first..room.end].sum() == tally
      }
    }
}

// This hoard fits all of the evidence.
pub spec fn explains(ledger: Ledger, hoard: [Coins]) -> Bool {
  hoard.size == ledger.entries.size
    and could_begin(ledger, hoard)
    and wrong_count(ledger.entries, hoard) == ledger.mistake_count
    and hoard.sum() == ledger.total
}

fn count_wrong(entries: [Entry], start: [Coins]) -> Size {
  claim result == wrong_count(entries, start)

  var count: Size = 0
  for chest, coins in start {
    if entries.get(chest) != coins { count += 1 }
  }

  count
}

// How many of this room's entries are wrong, if this hoard is the true one.
pub fn Ledger.mistakes_in(self, room: Room, hoard: [Coins]) -> Size {
  claim result
    == wrong_count(@entries, hoard[..room.end]) - wrong_count(@entries, hoard[..room.first])

  count_wrong(@entries[room.first..room.end], hoard[room.first..room.end])
}

// Tests the tallies of the rooms that end at the last of these chests.
fn Ledger.fits_finished_rooms(self, start: [Coins]) -> Bool {
  @rooms.all(room => {
    room.end != start.size or room.tally is none or room.tally == start[room.first..room.end].sum()
  })
}

// `longer` is `start` and one more chest, and the evidence still allows it.
spec fn continues(ledger: Ledger, start: [Coins], longer: [Coins]) -> Bool {
  longer.size == start.size + 1 and longer[..start.size] == start and could_begin(ledger, longer)
}

// Adds one more chest to `start`, in every way that the evidence still allows.
fn Ledger.continuations(self, start: Hoard) -> List<Hoard> {
  proved require start.size < @entries.size and could_begin(self, start)
  claim every longer: Hoard { result.has(longer) == continues(self, start, longer) }

  entry = @entries[start.size]
  contents = if count_wrong(@entries, start) < @mistake_count {
    possible_contents(entry)
  } else {
    [entry]
  }

  var found = List<Hoard>()
  for at, coins in contents {
    invariant every hoard: Hoard {
      found.has(hoard) == (continues(self, start, hoard) and contents[..at].has(hoard[start.size]))
    }

    var longer = copy start
    longer.push(coins)
    if @fits_finished_rooms(longer) { found.push(longer) }
  }

  found
}

// Finds the hoards that fit all of the evidence, by going down the list a chest at a time. A start
// that's ruled out stays ruled out, so the search loses nothing by dropping it.
pub fn Ledger.explanations(self) -> List<Hoard> {
  claim every hoard: Hoard { result.has(hoard) == explains(self, hoard) }

  var starts: List<Hoard> = [[]]
  for chest in 0..@entries.size {
    invariant every start: Hoard {
      starts.has(start) == (start.size == chest and could_begin(self, start))
    }

    var next = List<Hoard>()
    for at, start in starts {
      invariant every longer: Hoard {
        next.has(longer)
          == (longer.size == chest + 1
            and could_begin(self, longer)
            and starts[..at].has(longer[..chest]))
      }

      next.append(@continuations(start))
    }

    starts = next
  }

  starts.filter(hoard => hoard.sum() == @total and count_wrong(@entries, hoard) == @mistake_count)
}

// Whichever explanation is true, the burnt gap is how far the list is over it in those rooms.
pub proof fn burnt_gap_is_the_error_in_those_rooms(ledger: Ledger, list: [Coins], truth: [Coins]) {
  require is_divided_into(ledger.entries.size, ledger.rooms)
  require explains(ledger, truth) and list.size == truth.size
  claim ledger.burnt_gap(list) == ledger.rooms.sum(room => {
    if room.tally is none { held_in(room, list) - held_in(room, truth) } else { 0 }
  })

  rooms_add_up(ledger.rooms, list, list.size)
  rooms_add_up(ledger.rooms, truth, truth.size)
}

proof fn rooms_add_up(rooms: [Room], hoard: [Coins], end: Int) {
  require is_divided_into(end, rooms) and end <= hoard.size
  claim rooms.sum(room => held_in(room, hoard)) == hoard[..end].sum()

  if rooms.size > 1 {
    rooms_add_up(rooms[..rooms.size - 1], hoard, rooms[rooms.size - 1].first)
  }
}
