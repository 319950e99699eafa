// One case: the truth, and the evidence that follows from it.
import bytes { Bytes }
import ./ledger { Hoard, Ledger, Room, explains, is_divided_into, wrong_count }
import ./slips { Coins, Entry, Kind, Slip, effect }
import ./strategy { can_settle, is_settled_within }

// What a chest holds, what the clerk wrote for it, and the slip that he made, if any.
pub data Chest { coins: Coins, entry: Entry, slip: Slip? = none }
  where if slip is some(made) { made.miscopy(coins) == entry } else { coins == entry }

pub fn Chest.gap(self) -> Int { @entry - @coins }

pub fn Chest.kind(self) -> Kind? { @slip.map(made => made.kind) }

// No two slips turn a number into the same entry, so the one that fits is the one that was made.
pub proof fn only_its_own_slip_fits(chest: Chest) {
  claim every slip: Slip {
    (slip.miscopy(chest.coins) == chest.entry) == (chest.slip == slip)
  }
}

pub data RoomPlan { name: Text, first: Size, end: Size, is_burnt: Bool } where first < end

pub RoomPlan is Bytes {
  is_burnt as "is_scorched"  // Books that exist already have this name for it.
}

fn covers_each_chest_once(plans: [RoomPlan], chest_count: Size) -> Bool {
  plans.first()?.first == 0
    and plans.last()?.end == chest_count
    and every at in 1..plans.size { plans[at].first == plans[at - 1].end }
}

pub spec fn planted_effect(chests: [Chest]) -> Int {
  chests.sum(chest => if chest.slip is some(made) { effect(made, chest.coins) } else { 0 })
}

pub type Mystery {
  pub readonly chests: List<Chest>,
  pub readonly truth: Hoard,
  pub readonly ledger: Ledger,
  pub readonly explanations: List<Hoard>,
  pub readonly recounts: Size,
}
  claim @truth == @chests.map(chest => chest.coins)
  claim @ledger.entries == @chests.map(chest => chest.entry)
  claim is_divided_into(@chests.size, @ledger.rooms)

  // The gap, overall and in each room, is exactly the combined effect of the planted mistakes.
  claim @ledger.entries.sum() - @ledger.total == planted_effect(@chests)
  claim every room in @ledger.rooms {
    if room.tally is some(tally) {
      @ledger.entries[room.first..room.end].sum() - tally
        == planted_effect(@chests[room.first..room.end])
    }
  }

  // The evidence never lies, and the allowed recounts can tell all of its explanations apart.
  claim explains(@ledger, @truth)
  claim every hoard: Hoard { @explanations.has(hoard) == explains(@ledger, hoard) }
  claim is_settled_within(@explanations, @truth.size, @recounts)

// Draws up the evidence for these chests. Returns none if settling the case could take more than
// this many recounts.
pub fn Mystery.new(chests: List<Chest>, plans: [RoomPlan], recounts: Size) -> Mystery? {
  require plans.all(plan => plan.end <= chests.size)
  require covers_each_chest_once(plans, chests.size)
  claim if result is some(mystery) { mystery.chests == chests and mystery.recounts == recounts }
  claim if result is some(mystery) { mystery.plans() == plans }

  truth = chests.map(chest => chest.coins)
  entries = chests.map(chest => chest.entry)
  rooms = plans.map(plan => Room {
    name: plan.name,
    first: plan.first,
    end: plan.end,
    tally: if plan.is_burnt { none } else { truth[plan.first..plan.end].sum() },
  })

  mistake_count = chests.count(chest => chest.slip is not none)
  ledger = Ledger { entries, rooms, total: truth.sum(), mistake_count }

  proof slips_add_up(chests)
  prove every room in ledger.rooms {
    ledger.entries[room.first..room.end].sum() - truth[room.first..room.end].sum()
      == planted_effect(chests[room.first..room.end])
  } by {
    slips_add_up(chests[room.first..room.end])
  }

  proof wrong_entries_are_the_slips(chests, chests.size)
  prove explains(ledger, truth)

  explanations = ledger.explanations()
  if not can_settle(explanations, chests.size, recounts) { return none }
  Mystery { chests, truth, ledger, explanations, recounts }
}

// The explanations that are left once these chests have been recounted.
pub fn Mystery.explanations_after(self, recounted: [Size]) -> List<Hoard> {
  @explanations.filter(hoard => recounted.all(chest => hoard.get(chest) == @truth.get(chest)))
}

pub fn Mystery.plans(self) -> List<RoomPlan> {
  @ledger.rooms.map(room => RoomPlan {
    name: room.name,
    first: room.first,
    end: room.end,
    is_burnt: room.tally is none,
  })
}

pub proof fn slips_add_up(chests: [Chest]) {
  claim chests.map(chest => chest.entry).sum() - chests.map(chest => chest.coins).sum()
    == planted_effect(chests)

  if chests.size > 0 { slips_add_up(chests[..chests.size - 1]) }
}

proof fn wrong_entries_are_the_slips(chests: [Chest], size: Int) {
  require 0 <= size <= chests.size
  claim wrong_count(chests.map(chest => chest.entry), chests.map(chest => chest.coins)[..size])
    == chests[..size].count(chest => chest.slip is not none)

  if size > 0 { wrong_entries_are_the_slips(chests, size - 1) }
}
