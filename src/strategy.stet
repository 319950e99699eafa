// Which chests to recount, so as to be sure of the truth in time.
import ./ledger { Hoard }

// The hoards that are left if a recount of this chest comes out as it is in `truth`.
pub spec fn left_after(hoards: [Hoard], chest: Int, truth: Hoard) -> [Hoard] {
  hoards.filter(hoard => hoard.get(chest) == truth.get(chest))
}

// Whichever of these hoards is the true one, this many recounts can rule out all of the others.
pub spec fn is_settled_within(hoards: [Hoard], chest_count: Int, recounts: Int) -> Bool {
  decreases recounts

  (every hoard in hoards { hoard == hoards[0] })
    or (recounts > 0 and any chest in 0..chest_count {
      every truth in hoards {
        is_settled_within(left_after(hoards, chest, truth), chest_count, recounts - 1)
      }
    })
}

// The hoards disagree about this chest, and however its recount comes out, the others are enough.
pub spec fn is_worth_recounting(
  hoards: [Hoard],
  chest: Int,
  chest_count: Int,
  recounts: Int,
) -> Bool {
  recounts > 0
    and 0 <= chest < chest_count
    and (any hoard in hoards { hoard.get(chest) != hoards[0].get(chest) })
    and every truth in hoards {
      is_settled_within(left_after(hoards, chest, truth), chest_count, recounts - 1)
    }
}

pub fn is_settled(hoards: [Hoard]) -> Bool { hoards.all(hoard => hoard == hoards[0]) }

pub fn can_settle(hoards: [Hoard], chest_count: Size, recounts: Size) -> Bool {
  claim result == is_settled_within(hoards, chest_count, recounts)

  is_settled(hoards) or safe_recount(hoards, chest_count, recounts) is not none
}

// Finds a chest whose recount, however it comes out, leaves a case that the other recounts settle.
pub fn safe_recount(hoards: [Hoard], chest_count: Size, recounts: Size) -> Size? {
  claim if result is some(chest) { is_worth_recounting(hoards, chest, chest_count, recounts) }

  // It gives up only if there's nothing to settle, or no way to be sure of settling it.
  claim if result is none and is_settled_within(hoards, chest_count, recounts) {
    is_settled(hoards)
  }

  if recounts == 0 { return none }
  proof some_doubt_is_safe(hoards, chest_count, recounts)
  for chest in 0..chest_count {
    invariant every earlier in 0..chest {
      not is_worth_recounting(hoards, earlier, chest_count, recounts)
    }

    if is_in_doubt(hoards, chest) and is_safe(hoards, chest, chest_count, recounts - 1) {
      return chest
    }
  }

  none
}

// The hoards disagree about this chest, so a recount would rule some of them out.
pub fn is_in_doubt(hoards: [Hoard], chest: Size) -> Bool {
  hoards.any(hoard => hoard.get(chest) != hoards[0].get(chest))
}

fn is_safe(hoards: [Hoard], chest: Size, chest_count: Size, recounts_after: Size) -> Bool {
  claim result == every truth in hoards {
    is_settled_within(left_after(hoards, chest, truth), chest_count, recounts_after)
  }

  for at, truth in hoards {
    invariant every earlier in hoards[..at] {
      is_settled_within(left_after(hoards, chest, earlier), chest_count, recounts_after)
    }

    // Hoards that agree about the chest give the same outcome, which is tried just once.
    if hoards[..at].any(earlier => earlier.get(chest) == truth.get(chest)) { continue }
    left = hoards.filter(hoard => hoard.get(chest) == truth.get(chest))
    if not can_settle(left, chest_count, recounts_after) { return false }
  }

  true
}

// Ruling hoards out, or having more recounts, never makes a case harder.
pub proof fn fewer_hoards_are_settled(
  fewer: [Hoard],
  hoards: [Hoard],
  chest_count: Int,
  recounts: Int,
  more_recounts: Int,
) {
  require every hoard in fewer { hoards.has(hoard) }
  require recounts <= more_recounts and is_settled_within(hoards, chest_count, recounts)
  claim is_settled_within(fewer, chest_count, more_recounts)
  decreases recounts

  if recounts > 0 {
    prove every chest in 0..chest_count {
      every truth in fewer {
        if is_settled_within(left_after(hoards, chest, truth), chest_count, recounts - 1) {
          is_settled_within(left_after(fewer, chest, truth), chest_count, more_recounts - 1)
        }
      }
    } by {
      fewer_hoards_are_settled(
        left_after(fewer, chest, truth),
        left_after(hoards, chest, truth),
        chest_count,
        recounts - 1,
        more_recounts - 1,
      )
    }
  }
}

// A recount that rules nothing out is never needed, so the search loses nothing by skipping it.
proof fn some_doubt_is_safe(hoards: [Hoard], chest_count: Int, recounts: Int) {
  claim if is_settled_within(hoards, chest_count, recounts) {
    (every hoard in hoards { hoard == hoards[0] })
      or any chest in 0..chest_count { is_worth_recounting(hoards, chest, chest_count, recounts) }
  }

  decreases recounts

  if recounts > 0 and hoards.size > 0 {
    // Such a recount leaves the same hoards, and one recount fewer.
    some_doubt_is_safe(hoards, chest_count, recounts - 1)

    // A chest that's safe then is safe now, with a recount to spare.
    prove every chest in 0..chest_count {
      every truth in hoards {
        if is_settled_within(left_after(hoards, chest, truth), chest_count, recounts - 2) {
          is_settled_within(left_after(hoards, chest, truth), chest_count, recounts - 1)
        }
      }
    } by {
      fewer_hoards_are_settled(
        left_after(hoards, chest, truth),
        left_after(hoards, chest, truth),
        chest_count,
        recounts - 2,
        recounts - 1,
      )
    }
  }
}
