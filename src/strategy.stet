// Which chests to recount, so as to be sure of the truth in time.
import ./ledger { Hoard }

// The hoards that are left if a recount of this chest comes out as it is in `truth`.
pub spec fn left_after(hoards: [Hoard], chest: Int, truth: Hoard) -> [Hoard] {
  hoards.filter(hoard => hoard.get(chest) == truth.get(chest))
}

// Whichever of these hoards is the true one, this many recounts can rule out all of the others.
pub spec fn is_settled_within(hoards: [Hoard], chest_count: Int, recounts: Int) -> Bool {
  decreases recounts

  (every hoard in hoards { hoard == hoards[0] })
    or (recounts > 0 and any chest in 0..chest_count {
      every truth in hoards {
        is_settled_within(left_after(hoards, chest, truth), chest_count, recounts - 1)
      }
    })
}

pub fn is_settled(hoards: [Hoard]) -> Bool { hoards.all(hoard => hoard == hoards[0]) }

pub fn can_settle(hoards: [Hoard], chest_count: Size, recounts: Size) -> Bool {
  claim if result { is_settled_within(hoards, chest_count, recounts) }

  is_settled(hoards) or safe_recount(hoards, chest_count, recounts) is not none
}

// Finds a chest whose recount, however it comes out, leaves a case that the other recounts settle.
pub fn safe_recount(hoards: [Hoard], chest_count: Size, recounts: Size) -> Size? {
  claim if result is some(chest) {
    recounts > 0 and chest < chest_count and is_in_doubt(hoards, chest) and every truth in hoards {
      is_settled_within(left_after(hoards, chest, truth), chest_count, recounts - 1)
    }
  }

  if recounts == 0 { return none }
  for chest in 0..chest_count {
    if is_in_doubt(hoards, chest) and is_safe(hoards, chest, chest_count, recounts - 1) {
      return chest
    }
  }

  none
}

// The hoards disagree about this chest, so a recount would rule some of them out.
pub fn is_in_doubt(hoards: [Hoard], chest: Size) -> Bool {
  hoards.any(hoard => hoard.get(chest) != hoards[0].get(chest))
}

fn is_safe(hoards: [Hoard], chest: Size, chest_count: Size, recounts_after: Size) -> Bool {
  claim if result {
    every truth in hoards {
      is_settled_within(left_after(hoards, chest, truth), chest_count, recounts_after)
    }
  }

  for at, truth in hoards {
    invariant every earlier in hoards[..at] {
      is_settled_within(left_after(hoards, chest, earlier), chest_count, recounts_after)
    }

    // Hoards that agree about the chest give the same outcome, which is tried just once.
    if hoards[..at].any(earlier => earlier.get(chest) == truth.get(chest)) { continue }
    left = hoards.filter(hoard => hoard.get(chest) == truth.get(chest))
    if not can_settle(left, chest_count, recounts_after) { return false }
  }

  true
}
