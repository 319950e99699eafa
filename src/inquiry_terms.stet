// The terms that the claims about a case are written in. None of this runs, and it's kept apart
// from the code that it judges, however alike they look.
part of inquiry

// This hoard fits the evidence that the case opened with, and every recount since.
pub spec fn still_explains(inquiry: Inquiry, hoard: Hoard) -> Bool {
  explains(inquiry.mystery.ledger, hoard)
    and every chest in inquiry.recounted { hoard.get(chest) == inquiry.mystery.truth.get(chest) }
}

pub spec fn could_be_wrong(inquiry: Inquiry, chest: Int) -> Bool {
  any hoard: Hoard {
    still_explains(inquiry, hoard) and hoard.get(chest) != inquiry.mystery.ledger.entries.get(chest)
  }
}

// Two explanations that are still standing disagree about this chest.
pub spec fn is_still_in_doubt(inquiry: Inquiry, chest: Int) -> Bool {
  any one: Hoard {
    any other: Hoard {
      still_explains(inquiry, one)
        and still_explains(inquiry, other)
        and one.get(chest) != other.get(chest)
    }
  }
}

// Every explanation that's still standing has the same mistake in this chest.
pub spec fn is_surely_wrong(inquiry: Inquiry, chest: Int) -> Bool {
  could_be_wrong(inquiry, chest) and not is_still_in_doubt(inquiry, chest)
}

// A recount has shown that the list has this chest wrong, and it hasn't been put right.
pub spec fn is_exposed(inquiry: Inquiry, chest: Size) -> Bool {
  inquiry.recounted.has(chest) and inquiry.list.get(chest) != inquiry.mystery.truth.get(chest)
}

pub spec fn has_exposed_mistake(inquiry: Inquiry) -> Bool {
  any chest in inquiry.recounted { is_exposed(inquiry, chest) }
}

pub spec fn has_one_explanation(inquiry: Inquiry) -> Bool {
  every hoard: Hoard {
    still_explains(inquiry, hoard) == (hoard == inquiry.mystery.truth)
  }
}

// The hoards that still explain the evidence, as a list.
pub spec fn standing(inquiry: Inquiry) -> [Hoard] {
  claim every hoard: Hoard { result.has(hoard) == still_explains(inquiry, hoard) }

  inquiry.mystery.explanations.filter(
    hoard => inquiry.recounted.all(chest => hoard.get(chest) == inquiry.mystery.truth.get(chest))
  )
}

// The recounts that are left can settle the case without luck, whichever explanation is true.
pub spec fn can_be_settled(inquiry: Inquiry) -> Bool {
  is_settled_within(standing(inquiry), inquiry.list.size, inquiry.recounts_left())
}

// This chest is in doubt, and whatever it holds, the case can be settled after its recount.
pub spec fn is_wise_recount(inquiry: Inquiry, chest: Int) -> Bool {
  is_worth_recounting(standing(inquiry), chest, inquiry.list.size, inquiry.recounts_left())
}

pub spec fn is_list_right(inquiry: Inquiry) -> Bool { inquiry.list == inquiry.mystery.truth }

// If the recount is granted and the list has this chest wrong, it goes back to the clerk's entry.
pub spec fn list_after_recount(inquiry: Inquiry, chest: Size) -> [Coins] {
  if inquiry.recounts_left() > 0 and inquiry.list[chest] != inquiry.mystery.truth[chest] {
    inquiry.list.with_item_at(chest, inquiry.mystery.ledger.entries[chest])
  } else {
    inquiry.list
  }
}

// A recounted chest takes only its true contents, or the clerk's entry.
pub spec fn may_list(inquiry: Inquiry, chest: Size, coins: Coins) -> Bool {
  not inquiry.recounted.has(chest)
    or inquiry.mystery.truth.get(chest) == coins
    or inquiry.mystery.ledger.entries.get(chest) == coins
}

// After any corrections, each gap is how far the list is still over the truth in its chests.
pub proof fn gaps_follow_the_corrections(inquiry: Inquiry) {
  claim inquiry.ledger().gap(inquiry.list) == inquiry.list.sum() - inquiry.mystery.truth.sum()
  claim every room in inquiry.ledger().rooms {
    if room.tally is not none {
      room.gap(inquiry.list) is some(gap) and gap == error_in(inquiry, room)
    }
  }

  claim inquiry.ledger().burnt_gap(inquiry.list)
    == inquiry.ledger().rooms
      .sum(room => if room.tally is none { error_in(inquiry, room) } else { 0 })

  burnt_gap_is_the_error_in_those_rooms(inquiry.ledger(), inquiry.list, inquiry.mystery.truth)
}

pub spec fn error_in(inquiry: Inquiry, room: Room) -> Int {
  held_in(room, inquiry.list) - held_in(room, inquiry.mystery.truth)
}
