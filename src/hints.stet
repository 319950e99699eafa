// Chooses a hint. This module can't see the truth, so a hint is only what the player could have
// worked out.
import ./inquiry {
  Inquiry, can_be_settled, could_be_wrong, has_exposed_mistake, has_one_explanation, is_exposed,
  is_surely_wrong, is_still_in_doubt, is_wise_recount, still_explains,
}
import ./ledger { Hoard, Room }
import ./slips { Coins, Slip }
import ./strategy { is_in_doubt, is_settled, safe_recount }

pub type Hint =
  // A recount found this much in the chest, and the list doesn't say so yet.
  | reminder(Size, Coins)
  | dismiss(room: Text, chests: List<Size>)
  | recount(Size)
  // Too many recounts were wasted to be sure of the chests in doubt. The `wrong` ones are wrong in
  // the same way in every explanation.
  | gamble(in_doubt: List<Size>, wrong: List<Size>)
  | culprit(Size, Slip)
  | restore(Size)
  | present

// All that the dragon says in this hint follows from what the player has been told.
pub spec fn is_warranted(inquiry: Inquiry, hint: Hint) -> Bool {
  entries = inquiry.ledger().entries
  match hint {
    :reminder(chest, coins) => is_exposed(inquiry, chest)
      and inquiry.known_contents(chest) == coins
      and every earlier in 0..chest { not is_exposed(inquiry, earlier) }
    :dismiss(_, chests) => every chest in chests {
      not could_be_wrong(inquiry, chest) and inquiry.list.get(chest) == entries.get(chest)
    }
    :recount(chest) => is_still_in_doubt(inquiry, chest) and is_wise_recount(inquiry, chest)
    :gamble(in_doubt, wrong) => not can_be_settled(inquiry)
      and (every chest: Size { in_doubt.has(chest) == is_still_in_doubt(inquiry, chest) })
      and every chest: Size { wrong.has(chest) == is_surely_wrong(inquiry, chest) }
    :culprit(chest, slip) => has_one_explanation(inquiry)
      and chest < entries.size
      and every hoard: Hoard {
        if still_explains(inquiry, hoard) {
          slip.miscopy(hoard[chest]) == entries[chest] and inquiry.list[chest] != hoard[chest]
        }
      }
    :restore(chest) => chest < entries.size
      and not could_be_wrong(inquiry, chest)
      and inquiry.list[chest] != entries[chest]
    :present => every hoard: Hoard { still_explains(inquiry, hoard) == (hoard == inquiry.list) }
  }
}

// A reminder comes before all else. Hints then restore the chests that were right as they were,
// thin out the rooms that don't balance, guide the recounts, and at last name the mistakes.
pub fn next_hint(inquiry: Inquiry) -> Hint {
  claim is_warranted(inquiry, result)
  claim (result is :reminder(_, _)) == has_exposed_mistake(inquiry)

  if inquiry.exposed_mistake() is some(found) { return :reminder(found.chest, found.coins) }

  chest_count = inquiry.list.size
  hoards = inquiry.explanations()
  for chest in 0..chest_count {
    if inquiry.is_corrected(chest) and is_innocent(inquiry, hoards, chest) {
      return :restore(chest)
    }
  }

  for room in inquiry.ledger().rooms {
    gap = room.gap(inquiry.list) else inquiry.ledger().burnt_gap(inquiry.list)
    chests = chests_to_dismiss(inquiry, hoards, room)
    if gap != 0 and not chests.is_empty() { return :dismiss(room.name, chests) }
  }

  if is_settled(hoards) { return next_correction(inquiry, hoards[0]) }
  if safe_recount(hoards, chest_count, inquiry.recounts_left()) is some(chest) {
    return :recount(chest)
  }

  :gamble(chests_in_doubt(inquiry, hoards), chests_surely_wrong(inquiry, hoards))
}

// The chests that the explanations disagree about.
pub fn chests_in_doubt(inquiry: Inquiry, hoards: [Hoard]) -> List<Size> {
  proved require every hoard: Hoard { hoards.has(hoard) == still_explains(inquiry, hoard) }
  claim every chest: Size { result.has(chest) == is_still_in_doubt(inquiry, chest) }

  chests = List.filled_by(inquiry.list.size, chest => Size(chest))
  prove every chest: Size {
    is_in_doubt(hoards, chest) == is_still_in_doubt(inquiry, chest)
  }

  chests.filter(chest => is_in_doubt(hoards, chest))
}

// The chests that the explanations all agree are wrong.
fn chests_surely_wrong(inquiry: Inquiry, hoards: [Hoard]) -> List<Size> {
  proved require every hoard: Hoard { hoards.has(hoard) == still_explains(inquiry, hoard) }
  claim every chest: Size { result.has(chest) == is_surely_wrong(inquiry, chest) }

  chests = List.filled_by(inquiry.list.size, chest => Size(chest))
  prove every chest: Size {
    is_in_doubt(hoards, chest) == is_still_in_doubt(inquiry, chest)
  }

  prove every chest: Size {
    is_innocent(inquiry, hoards, chest) != could_be_wrong(inquiry, chest)
  }

  chests.filter(chest => not is_innocent(inquiry, hoards, chest) and not is_in_doubt(hoards, chest))
}

// The clerk's entry for this chest is right in every explanation.
fn is_innocent(inquiry: Inquiry, hoards: [Hoard], chest: Size) -> Bool {
  hoards.all(hoard => hoard.get(chest) == inquiry.ledger().entries.get(chest))
}

// The innocent chests in this room that aren't yet marked as such.
fn chests_to_dismiss(inquiry: Inquiry, hoards: [Hoard], room: Room) -> List<Size> {
  claim every chest in result { is_innocent(inquiry, hoards, chest) }

  var chests = List<Size>()
  for chest in room.first..room.end {
    is_marked = inquiry.dismissed.has(chest) or inquiry.recounted.has(chest)
    if not is_marked and is_innocent(inquiry, hoards, chest) { chests.push(chest) }
  }

  chests
}

// Points at the first entry that differs from the one hoard that's left.
fn next_correction(inquiry: Inquiry, hoard: Hoard) -> Hint {
  proved require still_explains(inquiry, hoard) and has_one_explanation(inquiry)
  claim result is :culprit(_, _) | :present
  claim is_warranted(inquiry, result)

  for chest, entry in inquiry.ledger().entries {
    if inquiry.list[chest] == hoard[chest] { continue }
    slip = Slip.all.first_where(slip => slip.miscopy(hoard[chest]) == entry)
      else panic("innocent chests have been restored already")
    return :culprit(chest, slip)
  }

  :present
}
