// A case as it's being played: the recounts, the corrections and the verdict. The truth is private
// to this module, so the screen can show only what the player has earned.
part inquiry_terms, saved_inquiry

import ./deal { load_deal }
import ./hints { Hint, chests_in_doubt, is_warranted, next_hint }
import ./ledger { Hoard, Ledger, Room, explains, held_in, burnt_gap_is_the_error_in_those_rooms }
import ./levels { Level }
import ./mystery { Chest, Mystery, RoomPlan, only_its_own_slip_fits, planted_effect, slips_add_up }
import ./slips { Coins }
import ./strategy {
  fewer_hoards_are_settled, is_settled, is_settled_within, is_worth_recounting, left_after,
}

pub type Stage = open | won | lost

pub type Recount =
  // `struck_out` is the correction that this recount disproved, if there was one.
  | counted(coins: Coins, struck_out: Coins?)
  | already_counted(Coins)
  | out_of_patience

// What a recount found in a chest.
pub data Finding { chest: Size, coins: Coins }

// Why the dragon won't look at a list.
pub type Objection = unbalanced | exposed(Finding)

pub type Verdict = won | lost | turned_away(Objection)

// A change that the player made to a chest, which had this amount just before.
pub data Correction { chest: Size, before: Coins }

// `struck_out` is the amount that the chest would have gone back to, if a recount has disproved it.
pub data TakenBack { chest: Size, struck_out: Coins? }

pub type Inquiry {
  mystery: Mystery,
  // The clerk's list, with the player's corrections.
  pub readonly list: Hoard,
  // The corrections that can be taken back, with the latest last.
  pub readonly corrections: List<Correction> = [],
  pub readonly recounted: List<Size> = [],
  pub readonly dismissed: List<Size> = [],
  pub readonly hints: List<Hint> = [],
  pub readonly stage: Stage = :open,
}
  claim @list.size == @mystery.truth.size
  claim every made in @corrections { made.chest < @list.size }
  claim @recounted.size <= @mystery.recounts
  claim every chest in @recounted { chest < @list.size }
  claim every chest in @recounted { @recounted.count(other => other == chest) == 1 }
  claim if @stage is :won { @list == @mystery.truth }

  // The list never has a correction that a recount has disproved.
  claim every chest in @recounted {
    @list.get(chest) == @mystery.truth.get(chest)
      or @list.get(chest) == @mystery.ledger.entries.get(chest)
  }

  // The hoard never changes under the player, and a recount is never given back.
  claim every method {
    identical(@mystery, old @mystery) and @recounted.size >= (old @recounted).size
  }

  // Only a recount can put the answer out of reach.
  claim every method {
    if can_be_settled(old self) and @recounted == old @recounted { can_be_settled(self) }
  }

  // There's no second try at a case that's over.
  claim every method { old @stage is :open or identical(self, old self) }

  // A hint never dismisses a chest that could still explain the difference.
  claim every chest in @dismissed { not could_be_wrong(self, chest) }

  // So whoever trusts the hints never overlooks a planted mistake.
  claim every chest in @dismissed {
    @mystery.truth.get(chest) == @mystery.ledger.entries.get(chest)
  }

pub fn Inquiry.new(take mystery: Mystery) -> Inquiry {
  claim identical(result.mystery, old mystery) and result.stage is :open
  claim result.list == result.ledger().as_listed() and result.hints.is_empty()
  claim result.corrections.is_empty()
  claim result.recounts_left() == (old mystery).recounts and can_be_settled(result)

  // The gaps that the screen works out for a new case are those that were planted.
  claim result.ledger().gap(result.list) == planted_effect((old mystery).chests)
  claim every room in result.ledger().rooms {
    if room.gap(result.list) is some(gap) {
      gap == planted_effect((old mystery).chests[room.first..room.end])
    }
  }

  claim result.ledger().burnt_gap(result.list) == result.ledger().rooms.sum(room => {
    if room.tally is none { planted_effect((old mystery).chests[room.first..room.end]) } else { 0 }
  })

  list = mystery.ledger.as_listed()
  proof burnt_gap_is_the_error_in_those_rooms(mystery.ledger, list, mystery.truth)
  prove every room in mystery.ledger.rooms {
    held_in(room, list) - held_in(room, mystery.truth)
      == planted_effect(mystery.chests[room.first..room.end])
  } by {
    slips_add_up(mystery.chests[room.first..room.end])
  }

  Inquiry { mystery, list }
}

pub fn Inquiry.ledger(self) -> read Ledger { @mystery.ledger }

pub fn Inquiry.recounts_left(self) -> Size {
  claim result + @recounted.size == @mystery.recounts

  @mystery.recounts - @recounted.size
}

// What this chest holds, if it has been recounted.
pub fn Inquiry.known_contents(self, chest: Size) -> Coins? {
  claim result == if @recounted.has(chest) { @mystery.truth.get(chest) } else { none }

  if @recounted.has(chest) { @mystery.truth[chest] } else { none }
}

pub fn Inquiry.finding(self, chest: Size) -> Finding? {
  Finding { chest, coins: try @known_contents(chest) }
}

// No recount stands against listing this amount for this chest.
pub fn Inquiry.allows(self, chest: Size, coins: Coins) -> Bool {
  claim result == may_list(self, chest, coins)

  held = @known_contents(chest) else return true
  coins == held or coins == @mystery.ledger.entries[chest]
}

// The hoards that fit all that the player has been told.
pub fn Inquiry.explanations(self) -> List<Hoard> {
  claim every hoard: Hoard { result.has(hoard) == still_explains(self, hoard) }
  claim result.has(@mystery.truth) and result == standing(self)

  @mystery.explanations_after(@recounted)
}

// More than one explanation still fits, so it would take luck to win now.
pub fn Inquiry.takes_luck(self) -> Bool {
  claim result == not has_one_explanation(self)

  not is_settled(@explanations())
}

// The chests that the explanations still disagree about.
pub fn Inquiry.chests_in_doubt(self) -> List<Size> {
  claim every chest: Size { result.has(chest) == is_still_in_doubt(self, chest) }

  chests_in_doubt(self, @explanations())
}

// Every chest and its slip, once the case is over.
pub fn Inquiry.solution(self) -> [Chest]? {
  claim (result is none) == (@stage is :open)
  claim if result is some(chests) { chests == @mystery.chests }

  if @stage is :open { none } else { @mystery.chests[..] }
}

// A correction that the recount disproves is withdrawn. Asking about the same chest again is free.
pub fn Inquiry.recount(edit self, chest: Size) -> Recount {
  require @stage is :open and chest < @list.size
  claim if result is :counted(coins, _) | :already_counted(coins) { coins == @mystery.truth[chest] }
  claim (result is :counted(_, _))
    == ((old self).recounts_left() > 0 and not (old @recounted).has(chest))
  claim @recounted
    == if result is :counted(_, _) { old @recounted + [chest] } else { old @recounted }
  claim identical(self, Inquiry { ..old self, recounted: @recounted, list: @list })
  claim @list == list_after_recount(old self, chest)
  claim if result is :counted(_, struck_out) {
    struck_out == if @list == old @list { none } else { (old @list).get(chest) }
  }

  // A recount that a hint would name is granted, and keeps the answer within reach.
  claim if is_wise_recount(old self, chest) { result is :counted(_, _) and can_be_settled(self) }

  if @known_contents(chest) is some(coins) { return :already_counted(coins) }
  if @recounts_left() == 0 { return :out_of_patience }
  coins = @mystery.truth[chest]
  var struck_out: Coins? = none
  if @is_corrected(chest) and @list[chest] != coins {
    struck_out = replace(edit @list[chest], @mystery.ledger.entries[chest])
  }

  @recounted.push(chest)
  prove if is_wise_recount(old self, chest) { can_be_settled(self) } by {
    fewer_hoards_are_settled(
      standing(self),
      left_after(standing(old self), chest, @mystery.truth),
      @list.size,
      @recounts_left(),
      @recounts_left(),
    )
  }

  :counted(coins, struck_out)
}

// A reminder isn't counted, and nor is a hint that has been given before.
pub fn Inquiry.take_hint(edit self) -> Hint {
  require @stage is :open
  claim @dismissed
    == if result is :dismiss(_, chests) { old @dismissed + chests } else { old @dismissed }
  claim @hints
    == if result is :reminder(_, _) or (old @hints).has(result) {
      old @hints
    } else {
      old @hints + [result]
    }

  claim identical(self, Inquiry { ..old self, dismissed: @dismissed, hints: @hints })
  claim is_warranted(old self, result)
  claim (result is :reminder(_, _)) == has_exposed_mistake(old self)

  // No hint that counts is spent on pointing at a chest that has been recounted.
  claim if result is :recount(chest) | :culprit(chest, _) | :restore(chest) {
    not @recounted.has(chest)
  }

  // Whoever does as a hint says never forgets a wrong entry, spoils a right one or shows a wrong
  // list.
  claim match result {
    :reminder(chest, coins) => @recounted.has(chest) and coins == @mystery.truth[chest]
    :dismiss(_, chests) => every chest in chests { @list.get(chest) == @mystery.truth.get(chest) }
    :culprit(chest, slip) => @mystery.chests[chest].slip == slip
    :restore(chest) => @mystery.chests[chest].slip is none
    :present => @list == @mystery.truth
    :gamble(in_doubt, wrong) => every chest: Size {
      if could_be_wrong(self, chest) { in_doubt.has(chest) or wrong.has(chest) }
    }
    :recount(_) => true
  }

  hint = next_hint(self)
  prove still_explains(self, @mystery.truth)
  proof if hint is :culprit(chest, _) { only_its_own_slip_fits(@mystery.chests[chest]) }
  if hint is :dismiss(_, chests) { @dismissed.extend(chests) }
  if hint is not :reminder(_, _) { @hints.push_unique(hint) }
  hint
}

pub fn Inquiry.correct(edit self, chest: Size, coins: Coins) {
  require @stage is :open and chest < @list.size
  proved require may_list(self, chest, coins)

  // It changes just this chest, to just this amount.
  claim @list == (old @list).with_item_at(chest, coins)
  claim identical(self, Inquiry { ..old self, list: @list, corrections: @corrections })
  claim @corrections
    == if @list == old @list {
      old @corrections
    } else {
      old @corrections + [Correction { chest, before: (old @list)[chest] }]
    }

  before = replace(edit @list[chest], coins)
  if before != coins { @corrections.push(Correction { chest, before }) }
}

// Takes back the latest correction, if there is one. An amount that a recount has since disproved
// doesn't come back, and the clerk's entry takes its place.
pub fn Inquiry.take_back(edit self) -> TakenBack? {
  require @stage is :open
  claim identical(self, Inquiry { ..old self, list: @list, corrections: @corrections })
  claim result?.chest == (old @corrections).last()?.chest

  Correction { chest, before } = try @corrections.pop()
  is_disproved = not @allows(chest, before)
  @list[chest] = if is_disproved { @mystery.ledger.entries[chest] } else { before }
  TakenBack { chest, struck_out: if is_disproved { before } else { none } }
}

pub fn Inquiry.is_corrected(self, chest: Size) -> Bool {
  @list[chest] != @mystery.ledger.entries[chest]
}

// A recount has found just what the list now says.
pub fn Inquiry.is_confirmed(self, chest: Size) -> Bool { @known_contents(chest) == @list[chest] }

// The list agrees with the dragon's total, and with each tally that can be read.
pub fn Inquiry.is_balanced(self) -> Bool {
  ledger = @mystery.ledger
  ledger.gap(@list) == 0 and ledger.rooms.all(room => room.gap(@list) is none | some(0))
}

// The lowest chest that a recount has shown the list to have wrong, if there is one.
pub fn Inquiry.exposed_mistake(self) -> Finding? {
  claim (result is not none) == has_exposed_mistake(self)
  claim if result is some(found) {
    is_exposed(self, found.chest)
      and @known_contents(found.chest) == found.coins
      and every earlier in 0..found.chest { not is_exposed(self, earlier) }
  }

  for chest in 0..@list.size {
    if @finding(chest) is some(found) and @list[chest] != found.coins { return found }
  }

  none
}

// The dragon won't look at a list that doesn't balance, or that a recount has disproved.
pub fn Inquiry.objection(self) -> Objection? {
  claim (result is not none) == (not @is_balanced() or has_exposed_mistake(self))

  if not @is_balanced() { return :unbalanced }
  :exposed(try @exposed_mistake())
}

// Shows the list to the dragon. If he objects to it, the case stays open. Otherwise there's no
// second try, or guessing would take the place of recounts.
pub fn Inquiry.present(edit self) -> Verdict {
  require @stage is :open
  claim (@stage is :won) == (old @list == old @mystery.truth)
  claim (@stage is :open) == (not (old self).is_balanced() or has_exposed_mistake(old self))
  claim identical(self, Inquiry { ..old self, stage: @stage })
  claim (result is :won) == (@stage is :won) and (result is :lost) == (@stage is :lost)

  if @objection() is some(objection) { return :turned_away(objection) }
  @stage = if @list == @mystery.truth { :won } else { :lost }
  if @stage is :won { :won } else { :lost }
}

pub fn Inquiry.give_up(edit self) {
  require @stage is :open
  claim identical(self, Inquiry { ..old self, stage: :lost })

  @stage = :lost
}
