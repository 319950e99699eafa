// A case as it's being played: the recounts, the corrections and the verdict. The truth is private
// to this module, so the screen can show only what the player has earned.
import ./deal { restore_deal }
import ./hints { Hint, chests_in_doubt, is_warranted, next_hint, reminder }
import ./ledger { Hoard, Ledger, Room, explains, held_in, scorched_gap_is_in_the_burnt_rooms }
import ./levels { Level }
import ./mystery { Chest, Mystery, RoomPlan, only_its_own_slip_fits, planted_effect, slips_add_up }
import ./slips { Coins }
import ./strategy {
  fewer_hoards_are_settled, is_settled, is_settled_within, is_worth_recounting, left_after,
}

pub type Stage = open | won | lost

pub type Recount =
  // `struck_out` is the correction that this recount disproved, if there was one.
  | counted(coins: Coins, struck_out: Coins?)
  | already_counted(Coins)
  | out_of_patience

// What a recount found in a chest.
pub data Finding { chest: Size, coins: Coins }

// A change that the player made to a chest, which had this amount just before.
pub data Correction { chest: Size, before: Coins }

// `struck_out` is the amount that the chest would have gone back to, if a recount has disproved it.
pub data TakenBack { chest: Size, struck_out: Coins? }

pub type Inquiry {
  mystery: Mystery,
  // The clerk's list, with the player's corrections.
  pub readonly list: Hoard,
  // The corrections that can be taken back, with the latest last.
  pub readonly corrections: List<Correction> = [],
  pub readonly recounted: List<Size> = [],
  pub readonly dismissed: List<Size> = [],
  pub readonly hints: List<Hint> = [],
  pub readonly stage: Stage = :open,
}
  claim @list.size == @mystery.truth.size
  claim every made in @corrections { made.chest < @list.size }
  claim @recounted.size <= @mystery.recounts
  claim every chest in @recounted { chest < @list.size }
  claim every chest in @recounted { @recounted.count(other => other == chest) == 1 }
  claim if @stage is :won { @list == @mystery.truth }

  // The list never has a correction that a recount has disproved.
  claim every chest in @recounted {
    @list.get(chest) == @mystery.truth.get(chest)
      or @list.get(chest) == @mystery.ledger.entries.get(chest)
  }

  // The hoard never changes under the player, and a recount is never given back.
  claim every method {
    identical(@mystery, old @mystery) and @recounted.size >= (old @recounted).size
  }

  // Only a recount can put the answer out of reach.
  claim every method {
    if can_be_settled(old self) and @recounted == old @recounted { can_be_settled(self) }
  }

  // There's no second try at a case that's over.
  claim every method { old @stage is :open or identical(self, old self) }

  // A hint never dismisses a chest that could still explain the difference.
  claim every chest in @dismissed { not could_be_wrong(self, chest) }

  // So whoever trusts the hints never overlooks a planted mistake.
  claim every chest in @dismissed {
    @mystery.truth.get(chest) == @mystery.ledger.entries.get(chest)
  }

// This hoard fits the evidence that the case opened with, and every recount since.
pub spec fn still_explains(inquiry: Inquiry, hoard: Hoard) -> Bool {
  explains(inquiry.mystery.ledger, hoard)
    and every chest in inquiry.recounted { hoard.get(chest) == inquiry.mystery.truth.get(chest) }
}

pub spec fn could_be_wrong(inquiry: Inquiry, chest: Int) -> Bool {
  any hoard: Hoard {
    still_explains(inquiry, hoard) and hoard.get(chest) != inquiry.mystery.ledger.entries.get(chest)
  }
}

// Two explanations that are still standing disagree about this chest.
pub spec fn is_undecided(inquiry: Inquiry, chest: Int) -> Bool {
  any one: Hoard {
    any other: Hoard {
      still_explains(inquiry, one)
        and still_explains(inquiry, other)
        and one.get(chest) != other.get(chest)
    }
  }
}

// Every explanation that's still standing has the same mistake in this chest.
pub spec fn is_surely_wrong(inquiry: Inquiry, chest: Int) -> Bool {
  could_be_wrong(inquiry, chest) and not is_undecided(inquiry, chest)
}

// A recount has shown that the list has this chest wrong, and it hasn't been put right.
pub spec fn is_exposed(inquiry: Inquiry, chest: Size) -> Bool {
  inquiry.recounted.has(chest) and inquiry.list.get(chest) != inquiry.mystery.truth.get(chest)
}

pub spec fn has_exposed_mistake(inquiry: Inquiry) -> Bool {
  any chest in inquiry.recounted { is_exposed(inquiry, chest) }
}

pub spec fn has_one_explanation(inquiry: Inquiry) -> Bool {
  every hoard: Hoard {
    still_explains(inquiry, hoard) == (hoard == inquiry.mystery.truth)
  }
}

// The hoards that still explain the evidence, as a list.
pub spec fn standing(inquiry: Inquiry) -> [Hoard] {
  claim every hoard: Hoard { result.has(hoard) == still_explains(inquiry, hoard) }

  inquiry.mystery.explanations.filter(
    hoard => inquiry.recounted.all(chest => hoard.get(chest) == inquiry.mystery.truth.get(chest))
  )
}

// The recounts that are left can settle the case without luck, whichever explanation is true.
pub spec fn can_be_settled(inquiry: Inquiry) -> Bool {
  is_settled_within(standing(inquiry), inquiry.list.size, inquiry.recounts_left())
}

// This chest is in doubt, and whatever it holds, the case can be settled after its recount.
pub spec fn is_wise_recount(inquiry: Inquiry, chest: Int) -> Bool {
  is_worth_recounting(standing(inquiry), chest, inquiry.list.size, inquiry.recounts_left())
}

pub spec fn is_list_right(inquiry: Inquiry) -> Bool { inquiry.list == inquiry.mystery.truth }

// If the recount is granted and the list has this chest wrong, it goes back to the clerk's entry.
pub spec fn list_after_recount(inquiry: Inquiry, chest: Size) -> [Coins] {
  if inquiry.recounts_left() > 0 and inquiry.list[chest] != inquiry.mystery.truth[chest] {
    inquiry.list.with_item_at(chest, inquiry.mystery.ledger.entries[chest])
  } else {
    inquiry.list
  }
}

// A recounted chest takes only its true contents, or the clerk's entry.
pub spec fn may_list(inquiry: Inquiry, chest: Size, coins: Coins) -> Bool {
  not inquiry.recounted.has(chest)
    or inquiry.mystery.truth.get(chest) == coins
    or inquiry.mystery.ledger.entries.get(chest) == coins
}

pub fn Inquiry.new(take mystery: Mystery) -> Inquiry {
  claim identical(result.mystery, old mystery) and result.stage is :open
  claim result.list == result.ledger().as_listed() and result.hints.is_empty()
  claim result.corrections.is_empty()
  claim result.recounts_left() == (old mystery).recounts and can_be_settled(result)

  // The gaps that the screen works out for a new case are those that were planted.
  claim result.ledger().gap(result.list) == planted_effect((old mystery).chests)
  claim every room in result.ledger().rooms {
    if room.gap(result.list) is some(gap) {
      gap == planted_effect((old mystery).chests[room.first..room.end])
    }
  }

  claim result.ledger().scorched_gap(result.list) == result.ledger().rooms.sum(room => {
    if room.tally is none { planted_effect((old mystery).chests[room.first..room.end]) } else { 0 }
  })

  list = mystery.ledger.as_listed()
  proof scorched_gap_is_in_the_burnt_rooms(mystery.ledger, list, mystery.truth)
  prove every room in mystery.ledger.rooms {
    held_in(room, list) - held_in(room, mystery.truth)
      == planted_effect(mystery.chests[room.first..room.end])
  } by {
    slips_add_up(mystery.chests[room.first..room.end])
  }

  Inquiry { mystery, list }
}

// After any corrections, each gap is how far the list is still over the truth in its chests.
pub proof fn gaps_follow_the_corrections(inquiry: Inquiry) {
  claim inquiry.ledger().gap(inquiry.list) == inquiry.list.sum() - inquiry.mystery.truth.sum()
  claim every room in inquiry.ledger().rooms {
    if room.tally is not none {
      room.gap(inquiry.list) is some(gap) and gap == error_in(inquiry, room)
    }
  }

  claim inquiry.ledger().scorched_gap(inquiry.list)
    == inquiry.ledger().rooms
      .sum(room => if room.tally is none { error_in(inquiry, room) } else { 0 })

  scorched_gap_is_in_the_burnt_rooms(inquiry.ledger(), inquiry.list, inquiry.mystery.truth)
}

pub spec fn error_in(inquiry: Inquiry, room: Room) -> Int {
  held_in(room, inquiry.list) - held_in(room, inquiry.mystery.truth)
}

pub fn Inquiry.ledger(self) -> read Ledger { @mystery.ledger }

pub fn Inquiry.recounts_left(self) -> Size {
  claim result + @recounted.size == @mystery.recounts

  @mystery.recounts - @recounted.size
}

// What this chest holds, if it has been recounted.
pub fn Inquiry.known_contents(self, chest: Size) -> Coins? {
  claim result == if @recounted.has(chest) { @mystery.truth.get(chest) } else { none }

  if @recounted.has(chest) { @mystery.truth[chest] } else { none }
}

pub fn Inquiry.finding(self, chest: Size) -> Finding? {
  Finding { chest, coins: try @known_contents(chest) }
}

// A recounted chest takes only its true contents, or the clerk's entry.
pub fn Inquiry.rules_out(self, chest: Size, coins: Coins) -> Bool {
  @known_contents(chest) is some(held) and coins != held and coins != @mystery.ledger.entries[chest]
}

// The hoards that fit all that the player has been told.
pub fn Inquiry.explanations(self) -> List<Hoard> {
  claim every hoard: Hoard { result.has(hoard) == still_explains(self, hoard) }
  claim result.has(@mystery.truth) and result == standing(self)

  @mystery.explanations.filter(
    hoard => @recounted.all(chest => hoard.get(chest) == @mystery.truth.get(chest))
  )
}

// More than one explanation still fits, so it would take luck to win now.
pub fn Inquiry.takes_luck(self) -> Bool {
  claim result == not has_one_explanation(self)

  not is_settled(@explanations())
}

// The chests that the explanations still disagree about.
pub fn Inquiry.undecided_chests(self) -> List<Size> {
  claim every chest: Size { result.has(chest) == is_undecided(self, chest) }

  chests_in_doubt(self, @explanations())
}

// Every chest and its slip, once the case is over.
pub fn Inquiry.solution(self) -> [Chest]? {
  claim (result is none) == (@stage is :open)
  claim if result is some(chests) { chests == @mystery.chests }

  if @stage is :open { none } else { @mystery.chests[..] }
}

// A correction that the recount disproves is withdrawn. Asking about the same chest again is free.
pub fn Inquiry.recount(edit self, chest: Size) -> Recount {
  require @stage is :open and chest < @list.size
  claim if result is :counted(coins, _) | :already_counted(coins) { coins == @mystery.truth[chest] }
  claim (result is :counted(_, _))
    == ((old self).recounts_left() > 0 and not (old @recounted).has(chest))
  claim @recounted
    == if result is :counted(_, _) { old @recounted + [chest] } else { old @recounted }
  claim identical(self, Inquiry { ..old self, recounted: @recounted, list: @list })
  claim @list == list_after_recount(old self, chest)
  claim if result is :counted(_, struck_out) {
    struck_out == if @list == old @list { none } else { (old @list).get(chest) }
  }

  // A recount that a hint would name is granted, and keeps the answer within reach.
  claim if is_wise_recount(old self, chest) { result is :counted(_, _) and can_be_settled(self) }

  if @known_contents(chest) is some(coins) { return :already_counted(coins) }
  if @recounts_left() == 0 { return :out_of_patience }
  coins = @mystery.truth[chest]
  var struck_out: Coins? = none
  if @is_corrected(chest) and @list[chest] != coins {
    struck_out = replace(edit @list[chest], @mystery.ledger.entries[chest])
  }

  @recounted.push(chest)
  prove if is_wise_recount(old self, chest) { can_be_settled(self) } by {
    fewer_hoards_are_settled(
      standing(self),
      left_after(standing(old self), chest, @mystery.truth),
      @list.size,
      @recounts_left(),
      @recounts_left(),
    )
  }

  :counted(coins, struck_out)
}

// A reminder isn't counted, and nor is a hint that has been given before.
pub fn Inquiry.take_hint(edit self) -> Hint {
  require @stage is :open
  claim @dismissed
    == if result is :dismiss(_, chests) { old @dismissed + chests } else { old @dismissed }
  claim @hints
    == if result is :reminder(_, _) or (old @hints).has(result) {
      old @hints
    } else {
      old @hints + [result]
    }

  claim identical(self, Inquiry { ..old self, dismissed: @dismissed, hints: @hints })
  claim is_warranted(old self, result)
  claim (result is :reminder(_, _)) == has_exposed_mistake(old self)

  // No hint that counts is spent on pointing at a chest that has been recounted.
  claim if result is :recount(chest) | :culprit(chest, _) | :restore(chest) {
    not @recounted.has(chest)
  }

  // Whoever does as a hint says never forgets a wrong entry, spoils a right one or shows a wrong
  // list.
  claim match result {
    :reminder(chest, coins) => @recounted.has(chest) and coins == @mystery.truth[chest]
    :dismiss(_, chests) => every chest in chests { @list.get(chest) == @mystery.truth.get(chest) }
    :culprit(chest, slip) => @mystery.chests[chest].slip == slip
    :restore(chest) => @mystery.chests[chest].slip is none
    :present => @list == @mystery.truth
    :gamble(in_doubt, wrong) => every chest: Size {
      if could_be_wrong(self, chest) { in_doubt.has(chest) or wrong.has(chest) }
    }
    :recount(_) => true
  }

  hint = next_hint(self)
  prove still_explains(self, @mystery.truth)
  proof if hint is :culprit(chest, _) { only_its_own_slip_fits(@mystery.chests[chest]) }
  if hint is :dismiss(_, chests) { @dismissed.extend(chests) }
  if hint is not :reminder(_, _) { @hints.push_unique(hint) }
  hint
}

pub fn Inquiry.correct(edit self, chest: Size, coins: Coins) {
  require @stage is :open and chest < @list.size
  proved require may_list(self, chest, coins)

  // It changes just this chest, to just this amount.
  claim @list == (old @list).with_item_at(chest, coins)
  claim identical(self, Inquiry { ..old self, list: @list, corrections: @corrections })
  claim @corrections
    == if @list == old @list {
      old @corrections
    } else {
      old @corrections + [Correction { chest, before: (old @list)[chest] }]
    }

  before = replace(edit @list[chest], coins)
  if before != coins { @corrections.push(Correction { chest, before }) }
}

// Takes back the latest correction, if there is one. An amount that a recount has since disproved
// doesn't come back, and the clerk's entry takes its place.
pub fn Inquiry.take_back(edit self) -> TakenBack? {
  require @stage is :open
  claim identical(self, Inquiry { ..old self, list: @list, corrections: @corrections })
  claim result?.chest == (old @corrections).last()?.chest

  Correction { chest, before } = try @corrections.pop()
  is_disproved = @rules_out(chest, before)
  @list[chest] = if is_disproved { @mystery.ledger.entries[chest] } else { before }
  TakenBack { chest, struck_out: if is_disproved { before } else { none } }
}

pub fn Inquiry.is_corrected(self, chest: Size) -> Bool {
  @list[chest] != @mystery.ledger.entries[chest]
}

// A recount has found just what the list now says.
pub fn Inquiry.is_confirmed(self, chest: Size) -> Bool { @known_contents(chest) == @list[chest] }

// The list agrees with the dragon's total, and with each tally that can be read.
pub fn Inquiry.is_balanced(self) -> Bool {
  ledger = @mystery.ledger
  ledger.gap(@list) == 0 and ledger.rooms.all(room => room.gap(@list) is none | some(0))
}

// Shows the list to the dragon. He won't look at one that doesn't balance, or that a recount has
// disproved, and the case stays open. Otherwise there's no second try, or guessing would take the
// place of recounts.
pub fn Inquiry.present(edit self) {
  require @stage is :open
  claim (@stage is :won) == (old @list == old @mystery.truth)
  claim (@stage is :open) == (not (old self).is_balanced() or has_exposed_mistake(old self))
  claim identical(self, Inquiry { ..old self, stage: @stage })

  if @is_balanced() and reminder(self) is none {
    @stage = if @list == @mystery.truth { :won } else { :lost }
  }
}

pub fn Inquiry.give_up(edit self) {
  require @stage is :open
  claim identical(self, Inquiry { ..old self, stage: :lost })

  @stage = :lost
}

// A case as a book holds it. The evidence and the allowed recounts are worked out again.
pub data SavedInquiry {
  chests: List<Chest>,
  plans: List<RoomPlan>,
  list: Hoard,
  // Books that were saved before there was a u don't have these.
  corrections: List<Correction> = [],
  recounted: List<Size>,
  dismissed: List<Size>,
  hints: List<Hint>,
  stage: Stage,
}

// This has the truth in it, so package.stet keeps it from the screen.
pub fn Inquiry.saved(self) -> SavedInquiry {
  SavedInquiry {
    chests: @mystery.chests,
    plans: @mystery.plans(),
    list: @list,
    corrections: @corrections,
    recounted: @recounted,
    dismissed: @dismissed,
    hints: @hints,
    stage: @stage,
  }
}

// Returns none if the case isn't one of this level's, or breaks any of the rules.
pub fn Inquiry.restore(level: Level, saved: SavedInquiry) -> Inquiry? {
  claim if result is some(inquiry) {
    inquiry.saved() == saved and inquiry.recounts_left() + saved.recounted.size == level.recounts
  }

  resume(try restore_deal(level, saved.chests, saved.plans), saved)
}

fn resume(take mystery: Mystery, saved: SavedInquiry) -> Inquiry? {
  SavedInquiry { list, corrections, recounted, dismissed, hints, stage, .. } = saved
  truth = mystery.truth
  entries = mystery.ledger.entries
  standing_hoards = mystery.explanations.filter(
    hoard => recounted.all(chest => hoard.get(chest) == truth.get(chest))
  )

  keeps_the_rules = list.size == truth.size
    and corrections.all(made => made.chest < list.size)
    and recounted.size <= mystery.recounts
    and recounted.all(chest => chest < list.size and recounted.count(other => other == chest) == 1)
    and recounted.all(
      chest => list.get(chest) == truth.get(chest) or list.get(chest) == entries.get(chest)
    )
    and dismissed.all(chest => standing_hoards.all(hoard => hoard.get(chest) == entries.get(chest)))
    and (stage is not :won or list == truth)
  if keeps_the_rules {
    Inquiry { mystery, list, corrections, recounted, dismissed, hints, stage }
  } else {
    none
  }
}

// Those checks turn down no moves that can be played, and saving loses none of them.
pub proof fn every_move_is_resumed(inquiry: Inquiry) {
  claim resume(inquiry.mystery, inquiry.saved()) is some(resumed) and identical(resumed, inquiry)
}
