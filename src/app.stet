// The state of a whole game. This module knows nothing about the screen.
part saved_game

import bytes { Bytes }
import random { Rng }
import ./casebook {
  CaseNumber, Casebook, Score, Stars, adds_loss, adds_win, keeps_scores, max_stars,
}
import ./deal { deal }
import ./draft { Command, Draft }
import ./inquiry {
  Correction, Finding, Inquiry, SavedInquiry, can_be_settled, has_exposed_mistake,
  has_one_explanation, is_list_right, is_still_in_doubt, list_after_recount, may_list,
}
import ./levels { Level, levels }
import ./slips { Coins }
import ./speech

// A key that would throw work away has to be confirmed.
pub type Question = give_up | quit

// `refused` is the locked case that has just been asked for, if any.
pub type Page = case | rules | book(refused: CaseNumber?)

// An open case, as it stands.
data Waiting { inquiry: Inquiry, remark: Text }

pub type App {
  rng: Rng,
  pub readonly case_number: CaseNumber,
  pub readonly inquiry: Inquiry,
  // What the dragon said last.
  pub readonly remark: Text,
  pub readonly casebook: Casebook,
  // The open cases that the player has left.
  waiting: Map<CaseNumber, Waiting> = Map(),
  pub draft: Draft = Draft.new(),
  pub question: Question? = none,
  pub page: Page = :case,
}
  claim @casebook.is_unlocked(@case_number)
  claim if @inquiry.stage is :won { @casebook.score(@case_number).wins > 0 }
  claim every number, left in @waiting { number != @case_number and left.inquiry.stage is :open }
  claim every method { keeps_scores(old @casebook, @casebook) }

  // Whatever is done meanwhile, a case that was left stays as it stood until it's played again.
  claim every method {
    every number, left in old @waiting {
      if number == @case_number {
        is_as_left(left, @inquiry, @remark)
      } else {
        @waiting.get(number) is some(kept) and identical(kept, left)
      }
    }
  }

spec fn is_as_left(left: Waiting, inquiry: Inquiry, remark: Str) -> Bool {
  identical(left.inquiry, inquiry) and left.remark == remark
}

// The case is untouched, has all of its level's recounts, and can be settled with them.
pub spec fn has_fresh_case(app: App) -> Bool {
  app.inquiry.stage is :open
    and app.inquiry.list == app.inquiry.ledger().as_listed()
    and app.inquiry.corrections.is_empty()
    and app.inquiry.hints.is_empty()
    and app.inquiry.recounts_left() == levels[app.case_number - 1].recounts
    and can_be_settled(app.inquiry)
}

pub fn App.new(seed: Int, case_number: CaseNumber) -> App {
  claim result.case_number == case_number
    and result.casebook.total_stars() == 0
    and has_fresh_case(result)

  var rng = random.new(seed)
  level = levels[case_number - 1]
  inquiry = Inquiry.new(deal(level, edit rng))
  remark = speech.opening(level, inquiry.ledger())
  App { rng, case_number, inquiry, remark, casebook: Casebook.new(case_number) }
}

pub fn App.level(self) -> read Level { levels[@case_number - 1] }

pub fn App.has_list_waiting(self, number: CaseNumber) -> Bool {
  @waiting.has(number) or (number == @case_number and @inquiry.stage is :open)
}

pub fn App.typed(self) -> Command? { @draft.command(@inquiry.list.size) }

// The recount that rules out this command's amount, if there is one. Enter then refuses the line.
pub fn App.finding_against(self, command: Command) -> Finding? {
  match command {
    :correct(chest, coins) if not @inquiry.allows(chest, coins) => @inquiry.finding(chest)
    :impossible_amount(chest) => @inquiry.finding(chest)
    else => none
  }
}

// Carries out the line that has been typed.
pub fn App.enter(edit self) {
  claim identical(@casebook, old @casebook)

  // The list changes only at the chest that was typed: by a correction that no recount rules out,
  // by restoring the clerk's entry, or by a recount that disproves it.
  claim @inquiry.list == match (old self).typed() {
    some(:recount(chest)) => list_after_recount(old @inquiry, chest)
    some(:correct(chest, coins)) if may_list(old @inquiry, chest, coins) =>
      (old @inquiry.list).with_item_at(chest, coins)
    some(:restore(chest)) =>
      (old @inquiry.list).with_item_at(chest, @inquiry.ledger().entries[chest])
    else => old @inquiry.list
  }

  // The chest that was typed is recounted if any recounts are left, and nothing else uses one up.
  claim @inquiry.recounted == match (old self).typed() {
    some(:recount(chest))
      if (old @inquiry).recounts_left() > 0 and not (old @inquiry.recounted).has(chest) =>
        old @inquiry.recounted + [chest]
    else => old @inquiry.recounted
  }

  // Just the lines that change an amount can be taken back, and no recount can.
  claim @inquiry.corrections == match (old self).typed() {
    some(:correct(chest, _) | :restore(chest)) if @inquiry.list != old @inquiry.list =>
      old @inquiry.corrections + [Correction { chest, before: (old @inquiry.list)[chest] }]
    else => old @inquiry.corrections
  }

  // A line that can't be read is cleared, at no cost.
  claim if (old self).typed() is some(:unreadable) {
    identical(self, App { ..old self, draft: Draft.new(), remark: @remark })
  }

  command = @typed() else return
  @draft = Draft.new()
  if @finding_against(command) is some(finding) {
    @remark = speech.ruled_out(finding)
    return
  }

  match command {
    :recount(chest) => {
      outcome = @inquiry.recount(chest)
      @remark = speech.after_recount(@inquiry, chest, outcome)
    }
    :correct(chest, coins) => @correct(chest, coins)
    :restore(chest) => @correct(chest, @inquiry.ledger().entries[chest])
    :unreadable => @remark = speech.unreadable
    :no_such_chest => @remark = speech.no_such_chest(@inquiry.list.size)
    :impossible_amount(_) => @remark = speech.impossible_amount
  }
}

fn App.correct(edit self, chest: Size, coins: Coins) {
  proved require may_list(@inquiry, chest, coins)

  @inquiry.correct(chest, coins)
  @remark = speech.after_correction(@inquiry, chest, coins)
}

pub fn App.take_back(edit self) {
  // The latest correction's chest goes back to what it had, unless a recount has disproved that.
  claim if (old @inquiry.corrections).last() is some(made) {
    coins = if may_list(old @inquiry, made.chest, made.before) {
      made.before
    } else {
      @inquiry.ledger().entries[made.chest]
    }

    @inquiry.list == (old @inquiry.list).with_item_at(made.chest, coins)
      and @inquiry.corrections + [made] == old @inquiry.corrections
  } else {
    identical(@inquiry, old @inquiry)
  }

  // It changes one chest at most, and never costs a star or a recount, or gives one back.
  claim every one in 0..@inquiry.list.size {
    every other in 0..one {
      @inquiry.list[one] == (old @inquiry.list)[one]
        or @inquiry.list[other] == (old @inquiry.list)[other]
    }
  }

  claim @case_stars() == (old self).case_stars() and @inquiry.hints == old @inquiry.hints
  claim @inquiry.recounts_left() == (old @inquiry).recounts_left()

  // The typed line, the scores and the other cases stay as they are.
  claim identical(self, App { ..old self, inquiry: @inquiry, remark: @remark })

  outcome = @inquiry.take_back()
  @remark = speech.after_taking_back(@inquiry, outcome)
}

// Straight after a correction, taking it back leaves the case just as it was. Only the prover uses
// this.
pub fn is_correction_taken_back(take app: App) -> ProofOnly<Bool> {
  require app.typed() is some(:correct(_, _) | :restore(_))
  claim result

  before = app.inquiry
  app.enter()
  is_changed = app.inquiry.list != before.list
  app.take_back()
  proof_only(not is_changed or identical(app.inquiry, before))
}

pub fn App.take_hint(edit self) {
  claim @inquiry.list == old @inquiry.list and @inquiry.recounted == old @inquiry.recounted
  claim @inquiry.corrections == old @inquiry.corrections
  claim @draft == old @draft and identical(@casebook, old @casebook)

  // Being reminded of what a recount found never costs a star, or marks anything on the board.
  claim if has_exposed_mistake(old @inquiry) {
    @case_stars() == (old self).case_stars()
      and identical(self, App { ..old self, remark: @remark })
  }

  @remark = speech.hint(@inquiry.take_hint())
}

table stars_after(hint_count: Size) -> Stars {
  0     => max_stars
  1..=2 => 2
  else  => 1
}

fn stars_for(inquiry: Inquiry) -> Stars {
  if inquiry.takes_luck() { 1 } else { stars_after(inquiry.hints.size) }
}

// What winning this case is worth, after the recounts and hints that have been taken.
pub fn App.case_stars(self) -> Stars {
  // A case is worth three stars, and the first and third hints each cost one. Luck earns one.
  claim result
    == if has_one_explanation(@inquiry) {
      3 - [1, 3].count(costly => costly <= @inquiry.hints.size)
    } else {
      1
    }

  stars_for(@inquiry)
}

pub fn App.present(edit self) {
  require @inquiry.stage is :open

  // A line that's typed but not entered is never lost, and no list is judged without it.
  claim @draft == old @draft
  claim @draft.is_empty() or identical(@inquiry, old @inquiry)

  claim (@inquiry.stage is :won) == (@draft.is_empty() and is_list_right(old @inquiry))
  claim (@inquiry.stage is not :open)
    == (@draft.is_empty()
      and (old @inquiry).is_balanced()
      and not has_exposed_mistake(old @inquiry))
  claim @inquiry.list == old @inquiry.list and @inquiry.recounted == old @inquiry.recounted
  claim @inquiry.corrections == old @inquiry.corrections

  // Showing a list that a recount has disproved changes nothing but the dragon's words.
  claim if has_exposed_mistake(old @inquiry) {
    identical(self, App { ..old self, remark: @remark })
  }

  // Guessing, however often, never takes a case's best above one star.
  claim every chest: Size {
    if is_still_in_doubt(old @inquiry, chest) {
      @casebook.score(@case_number).best <= max((old @casebook).score(@case_number).best, 1)
    }
  }

  // Each verdict counts once, and for its own case.
  claim @case_number == old @case_number
  claim match @inquiry.stage {
    :open => @casebook.scores == old @casebook.scores
    :won => adds_win(old @casebook, @casebook, @case_number, (old self).case_stars())
    :lost => adds_loss(old @casebook, @casebook, @case_number)
  }

  if not @draft.is_empty() {
    @remark = speech.unfinished_line
    return
  }

  stars = @case_stars()
  match @inquiry.present() {
    :turned_away(objection) => @remark = speech.turned_away(objection)
    :won => {
      @casebook.record_win(@case_number, stars)
      @remark = @words_for_win()
    }
    :lost => {
      @casebook.record_loss(@case_number)
      @remark = speech.deceived
    }
  }
}

fn App.words_for_win(self) -> Text {
  if @inquiry.takes_luck() { return speech.guessed(@inquiry.chests_in_doubt()) }
  if @is_finished() { speech.last_case_won } else { speech.appeased }
}

pub fn App.give_up(edit self) {
  claim @inquiry.stage is :lost and adds_loss(old @casebook, @casebook, old @case_number)

  @draft = Draft.new()
  @inquiry.give_up()
  @casebook.record_loss(@case_number)
  @remark = speech.abandoned
}

pub fn App.is_finished(self) -> Bool { @inquiry.stage is :won and @case_number == levels.size }

// Brings back this case's waiting list, or deals a new one if it has none.
pub fn App.go_to(edit self, number: CaseNumber) {
  claim identical(@casebook, old @casebook)
  claim if @casebook.is_unlocked(number) {
    has_gone_to(old self, self, number)
  } else {
    identical(self, App { ..old self, page: :book(number) })
  }

  if not @casebook.is_unlocked(number) {
    @page = :book(number)
    return
  }

  @page = :case
  if @inquiry.stage is :open {
    if number == @case_number { return }
    @waiting[@case_number] = Waiting { inquiry: @inquiry, remark: @remark }
  }

  @case_number = number
  @draft = Draft.new()
  if @waiting.swap_remove(number) is some(left) {
    @inquiry = left.inquiry
    @remark = left.remark
  } else {
    level = levels[number - 1]
    @inquiry = Inquiry.new(deal(level, edit @rng))
    @remark = speech.opening(level, @inquiry.ledger())
  }
}

// The case that's left waits if it's open, and no typed line comes along from it. Nothing is
// dealt for a case that has a list waiting.
pub spec fn has_gone_to(was: App, now: App, number: CaseNumber) -> Bool {
  now.case_number == number
    and (was.inquiry.stage is not :open or keeps_open_case(was, now))
    and (number == was.case_number or now.draft.is_empty())
    and if was.has_list_waiting(number) { identical(now.rng, was.rng) } else { has_fresh_case(now) }
}

spec fn keeps_open_case(was: App, now: App) -> Bool {
  if now.case_number == was.case_number {
    identical(now.inquiry, was.inquiry) and now.remark == was.remark and now.draft == was.draft
  } else {
    now.waiting.get(was.case_number) is some(left) and is_as_left(left, was.inquiry, was.remark)
  }
}

// A case that was lost is dealt again, with new numbers. Once the last is won, the book opens.
pub fn App.next_case(edit self) {
  require @inquiry.stage is not :open
  claim identical(@casebook, old @casebook)
  claim if old @inquiry.stage is :lost {
    @case_number == old @case_number and has_fresh_case(self)
  } else if old @case_number < 7 {
    has_gone_to(old self, self, old @case_number + 1)
  } else {
    identical(self, App { ..old self, page: :book(none) })
  }

  if @is_finished() {
    @page = :book(none)
  } else {
    @go_to(if @inquiry.stage is :won { @case_number + 1 } else { @case_number })
  }
}
