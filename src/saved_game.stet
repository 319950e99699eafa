// A whole game as its book holds it, and the checks that it has to pass on the way back.
part of app

pub data SavedCase { inquiry: SavedInquiry, remark: Text }

// The typed line, any question and the open page are left out.
pub data SavedGame {
  rng: Rng,
  casebook: Casebook,
  case_number: CaseNumber,
  current: SavedCase,
  waiting: Map<CaseNumber, SavedCase>,
}

pub SavedGame is Bytes {
  is_saved = true
  casebook as "book"  // Books that exist already have this name for it.
}

// This is all of the game that's kept, just as it stands.
spec fn is_saved_as(app: App, saved: SavedGame) -> Bool {
  identical(saved.rng, app.rng)
    and identical(saved.casebook, app.casebook)
    and saved.case_number == app.case_number
    and saved.current.inquiry == app.inquiry.saved()
    and saved.current.remark == app.remark
    and (every number, _ in saved.waiting { app.waiting.has(number) })
    and every number, left in app.waiting {
      saved.waiting.get(number) is some(kept)
        and kept.inquiry == left.inquiry.saved()
        and kept.remark == left.remark
    }
}

pub fn App.saved(self) -> SavedGame {
  claim is_saved_as(self, result)

  var waiting = Map<CaseNumber, SavedCase>()
  for number, left in @waiting {
    waiting[number] = SavedCase { inquiry: left.inquiry.saved(), remark: left.remark }
  }

  current = SavedCase { inquiry: @inquiry.saved(), remark: @remark }
  SavedGame { rng: @rng, casebook: @casebook, case_number: @case_number, current, waiting }
}

// Returns none if the game, or any case in it, breaks a rule.
pub fn App.load(saved: SavedGame) -> App? {
  claim if result is some(app) { is_saved_as(app, saved) }

  SavedGame { rng, casebook, case_number, current, .. } = saved
  var waiting = Map<CaseNumber, Waiting>()
  for number, kept in saved.waiting {
    invariant every done, left in waiting {
      saved.waiting.get(done) is some(source)
        and source.inquiry == left.inquiry.saved()
        and source.remark == left.remark
    }

    left = try Inquiry.load(levels[number - 1], kept.inquiry)
    if number == case_number or left.stage is not :open or not casebook.is_unlocked(number) {
      return none
    }

    waiting[number] = Waiting { inquiry: left, remark: kept.remark }
  }

  inquiry = try Inquiry.load(levels[case_number - 1], current.inquiry)
  if not casebook.is_unlocked(case_number)
      or not counts_verdict(casebook.score(case_number), inquiry) {
    return none
  }

  App { rng, case_number, inquiry, remark: current.remark, casebook, waiting }
}

// The score could have come from this case's verdict, and any earlier ones.
fn counts_verdict(score: Score, inquiry: Inquiry) -> Bool {
  match inquiry.stage {
    :open => true
    :lost => score.losses > 0
    :won if score.wins == 1 => score.best == stars_for(inquiry)
    :won => score.wins > 1 and score.best >= stars_for(inquiry)
  }
}
