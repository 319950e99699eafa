// A case as its book holds it, and the checks that it has to pass on the way back.
part of inquiry

// The evidence and the allowed recounts are left out, and worked out again.
pub data SavedInquiry {
  chests: List<Chest>,
  plans: List<RoomPlan>,
  list: Hoard,
  // Books that were saved before there was a u don't have these.
  corrections: List<Correction> = [],
  recounted: List<Size>,
  dismissed: List<Size>,
  hints: List<Hint>,
  stage: Stage,
}

// This has the truth in it, so package.stet keeps it from the screen.
pub fn Inquiry.saved(self) -> SavedInquiry {
  SavedInquiry {
    chests: @mystery.chests,
    plans: @mystery.plans(),
    list: @list,
    corrections: @corrections,
    recounted: @recounted,
    dismissed: @dismissed,
    hints: @hints,
    stage: @stage,
  }
}

// Returns none if the case isn't one of this level's, or breaks any of the rules.
pub fn Inquiry.restore(level: Level, saved: SavedInquiry) -> Inquiry? {
  claim if result is some(inquiry) {
    inquiry.saved() == saved and inquiry.recounts_left() + saved.recounted.size == level.recounts
  }

  resume(try restore_deal(level, saved.chests, saved.plans), saved)
}

fn resume(take mystery: Mystery, saved: SavedInquiry) -> Inquiry? {
  SavedInquiry { list, corrections, recounted, dismissed, hints, stage, .. } = saved
  truth = mystery.truth
  entries = mystery.ledger.entries
  standing_hoards = mystery.explanations.filter(
    hoard => recounted.all(chest => hoard.get(chest) == truth.get(chest))
  )

  keeps_the_rules = list.size == truth.size
    and corrections.all(made => made.chest < list.size)
    and recounted.size <= mystery.recounts
    and recounted.all(chest => chest < list.size and recounted.count(other => other == chest) == 1)
    and recounted.all(
      chest => list.get(chest) == truth.get(chest) or list.get(chest) == entries.get(chest)
    )
    and dismissed.all(chest => standing_hoards.all(hoard => hoard.get(chest) == entries.get(chest)))
    and (stage is not :won or list == truth)
  if keeps_the_rules {
    Inquiry { mystery, list, corrections, recounted, dismissed, hints, stage }
  } else {
    none
  }
}

// Those checks turn down no moves that can be played, and saving loses none of them.
pub proof fn every_move_is_resumed(inquiry: Inquiry) {
  claim resume(inquiry.mystery, inquiry.saved()) is some(resumed) and identical(resumed, inquiry)
}
