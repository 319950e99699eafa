// A case as its book holds it, and the checks that it has to pass on the way back.
part of inquiry

// The evidence and the allowed recounts are left out, and worked out again.
pub data SavedInquiry {
  chests: List<Chest>,
  plans: List<RoomPlan>,
  list: Hoard,
  // Books that were saved before there was a u don't have these.
  corrections: List<Correction> = [],
  recounted: List<Size>,
  dismissed: List<Size>,
  hints: List<Hint>,
  stage: Stage,
}

// This has the truth in it, so package.stet keeps it from the screen.
pub fn Inquiry.saved(self) -> SavedInquiry {
  SavedInquiry {
    chests: @mystery.chests,
    plans: @mystery.plans(),
    list: @list,
    corrections: @corrections,
    recounted: @recounted,
    dismissed: @dismissed,
    hints: @hints,
    stage: @stage,
  }
}

// Returns none if the case isn't one of this level's, or breaks any of the rules.
pub fn Inquiry.load(level: Level, saved: SavedInquiry) -> Inquiry? {
  claim if result is some(inquiry) {
    inquiry.saved() == saved and inquiry.recounts_left() + saved.recounted.size == level.recounts
  }

  load_moves(try load_deal(level, saved.chests, saved.plans), saved)
}

fn load_moves(take mystery: Mystery, saved: SavedInquiry) -> Inquiry? {
  SavedInquiry { list, corrections, recounted, dismissed, hints, stage, .. } = saved
  if list.size != mystery.truth.size { return none }
  if not corrections.all(made => made.chest < list.size) { return none }
  if not are_recounts_allowed(mystery, recounted) { return none }
  if not agrees_with_recounts(mystery, list, recounted) { return none }
  if not are_dismissals_sound(mystery, dismissed, recounted) { return none }
  if stage is :won and list != mystery.truth { return none }
  Inquiry { mystery, list, corrections, recounted, dismissed, hints, stage }
}

// There are no more than the level allows, and each is of a different chest that exists.
fn are_recounts_allowed(mystery: Mystery, recounted: [Size]) -> Bool {
  recounted.size <= mystery.recounts and recounted.all(chest => {
    chest < mystery.truth.size and recounted.count(other => other == chest) == 1
  })
}

// The list has no correction that a recount has disproved.
fn agrees_with_recounts(mystery: Mystery, list: Hoard, recounted: [Size]) -> Bool {
  recounted.all(chest => {
    list.get(chest) == mystery.truth.get(chest)
      or list.get(chest) == mystery.ledger.entries.get(chest)
  })
}

// No chest that was dismissed could still explain the difference.
fn are_dismissals_sound(mystery: Mystery, dismissed: [Size], recounted: [Size]) -> Bool {
  hoards = mystery.explanations_after(recounted)
  dismissed.all(chest => hoards.all(hoard => hoard.get(chest) == mystery.ledger.entries.get(chest)))
}

// Those checks turn down no moves that can be played, and saving loses none of them.
pub proof fn every_move_is_loaded(inquiry: Inquiry) {
  claim load_moves(inquiry.mystery, inquiry.saved()) is some(loaded) and identical(loaded, inquiry)
}
