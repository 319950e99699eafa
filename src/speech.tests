// The player acts on these words, so each chest and amount in them is checked. Chests are counted
// from 0 in the code, and from 1 when the dragon names them.
import ./levels { levels }
import ./mystery { Chest, Mystery, RoomPlan }
import ./samples { honest, three_suspects }

test listed {
  [0]           => "#1"
  [2, 9]        => "#3 and #10"
  [0, 1, 3, 23] => "#1, #2, #4 and #24"
}

test "each hint names just its own chests" {
  expect hint(:dismiss("Cave", [0, 3])).starts_with("Forget #1 and #4 in the Cave. ")
  expect hint(:reminder(6, 145))
    == "I've told you already: chest 7 holds 145. Type 7=145 to put it right."
  expect hint(:recount(6)).contains("I'd ask about chest 7. ")
  expect hint(:gamble([1, 2, 4], [])).ends_with("Still in doubt: #2, #3 and #5.")
  expect hint(:gamble([1, 2], [0, 8])).ends_with("doubt: #2 and #3. Wrong for sure: #1 and #9.")
  expect hint(:restore(6)) == "Chest 7 was right as it was. Type 7= to restore it."
  expect hint(:present) == "Nothing else would fit. Press s and show me."
}

test "the hint that names a mistake says which kind it is" {
  expect hint(:culprit(6, :last_digits_swapped)).ends_with("chest 7, and think: swapped digits.")
  expect hint(:culprit(0, :first_digits_swapped)).ends_with("chest 1, and think: swapped digits.")
  expect hint(:culprit(1, :doubled)).ends_with("chest 2, and think: doubled.")
  expect hint(:culprit(2, :extra_zero)).ends_with("chest 3, and think: a zero too many.")
  expect hint(:culprit(3, :dropped_zero)).ends_with("chest 4, and think: a zero too few.")
}

test "the opening gives the gap, its direction and the number of mistakes" {
  expect opening(levels[0], three_suspects().ledger)
    == "My clerk's list is 270 coins over, and I smell 1 mistake. {levels[0].briefing}"

  chests: List<Chest> = [
    Chest { coins: 470, entry: 47, slip: :dropped_zero },
    Chest { coins: 27, entry: 72, slip: :last_digits_swapped },
    honest(86),
  ]
  plans = [RoomPlan { name: "Cave", first: 0, end: 3, is_burnt: false }]
  short = Mystery.new(chests, plans, 3) else panic("there's a recount for each chest")
  expect opening(levels[5], short.ledger)
    == "My clerk's list is 378 coins short, and I smell 2 mistakes. {levels[5].briefing}"
}

fn said_of_recount(edit inquiry: Inquiry, chest: Size) -> Text {
  outcome = inquiry.recount(chest)
  after_recount(inquiry, chest, outcome)
}

test "a recount's words give the chest, what it holds, and the line that puts it right" {
  var inquiry = Inquiry.new(three_suspects())
  expect said_of_recount(edit inquiry, 1)
    == "Chest 2 holds 270, not 540! CLERK! Type 2=270 to put it right."
  expect said_of_recount(edit inquiry, 1) == "I've counted chest 2 already. It still holds 270."
  expect said_of_recount(edit inquiry, 3)
    == "Chest 4 holds 86, just as it's listed. And that was the last time that I'm getting up."
  expect said_of_recount(edit inquiry, 0).starts_with("NO. More. Counting.")
}

test "a recount agrees with the player only if the correction was right" {
  var believer = Inquiry.new(three_suspects()), guesser = Inquiry.new(three_suspects())
  believer.correct(1, 270)
  expect said_of_recount(edit believer, 1)
    == "Chest 2 holds 270, just as you said. I'll count one more. One."

  guesser.correct(0, 145)
  guesser.correct(1, 54)
  expect said_of_recount(edit guesser, 0).starts_with("Chest 1 holds 415, just as it's listed.")
  expect said_of_recount(edit guesser, 1).starts_with("Chest 2 holds 270, not 540!")
}

fn said_of_correction(edit inquiry: Inquiry, chest: Size, coins: Coins) -> Text {
  inquiry.correct(chest, coins)
  after_correction(inquiry, chest, coins)
}

test "a correction's words repeat it, and say whether the list balances" {
  var inquiry = Inquiry.new(three_suspects())
  expect said_of_correction(edit inquiry, 2, 30)
    .starts_with("So chest 3 holds 30, you say. It all balances now")
  expect said_of_correction(edit inquiry, 2, 300)
    == "Chest 3 is back as the clerk wrote it. The sums don't all agree yet."

  // This one meets the total, but in the wrong room.
  expect said_of_correction(edit inquiry, 4, 250)
    == "So chest 5 holds 250, you say. The sums don't all agree yet."
}
