// What the dragon says.
import ./hints { Hint }
import ./inquiry { Finding, Inquiry, Objection, Recount, TakenBack }
import ./ledger { Ledger }
import ./levels { Level }
import ./slips { Coins }

pub fn opening(level: Level, ledger: Ledger) -> Text {
  gap = ledger.gap(ledger.as_listed())
  direction = if gap > 0 { "over" } else { "short" }
  mistakes = ledger.mistake_count.with_noun("mistake", "mistakes")
  "My clerk's list is {gap.abs()} coins {direction}, and I smell {mistakes}. {level.briefing}"
}

pub fn after_recount(inquiry: Inquiry, chest: Size, outcome: Recount) -> Text {
  number = chest + 1
  entry = inquiry.ledger().entries[chest]
  match outcome {
    :counted(coins, guess) if coins == entry => "Chest {number} holds {coins}, just as it's listed.{struck_out(guess)} {patience(inquiry.recounts_left())}"
    :counted(coins, _) if coins == inquiry.list[chest] =>
      "Chest {number} holds {coins}, just as you said. {patience(inquiry.recounts_left())}"
    :counted(coins, guess) => "Chest {number} holds {coins}, not {entry}! CLERK!{struck_out(guess)} Type {number}={coins} to put it right."
    :already_counted(coins) => "I've counted chest {number} already. It still holds {coins}."
    :out_of_patience => "NO. More. Counting. Work it out from what you have."
  }
}

fn struck_out(guess: Coins?) -> Text {
  if guess is some(amount) { " I've struck out your {amount}." } else { "" }
}

table patience(recounts_left: Size) -> Str {
  0    => "And that was the last time that I'm getting up."
  1    => "I'll count one more. One."
  else => "My claws are getting tired."
}

pub fn after_correction(inquiry: Inquiry, chest: Size, coins: Coins) -> Text {
  said = if inquiry.is_corrected(chest) {
    "So chest {chest + 1} holds {coins}, you say."
  } else {
    "Chest {chest + 1} is back as the clerk wrote it."
  }

  "{said} {balance(inquiry)}"
}

pub fn after_taking_back(inquiry: Inquiry, outcome: TakenBack?) -> Text {
  TakenBack { chest, struck_out } = outcome else return "There's nothing to take back."
  reason = if struck_out is some(amount) {
    ", since my recount disproved your {amount}"
  } else {
    ""
  }

  "Chest {chest + 1} is back to {inquiry.list[chest]}{reason}. {balance(inquiry)}"
}

fn balance(inquiry: Inquiry) -> Text {
  match inquiry.objection() {
    some(:unbalanced) => "The sums don't all agree yet."
    some(:exposed(found)) => "It all balances now, but {reminder(found.chest, found.coins)}"
    none => "It all balances now, but is it true? Press s to show me. You get one try."
  }
}

pub fn turned_away(objection: Objection) -> Text {
  match objection {
    :unbalanced =>
      "Don't wave that at me, it doesn't even add up. Every gap has to be 0 before I'll look."
    :exposed(found) => reminder(found.chest, found.coins)
  }
}

fn reminder(chest: Size, coins: Coins) -> Text {
  "I've told you already: chest {chest + 1} holds {coins}. Type {chest + 1}={coins} to put it right."
}

// Names chests as in "#1, #2 and #4".
fn listed(chests: [Size]) -> Text {
  names = chests.map(chest => "#{chest + 1}")
  if names.size <= 1 { return names.join("") }
  "{names[..names.size - 1].join(", ")} and {names[names.size - 1]}"
}

pub fn hint(given: Hint) -> Text {
  match given {
    :reminder(chest, coins) => reminder(chest, coins)
    :dismiss(room, chests) => "Forget {listed(chests)} in the {room}. However you explain my counts, the clerk got that much right."
    :recount(chest) => "If I were you, and smaller, I'd ask about chest {chest + 1}. Whatever it holds, you'll have recounts enough."
    :gamble(in_doubt, wrong) => {
      certain = if wrong.is_empty() { "" } else { " Wrong for sure: {listed(wrong)}." }
      "You've squandered my recounts, so now you need luck. Still in doubt: {listed(in_doubt)}.{certain}"
    }
    :culprit(chest, slip) =>
      "Only one explanation is left. Look hard at chest {chest + 1}, and think: {slip.description}."
    :restore(chest) => "Chest {chest + 1} was right as it was. Type {chest + 1}= to restore it."
    :present => "Nothing else would fit. Press s and show me."
  }
}

pub fn no_such_chest(chest_count: Size) -> Text {
  "My chests are numbered from 1 to {chest_count}. I would know if I had another."
}

pub fn ruled_out(finding: Finding) -> Text {
  "I counted chest {finding.chest + 1} myself, and it holds {finding.coins}. I won't write that down."
}

pub fn guessed(in_doubt: [Size]) -> Text {
  "Right, but you guessed! You couldn't be sure of {listed(in_doubt)}. Luck earns one star."
}

pub const unreadable =
  "I can't read that. Type 7 to have chest 7 recounted, or 7=145 to correct it, and press Enter."

pub const impossible_amount = "No slip of the pen could hide an amount like that."

pub const unfinished_line = "You're still writing. Press Enter or Esc first, and then show me."

pub const appeased = "Every coin in its place. Hmm. You may keep your eyebrows."

pub const last_case_won = "The whole hoard, right to the last coin! I'm naming you Royal Auditor. The clerk will be taking up a new career in pottery."

pub const deceived = "It adds up, and it's STILL WRONG. Do you smell smoke? That's the list. Come back when he has written another."

pub const abandoned =
  "Then I'll count them ALL. Myself. Stand back from the list, it's about to be warm."
