// The words beside the typed line, which say what Enter would do with it.
import ./app { App }
import ./inquiry { Finding }

// The full warning about restoring a chest takes up to 67 of the row's 80 columns, and the prompt's
// marks take 7. That leaves this many for the line.
const max_line_beside_full_warning = 80 - 67 - 7

pub fn preview(app: App) -> Text {
  command = app.typed() else return "7 Enter recounts chest 7.  7=145 Enter corrects it to 145."
  if app.finding_against(command) is some(Finding { chest, coins }) {
    return "Chest {chest + 1} holds {coins}, so he'll refuse this amount."
  }

  match command {
    :restore(chest) if app.inquiry.is_confirmed(chest) and app.inquiry.is_corrected(chest) =>
      warning_against_restoring(chest, app.draft.text)
    :recount(chest) | :restore(chest) if app.inquiry.is_confirmed(chest) =>
      "Chest {chest + 1} holds {app.inquiry.list[chest]}, and the list has it right."
    :recount(chest) if app.inquiry.known_contents(chest) is some(coins) =>
      "Chest {chest + 1} holds {coins}. Type = and a value to correct it."
    :recount(chest) if app.inquiry.recounts_left() == 0 =>
      "No recounts are left. Type = and a value to correct chest {chest + 1}."
    :recount(chest) => "Enter recounts chest {chest + 1}, or type = and its true value."
    :correct(chest, coins) => "Enter corrects chest {chest + 1} to {coins}."
    :restore(chest) => "Type its true value. Enter alone restores chest {chest + 1}."
    :unreadable => "That can't be read, and will be refused."
    :no_such_chest => "There's no such chest."
    :impossible_amount(_) => "No chest could hold that."
  }
}

fn warning_against_restoring(chest: Size, line: Str) -> Text {
  has_room = line.size <= max_line_beside_full_warning
  effect = if has_room { "restore the clerk's entry" } else { "undo that" }
  "The list has chest {chest + 1} right. Enter would {effect}."
}
