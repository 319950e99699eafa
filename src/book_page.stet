// Draws the book's page, which has a line for each case.
import extra/term_ui as ui
import ./app { App }
import ./casebook { CaseNumber, Stars, max_stars }
import ./levels { levels }
import ./palette { bad, faint, gold, plain, run, strong }

const title_width = 30
const count_width = 8

pub fn star_marks(stars: Stars) -> Text { "★".repeat(stars) + "☆".repeat(max_stars - stars) }

fn counts(wins: Str, losses: Str) -> Text {
  " " + wins.pad_start(count_width) + " " + losses.pad_start(count_width)
}

fn status(app: App, number: CaseNumber) -> Str {
  if not app.casebook.is_unlocked(number) { return "locked" }
  if app.has_list_waiting(number) { "list waiting" } else { "" }
}

fn case_line(app: App, number: CaseNumber) {
  score = app.casebook.score(number)
  style = if app.casebook.is_unlocked(number) { plain } else { faint }
  pointer = if number == app.case_number { ">" } else { " " }
  ui.styled_text(
    [
      run(" {pointer} {number}  {levels[number - 1].title.pad_end(title_width)}", style),
      run("{star_marks(score.best)} ", if score.best > 0 { gold } else { faint }),
      run("{counts("{score.wins}", "{score.losses}")}   {status(app, number)}", style),
    ],
    wraps: false,
  )
}

pub fn show(app: App, refused: CaseNumber?) {
  ui.label("")
  ui.label(" Your casebook", style: strong)
  ui.label("")
  ui.label("      {"Case".pad_end(title_width)}Best{counts("Wins", "Losses")}", style: strong)
  for number in 1..=levels.size { case_line(app, number) }
  ui.label("")
  ui.label(" Press a case's number to go to it. An open case that you leave will wait.")
  if refused is some(number) {
    ui.label(" Case {number} is locked until you've won case {number - 1}.", style: bad)
  }
}
