// What the screen shows, and what each key does.
import extra/term_ui as ui
import extra/tui { Style }
import ./app { App }
import ./board
import ./draft { Draft }
import ./levels { levels }
import ./palette { faint, pencil, run }

const screen_width = 80
const screen_height = 24

// This runs again after every key or timer, so the state changes only inside a handler.
pub fn show(edit app: App) {
  ui.with_size((columns, rows) => {
    if columns < screen_width or rows < screen_height {
      ui.text(
        "The hoard needs a window of {screen_width}×{screen_height}. Enlarge it, or press q to quit."
      )
      if ui.is_pressed(:char('q')) { ui.quit() }
      return
    }

    ui.row(() => {
      ui.spacer()
      ui.column(width: :fixed(screen_width), () => game(edit app))
      ui.spacer()
    })
  })
}

fn game(edit app: App) {
  title_bar(app)
  ui.text(app.remark)
  board.show(app.inquiry)
  ui.spacer()
  prompt(edit app)
  if ui.is_pressed(:char('q'), help: "quit") { ui.quit() }
  ui.key_help()
}

fn title_bar(app: App) {
  ui.row(padding: (1, 0), style: Style { color: :yellow, bold: true, reverse: true }, () => {
    ui.label("THE DRAGON'S MISCOUNT   Case {app.case_number} of {levels.size}: {app.level().title}")
  })
}

// The line that's being typed, and what Enter would do with it.
fn prompt(edit app: App) {
  ui.styled_text(
    [run(" > {app.draft.text()}_", pencil), run("   {preview(app)}", faint)],
    wraps: false,
  )

  for digit in "0123456789".chars {
    if ui.is_pressed(:char(digit)) { app.draft.type_digit(digit) }
  }

  if ui.is_pressed(:char('=')) or ui.is_pressed(:char(' ')) { app.draft.type_equals() }
  if ui.is_pressed(:backspace) { app.draft.backspace() }
  if ui.is_pressed(:escape) { app.draft = Draft.new() }
  if ui.is_pressed(:enter) { app.enter() }
}

fn preview(app: App) -> Text {
  command = app.command() else return "7 Enter recounts chest 7.  7=145 Enter corrects it to 145."
  match command {
    :recount(chest) if app.inquiry.known_contents(chest) is some(coins) =>
      "Chest {chest + 1} holds {coins}. Type = and a value to correct it."
    :recount(chest) if app.inquiry.recounts_left() == 0 =>
      "No recounts are left. Type = and a value to correct chest {chest + 1}."
    :recount(chest) => "Enter recounts chest {chest + 1}, or type = and its true value."
    :correct(chest, coins) => "Enter corrects chest {chest + 1} to {coins}."
    :restore(chest) => "Type its true value. Enter alone restores chest {chest + 1}."
    :no_such_chest => "There's no such chest."
    :impossible_amount => "No chest could hold that."
  }
}
