// What the screen shows, and what each key does.
import extra/term_ui as ui
import extra/tui { Style }
import ./app { App }
import ./board
import ./levels { levels }

const screen_width = 80
const screen_height = 24

// This runs again after every key or timer, so the state changes only inside a handler.
pub fn show(edit app: App) {
  ui.with_size((columns, rows) => {
    if columns < screen_width or rows < screen_height {
      ui.text(
        "The hoard needs a window of {screen_width}×{screen_height}. Enlarge it, or press q to quit."
      )
      if ui.is_pressed(:char('q')) { ui.quit() }
      return
    }

    ui.row(() => {
      ui.spacer()
      ui.column(width: :fixed(screen_width), () => game(edit app))
      ui.spacer()
    })
  })
}

fn game(edit app: App) {
  title_bar(app)
  board.show(app.inquiry)
  if ui.is_pressed(:char('q'), help: "quit") { ui.quit() }
  ui.key_help()
}

fn title_bar(app: App) {
  ui.row(padding: (1, 0), style: Style { color: :yellow, bold: true, reverse: true }, () => {
    ui.label("THE DRAGON'S MISCOUNT   Case {app.case_number} of {levels.size}: {app.level().title}")
  })
}
