// Plays the game by its keys, for the tests of the screen. A Session runs the view with no
// terminal.
import extra/term_ui as ui
import extra/tui { Frame }
import ./app { App, CaseNumber }
import ./view { show }

pub data Player { app: App, session: ui.Session }

pub fn Player.new(case_number: CaseNumber, seed: Int = 1, size: (Int, Int) = (80, 24)) -> Player {
  Player { app: App.new(seed, case_number), session: ui.Session.new(size) }
}

// Returns the text on the screen after these keys.
pub fn Player.press(edit self, keys: Str) -> Text {
  @session.send_keys(keys, uses_alt: false)
  @frame().text()
}

pub fn Player.frame(edit self) -> Frame {
  @session.render((edit provider) => with ui.View = edit provider { show(edit @app) })
}
