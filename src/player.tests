// Plays the game by its keys, for the tests of the screen. A Session runs the view with no
// terminal.
import extra/term_ui as ui
import extra/tui { Frame }
import ./app { App }
import ./casebook { CaseNumber }
import ./strategy { safe_recount }
import ./view { show }

pub data Player { app: App, session: ui.Session }

pub fn Player.new(case_number: CaseNumber, seed: Int = 1, size: (Int, Int) = (80, 24)) -> Player {
  Player { app: App.new(seed, case_number), session: ui.Session.new(size) }
}

// Returns the text on the screen after these keys.
pub fn Player.press(edit self, keys: Str) -> Text {
  @session.send_keys(keys, uses_alt: false)
  @frame().text()
}

pub fn Player.frame(edit self) -> Frame {
  @session.render((edit provider) => with ui.View = edit provider {
    show(edit @app, is_kept: false)
  })
}

// Gives up in a copy of the game, and returns the keys that type the answer that it shows.
pub fn Player.answer(self) -> Text {
  var inquiry = copy @app.inquiry, keys = ""
  inquiry.give_up()
  for at, chest in inquiry.solution() else panic("the case is over") {
    if chest.slip is not none { keys.add("{at + 1}={chest.coins}\r") }
  }

  keys
}

// The keys that settle the case by recounts, and then type its answer.
pub fn Player.sure_answer(self) -> Text {
  var inquiry = copy @app.inquiry, keys = ""
  while safe_recount(inquiry.explanations(), inquiry.list.size, inquiry.recounts_left())
      is some(chest) {
    _ = inquiry.recount(chest)
    keys.add("{chest + 1}\r")
  }

  keys + @answer()
}
