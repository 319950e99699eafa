// A Session runs the view with no terminal.
import ./app { CaseNumber }

type Player { app: App, session: ui.Session }

fn Player.new(case_number: CaseNumber, seed: Int = 1, size: (Int, Int) = (80, 24)) -> Player {
  Player { app: App.new(seed, case_number), session: ui.Session.new(size) }
}

// Returns the text on the screen after these keys.
fn Player.press(edit self, keys: Str) -> Text {
  @session.send_keys(keys, uses_alt: false)
  @session.render((edit provider) => with ui.View = edit provider { show(edit @app) }).text()
}

test "the first case is 270 over in one room" {
  var player = Player(1)
  screen = player.press("")
  expect screen.contains("Case 1 of 7") and screen.contains("gap +270 (9×30)")
  expect screen.count("gap    0 ✓") == 2
}

test "every case fits the smallest window, with every entry in sight" {
  var player = Player(each(1..=7), seed: each(0..5))
  screen = player.press("")
  expect not screen.contains("…")
  for chest, entry in player.app.inquiry.ledger().entries {
    expect screen.contains("#{chest + 1} {"{entry}".pad_start(4)}")
  }
}

test "burnt rooms hide their tallies, and share a gap" {
  var player = Player(4)
  screen = player.press("")
  expect screen.count("▒▒▒▒ burnt") == 2 and screen.contains("Burnt rooms: gap ")
}

test "a window that's too small says so, and q still quits" {
  var player = Player(1, size: each((79, 24), (80, 23)))
  expect player.press("").contains("needs a window of 80×24")
  _ = player.press("q")
  expect player.session.has_quit()
}
