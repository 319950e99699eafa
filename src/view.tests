// A Session runs the view with no terminal.
import ./app { CaseNumber }

type Player { app: App, session: ui.Session }

fn Player.new(case_number: CaseNumber, seed: Int = 1, size: (Int, Int) = (80, 24)) -> Player {
  Player { app: App.new(seed, case_number), session: ui.Session.new(size) }
}

// Returns the text on the screen after these keys.
fn Player.press(edit self, keys: Str) -> Text {
  @session.send_keys(keys, uses_alt: false)
  @session.render((edit provider) => with ui.View = edit provider { show(edit @app) }).text()
}

test "the first case is 270 over in one room" {
  var player = Player(1)
  screen = player.press("")
  expect screen.contains("Case 1 of 7") and screen.contains("gap +270 (9×30)")
  expect screen.count("gap    0 ✓") == 2
}

test "every case fits the smallest window, with every entry in sight" {
  var player = Player(each(1..=7), seed: each(0..5))
  screen = player.press("")
  expect not screen.contains("…")
  for chest, entry in player.app.inquiry.ledger().entries {
    expect screen.contains("#{chest + 1} {"{entry}".pad_start(4)}")
  }
}

test "burnt rooms hide their tallies, and share a gap" {
  var player = Player(4)
  screen = player.press("")
  expect screen.count("▒▒▒▒ burnt") == 2 and screen.contains("Burnt rooms: gap ")
}

test "a window that's too small says so, and q still quits" {
  var player = Player(1, size: each((79, 24), (80, 23)))
  expect player.press("").contains("needs a window of 80×24")
  _ = player.press("q")
  expect player.session.has_quit()
}

// The number on the screen of the chest that has this entry. The first case always has 540 and 300.
fn Player.number_of(self, entry: Int) -> Int {
  1 + (@app.inquiry.ledger().entries.find_where(listed => listed == entry) else panic("not listed"))
}

test "a recount marks its chest, and the third is refused" {
  var player = Player(1)
  expect player.press("1").contains("Enter recounts chest 1")
  expect player.press("\r").contains("Chest 1 holds ")
  expect player.press("1\r").contains("counted chest 1 already")
  expect player.press("2\r3\r").contains("NO. More. Counting.")
  expect player.app.inquiry.recounted == [0, 1]
}

test "a correction changes the sums, and can be taken back" {
  var player = Player(1)
  chest = player.number_of(540)
  screen = player.press("{chest}{each("=", " ")}270\r")
  expect screen.contains("540 → 270") and screen.count("gap    0 ✓") == 3
  expect player.press("{chest}=\r").contains("gap +270 (9×30)")
}

test "a mistyped line costs nothing" {
  var player = Player(1)
  expect player.press("16\r").contains("numbered from 1 to 15")
  expect player.press("1=0\r").contains("an amount like that")
  _ = player.press("3\x7f\r4\x1b")
  _ = player.press("\r")
  expect player.app.inquiry.recounts_left() == 2 and not player.app.inquiry.is_corrected(0)
}
