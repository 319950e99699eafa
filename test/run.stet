// Types into the built program, PROGRAM, on a terminal of its own, and checks what it draws.
import exec
import settings
import tasks
import extra/tui

// `screen` is a terminal emulator, on which the program's output is played.
type Game { child: exec.Child, screen: tui.Pane }

fn Game.start() -> Game {
  program = settings.program("PROGRAM") else panic("PROGRAM isn't set")
  options = exec.Start {
    input: :terminal,
    output: :terminal,
    error: :terminal,
    rows: 24,
    columns: 80,
    // The script starts in an empty folder, so the book that's made here is nobody's real one.
    settings: [exec.EnvVar { name: "HOME", value: "." }],
    input_permit: exec.any_input(),
  }

  :started(child) = exec.start(program, options) else panic("it didn't start")
  Game { child, screen: tui.Pane.new(80, 24, 0) }
}

fn Game.next_output(self) -> List<u8>? {
  terminal = Exec.stream(@child, :input) else panic("it has no terminal")
  tasks.limit_waits(10s, () => terminal.next())
}

fn Game.type_keys(self, keys: Str) {
  terminal = Exec.stream(@child, :input) else panic("it has no terminal")
  terminal.add(keys.bytes)
}

fn Game.wait_for(edit self, text: Str) {
  // The dragon's breath keeps the output coming, so no single read would time out.
  deadline = Clock.monotonic() + 30s
  while not @screen.frame(0).text().contains(text) {
    output = if Clock.monotonic() < deadline {
      @next_output() catch _ { none }
    } else {
      none
    }

    _ = @screen.push(output else panic("it didn't show {text}, but {@screen.frame(0).text()}"))
  }
}

fn Game.press(edit self, keys: Str, expected: Str) {
  @type_keys(keys)
  @wait_for(expected)
}

// Reads to the end first, since it can't end while the terminal's buffer is full.
fn Game.exit_code(self) -> Int? {
  while @next_output() is not none {}
  if exec.wait_for_end(@child) is :exited(code) { code } else { none }
}

fn main() {
  var first = Game.start()
  first.wait_for("gap +270")
  first.press("h", "cleared")

  var rival = Game.start()
  rival.wait_for("is in use by another game")
  if rival.exit_code() != 1 { panic("a second game wasn't refused") }

  // The hint cleared two chests of one room. These two are in different rooms, so whatever the
  // deal, their marks leave a "cleared" on the screen.
  first.press("15=5\r", "→ 5")
  first.press("1\r", "Chest 1 holds")
  _ = Exec.signal(first.child, :kill, false)
  if first.exit_code() is not none { panic("it wasn't killed") }

  var restarted = Game.start()
  for kept in ["cleared", "Chest 1 holds", "1 recount left"] { restarted.wait_for(kept) }
  restarted.press("u", "Chest 15 is back to")
  restarted.press("gy", "The dragon smolders.")
  restarted.type_keys("qy")
  if restarted.exit_code() != 0 { panic("it didn't end cleanly") }
}
