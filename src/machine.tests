// Runs the real main on a simulated machine, whose files last from one run to the next.
import extra/tui
import server/scenarios { HostProcess, main_host, read_file_bytes, start_command, write_file }

pub fn start(arguments: Str) -> HostProcess {
  game = start_command(arguments, has_terminal: true)
  scenarios.wait(200ms)
  game
}

// Returns the text on the screen after these keys.
pub fn press(game: HostProcess, keys: Str) -> Text {
  game.type_text(keys)
  scenarios.wait(200ms)
  var pane = tui.Pane.new(80, 24, 0)
  _ = pane.push(game.terminal_output().bytes)
  pane.frame(0).text()
}

pub fn kill(game: HostProcess) {
  game.signal(:kill)
  _ = game.wait_for_exit(1s)
}

pub fn expect_exit(game: HostProcess, code: Int, message: Str) {
  expect game.wait_for_exit(1s) == code and game.terminal_output().contains(message)
}

pub fn stored_book(name: Str = "B") -> List<u8> {
  read_file_bytes(name) else panic("there's no book {name}")
}

// While a small book is being saved, it has two blocks of this size. The first has its record, and
// the second the spare.
pub const block_size = 4096

// How far a save has got. Each step after the first is one more change to the disk.
pub type SaveStep =
  | not_begun
  | file_grown
  | growth_synced
  | spare_written
  | spare_synced
  | front_written
  | front_synced
  | spare_cut_off

// Begins B with seed 3, and leaves it as a kill would at this step of saving a move.
pub fn cut_off_save(move: Str, after: SaveStep) {
  game = start("--book B --seed 3")
  main_host().edit_disk(disk => disk.snapshot_at = Int(after))
  _ = press(game, move)
  kill(game)
  if main_host().edit_disk(disk => disk.has_snapshot()) {
    write_file("B", main_host().edit_disk(disk => copy disk.at_snapshot().files["B"]))
  }
}
