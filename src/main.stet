// miscount [--book FILE] [--case N] [--seed N]
//
// Plays The Dragon's Miscount on the terminal until the player quits.
import bytes
import cli
import io
import screen_io { ScreenIo }
import settings
import terminal
import extra/term_ui as ui
import ./app { App, SavedGame }
import ./book_file { BookFile, Trouble }
import ./casebook { CaseNumber }
import ./view

// The Dragon's Miscount: find the clerk's copying mistakes before the dragon smolders.
//
// With --book, --case and --seed set up a new book. Without it they're practice, which isn't kept.
data Options {
  book: cli.File?,    // keep the game in this file, and not in ~/.dragons-miscount
  case: CaseNumber?,  // begin at this case
  seed: Int?,         // deal the same numbers each time
}

Options is cli.Cli {
  book as "--book FILE", case as "--case N", seed as "--seed N"
}

fn Options.asks_for_new_game(self) -> Bool { @case is not none or @seed is not none }

// How long the program has to finish after a signal such as SIGTERM.
const time_to_stop = 5s

data Sitting {
  app: App,
  // The failed save that ended the game, if any.
  trouble: Trouble? = none,
}

fn encode_game(app: App) -> List<u8> { bytes.encode(app.saved()) }

fn decode_game(contents: [u8]) -> App? { App.load(try bytes.try_decode<SavedGame>(contents)) }

// Runs the view once, and saves whatever that changed. Nothing is painted until this has returned,
// so a move that can't be saved is taken back unseen.
fn show_and_save(edit sitting: Sitting, book: BookFile) {
  before = sitting.app
  view.show(edit sitting.app, is_kept: true)
  after = encode_game(sitting.app)
  if after == encode_game(before) { return }

  // A signal lets the save finish.
  as_cleanup(() => book.save(after)) catch trouble {
    sitting = Sitting { app: before, trouble }
    ui.quit()
  }
}

// Takes over the terminal, runs the view until it ends, and then puts the terminal back.
fn run_on_screen(edit sitting: Sitting, book: BookFile?) -> ui.Ending {
  (ending, received) = terminal.full_screen(time_to_stop, screen => with ScreenIo = screen.io() {
    ui.run(
      edit sitting,
      ui.Options { uses_mouse: false, uses_alt: false },
      (edit current, edit provider) => with ui.View = edit provider {
        if book is some(file) {
          show_and_save(edit current, file)
        } else {
          view.show(edit current.app, is_kept: false)
        }
      },
    )
  })

  // If a signal stopped the program, it exits by that signal once main has returned.
  if received is some(signal) { Signals.exit_with_signal(signal) }
  ending
}

fn has_terminal() -> Bool {
  Terminal.is_terminal(:input) and Terminal.is_terminal(:output)
}

// Returns the exit code. Practice has no book.
fn play(take app: App, book: BookFile?) -> u8 {
  var sitting = Sitting { app }
  ending = run_on_screen(edit sitting, book) catch e {
    return io.report(1, "miscount: can't use the terminal: {e}")
  }

  if sitting.trouble is some(trouble) { fail trouble }
  match ending {
    :quit => 0
    :interrupted => 130  // as a shell reports Ctrl-C
  }
}

fn play_book(path: Path, options: Options) -> u8 {
  is_new = book_file.create(path, () => encode_game(new_game(options)))
  if options.asks_for_new_game() and not is_new { return refuse_new_game(path) }
  (book, app) = book_file.open(path, decode_game)
  play(app, take book)
}

// No book is made or changed, but the trouble with one that exists is reported first.
fn refuse_without_terminal(path: Path, options: Options) -> u8 {
  if not book_file.exists(path) {
    return io.report(1, "miscount: can't use the terminal: {terminal.NoTerminal {}}")
  }

  if options.asks_for_new_game() { return refuse_new_game(path) }

  // This fails before it shows anything, with the terminal's own reason.
  play(book_file.peek(path, decode_game), none)
}

fn refuse_new_game(path: Path) -> u8 {
  io.report(
    2,
    "miscount: the book {path} exists already, and --case and --seed only set up a new one",
  )
}

fn new_game(options: Options) -> App {
  App.new(options.seed else Random.below(Int.max_value()), options.case else 1)
}

fn home_book() -> Path? {
  settings.path("HOME/.dragons-miscount") catch settings.Invalid(_) { none }
}

fn complaint(trouble: Trouble) -> LogLine {
  match trouble {
    :unmade(e) => "can't be made ({e}). Choose another file with --book"
    :unreadable(e) => "can't be read ({e})"
    :unsaved(e) => "can't be saved ({e})"
    :damaged => "is damaged"
    :in_use => "is in use by another game"
  }
}

pub fn main() -> u8 {
  options = cli.read<Options>("miscount") catch e { return cli.report(e) }
  if options.book is none and options.asks_for_new_game() { return play(new_game(options), none) }

  path = options.book?.path()
    else home_book()
    else return io.report(
      1,
      "miscount: there's no home folder for the book, so name a file with --book",
    )

  {
    if has_terminal() { play_book(path, options) } else { refuse_without_terminal(path, options) }
  } catch trouble {
    io.report(1, "miscount: the book {path} {complaint(trouble)}")
  }
}
