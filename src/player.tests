// Plays the game by its keys, for the tests of the screen. A Session runs the view with no
// terminal.
import extra/term_ui as ui
import extra/tui { Frame }
import ./app { App, SavedGame }
import ./casebook { CaseNumber }
import ./detective { number_near, read_scene }
import ./strategy { safe_recount }
import ./view { show }

pub const smallest_window = (80, 24)

pub data Player { app: App, session: ui.Session }

pub fn Player.new(
  case_number: CaseNumber,
  seed: Int = 1,
  size: (Int, Int) = smallest_window,
) -> Player {
  Player { app: App.new(seed, case_number), session: ui.Session.new(size) }
}

// The case that most tests play, which `--seed 3` also deals. It allows two recounts, and its list
// is 270 over in the first room, the Crypt, whose entries add up to 1968. Chests 1 to 3 are listed
// as 540, 630 and 300, and 1=270, 2=360 or 3=30 would each balance the list. Only 1=270 is true.
pub fn Player.with_seed_3() -> Player { Player(1, seed: 3) }

// Goes on with a saved game, as a new start of the program would.
pub fn Player.from_saved(saved: SavedGame) -> Player {
  app = App.load(saved) else panic("the saved game is refused")
  Player { app, session: ui.Session.new(smallest_window) }
}

// Returns the text on the screen after these keys.
pub fn Player.press(edit self, keys: Str) -> Text {
  @session.send_keys(keys, uses_alt: false)
  @frame().text()
}

// Returns what the dragon says after these keys.
pub fn Player.hear(edit self, keys: Str) -> Text { read_scene(@press(keys)).remark }

pub fn Player.frame(edit self) -> Frame {
  @session.render((edit provider) => with ui.View = edit provider {
    show(edit @app, is_kept: false)
  })
}

// Gives up in a copy of the game, and returns the keys that type the answer that it shows.
pub fn Player.answer(self) -> Text {
  var inquiry = copy @app.inquiry, keys = ""
  inquiry.give_up()
  for at, chest in inquiry.solution() else panic("the case is over") {
    if chest.slip is not none { keys.add("{at + 1}={chest.coins}\r") }
  }

  keys
}

// The keys that settle the case by recounts, and then type its answer.
pub fn Player.sure_answer(self) -> Text {
  var inquiry = copy @app.inquiry, keys = ""
  while safe_recount(inquiry.explanations(), inquiry.list.size, inquiry.recounts_left())
      is some(chest) {
    _ = inquiry.recount(chest)
    keys.add("{chest + 1}\r")
  }

  keys + @answer()
}

// What a generated test may do next. A chest's number may be one that doesn't exist.
pub type Move =
  | recount(u8)
  | correct(u8, u8)
  | correct_wildly(u8, u16)
  | take_back
  | hint
  | type_answer
  | guess
  | solve
  | give_up
  | go_to(CaseNumber)

// The largest case has 24 chests, so the numbers 0 and 25 are never a chest's.
fn chest_number(choice: u8) -> Int { choice % 26 }

pub fn Player.keys_for(self, move: Move) -> Text {
  match move {
    :recount(chest) => "{chest_number(chest)}\r"
    :correct(chest, coins) => "{chest_number(chest)}={coins}\r"
    :correct_wildly(chest, coins) => "{chest_number(chest)}={coins}\r"
    :take_back => "u"
    :hint => "h"
    :type_answer | :guess | :solve if @app.inquiry.stage is not :open => "n"
    :type_answer => @answer()
    :guess => "{@answer()}s"
    :solve => "{@sure_answer()}s"
    :give_up => "gy"
    :go_to(number) => "b{number}\x1b"
  }
}

// The number on the screen of the chest that has this entry. The first case always has 540 and 300.
pub fn Player.number_of(self, entry: Int) -> Int {
  1 + (@app.inquiry.ledger().entries.find_where(listed => listed == entry) else panic("not listed"))
}

// Has a chest recounted, and types what it holds, so that no reminder stands before the hints.
pub fn Player.recount_and_correct(edit self, number: Int) -> Int {
  coins = number_near(@press("{number}\r"), "holds", 1)
  _ = @press("{number}={coins}\r")
  coins
}
