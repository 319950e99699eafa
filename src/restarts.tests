// These tests run main several times, on a simulated machine whose files last between runs.
import extra/tui
import server/scenarios {
  HostProcess, main_host, read_file_bytes, run_command, set_disk_fault, start_command, write_file,
}
import ./detective { book_line, read_scene }
import ./main
import ./player { Player }

fn start(arguments: Str) -> HostProcess {
  game = start_command(arguments, has_terminal: true)
  scenarios.wait(200ms)
  game
}

// Returns the text on the screen after these keys.
fn press(game: HostProcess, keys: Str) -> Text {
  game.type_text(keys)
  scenarios.wait(200ms)
  var pane = tui.Pane.new(80, 24, 0)
  _ = pane.push(game.terminal_output().bytes)
  pane.frame(0).text()
}

fn kill(game: HostProcess) {
  game.signal(:kill)
  _ = game.wait_for_exit(1s)
}

fn expect_exit(game: HostProcess, code: Int, message: Str) {
  expect game.wait_for_exit(1s) == code and game.terminal_output().contains(message)
}

test "a killed game comes back with its recounts, hints, corrections and last words"
    with scenarios {
  scenarios.run(main.main, autostart: false, () => {
    first = start("--book B --seed 3")
    seen = press(first, "2\rh3=30\r")
    _ = press(first, each("", "12", "q", "b", "?"))
    kill(first)

    second = start("--book B")
    expect press(second, "") == seen and read_scene(seen).recounts == 1
    expect ["630 ✓", "300 → 30", "460 cleared", "38 cleared"].all(mark => seen.contains(mark))
    expect press(second, "1\r3=\r1=270\rs").contains("The list is right. ★★☆")
  })
}

test "a lost case stays lost, and counts once however often the game is started" with scenarios {
  scenarios.run(main.main, autostart: false, () => {
    first = start("--book B --seed 3")
    first.type_text("2=360\rs\x03")
    expect first.wait_for_exit(1s) == 130
    for _ in 0..2 {
      game = start("--book B")
      expect press(game, "").contains("630 → 360 ✗")
      expect book_line(press(game, "b"), 1) == "Two Hundred and Seventy ☆☆☆ 0 1"
      expect press(game, "2").contains("Case 2 is locked")
      kill(game)
    }
  })
}

test "the deals, the best stars and the waiting lists outlast quitting" with scenarios {
  scenarios.run(main.main, autostart: false, () => {
    first = start("--book B --seed 3")
    expect press(first, "1\r1=270\rsq").contains("Quit? Your game is kept in the book.")
    first.type_text("y")
    expect first.wait_for_exit(1s) == 0

    game = start("--book B")
    expect press(game, "n").contains("189 coins over")
    var twin = Player(1, seed: 3)
    expect press(game, "1\rb1") == twin.press("1\r1=270\rsn1\rb1")
    won = press(game, "{twin.answer()}s")
    expect won.contains("The list is right. ★☆☆") and won.lines()[0].contains("★ 3")
    expect book_line(press(game, "b"), 1) == "Two Hundred and Seventy ★★★ 2 0"
    back = press(game, "bn")
    expect back.contains("378 is 189!") and back.contains("0 recounts left")
    expect press(game, "1=189\rs").lines()[0].contains("★ 6")
  })
}

test "the book is in the home folder, and practice touches no file" with scenarios {
  scenarios.run(main.main, autostart: false, settings: ["HOME=/here"], () => {
    game = start("")
    seen = press(game, "h")
    expect read_file_bytes(".dragons-miscount") is not none
    changes = main_host().edit_disk(disk => disk.changes_tried)

    practice = start(each("--seed 3", "--case 1"))
    expect not press(practice, "").contains("cleared")
    expect press(practice, "1\rgyq").contains("Quit? Practice isn't kept.")
    practice.type_text("y")
    expect practice.wait_for_exit(1s) == 0
    expect main_host().edit_disk(disk => disk.changes_tried) == changes

    kill(game)
    expect press(start(""), "") == seen
  })
}

test "a damaged book is refused, and so is a new game in a book that exists" with scenarios {
  scenarios.run(main.main, autostart: false, () => {
    kill(start("--book B"))
    real = read_file_bytes("B") else panic("the first deal wasn't saved")
    for stored in [real, real[..real.size / 2], "hello".bytes, []] {
      write_file("B", stored)
      expect_exit(start("--book B --seed 3"), 2, "the book B exists already")
      expect_exit(start("--book B --case 1"), 2, "the book B exists already")
      if stored != real { expect_exit(start("--book B"), 1, "the book B is damaged") }
      expect read_file_bytes("B") == stored
    }
  })
}

test "it says so if the book can't be read or made, or there's no home for it" with scenarios {
  scenarios.run(
    main.main,
    autostart: false,
    settings: ["HOME="],
    files: [("folder/file", "")],
    () => {
      expect_exit(start("--book folder"), 1, "the book folder can't be read")
      expect_exit(start("--book nowhere/B"), 1, "the book nowhere/B can't be made")
      expect_exit(start(""), 1, "name a file with --book")
    },
  )
}

test "a second game is refused while the first plays on, until that's killed" with scenarios {
  scenarios.run(main.main, autostart: false, () => {
    first = start("--book B --seed 3")
    for chest in [2, 3] {
      first.type_text("{chest}\r")
      expect_exit(start("--book B"), 1, "the book B is in use by another game")
      expect press(first, "").contains("Chest {chest} holds")
    }

    kill(first)
    expect press(start("--book B"), "").contains("0 recounts left")
  })
}

test "of three games that begin a book at once, just one plays" with scenarios {
  scenarios.run(main.main, autostart: false, () => {
    games = List.filled_by(3, _ => start_command("--book B", has_terminal: true))
    scenarios.wait(5s)
    ended = games.filter(game => game.exit_code() is not none)
    expect ended.size == 2
    for game in ended { expect_exit(game, 1, "is in use") }
  })
}

test "a move that can't be saved ends the game unseen, with the terminal put back" with scenarios {
  scenarios.run(main.main, autostart: false, () => {
    game = start("--book B --seed 3 --case 2")
    (preparation, move) = each(("1", "\r"), ("", "hh"), ("g", "y"), ("b", "1"))
    _ = press(game, preparation)
    (stored, drawn) = (read_file_bytes("B"), game.terminal_output().size)
    set_disk_fault(each(:full, :error))
    game.type_text(move)
    expect game.wait_for_exit(1s) == 1 and read_file_bytes("B") == stored

    (last_drawn, some(message)) = game.terminal_output()[drawn..].cut_text("\x1b[?1049l")
      else panic("the game's screen was never left")
    expect message.contains("the book B can't be saved")
    var pane = tui.Pane.new(80, 24, 0)
    _ = pane.push(last_drawn.bytes)
    expect pane.frame(0).text().is_blank()
  })
}
