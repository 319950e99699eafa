// Which book a start plays in, and when it can't have one.
import server/scenarios { main_host, read_file_bytes, run_command, start_command }
import ./machine { expect_exit, kill, press, start }
import ./main

test "the book is in the home folder, and practice touches no file" with scenarios {
  scenarios.run(main.main, autostart: false, settings: ["HOME=/here"], () => {
    game = start("")
    seen = press(game, "h")
    expect read_file_bytes(".dragons-miscount") is not none
    changes = main_host().edit_disk(disk => disk.changes_tried)

    practice = start(each("--seed 3", "--case 1"))
    expect not press(practice, "").contains("cleared")
    expect press(practice, "1\rgyq").contains("Quit? Practice isn't kept.")
    practice.type_text("y")
    expect practice.wait_for_exit(1s) == 0
    expect main_host().edit_disk(disk => disk.changes_tried) == changes

    kill(game)
    expect press(start(""), "") == seen
  })
}

test "it says so if the book can't be read or made, or there's no home for it" with scenarios {
  scenarios.run(
    main.main,
    autostart: false,
    settings: ["HOME="],
    files: [("folder/file", "")],
    () => {
      expect_exit(start("--book folder"), 1, "the book folder can't be read")
      expect_exit(start("--book nowhere/B"), 1, "the book nowhere/B can't be made")
      expect_exit(start(""), 1, "name a file with --book")
    },
  )
}

test "a second game is refused while the first plays on, until that's killed" with scenarios {
  scenarios.run(main.main, autostart: false, () => {
    first = start("--book B --seed 3")
    for chest in [2, 3] {
      first.type_text("{chest}\r")
      expect_exit(start("--book B"), 1, "the book B is in use by another game")
      expect press(first, "").contains("Chest {chest} holds")
    }

    kill(first)
    expect press(start("--book B"), "").contains("0 recounts left")
  })
}

test "of three games that begin a book at once, just one plays" with scenarios {
  scenarios.run(main.main, autostart: false, () => {
    games = List.filled_by(3, _ => start_command("--book B", has_terminal: true))
    scenarios.wait(5s)
    ended = games.filter(game => game.exit_code() is not none)
    expect ended.size == 2
    for game in ended { expect_exit(game, 1, "is in use") }
  })
}

test "--help lists the options, and makes nothing in the home folder" with scenarios {
  scenarios.run(main.main, autostart: false, settings: ["HOME=/here"], () => {
    changes = main_host().edit_disk(disk => disk.changes_tried)
    help = run_command("--help", has_terminal: each(false, true))
    expect help.exit_code == 0
    expect ["--book FILE", "--case N", "--seed N"].all(option => help.stdout.contains(option))
    expect main_host().edit_disk(disk => disk.changes_tried) == changes
    expect read_file_bytes(".dragons-miscount") is none
  })
}
