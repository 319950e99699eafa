// These tests run main several times, on a simulated machine whose files last between runs.
import codec
import crc { crc32 }
import extra/tui
import server/scenarios {
  HostProcess, main_host, read_file_bytes, run_command, set_disk_fault, start_command, write_file,
}
import ./detective { book_line, read_scene }
import ./machine {
  SaveStep, block_size, cut_off_save, expect_exit, kill, press, start, stored_book,
}
import ./main
import ./player { Player }

test "a killed game comes back with its recounts, hints, corrections and last words"
    with scenarios {
  scenarios.run(main.main, autostart: false, () => {
    first = start("--book B --seed 3")
    seen = press(first, "2\rh3=30\r")
    _ = press(first, each("", "12", "q", "b", "?"))
    kill(first)

    second = start("--book B")
    expect press(second, "") == seen and read_scene(seen).recounts == 1
    expect ["630 ✓", "300 → 30", "460 cleared", "38 cleared"].all(mark => seen.contains(mark))
    expect press(second, "1\r3=\r1=270\rs").contains("The list is right. ★★☆")
  })
}

test "a lost case stays lost, and counts once however often the game is started" with scenarios {
  scenarios.run(main.main, autostart: false, () => {
    first = start("--book B --seed 3")
    first.type_text("2=360\rs\x03")
    expect first.wait_for_exit(1s) == 130
    for _ in 0..2 {
      game = start("--book B")
      expect press(game, "").contains("630 → 360 ✗")
      expect book_line(press(game, "b"), 1) == "Two Hundred and Seventy ☆☆☆ 0 1"
      expect press(game, "2").contains("Case 2 is locked")
      kill(game)
    }
  })
}

test "the deals, the best stars and the waiting lists outlast quitting" with scenarios {
  scenarios.run(main.main, autostart: false, () => {
    first = start("--book B --seed 3")
    expect press(first, "1\r1=270\rsq").contains("Quit? Your game is kept in the book.")
    first.type_text("y")
    expect first.wait_for_exit(1s) == 0

    game = start("--book B")
    expect press(game, "n").contains("189 coins over")
    var twin = Player.with_seed_3()
    expect press(game, "1\rb1") == twin.press("1\r1=270\rsn1\rb1")
    won = press(game, "{twin.answer()}s")
    expect won.contains("The list is right. ★☆☆") and won.lines()[0].contains("★ 3")
    expect book_line(press(game, "b"), 1) == "Two Hundred and Seventy ★★★ 2 0"
    back = press(game, "bn")
    expect back.contains("378 is 189!") and back.contains("0 recounts left")
    expect press(game, "1=189\rs").lines()[0].contains("★ 6")
  })
}

test "each case's corrections can be taken back after a kill" with scenarios {
  scenarios.run(main.main, autostart: false, () => {
    first = start("--book B --case 3 --seed 1")
    expect press(first, "4=35\r14=466\rb1u").contains("nothing to take back")
    kill(first)

    second = start("--book B")
    scene = read_scene(press(second, "b3u"))
    expect scene.mark(14) == "" and scene.mark(4) == "→ 35"
    expect scene.remark.contains("14 is back to 932") and scene.totals_line.ends_with("gap +466")
    kill(second)

    expect read_scene(press(start("--book B"), "u")).totals_line.ends_with("gap +781")
  })
}

// The program saved these two before there was a u, from --seed 3. The first is after 3=30.
const old_book = """
  VGhlIERyYWdvbidzIE1pc2NvdW50CpQBAABFe8mGhaINrEv3WL9icuhkH86nJ5wEeojdHxIJSiKRDtJbH20sEKdF2U4GH81k
  aUfoL3I0gnIm89wBpwM4FArS5OkAAAAAAAAAAAAAAAAAAAAAAAAAAAABgrUA3hCHdxLrSXpU/GV5a3Z8bpzAlxevA1AdJEKs
  txkcAsAN+RkOARl2AuAZdgIZLAHgGSwBGcwB4BnMARgm4BgmGZsB4BmbARm9AeAZvQEZAgPgGQIDGZQB4BmUARnqAeAZ6gEZ
  7gLgGe4CGXUB4Bl1ARmQAeAZkAEZsgLgGbICGXcD4Bl3A+kPHAJ2Ah4AzAEmAJsBvQECA5QB6gHuAnUBkAGyAncDQKMEJB/f
  MPp6wJAFRUNyeXB0AAAKSkxhdmEgU2hlbGYABQ9GR3JvdHRvAApgQFhnU28gY2hlc3QgMyBob2xkcyAzMCwgeW91IHNheS4g
  SXQgYWxsIGJhbGFuY2VzIG5vdywgYnV0IGlzIGl0IHRydWU/IFByZXNzIHMgdG8gc2hvdyBtZS4gWW91IGdldCBvbmUgdHJ5
  LmA=
  """

// Case 1 was won and dealt again. Case 2 waits, after a recount, 1=189, a hint and 2=5.
const old_book_with_waiting_case = """
  VGhlIERyYWdvbidzIE1pc2NvdW50CuACAAAmXjc4haINrEv3WL9icuhkH1YSTEuz/zaRH+DrH/xmpaW7H3N5E72KwJOCH7dE
  k3hS48GzgnIm89wBpwM4FArS5OkDAQAAAAAAAAAAAAAAAAAAAAAAAAABgrUA3hCHdxLrSXpU/GV5a3Z8bpzAlxevA1AdJEKs
  txm2A+AZtgMYauAYahk7AuAZOwIYyOAYyBliAuAZYgIZHALgGRwCGY4D4BmOAxmDAuAZgwIZLAHAFqUYHhmaAeAZmgEZYgHg
  GWIBGUwD4BlMAxl9AuAZfQIYvuAYvhlxAeAZcQHpD7YDagA7AsgAYgIcAo4DgwIsAZoBYgFMA30CvgBxAUCjBCQf3zD6esCQ
  BUZHcm90dG8AAApETmVzdAAFD0tCb25lIENlbGxhcgAKYEBYjk15IGNsZXJrJ3MgbGlzdCBpcyAyNzAgY29pbnMgb3Zlciwg
  YW5kIEkgc21lbGwgMSBtaXN0YWtlLiBGaW5kIHRoZSByb29tIHRoYXQncyBvZmYsIGFuZCB0aGVuIHRoZSBlbnRyaWVzIGlu
  IGl0IHRoYXQgY291bGQgbGVhdmUganVzdCB0aGF0IGdhcC5iAoK1AN4Qh3cS60l6VPxleWt2fG6cwJcXsgNQHSRCrLcZegHA
  DfkYvRldAuAZXQIZoALgGaACGUAB4BlAARlOAeAZTgEY0uAY0hnGAuAZxgIZ8ALgGfACDOAMGZcC4BmXAhm9AeAZvQEYP+AY
  PxlYAuAZWAIZDAPgGQwDGaYB4BmmARkcAuAZHAIN4A0ZCAHgGQgB6RK9AAUAoAJAAU4B0gDGAvACDACXAr0BPwBYAgwDpgEc
  Ag0ACAFAowQkH98w+nrAkAZGR3JvdHRvAAAMSkxhdmEgU2hlbGYABhJIT2xkIE1pbmUADGHAbAJBAFg6U28gY2hlc3QgMiBo
  b2xkcyA1LCB5b3Ugc2F5LiBUaGUgc3VtcyBkb24ndCBhbGwgYWdyZWUgeWV0Lg==
  """

fn start_from(book: Str) -> HostProcess {
  write_file("B", codec.from_base64(book) else panic("it isn't base64"))
  start("--book B")
}

test "a book from before there was a u opens, with nothing to take back" with scenarios {
  scenarios.run(main.main, autostart: false, () => {
    game = start_from(old_book)
    expect press(game, "").contains("300 → 30")
    screen = press(game, "u")
    expect screen.contains("nothing to take back") and screen.contains("300 → 30")
    expect not press(game, "3=\r").contains("300 → 30")
    expect press(game, "u").contains("300 → 30")
  })
}

test "such a book keeps its stars, its waiting case and its next deal" with scenarios {
  scenarios.run(main.main, autostart: false, () => {
    game = start_from(old_book_with_waiting_case)
    var twin = Player.with_seed_3()
    expect press(game, "b") == twin.press("1\r1=270\rsn1\r1=189\rh2=5\rb1b")
    expect read_scene(press(game, "2")) == read_scene(twin.press("2"))
    expect press(game, "u").contains("nothing to take back")
    expect press(game, "2=\rs").contains("The list is right. ★★☆")
    expect read_scene(press(game, "n")) == read_scene(twin.press("2=\rsn"))
  })
}

test "the book is in the home folder, and practice touches no file" with scenarios {
  scenarios.run(main.main, autostart: false, settings: ["HOME=/here"], () => {
    game = start("")
    seen = press(game, "h")
    expect read_file_bytes(".dragons-miscount") is not none
    changes = main_host().edit_disk(disk => disk.changes_tried)

    practice = start(each("--seed 3", "--case 1"))
    expect not press(practice, "").contains("cleared")
    expect press(practice, "1\rgyq").contains("Quit? Practice isn't kept.")
    practice.type_text("y")
    expect practice.wait_for_exit(1s) == 0
    expect main_host().edit_disk(disk => disk.changes_tried) == changes

    kill(game)
    expect press(start(""), "") == seen
  })
}

test "a damaged book is refused, and so is a new game in a book that exists" with scenarios {
  scenarios.run(main.main, autostart: false, () => {
    kill(start("--book B"))
    real = stored_book()
    for stored in [real, real[..real.size / 2], "hello".bytes, []] {
      write_file("B", stored)
      expect_exit(start("--book B --seed 3"), 2, "the book B exists already")
      expect_exit(start("--book B --case 1"), 2, "the book B exists already")
      if stored != real { expect_exit(start("--book B"), 1, "the book B is damaged") }
      expect read_file_bytes("B") == stored
    }
  })
}

test "it says so if the book can't be read or made, or there's no home for it" with scenarios {
  scenarios.run(
    main.main,
    autostart: false,
    settings: ["HOME="],
    files: [("folder/file", "")],
    () => {
      expect_exit(start("--book folder"), 1, "the book folder can't be read")
      expect_exit(start("--book nowhere/B"), 1, "the book nowhere/B can't be made")
      expect_exit(start(""), 1, "name a file with --book")
    },
  )
}

test "a second game is refused while the first plays on, until that's killed" with scenarios {
  scenarios.run(main.main, autostart: false, () => {
    first = start("--book B --seed 3")
    for chest in [2, 3] {
      first.type_text("{chest}\r")
      expect_exit(start("--book B"), 1, "the book B is in use by another game")
      expect press(first, "").contains("Chest {chest} holds")
    }

    kill(first)
    expect press(start("--book B"), "").contains("0 recounts left")
  })
}

test "of three games that begin a book at once, just one plays" with scenarios {
  scenarios.run(main.main, autostart: false, () => {
    games = List.filled_by(3, _ => start_command("--book B", has_terminal: true))
    scenarios.wait(5s)
    ended = games.filter(game => game.exit_code() is not none)
    expect ended.size == 2
    for game in ended { expect_exit(game, 1, "is in use") }
  })
}

test "a move that can't be saved ends the game unseen, with the terminal put back" with scenarios {
  scenarios.run(main.main, autostart: false, () => {
    game = start("--book B --seed 3 --case 2")
    (preparation, move) = each(("1", "\r"), ("", "hh"), ("g", "y"), ("b", "1"), ("1=5\r", "u"))
    _ = press(game, preparation)
    (stored, drawn) = (read_file_bytes("B"), game.terminal_output().size)
    set_disk_fault(each(:full, :error))
    game.type_text(move)
    expect game.wait_for_exit(1s) == 1 and read_file_bytes("B") == stored

    (last_drawn, some(message)) = game.terminal_output()[drawn..].cut_text("\x1b[?1049l")
      else panic("the game's screen was never left")
    expect message.contains("the book B can't be saved")
    var pane = tui.Pane.new(80, 24, 0)
    _ = pane.push(last_drawn.bytes)
    expect pane.frame(0).text().is_blank()
  })
}

test "a start with no terminal leaves no book, so the same command then works in one"
    with scenarios {
  scenarios.run(main.main, autostart: false, () => {
    expect run_command("--book B --seed 3").exit_code == 1 and read_file_bytes("B") is none
    expect press(start("--book B --seed 3"), "").contains("gap +270")
  })
}

// The keys, the screen or both aren't a terminal's.
fn start_without_terminal(arguments: Str) -> HostProcess {
  match each(0..3) {
    0 => start_command(arguments, piped_input: "1\r".bytes, has_terminal: true)
    1 => start_command(arguments, has_piped_output: true, has_terminal: true)
    else => start_command(arguments)
  }
}

test "with no terminal, no file is made or changed, whatever the options" with scenarios {
  scenarios.run(main.main, autostart: false, settings: ["HOME=/here"], () => {
    cut_off_save("1\r", after: :spare_synced)
    _ = start("--book busy")
    write_file("torn", "hello")
    (arguments, code, message) = each(
      ("", 1, "can't use the terminal"),
      ("--seed 3", 1, "can't use the terminal"),
      ("--book new", 1, "can't use the terminal"),
      ("--book new --case 2", 1, "can't use the terminal"),
      ("--book B", 1, "can't use the terminal"),
      ("--book B --seed 3", 2, "exists already"),
      ("--book busy", 1, "is in use"),
      ("--book torn", 1, "is damaged"),
    )

    files = main_host().edit_disk(disk => copy disk.files)
    game = start_without_terminal(arguments)
    expect game.wait_for_exit(1s) == code
    expect "{game.stderr()}{game.terminal_output()}".contains(message)
    expect main_host().edit_disk(disk => copy disk.files) == files
  })
}

fn expect_damaged_or_showing(stored: [u8], seen: Str) {
  write_file("B", stored)
  game = start("--book B")
  if game.exit_code() is none {
    expect press(game, "") == seen
    kill(game)
  } else {
    expect_exit(game, 1, "the book B is damaged")
    expect stored_book() == stored
  }
}

test "a recount that's first seen at a restart isn't given back when a byte changes"
    with scenarios {
  scenarios.run(main.main, autostart: false, () => {
    cut_off_save("1\r", after: :spare_synced)
    game = start("--book B")
    seen = press(game, "")
    expect seen.contains("540 is 270!") and seen.contains("1 recount left")
    game.type_text("qy")
    expect game.wait_for_exit(1s) == 0

    // This byte is a little way into the spare, if that's still there.
    at = block_size + 104
    var changed = stored_book()
    changed.grow_to(at + 1, 0)
    changed[at] = 'x'
    expect_damaged_or_showing(changed, seen)
  })
}

test "wherever a save was cut off, no damage takes back what the next start showed" with scenarios {
  scenarios.run(main.main, autostart: false, () => {
    kill(start("--book fresh --seed 3"))
    old_size = stored_book("fresh").size

    cut_off_save(each("1\r", "h"), after: each(SaveStep.all))
    game = start("--book B")
    seen = press(game, "")
    kill(game)

    stored = stored_book()
    for at in [0, 100, old_size, stored.size / 2, stored.size / 2 + 100, stored.size - 1] {
      if at >= stored.size { continue }
      expect_damaged_or_showing(stored[..at], seen)
      var changed = copy stored
      changed[at] ^= 1
      expect_damaged_or_showing(changed, seen)
    }
  })
}

test "a start that can't finish a cut-off save doesn't show its move" with scenarios {
  scenarios.run(main.main, autostart: false, () => {
    cut_off_save("1\r", after: :spare_synced)

    // A start syncs the book and its folder, and then takes the last three steps of the save.
    main_host().edit_disk(disk => disk.failing_changes = [each(0..2 + 3)])
    game = start("--book B")
    expect_exit(game, 1, "the book B can't be saved")
    expect not game.terminal_output().contains("270")
    expect press(start("--book B"), "").contains("540 is 270!")
  })
}

test "a cut-off save isn't finished if its game is refused" with scenarios {
  scenarios.run(main.main, autostart: false, () => {
    cut_off_save("1\r", after: :spare_synced)

    // This spare has the right checksum, but holds no game.
    var stored = concat([stored_book()[..block_size], "The Dragon's Miscount\n"])
    stored.put_le32(5)
    stored.put_le32(crc32(0, "hello"))
    stored.extend("hello")
    stored.grow_to(2 * block_size, 0)
    write_file("B", stored)
    expect_exit(start("--book B"), 1, "the book B is damaged")
    expect stored_book() == stored
  })
}

test "a book that's copied over the one in play ends the game, and keeps its stars" with scenarios {
  scenarios.run(main.main, autostart: false, () => {
    winner = start("--book A --seed 3")
    winner.type_text("1\r1=270\rsqy")
    expect winner.wait_for_exit(1s) == 0
    backup = stored_book("A")

    game = start("--book B --seed 3")
    write_file("B", backup)
    game.type_text("2=360\r")
    expect_exit(game, 1, "the book B can't be saved")
    expect stored_book() == backup and press(start("--book B"), "").lines()[0].contains("★ 3")
  })
}

test "making a backup or touching the book stops nothing, but restoring it does" with scenarios {
  scenarios.run(main.main, autostart: false, () => {
    game = start("--book B --seed 3")
    _ = press(game, "2=100\r")
    backup = stored_book()
    write_file("B", backup)  // This changes only its times.
    expect press(game, "u").contains("Chest 2 is back to 630")
    expect press(game, "2=200\r").contains("630 → 200")

    write_file("B", backup)
    game.type_text("1\r")
    expect_exit(game, 1, "the book B can't be saved")
    expect not game.terminal_output().contains("holds 270")
    reopened = press(start("--book B"), "")
    expect reopened.contains("630 → 100") and reopened.contains("2 recounts left")
  })
}

// What another program might do to the book in play, without replacing the file.
type Meddling =
  | rewrite
  | flip_bit(at: u16)
  | cut(at: u16)
  | empty
  | append(List<u8>)
  | pad_like_a_save
  | add_spare
  | restore_backup

fn meddled_with(stored: [u8], meddling: Meddling, backup: [u8]) -> List<u8> {
  var changed = copy stored
  match meddling {
    :rewrite => {}
    :flip_bit(at) => changed[at % stored.size] ^= 1
    :cut(at) => changed.truncate(at % stored.size)
    :empty => changed.clear()
    :append(more) => changed.extend(more)
    :pad_like_a_save => changed.grow_to(2 * block_size, 0)
    :add_spare => {
      changed.grow_to(block_size, 0)
      changed = changed + changed
    }
    :restore_backup => changed = backup
  }

  changed
}

test "a move is saved only if the book is just as the game left it" (
  meddling: Meddling,
  has_played: Bool,
  choice: u8,
) with scenarios {
  scenarios.run(main.main, autostart: false, () => {
    game = start("--book B --seed 3 --case 2")
    backup = stored_book()
    if has_played { _ = press(game, "2=100\r") }
    stored = stored_book()
    changed = meddled_with(stored, meddling, backup)
    write_file("B", changed)

    _ = press(game, ["1\r", "1=5\r", "u", "h", "s", "gy", "b1"][choice % 7])
    if changed == stored {
      expect game.exit_code() is none and stored_book() != stored
    } else {
      expect_exit(game, 1, "the book B can't be saved")
      expect stored_book() == changed
    }
  })
}

fn as_block(record: [u8]) -> List<u8> { record + List.filled(block_size - record.size, u8(0)) }

test "the steps of a save leave the book as their names say" with scenarios {
  scenarios.run(main.main, autostart: false, () => {
    game = start("--book A --seed 3")
    before = stored_book("A")
    _ = press(game, "1\r")
    after = stored_book("A")

    step = each(SaveStep.all)
    cut_off_save("1\r", after: step)
    expect stored_book() == match step {
      :not_begun => before
      :file_grown | :growth_synced => as_block(before) + as_block([])
      :spare_written | :spare_synced => as_block(before) + as_block(after)
      :front_written | :front_synced => after + as_block(before)[after.size..] + as_block(after)
      :spare_cut_off => after
    }
  })
}
