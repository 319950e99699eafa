// These tests run main several times, on a simulated machine whose files last between runs.
import crc { crc32 }
import extra/tui
import server/scenarios {
  HostProcess, main_host, read_file_bytes, run_command, set_disk_fault, start_command, write_file,
}
import ./detective { book_line, read_scene }
import ./machine {
  SaveStep, block_size, cut_off_save, expect_exit, kill, press, start, stored_book,
}
import ./main
import ./player { Player }

test "a killed game comes back with its recounts, hints, corrections and last words"
    with scenarios {
  scenarios.run(main.main, autostart: false, () => {
    first = start("--book B --seed 3")
    seen = press(first, "2\rh3=30\r")
    _ = press(first, each("", "12", "q", "b", "?"))
    kill(first)

    second = start("--book B")
    expect press(second, "") == seen and read_scene(seen).recounts == 1
    expect ["630 ✓", "300 → 30", "460 cleared", "38 cleared"].all(mark => seen.contains(mark))
    expect press(second, "1\r3=\r1=270\rs").contains("The list is right. ★★☆")
  })
}

test "a lost case stays lost, and counts once however often the game is started" with scenarios {
  scenarios.run(main.main, autostart: false, () => {
    first = start("--book B --seed 3")
    first.type_text("2=360\rs\x03")
    expect first.wait_for_exit(1s) == 130
    for _ in 0..2 {
      game = start("--book B")
      expect press(game, "").contains("630 → 360 ✗")
      expect book_line(press(game, "b"), 1) == "Two Hundred and Seventy ☆☆☆ 0 1"
      expect press(game, "2").contains("Case 2 is locked")
      kill(game)
    }
  })
}

test "the deals, the best stars and the waiting lists outlast quitting" with scenarios {
  scenarios.run(main.main, autostart: false, () => {
    first = start("--book B --seed 3")
    expect press(first, "1\r1=270\rsq").contains("Quit? Your game is kept in the book.")
    first.type_text("y")
    expect first.wait_for_exit(1s) == 0

    game = start("--book B")
    expect press(game, "n").contains("189 coins over")
    var twin = Player.with_seed_3()
    expect press(game, "1\rb1") == twin.press("1\r1=270\rsn1\rb1")
    won = press(game, "{twin.answer()}s")
    expect won.contains("The list is right. ★☆☆") and won.lines()[0].contains("★ 3")
    expect book_line(press(game, "b"), 1) == "Two Hundred and Seventy ★★★ 2 0"
    back = press(game, "bn")
    expect back.contains("378 is 189!") and back.contains("0 recounts left")
    expect press(game, "1=189\rs").lines()[0].contains("★ 6")
  })
}

test "each case's corrections can be taken back after a kill" with scenarios {
  scenarios.run(main.main, autostart: false, () => {
    first = start("--book B --case 3 --seed 1")
    expect press(first, "4=35\r14=466\rb1u").contains("nothing to take back")
    kill(first)

    second = start("--book B")
    scene = read_scene(press(second, "b3u"))
    expect scene.mark(14) == "" and scene.mark(4) == "→ 35"
    expect scene.remark.contains("14 is back to 932") and scene.totals_line.ends_with("gap +466")
    kill(second)

    expect read_scene(press(start("--book B"), "u")).totals_line.ends_with("gap +781")
  })
}

test "a damaged book is refused, and so is a new game in a book that exists" with scenarios {
  scenarios.run(main.main, autostart: false, () => {
    kill(start("--book B"))
    real = stored_book()
    for stored in [real, real[..real.size / 2], "hello".bytes, []] {
      write_file("B", stored)
      expect_exit(start("--book B --seed 3"), 2, "the book B exists already")
      expect_exit(start("--book B --case 1"), 2, "the book B exists already")
      if stored != real { expect_exit(start("--book B"), 1, "the book B is damaged") }
      expect read_file_bytes("B") == stored
    }
  })
}

test "a move that can't be saved ends the game unseen, with the terminal put back" with scenarios {
  scenarios.run(main.main, autostart: false, () => {
    game = start("--book B --seed 3 --case 2")
    (preparation, move) = each(("1", "\r"), ("", "hh"), ("g", "y"), ("b", "1"), ("1=5\r", "u"))
    _ = press(game, preparation)
    (stored, drawn) = (read_file_bytes("B"), game.terminal_output().size)
    set_disk_fault(each(:full, :error))
    game.type_text(move)
    expect game.wait_for_exit(1s) == 1 and read_file_bytes("B") == stored

    (last_drawn, some(message)) = game.terminal_output()[drawn..].cut_text("\x1b[?1049l")
      else panic("the game's screen was never left")
    expect message.contains("the book B can't be saved")
    var pane = tui.Pane.new(80, 24, 0)
    _ = pane.push(last_drawn.bytes)
    expect pane.frame(0).text().is_blank()
  })
}

fn expect_damaged_or_showing(stored: [u8], seen: Str) {
  write_file("B", stored)
  game = start("--book B")
  if game.exit_code() is none {
    expect press(game, "") == seen
    kill(game)
  } else {
    expect_exit(game, 1, "the book B is damaged")
    expect stored_book() == stored
  }
}

test "a recount that's first seen at a restart isn't given back when a byte changes"
    with scenarios {
  scenarios.run(main.main, autostart: false, () => {
    cut_off_save("1\r", after: :spare_synced)
    game = start("--book B")
    seen = press(game, "")
    expect seen.contains("540 is 270!") and seen.contains("1 recount left")
    game.type_text("qy")
    expect game.wait_for_exit(1s) == 0

    // This byte is a little way into the spare, if that's still there.
    at = block_size + 104
    var changed = stored_book()
    changed.grow_to(at + 1, 0)
    changed[at] = 'x'
    expect_damaged_or_showing(changed, seen)
  })
}

test "wherever a save was cut off, no damage takes back what the next start showed" with scenarios {
  scenarios.run(main.main, autostart: false, () => {
    kill(start("--book fresh --seed 3"))
    old_size = stored_book("fresh").size

    cut_off_save(each("1\r", "h"), after: each(SaveStep.all))
    game = start("--book B")
    seen = press(game, "")
    kill(game)

    stored = stored_book()
    for at in [0, 100, old_size, stored.size / 2, stored.size / 2 + 100, stored.size - 1] {
      if at >= stored.size { continue }
      expect_damaged_or_showing(stored[..at], seen)
      var changed = copy stored
      changed[at] ^= 1
      expect_damaged_or_showing(changed, seen)
    }
  })
}

test "a start that can't finish a cut-off save doesn't show its move" with scenarios {
  scenarios.run(main.main, autostart: false, () => {
    cut_off_save("1\r", after: :spare_synced)

    // A start syncs the book and its folder, and then takes the last three steps of the save.
    main_host().edit_disk(disk => disk.failing_changes = [each(0..2 + 3)])
    game = start("--book B")
    expect_exit(game, 1, "the book B can't be saved")
    expect not game.terminal_output().contains("270")
    expect press(start("--book B"), "").contains("540 is 270!")
  })
}

test "a cut-off save isn't finished if its game is refused" with scenarios {
  scenarios.run(main.main, autostart: false, () => {
    cut_off_save("1\r", after: :spare_synced)

    // This spare has the right checksum, but holds no game.
    var stored = concat([stored_book()[..block_size], "The Dragon's Miscount\n"])
    stored.put_le32(5)
    stored.put_le32(crc32(0, "hello"))
    stored.extend("hello")
    stored.grow_to(2 * block_size, 0)
    write_file("B", stored)
    expect_exit(start("--book B"), 1, "the book B is damaged")
    expect stored_book() == stored
  })
}

test "a book that's copied over the one in play ends the game, and keeps its stars" with scenarios {
  scenarios.run(main.main, autostart: false, () => {
    winner = start("--book A --seed 3")
    winner.type_text("1\r1=270\rsqy")
    expect winner.wait_for_exit(1s) == 0
    backup = stored_book("A")

    game = start("--book B --seed 3")
    write_file("B", backup)
    game.type_text("2=360\r")
    expect_exit(game, 1, "the book B can't be saved")
    expect stored_book() == backup and press(start("--book B"), "").lines()[0].contains("★ 3")
  })
}

test "making a backup or touching the book stops nothing, but restoring it does" with scenarios {
  scenarios.run(main.main, autostart: false, () => {
    game = start("--book B --seed 3")
    _ = press(game, "2=100\r")
    backup = stored_book()
    write_file("B", backup)  // This changes only its times.
    expect press(game, "u").contains("Chest 2 is back to 630")
    expect press(game, "2=200\r").contains("630 → 200")

    write_file("B", backup)
    game.type_text("1\r")
    expect_exit(game, 1, "the book B can't be saved")
    expect not game.terminal_output().contains("holds 270")
    reopened = press(start("--book B"), "")
    expect reopened.contains("630 → 100") and reopened.contains("2 recounts left")
  })
}

// What another program might do to the book in play, without replacing the file.
type Meddling =
  | rewrite
  | flip_bit(at: u16)
  | cut(at: u16)
  | empty
  | append(List<u8>)
  | pad_like_a_save
  | add_spare
  | restore_backup

fn meddled_with(stored: [u8], meddling: Meddling, backup: [u8]) -> List<u8> {
  var changed = copy stored
  match meddling {
    :rewrite => {}
    :flip_bit(at) => changed[at % stored.size] ^= 1
    :cut(at) => changed.truncate(at % stored.size)
    :empty => changed.clear()
    :append(more) => changed.extend(more)
    :pad_like_a_save => changed.grow_to(2 * block_size, 0)
    :add_spare => {
      changed.grow_to(block_size, 0)
      changed = changed + changed
    }
    :restore_backup => changed = backup
  }

  changed
}

test "a move is saved only if the book is just as the game left it" (
  meddling: Meddling,
  has_played: Bool,
  choice: u8,
) with scenarios {
  scenarios.run(main.main, autostart: false, () => {
    game = start("--book B --seed 3 --case 2")
    backup = stored_book()
    if has_played { _ = press(game, "2=100\r") }
    stored = stored_book()
    changed = meddled_with(stored, meddling, backup)
    write_file("B", changed)

    _ = press(game, ["1\r", "1=5\r", "u", "h", "s", "gy", "b1"][choice % 7])
    if changed == stored {
      expect game.exit_code() is none and stored_book() != stored
    } else {
      expect_exit(game, 1, "the book B can't be saved")
      expect stored_book() == changed
    }
  })
}

fn as_block(record: [u8]) -> List<u8> { record + List.filled(block_size - record.size, u8(0)) }

test "the steps of a save leave the book as their names say" with scenarios {
  scenarios.run(main.main, autostart: false, () => {
    game = start("--book A --seed 3")
    before = stored_book("A")
    _ = press(game, "1\r")
    after = stored_book("A")

    step = each(SaveStep.all)
    cut_off_save("1\r", after: step)
    expect stored_book() == match step {
      :not_begun => before
      :file_grown | :growth_synced => as_block(before) + as_block([])
      :spare_written | :spare_synced => as_block(before) + as_block(after)
      :front_written | :front_synced => after + as_block(before)[after.size..] + as_block(after)
      :spare_cut_off => after
    }
  })
}
