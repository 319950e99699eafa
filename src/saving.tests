// Saves that fail or are cut off, as the player sees them.
import crc { crc32 }
import extra/tui
import server/scenarios { main_host, read_file_bytes, set_disk_fault, write_file }
import ./machine { SaveStep, block_size, cut_off_save, expect_exit, press, start, stored_book }
import ./main

test "a move that can't be saved ends the game unseen, with the terminal put back" with scenarios {
  scenarios.run(main.main, autostart: false, () => {
    game = start("--book B --seed 3 --case 2")
    (preparation, move) = each(("1", "\r"), ("", "hh"), ("g", "y"), ("b", "1"), ("1=5\r", "u"))
    _ = press(game, preparation)
    (stored, drawn) = (read_file_bytes("B"), game.terminal_output().size)
    set_disk_fault(each(:full, :error))
    game.type_text(move)
    expect game.wait_for_exit(1s) == 1 and read_file_bytes("B") == stored

    (last_drawn, some(message)) = game.terminal_output()[drawn..].cut_text("\x1b[?1049l")
      else panic("the game's screen was never left")
    expect message.contains("the book B can't be saved")
    var pane = tui.Pane.new(80, 24, 0)
    _ = pane.push(last_drawn.bytes)
    expect pane.frame(0).text().is_blank()
  })
}

fn as_block(record: [u8]) -> List<u8> { record + List.filled(block_size - record.size, u8(0)) }

test "the steps of a save leave the book as their names say" with scenarios {
  scenarios.run(main.main, autostart: false, () => {
    game = start("--book A --seed 3")
    before = stored_book("A")
    _ = press(game, "1\r")
    after = stored_book("A")

    step = each(SaveStep.all)
    cut_off_save("1\r", after: step)
    expect stored_book() == match step {
      :not_begun => before
      :file_grown | :growth_synced => as_block(before) + as_block([])
      :spare_written | :spare_synced => as_block(before) + as_block(after)
      :front_written | :front_synced => after + as_block(before)[after.size..] + as_block(after)
      :spare_cut_off => after
    }
  })
}

test "a start that can't finish a cut-off save doesn't show its move" with scenarios {
  scenarios.run(main.main, autostart: false, () => {
    cut_off_save("1\r", after: :spare_synced)

    // A start syncs the book and its folder, and then takes the last three steps of the save.
    main_host().edit_disk(disk => disk.failing_changes = [each(0..2 + 3)])
    game = start("--book B")
    expect_exit(game, 1, "the book B can't be saved")
    expect not game.terminal_output().contains("270")
    expect press(start("--book B"), "").contains("540 is 270!")
  })
}

test "a cut-off save isn't finished if its game is refused" with scenarios {
  scenarios.run(main.main, autostart: false, () => {
    cut_off_save("1\r", after: :spare_synced)

    // This spare has the right checksum, but holds no game.
    var stored = concat([stored_book()[..block_size], "The Dragon's Miscount\n"])
    stored.put_le32(5)
    stored.put_le32(crc32(0, "hello"))
    stored.extend("hello")
    stored.grow_to(2 * block_size, 0)
    write_file("B", stored)
    expect_exit(start("--book B"), 1, "the book B is damaged")
    expect stored_book() == stored
  })
}
