// A book that another program copies, touches or changes during play.
import server/scenarios { write_file }
import ./machine { block_size, expect_exit, press, start, stored_book }
import ./main

test "a book that's copied over the one in play ends the game, and keeps its stars" with scenarios {
  scenarios.run(main.main, autostart: false, () => {
    winner = start("--book A --seed 3")
    winner.type_text("1\r1=270\rsqy")
    expect winner.wait_for_exit(1s) == 0
    backup = stored_book("A")

    game = start("--book B --seed 3")
    write_file("B", backup)
    game.type_text("2=360\r")
    expect_exit(game, 1, "the book B can't be saved")
    expect stored_book() == backup and press(start("--book B"), "").lines()[0].contains("★ 3")
  })
}

test "making a backup or touching the book stops nothing, but putting one back does"
    with scenarios {
  scenarios.run(main.main, autostart: false, () => {
    game = start("--book B --seed 3")
    _ = press(game, "2=100\r")
    backup = stored_book()
    write_file("B", backup)  // This changes only its times.
    expect press(game, "u").contains("Chest 2 is back to 630")
    expect press(game, "2=200\r").contains("630 → 200")

    write_file("B", backup)
    game.type_text("1\r")
    expect_exit(game, 1, "the book B can't be saved")
    expect not game.terminal_output().contains("holds 270")
    reopened = press(start("--book B"), "")
    expect reopened.contains("630 → 100") and reopened.contains("2 recounts left")
  })
}

// What another program might do to the book in play, without replacing the file.
type Meddling =
  | rewrite
  | flip_bit(at: u16)
  | cut(at: u16)
  | empty
  | append(List<u8>)
  | pad_like_a_save
  | add_spare
  | put_back_backup

fn meddled_with(stored: [u8], meddling: Meddling, backup: [u8]) -> List<u8> {
  var changed = copy stored
  match meddling {
    :rewrite => {}
    :flip_bit(at) => changed[at % stored.size] ^= 1
    :cut(at) => changed.truncate(at % stored.size)
    :empty => changed.clear()
    :append(more) => changed.extend(more)
    :pad_like_a_save => changed.grow_to(2 * block_size, 0)
    :add_spare => {
      changed.grow_to(block_size, 0)
      changed = changed + changed
    }
    :put_back_backup => changed = backup
  }

  changed
}

test "a move is saved only if the book is just as the game left it" (
  meddling: Meddling,
  has_played: Bool,
  choice: u8,
) with scenarios {
  scenarios.run(main.main, autostart: false, () => {
    game = start("--book B --seed 3 --case 2")
    backup = stored_book()
    if has_played { _ = press(game, "2=100\r") }
    stored = stored_book()
    changed = meddled_with(stored, meddling, backup)
    write_file("B", changed)

    _ = press(game, ["1\r", "1=5\r", "u", "h", "s", "gy", "b1"][choice % 7])
    if changed == stored {
      expect game.exit_code() is none and stored_book() != stored
    } else {
      expect_exit(game, 1, "the book B can't be saved")
      expect stored_book() == changed
    }
  })
}
