// A book that's changed between games is refused, or else opens with every move that was seen.
import server/scenarios { read_file_bytes, write_file }
import ./machine {
  SaveStep, block_size, cut_off_save, expect_exit, kill, press, start, stored_book,
}
import ./main

test "a damaged book is refused, and so is a new game in a book that exists" with scenarios {
  scenarios.run(main.main, autostart: false, () => {
    kill(start("--book B"))
    real = stored_book()
    for stored in [real, real[..real.size / 2], "hello".bytes, []] {
      write_file("B", stored)
      expect_exit(start("--book B --seed 3"), 2, "the book B exists already")
      expect_exit(start("--book B --case 1"), 2, "the book B exists already")
      if stored != real { expect_exit(start("--book B"), 1, "the book B is damaged") }
      expect read_file_bytes("B") == stored
    }
  })
}

fn expect_damaged_or_showing(stored: [u8], seen: Str) {
  write_file("B", stored)
  game = start("--book B")
  if game.exit_code() is none {
    expect press(game, "") == seen
    kill(game)
  } else {
    expect_exit(game, 1, "the book B is damaged")
    expect stored_book() == stored
  }
}

test "a recount that's first seen at a restart isn't given back when a byte changes"
    with scenarios {
  scenarios.run(main.main, autostart: false, () => {
    cut_off_save("1\r", after: :spare_synced)
    game = start("--book B")
    seen = press(game, "")
    expect seen.contains("540 is 270!") and seen.contains("1 recount left")
    game.type_text("qy")
    expect game.wait_for_exit(1s) == 0

    // This byte is a little way into the spare, if that's still there.
    at = block_size + 104
    var changed = stored_book()
    changed.grow_to(at + 1, 0)
    changed[at] = 'x'
    expect_damaged_or_showing(changed, seen)
  })
}

test "wherever a save was cut off, no damage takes back what the next start showed" with scenarios {
  scenarios.run(main.main, autostart: false, () => {
    kill(start("--book fresh --seed 3"))
    old_size = stored_book("fresh").size

    cut_off_save(each("1\r", "h"), after: each(SaveStep.all))
    game = start("--book B")
    seen = press(game, "")
    kill(game)

    stored = stored_book()
    for at in [0, 100, old_size, stored.size / 2, stored.size / 2 + 100, stored.size - 1] {
      if at >= stored.size { continue }
      expect_damaged_or_showing(stored[..at], seen)
      var changed = copy stored
      changed[at] ^= 1
      expect_damaged_or_showing(changed, seen)
    }
  })
}
