// However a game stops, it comes back as it stood.
import bytes
import server/scenarios
import ./app { SavedGame }
import ./casebook { CaseNumber }
import ./detective { book_line, read_scene }
import ./inquiry { Correction }
import ./machine { kill, press, start }
import ./main
import ./player { Move, Player }

test "a killed game comes back with its recounts, hints, corrections and last words"
    with scenarios {
  scenarios.run(main.main, autostart: false, () => {
    first = start("--book B --seed 3")
    seen = press(first, "2\rh3=30\r")
    _ = press(first, each("", "12", "q", "b", "?"))
    kill(first)

    second = start("--book B")
    expect press(second, "") == seen and read_scene(seen).recounts == 1
    expect ["630 ✓", "300 → 30", "460 cleared", "38 cleared"].all(mark => seen.contains(mark))
    expect press(second, "1\r3=\r1=270\rs").contains("The list is right. ★★☆")
  })
}

test "a lost case stays lost, and counts once however often the game is started" with scenarios {
  scenarios.run(main.main, autostart: false, () => {
    first = start("--book B --seed 3")
    first.type_text("2=360\rs\x03")
    expect first.wait_for_exit(1s) == 130
    for _ in 0..2 {
      game = start("--book B")
      expect press(game, "").contains("630 → 360 ✗")
      expect book_line(press(game, "b"), 1) == "Two Hundred and Seventy ☆☆☆ 0 1"
      expect press(game, "2").contains("Case 2 is locked")
      kill(game)
    }
  })
}

test "the deals, the best stars and the waiting lists outlast quitting" with scenarios {
  scenarios.run(main.main, autostart: false, () => {
    first = start("--book B --seed 3")
    expect press(first, "1\r1=270\rsq").contains("Quit? Your game is kept in the book.")
    first.type_text("y")
    expect first.wait_for_exit(1s) == 0

    game = start("--book B")
    expect press(game, "n").contains("189 coins over")
    var twin = Player.with_seed_3()
    expect press(game, "1\rb1") == twin.press("1\r1=270\rsn1\rb1")
    won = press(game, "{twin.answer()}s")
    expect won.contains("The list is right. ★☆☆") and won.lines()[0].contains("★ 3")
    expect book_line(press(game, "b"), 1) == "Two Hundred and Seventy ★★★ 2 0"
    back = press(game, "bn")
    expect back.contains("378 is 189!") and back.contains("0 recounts left")
    expect press(game, "1=189\rs").lines()[0].contains("★ 6")
  })
}

test "each case's corrections can be taken back after a kill" with scenarios {
  scenarios.run(main.main, autostart: false, () => {
    first = start("--book B --case 3 --seed 1")
    expect press(first, "4=35\r14=466\rb1u").contains("nothing to take back")
    kill(first)

    second = start("--book B")
    scene = read_scene(press(second, "b3u"))
    expect scene.mark(14) == "" and scene.mark(4) == "→ 35"
    expect scene.remark.contains("14 is back to 932") and scene.totals_line.ends_with("gap +466")
    kill(second)

    expect read_scene(press(start("--book B"), "u")).totals_line.ends_with("gap +781")
  })
}

fn restarted(player: Player) -> Player {
  saved = bytes.try_decode<SavedGame>(bytes.encode(player.app.saved())) else panic("unreadable")
  Player.from_saved(saved)
}

test "more than a megabyte of corrections can all be taken back after a restart" {
  var saved = Player.with_seed_3().app.saved()
  saved.current.inquiry.corrections =
    List.filled_by(300_000, at => Correction { chest: 0, before: 540 + at % 2 })
  expect bytes.encode(saved).size > 1 << 20
  var player = restarted(Player.from_saved(saved))
  for at in reverse 0..300_000 {
    player.app.take_back()
    expect player.app.inquiry.list[0] == 540 + at % 2
  }

  expect player.press("u").contains("nothing to take back")
}

type Moves = List<Move> where it.size <= 20

test "a game that's restarted after every move plays just like one that never stops" (
  case_number: CaseNumber,
  seed: Int,
  moves: Moves,
) {
  var steady = Player(case_number, seed), fitful = Player(case_number, seed)
  for move in moves {
    keys = if steady.app.inquiry.stage is :open or move is :go_to(_) {
      steady.keys_for(move)
    } else if steady.app.is_finished() {
      "n1"
    } else {
      "n"
    }

    _ = fitful.press(keys)
    fitful = restarted(fitful)
    expect fitful.press("") == steady.press(keys)
    expect fitful.press("b") == steady.press("b") and fitful.press("b") == steady.press("b")
  }
}
