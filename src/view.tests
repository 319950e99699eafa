// The window, the line of keys and the questions. What each key does is tested by its subject.
import ./detective { line_of_keys }
import ./player { Move, Player }

test "every case fits the smallest window, with every entry in sight" {
  var player = Player(each(1..=7), seed: each(0..5))
  screen = player.press("")
  expect not screen.contains("…")
  for chest, entry in player.app.inquiry.ledger().entries {
    expect screen.contains("#{chest + 1} {"{entry}".pad_start(4)}")
  }
}

test "a window that's too small says so, and q still quits" {
  var player = Player(1, size: each((79, 24), (80, 23)))
  expect player.press("").contains("needs a window of 80×24")
  _ = player.press("q")
  expect player.session.has_quit()
}

test "a large window centers the game, and one that shrinks keeps the line and takes no keys" {
  var player = Player(1, seed: 3, size: (120, 30))
  rows = player.press("1=27").lines()
  frames = rows.filter(row => row.contains("╭") or row.contains("│") or row.contains("╰"))
  expect not frames.is_empty()
  for row in frames {
    expect row.starts_with(" ".repeat(20))
      and row.trim().char_count() == 80
      and row.trim_end().char_count() == 100
  }

  expect rows.size == 30 and rows[29].contains("s show the dragon")

  player.session.resize((60, 20))
  expect player.press("0\r").contains("needs a window of 80×24")
  player.session.resize((80, 24))
  expect player.press("").contains(" > 1=27_")
  expect player.press("0\r").contains("540 → 270")
}

test "giving up and quitting both ask first" {
  var player = Player(1)
  _ = player.press("gnq1\rn")
  expect player.app.inquiry.stage is :open and player.app.inquiry.recounts_left() == 2
  expect not player.session.has_quit()
  expect player.press("gy").contains("The dragon smolders.")
  expect player.press("q").contains("start with --case 1.")
  _ = player.press("y")
  expect player.session.has_quit()
}

type Step = stray_key(u8) | move(Move)

test "no keys break the game, or push anything off the screen" (
  case_number: CaseNumber,
  seed: u8,
  steps: List<Step>,
) {
  var player = Player(case_number, seed: seed)
  keys = "0159= ,\r\x7f\x1bsuhgnyb?".char_list()
  for step in steps.first_items(25) {
    screen = player.press(match step {
      :stray_key(choice) => "{keys[choice % keys.size]}"
      :move(move) => player.keys_for(move)
    })

    expect not screen.contains("…")
    expect player.app.inquiry.recounted.size <= player.app.level().recounts
  }
}

test "the line of keys has room for u in every case" {
  var player = Player(each(1..=7))
  expect line_of_keys(player.press(""))
    == "s show the dragon u take back h hint g give up b book ? rules q quit"
}

test "once a case is over, the line of keys says where n leads" {
  var winner = Player.with_seed_3(), quitter = Player.with_seed_3(), finisher = Player(7, seed: 1)
  expect line_of_keys(winner.press("2\r3\r1=270\rs")).contains("n next case")
  expect quitter.press("g").contains("Give up, and see the answer?")
  expect line_of_keys(quitter.press("y")).contains("n try a new list")
  expect line_of_keys(finisher.press("11\r7=466\r11=315\r16=216\r16\rs"))
    .contains("n choose a case")
}
