import ./casebook { CaseNumber }
import ./detective { read_scene }
import ./palette
import ./player { Move, Player }

test "the first case is 270 over in one room" {
  var player = Player(1)
  screen = player.press("")
  expect screen.contains("Case 1 of 7") and screen.contains("gap +270 (9×30)")
  expect screen.count("gap    0 ✓") == 2
}

test "every case fits the smallest window, with every entry in sight" {
  var player = Player(each(1..=7), seed: each(0..5))
  screen = player.press("")
  expect not screen.contains("…")
  for chest, entry in player.app.inquiry.ledger().entries {
    expect screen.contains("#{chest + 1} {"{entry}".pad_start(4)}")
  }
}

test "burnt rooms hide their tallies, and share a gap" {
  var player = Player(4)
  screen = player.press("")
  expect screen.count("▒▒▒▒ burnt") == 2 and screen.contains("Burnt rooms: gap ")
}

test "a window that's too small says so, and q still quits" {
  var player = Player(1, size: each((79, 24), (80, 23)))
  expect player.press("").contains("needs a window of 80×24")
  _ = player.press("q")
  expect player.session.has_quit()
}

test "s waits for a line that's typed but not entered" {
  var player = Player.with_seed_3()
  screen = player.press("1=270s")
  expect screen.contains(" > 1=270_") and player.app.inquiry.stage is :open
  expect read_scene(screen).sums[0] == "1968"
  expect read_scene(screen).remark.contains("Press Enter or Esc first")
  expect player.press("\rs").contains("The list is right. ★☆☆")
}

test "the right answers lead through all seven cases, and then the book opens" {
  var player = Player(1)
  for number in 1..=7 {
    opening = player.press("")
    expect opening.contains("Case {number} of 7")
    expect read_scene(opening).remark.ends_with(levels[number - 1].briefing)
    screen = player.press("{player.sure_answer()}s")
    expect screen.contains("The list is right.") and not screen.contains("…")
    expect screen.contains("Royal Auditor") == (number == 7)
    expect screen.contains("You finish with 21 stars.") == (number == 7)
    _ = player.press("n")
  }

  expect player.press("").contains("Your casebook") and player.press("").contains("★ 21")
}

test "a wrong list that balances loses, and the level is dealt again" {
  var player = Player(1)
  before = player.app.inquiry.ledger().entries
  doubled = "{player.number_of(540)}=270\r"
  wrong = if player.answer() == doubled { "{player.number_of(300)}=30\r" } else { doubled }
  expect player.press("s").contains("doesn't even add up")
  screen = player.press("{wrong}s")
  expect screen.contains("The dragon smolders.") and screen.contains(" for ")
  expect read_scene(screen).remark.contains("STILL WRONG")
  expect player.press("1\rsg") == screen
  expect player.press("n").contains("Case 1 of 7")
  expect player.app.inquiry.stage is :open and player.app.inquiry.ledger().entries != before
}

test "a case that's given up keeps the earlier stars, and its new deal starts afresh" {
  var player = Player(1)
  _ = player.press("{player.sure_answer()}sn")
  screen = player.press("hhh1\r2=5\r3gyn")
  expect screen.contains("Case 2 of 7") and screen.contains("★ 3")
  expect screen.contains("● 1 recount left") and screen.contains(" > _")
  expect read_scene(screen).lines.all(line => line.mark.is_empty())
  expect player.press("{player.sure_answer()}s").contains("★ 6")
}

test "giving up and quitting both ask first" {
  var player = Player(1)
  _ = player.press("gnq1\rn")
  expect player.app.inquiry.stage is :open and player.app.inquiry.recounts_left() == 2
  expect not player.session.has_quit()
  expect player.press("gy").contains("The dragon smolders.")
  expect player.press("q").contains("start with --case 1.")
  _ = player.press("y")
  expect player.session.has_quit()
}

test "the dragon's patience runs down with each recount" {
  var player = Player(1)
  expect player.press("").contains("●● 2 recounts left   1 mistake in all")
  expect player.press("1\r").contains("●○ 1 recount left")
  expect player.press("2\r").contains("○○ 0 recounts left")
}

test "only the entries that a hint has cleared are dimmed" {
  var player = Player(5)
  cleared = read_scene(player.press("hh")).lines.filter(line => line.is_cleared())
  runs = player.frame().runs().flat_map(row => copy row)
  dimmed = runs.filter(part => part.style.dim and part.style.color == palette.gold.color)
  expect not cleared.is_empty()
  expect dimmed.map(part => part.text.trim().to_int()) == cleared.map(line => some(line.entry))
}

type Step = stray_key(u8) | move(Move)

test "no keys break the game, or push anything off the screen" (
  case_number: CaseNumber,
  seed: u8,
  steps: List<Step>,
) {
  var player = Player(case_number, seed: seed)
  keys = "0159= ,\r\x7f\x1bsuhgnyb?".char_list()
  for step in steps.first_items(25) {
    screen = player.press(match step {
      :stray_key(choice) => "{keys[choice % keys.size]}"
      :move(move) => player.keys_for(move)
    })

    expect not screen.contains("…")
    expect player.app.inquiry.recounted.size <= player.app.level().recounts
  }
}

test "the largest corrections still fit their rooms" {
  var player = Player(each(4, 5))
  for chest in 1..=player.app.inquiry.list.size { _ = player.press("{chest}=9990\r") }
  for coins in 9982..=9990 { expect not player.press("1={coins}\r").contains("…") }
}

test "a long number doesn't run into its label" {
  var player = Player(6, seed: 8)
  expect player.press("").contains("│ gap +1242 (9×138)")
}
