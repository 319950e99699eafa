import ./casebook { CaseNumber }
import ./detective { number_near, read_scene }
import ./palette
import ./player { Move, Player }

test "the first case is 270 over in one room" {
  var player = Player(1)
  screen = player.press("")
  expect screen.contains("Case 1 of 7") and screen.contains("gap +270 (9×30)")
  expect screen.count("gap    0 ✓") == 2
}

test "every case fits the smallest window, with every entry in sight" {
  var player = Player(each(1..=7), seed: each(0..5))
  screen = player.press("")
  expect not screen.contains("…")
  for chest, entry in player.app.inquiry.ledger().entries {
    expect screen.contains("#{chest + 1} {"{entry}".pad_start(4)}")
  }
}

test "burnt rooms hide their tallies, and share a gap" {
  var player = Player(4)
  screen = player.press("")
  expect screen.count("▒▒▒▒ burnt") == 2 and screen.contains("Burnt rooms: gap ")
}

test "a window that's too small says so, and q still quits" {
  var player = Player(1, size: each((79, 24), (80, 23)))
  expect player.press("").contains("needs a window of 80×24")
  _ = player.press("q")
  expect player.session.has_quit()
}

test "a recount marks its chest, and the third is refused" {
  var player = Player(1)
  expect player.press("1").contains("Enter recounts chest 1")
  expect player.press("\r").contains("Chest 1 holds ")
  expect player.press("1\r").contains("counted chest 1 already")
  expect player.press("2\r3\r").contains("NO. More. Counting.")
  expect player.app.inquiry.recounted == [0, 1]
}

test "a recount flags a wrong entry, or confirms its correction" {
  var doubter = Player(1), believer = Player(1)
  answer = doubter.answer()
  (chest, some(coins)) = answer.trim().cut('=') else panic("an answer has an =")
  screen = doubter.press("{chest}\r")
  expect screen.contains(" is {coins}!") and screen.contains("CLERK!")
  confirmed = believer.press("{answer}{chest}\r")
  expect confirmed.contains("→ {coins} ✓") and confirmed.contains("just as you said")
}

test "a correction changes the sums, and can be taken back" {
  var player = Player(1)
  chest = player.number_of(540)
  screen = player.press("{chest}{each("=", " ")}270\r")
  expect screen.contains("540 → 270") and screen.count("gap    0 ✓") == 3
  expect player.press("{chest}=\r").contains("gap +270 (9×30)")
}

test "the prompt says what Enter will do, and to which chest" {
  var player = Player(1)
  expect player.press("12").contains(" > 12_   Enter recounts chest 12, or")
  expect player.press("=").contains("Enter alone restores chest 12.")
  expect player.press("145").contains(" > 12=145_   Enter corrects chest 12 to 145.")
  coins = number_near(player.press("\r3\r"), "holds", 1)
  expect player.press("3").contains("Chest 3 holds {coins}, and the list has it right.")
  expect player.press("\x7f4\r5")
    .contains("No recounts are left. Type = and a value to correct chest 5.")
}

test "a mistyped line costs nothing" {
  var player = Player(1)
  expect player.press("16\r").contains("numbered from 1 to 15")
  expect player.press("1=0\r").contains("No slip of the pen could hide")
  _ = player.press("3\x7f\r4\x1b")
  _ = player.press("\r")
  expect player.app.inquiry.recounts_left() == 2 and not player.app.inquiry.is_corrected(0)
}

test "s waits for a line that's typed but not entered" {
  var player = Player.with_seed_3()
  screen = player.press("1=270s")
  expect screen.contains(" > 1=270_") and player.app.inquiry.stage is :open
  expect read_scene(screen).sums[0] == "1968"
  expect read_scene(screen).remark.contains("Press Enter or Esc first")
  expect player.press("\rs").contains("The list is right. ★☆☆")
}

test "no key that doesn't edit or enter the line loses it, or ends the case behind it" {
  var player = Player.with_seed_3()

  // The list doesn't balance, balances but is wrong, or is right.
  _ = player.press(each("", "2=360\r", "1=270\r"))
  line = each("1", "1=", "1=270", "99")
  _ = player.press(line)

  // A key that isn't a command goes into the line, so it's taken out again.
  var others = List
    .filled_by(95, at => "{Char(u8(' ' + at))}")
    .filter(key => not "0123456789= ?bgq".contains(key))
    .map(key => if "suh".contains(key) { "{key}" } else { "{key}\x7f" })
  others.extend(["\t", "??", "?q", "?\x1b", "gn", "g\x1b", "qn", "q\x1b", "bb", "b\x1b", "bqnb"])
  for keys in others {
    expect player.press(keys).contains(" > {line}_") and player.app.inquiry.stage is :open
  }
}

test "a Backspace that sends Ctrl-H works, and so does an Enter that sends a line feed" {
  var player = Player(1)
  _ = player.press(each("1\x082\r", "2\n"))
  expect player.app.inquiry.recounted == [1]
}

test "each key that has two codes does the same by either, whatever is on the screen" {
  (usual, other) = each(("\x7f", "\x08"), ("\r", "\n"))
  typed = each("", "12", "99", "12=", "12=34", "12=34\r12=", "12?", "12g", "12q", "gy")
  var one = Player(6), two = Player(6)
  expect one.press("{typed}{usual}") == two.press("{typed}{other}")
}

test "the right answers lead through all seven cases, and then the book opens" {
  var player = Player(1)
  for number in 1..=7 {
    opening = player.press("")
    expect opening.contains("Case {number} of 7")
    expect read_scene(opening).remark.ends_with(levels[number - 1].briefing)
    screen = player.press("{player.sure_answer()}s")
    expect screen.contains("The list is right.") and not screen.contains("…")
    expect screen.contains("Royal Auditor") == (number == 7)
    expect screen.contains("You finish with 21 stars.") == (number == 7)
    _ = player.press("n")
  }

  expect player.press("").contains("Your casebook") and player.press("").contains("★ 21")
}

test "a wrong list that balances loses, and the level is dealt again" {
  var player = Player(1)
  before = player.app.inquiry.ledger().entries
  doubled = "{player.number_of(540)}=270\r"
  wrong = if player.answer() == doubled { "{player.number_of(300)}=30\r" } else { doubled }
  expect player.press("s").contains("doesn't even add up")
  screen = player.press("{wrong}s")
  expect screen.contains("The dragon smolders.") and screen.contains(" for ")
  expect read_scene(screen).remark.contains("STILL WRONG")
  expect player.press("1\rsg") == screen
  expect player.press("n").contains("Case 1 of 7")
  expect player.app.inquiry.stage is :open and player.app.inquiry.ledger().entries != before
}

test "a case that's given up keeps the earlier stars, and its new deal starts afresh" {
  var player = Player(1)
  _ = player.press("{player.sure_answer()}sn")
  screen = player.press("hhh1\r2=5\r3gyn")
  expect screen.contains("Case 2 of 7") and screen.contains("★ 3")
  expect screen.contains("● 1 recount left") and screen.contains(" > _")
  expect read_scene(screen).lines.all(line => line.mark.is_empty())
  expect player.press("{player.sure_answer()}s").contains("★ 6")
}

test "giving up and quitting both ask first" {
  var player = Player(1)
  _ = player.press("gnq1\rn")
  expect player.app.inquiry.stage is :open and player.app.inquiry.recounts_left() == 2
  expect not player.session.has_quit()
  expect player.press("gy").contains("The dragon smolders.")
  expect player.press("q").contains("start with --case 1.")
  _ = player.press("y")
  expect player.session.has_quit()
}

test "the dragon's patience runs down with each recount" {
  var player = Player(1)
  expect player.press("").contains("●● 2 recounts left   1 mistake in all")
  expect player.press("1\r").contains("●○ 1 recount left")
  expect player.press("2\r").contains("○○ 0 recounts left")
}

test "only the entries that a hint has cleared are dimmed" {
  var player = Player(5)
  cleared = read_scene(player.press("hh")).lines.filter(line => line.is_cleared())
  runs = player.frame().runs().flat_map(row => copy row)
  dimmed = runs.filter(part => part.style.dim and part.style.color == palette.gold.color)
  expect not cleared.is_empty()
  expect dimmed.map(part => part.text.trim().to_int()) == cleared.map(line => some(line.entry))
}

type Step = stray_key(u8) | move(Move)

test "no keys break the game, or push anything off the screen" (
  case_number: CaseNumber,
  seed: u8,
  steps: List<Step>,
) {
  var player = Player(case_number, seed: seed)
  keys = "0159= ,\r\x7f\x1bsuhgnyb?".char_list()
  for step in steps.first_items(25) {
    screen = player.press(match step {
      :stray_key(choice) => "{keys[choice % keys.size]}"
      :move(move) => player.keys_for(move)
    })

    expect not screen.contains("…")
    expect player.app.inquiry.recounted.size <= player.app.level().recounts
  }
}

test "the largest corrections still fit their rooms" {
  var player = Player(each(4, 5))
  for chest in 1..=player.app.inquiry.list.size { _ = player.press("{chest}=9990\r") }
  for coins in 9982..=9990 { expect not player.press("1={coins}\r").contains("…") }
}

test "a long number doesn't run into its label" {
  var player = Player(6, seed: 8)
  expect player.press("").contains("│ gap +1242 (9×138)")
}
