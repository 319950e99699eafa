// Showing the list, giving up, and what comes after a case. luck.tests and invitations.tests have
// the lists that are guessed, and those that a recount has disproved.
import ./detective { read_scene }
import ./levels { levels }
import ./player { Player }

test "s waits for a line that's typed but not entered" {
  var player = Player.with_seed_3()
  screen = player.press("1=270s")
  expect screen.contains(" > 1=270_") and player.app.inquiry.stage is :open
  expect read_scene(screen).sums[0] == "1968"
  expect read_scene(screen).remark.contains("Press Enter or Esc first")
  expect player.press("\rs").contains("The list is right. ★☆☆")
}

test "the right answers lead through all seven cases, and then the book opens" {
  var player = Player(1)
  for number in 1..=7 {
    opening = player.press("")
    expect opening.contains("Case {number} of 7")
    expect read_scene(opening).remark.ends_with(levels[number - 1].briefing)
    screen = player.press("{player.sure_answer()}s")
    expect screen.contains("The list is right.") and not screen.contains("…")
    expect screen.contains("Royal Auditor") == (number == 7)
    expect screen.contains("You finish with 21 stars.") == (number == 7)
    _ = player.press("n")
  }

  expect player.press("").contains("Your casebook") and player.press("").contains("★ 21")
}

test "a wrong list that balances loses, and the level is dealt again" {
  var player = Player(1)
  before = player.app.inquiry.ledger().entries
  doubled = "{player.number_of(540)}=270\r"
  wrong = if player.answer() == doubled { "{player.number_of(300)}=30\r" } else { doubled }
  expect player.press("s").contains("doesn't even add up")
  screen = player.press("{wrong}s")
  expect screen.contains("The dragon smolders.") and screen.contains(" for ")
  expect read_scene(screen).remark.contains("STILL WRONG")
  expect player.press("1\rsg") == screen
  expect player.press("n").contains("Case 1 of 7")
  expect player.app.inquiry.stage is :open and player.app.inquiry.ledger().entries != before
}

test "a case that's given up keeps the earlier stars, and its new deal starts afresh" {
  var player = Player(1)
  _ = player.press("{player.sure_answer()}sn")
  screen = player.press("hhh1\r2=5\r3gyn")
  expect screen.contains("Case 2 of 7") and screen.contains("★ 3")
  expect screen.contains("● 1 recount left") and screen.contains(" > _")
  expect read_scene(screen).lines.all(line => line.mark.is_empty())
  expect player.press("{player.sure_answer()}s").contains("★ 6")
}
