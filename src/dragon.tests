import ./player { Player, smallest_window }
import ./speech

test "the dragon's patience runs down with each recount" {
  var player = Player(1)
  expect player.press("").contains("●● 2 recounts left   1 mistake in all")
  expect player.press("1\r").contains("●○ 1 recount left")
  expect player.press("2\r").contains("○○ 0 recounts left")
}

test "the longest reminder fits beside the dragon" {
  var saved = Player(1).app.saved()
  saved.current.remark = "Chest 24 is back to 999, since my recount disproved your 9989. "
    + "It all balances now, but {speech.hint(:reminder(23, 9990))}"
  var player = Player.from_saved(saved)
  expect player.hear("") == saved.current.remark
}

test "the dragon has room to name every chest in three of the largest rooms" {
  var session = ui.Session.new(smallest_window)
  remark = speech.guessed(List.filled_by(18, at => Size(at + 6)))
  frame = session.render((edit provider) => with ui.View = edit provider {
    show(Player(5).app.inquiry, remark)
  })

  expect frame.text().contains("star.”") and frame.text().contains("Patience")
}

// His picture begins below the title bar, and has his eye in its second row.
fn eye(screen: Str) -> Char { screen.lines()[2].char_list()[16] }

test "the dragon's eye narrows with each recount, and shows the verdict" {
  var player = Player.with_seed_3(), quitter = Player.with_seed_3()
  expect eye(player.press("")) == 'o'
  expect eye(player.press("2\r")) == 'ò'
  expect eye(player.press("3\r")) == 'Ò'
  expect eye(player.press("1=270\rs")) == '^'
  expect eye(quitter.press("gy")) == '*'
}
