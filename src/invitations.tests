// A list that balances, though a recount has exposed a mistake in it.
import ./detective { book_line }
import ./player { Player }

test "after a correction, the dragon reminds me of his recount, and doesn't invite s" {
  var player = Player.with_seed_3()
  said = player.hear("1\r3=30\r")
  reminder = player.hear("h")
  expect said == "So chest 3 holds 30, you say. It all balances now, but {reminder}"
  expect player.hear("3=30\rs") == reminder
}

test "so he does after u, and s then costs nothing" {
  var player = Player.with_seed_3()
  reminder = "I've told you already: chest 1 holds 270. Type 1=270 to put it right."
  expect player.hear("3=30\r1=54\r1\ru")
    == "Chest 1 is back to 540. It all balances now, but {reminder}"
  expect player.hear("s") == reminder and player.app.inquiry.stage is :open
  expect book_line(player.press("b"), 1).contains("☆☆☆ 0 0")
  expect player.press("b3=\r1=270\rs").contains("The list is right. ★★★")
}

test "a mistake that's exposed in a case with two keeps it open" {
  var player = Player(3)
  expect player.hear("1\r4=35\r14=466\r").ends_with("Type 1=315 to put it right.")
  expect player.hear("s").ends_with("Type 1=315 to put it right.")
  expect player.press("4=\r1=315\rs").contains("The list is right. ★★★")
}

test "a wrong list that agrees with every recount is still invited, and loses" {
  var player = Player(3)
  expect player.hear("14\r4=35\r14=466\r").contains("Press s to show me.")
  expect player.press("s").contains("The dragon smolders.")
}

test "a typed line or a list that doesn't balance is answered before any reminder" {
  var player = Player.with_seed_3()
  expect player.hear("1\r3=31\r") == "So chest 3 holds 31, you say. The sums don't all agree yet."
  expect player.hear("s").contains("doesn't even add up")
  expect player.hear("3=30\r2s").contains("Press Enter or Esc first")
}
