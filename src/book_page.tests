import ./detective { book_line }
import ./player { Player }

test "the book lists the seven cases, with their scores and locks" {
  var player = Player(3, seed: 1)
  expect book_line(player.press("b"), 3) == "Double Trouble ☆☆☆ 0 0 list waiting"
  screen = player.press("b4\r1=315\r14=466\rsb")
  expect List.filled_by(7, at => book_line(screen, at + 1)) == [
    "Two Hundred and Seventy ☆☆☆ 0 0",
    "A Shorter Fuse ☆☆☆ 0 0",
    "Double Trouble ★★★ 1 0",
    "The Unfortunate Sneeze ☆☆☆ 0 0",
    "The Morning After the Feast ☆☆☆ 0 0 locked",
    "Two in One Room ☆☆☆ 0 0 locked",
    "The Grand Audit ☆☆☆ 0 0 locked",
  ]
  expect not screen.contains("…")
}

test "the case and its typed line wait behind the book" {
  var player = Player(1, seed: 3)
  before = player.press(each("", "2\r1=27", "gy", "1=270\rs"))
  expect player.press("b\rshgyn089").contains("Your casebook")
  expect player.press(each("\x1b", "b")) == before
}

test "after the seventh case is won, n opens the book and keeps the stars" {
  var player = Player(7, seed: 1)
  won = player.press("11\r7=466\r11=315\r16=216\r16\rs")
  expect won.contains("You finish with 3 stars.")
  screen = player.press("n")
  expect book_line(screen, 7) == "The Grand Audit ★★★ 1 0" and screen.lines()[0].contains("★ 3")
  expect player.press("b") == won
}

test "the game can be quit from the book" {
  var player = Player(1)
  expect player.press("bq").contains("Quit?")
  _ = player.press("y")
  expect player.session.has_quit()
}
