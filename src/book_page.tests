import random
import ./deal { deal }
import ./detective { book_line, number_near, read_scene }
import ./player { Player }

test "the book lists the seven cases, with their scores and locks" {
  var player = Player(3, seed: 1)
  expect book_line(player.press("b"), 3) == "Double Trouble ☆☆☆ 0 0 list waiting"
  screen = player.press("b4\r1=315\r14=466\rsb")
  expect List.filled_by(7, at => book_line(screen, at + 1)) == [
    "Two Hundred and Seventy ☆☆☆ 0 0",
    "A Shorter Fuse ☆☆☆ 0 0",
    "Double Trouble ★★★ 1 0",
    "The Unfortunate Sneeze ☆☆☆ 0 0",
    "The Morning After the Feast ☆☆☆ 0 0 locked",
    "Two in One Room ☆☆☆ 0 0 locked",
    "The Grand Audit ☆☆☆ 0 0 locked",
  ]
  expect not screen.contains("…")
}

fn cases_pointed_at(screen: Str) -> List<Int> {
  screen.lines().filter(row => row.contains(">")).map(row => number_near(row, ">", 1))
}

test "the book points at just the case that's being played" {
  var player = Player(3, seed: 1)
  expect cases_pointed_at(player.press("b")) == [3]
  screen = player.press("1b")
  expect cases_pointed_at(screen) == [1]
  expect [1, 3].all(number => book_line(screen, number).ends_with("list waiting"))
}

test "the case and its typed line wait behind the book" {
  var player = Player.with_seed_3()
  before = player.press(each("", "2\r1=27", "gy", "1=270\rs"))
  expect player.press("b\rshgyn089").contains("Your casebook")
  expect player.press(each("\x1b", "b")) == before
}

test "after the seventh case is won, n opens the book and keeps the stars" {
  var player = Player(7, seed: 1)
  won = player.press("11\r7=466\r11=315\r16=216\r16\rs")
  expect won.contains("You finish with 3 stars.")
  screen = player.press("n")
  expect book_line(screen, 7) == "The Grand Audit ★★★ 1 0" and screen.lines()[0].contains("★ 3")
  expect player.press("b") == won
}

test "the game can be quit from the book" {
  var player = Player(1)
  expect player.press("bq").contains("Quit?")
  _ = player.press("y")
  expect player.session.has_quit()
}

test "a locked case is refused with the reason, and nothing else changes" {
  var player = Player(4)
  before = player.press("12")
  number = each(5..=7)
  expect player.press("b{number}")
    .contains("Case {number} is locked until you've won case {number - 1}.")
  expect player.press("b") == before and not player.press("b").contains("is locked")
}

test "all seven cases can wait, and each comes back as it stood" {
  var player = Player(7)
  left = List.filled_by(7, at => player.press("b{at + 1}h2\r3=5\rh"))
  expect player.press("b").count("list waiting") == 7
  for number in [3, 7, 1, 6, 2, 5, 4] {
    expect player.press("{number}") == left[number - 1]
    expect book_line(player.press("b"), number).ends_with("☆☆☆ 0 0 list waiting")
  }
}

test "a hint still costs its star after its case has waited" {
  var player = Player(2)
  _ = player.press("hb1b2")
  expect player.press("{player.sure_answer()}s").contains("The list is right. ★★☆")
}

test "a typed line stays in its own case, and never moves to another" {
  var player = Player(2)
  before = player.press("3=45")
  expect player.press("b2") == before
  expect player.press("b1").contains(" > _") and player.press("b2").contains(" > _")
}

test "the number of a case that's over deals a new list" {
  var player = Player.with_seed_3()
  over = read_scene(player.press(each("gy", "1=270\rs")))
  fresh = read_scene(player.press("b1"))
  expect fresh.total != over.total and fresh.lines.all(line => line.mark.is_empty())
}

test "a worse win leaves the best, and n brings back the list that's waiting" {
  var player = Player.with_seed_3()
  left = player.press("1\r1=270\rsn1\r")
  _ = player.press("b1")
  won = player.press("{player.answer()}s")
  expect won.contains("The list is right. ★☆☆") and won.lines()[0].contains("★ 3")
  expect book_line(player.press("b"), 1) == "Two Hundred and Seventy ★★★ 2 0"
  expect player.press("bn") == left
}

test "only a deal draws on the seed" {
  var player = Player(3, seed: 5), rng = random.new(5)
  for (keys, number) in [("", 3), ("hb51", 1), ("b3b1gyn", 1), ("b3gyb2", 2), ("b3", 3)] {
    _ = player.press(keys)
    expect player.app.inquiry.ledger() == deal(levels[number - 1], edit rng).ledger
  }
}
