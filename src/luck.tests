// What a win earns while more than one explanation still fits.
import ./detective { read_scene }
import ./player { Player }

fn expect_lucky_win(screen: Str, chests: Str) {
  expect screen.contains("The list is right. ★☆☆")
  expect read_scene(screen).remark
    == "Right, but you guessed! You couldn't be sure of {chests}. Luck earns one star."
}

test "a guess wins one star whatever hints were taken, and the dragon names the suspects" {
  var player = Player.with_seed_3()
  expect_lucky_win(player.press("{each("", "h", "hh4=5\rh4=\r")}1=270\rs"), "#1, #2 and #3")
  expect player.press("n").contains("Case 2 of 7")
}

test "the dragon doesn't name a suspect that a recount has ruled out" {
  var player = Player.with_seed_3()
  expect_lucky_win(player.press("2\r1=270\rs"), "#1 and #3")
}

test "the last suspect standing needs no recount" {
  var player = Player.with_seed_3()
  expect player.press("2\r3\r1=270\rs").contains("The list is right. ★★★")
}

test "a win isn't lucky just because no wrong chest was recounted" {
  var player = Player(3, seed: 1)
  expect player.press("4\r1=315\r14=466\rs").contains("The list is right. ★★★")
}

test "the dragon doesn't name a wrong chest that every explanation agrees on" {
  var guesser = Player(7, seed: 1), reasoner = Player(7, seed: 1)
  keys = "11\r7=466\r11=315\r16=216\r"
  expect_lucky_win(guesser.press("{keys}s"), "#14 and #16")
  expect reasoner.press("{keys}16\rs").contains("The list is right. ★★★")
}
