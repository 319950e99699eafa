// What a recount shows. corrections.tests has what it does to a correction.
import ./player { Player }

test "a recount marks its chest, and the third is refused" {
  var player = Player(1)
  expect player.press("1").contains("Enter recounts chest 1")
  expect player.press("\r").contains("Chest 1 holds ")
  expect player.press("1\r").contains("counted chest 1 already")
  expect player.press("2\r3\r").contains("NO. More. Counting.")
  expect player.app.inquiry.recounted == [0, 1]
}

test "a recount flags a wrong entry, or confirms its correction" {
  var doubter = Player(1), believer = Player(1)
  answer = doubter.answer()
  (chest, some(coins)) = answer.trim().cut('=') else panic("an answer has an =")
  screen = doubter.press("{chest}\r")
  expect screen.contains(" is {coins}!") and screen.contains("CLERK!")
  confirmed = believer.press("{answer}{chest}\r")
  expect confirmed.contains("→ {coins} ✓") and confirmed.contains("just as you said")
}
