import ./detective { number_near }
import ./player { Player }

test "the prompt says what Enter will do, and to which chest" {
  var player = Player(1)
  expect player.press("12").contains(" > 12_   Enter recounts chest 12, or")
  expect player.press("=").contains("Enter alone restores chest 12.")
  expect player.press("145").contains(" > 12=145_   Enter corrects chest 12 to 145.")
  coins = number_near(player.press("\r3\r"), "holds", 1)
  expect player.press("3").contains("Chest 3 holds {coins}, and the list has it right.")
  expect player.press("\x7f4\r5")
    .contains("No recounts are left. Type = and a value to correct chest 5.")
}

test "the preview invites a correction of a recounted chest only while the list has it wrong" {
  var player = Player.with_seed_3()
  expect player.press("2\r2").contains(" > 2_   Chest 2 holds 630, and the list has it right.")
  expect player.press("=").contains(" > 2=_   Chest 2 holds 630, and the list has it right.")
  expect player.press("\x1b1\r1").contains("Chest 1 holds 270. Type = and a value to correct it.")
  expect player.press("=").contains("Type its true value.")
  expect player.press("270\r1").contains(" > 1_   Chest 1 holds 270, and the list has it right.")
  expect player.press("=").contains("has chest 1 right. Enter would restore the clerk's entry.")
}

test "every preview fits beside a line of any length" {
  var player = Player(3)
  _ = player.press(each("", "14\r", "14\r14=466\r"))
  for line in ["14", "14=", "0014=", "14=5", "14=0", "15=9990", "99"] {
    _ = player.press("\x1b")
    for key in (line + " ".repeat(12)).chars { expect not player.press("{key}").contains("…") }
  }

  expect not player.press("\x1b1{"龍".repeat(12)}").contains("…")
}

test "the preview warns of a chest that doesn't exist, and of an amount that none could hold" {
  var player = Player.with_seed_3()
  (line, warning) = each(
    ("16", "There's no such chest."),
    ("1=0", "No chest could hold that."),
    ("1=9991", "No chest could hold that."),
  )

  expect player.press(line).contains(" > {line}_   {warning}")
}

test "the preview of restoring a right chest is shorter beside a longer line" {
  var player = Player.with_seed_3()
  expect player.press("1\r1=270\r1=    ")
    .contains(" > 1=    _   The list has chest 1 right. Enter would restore the clerk's entry.")
  expect player.press(" ")
    .contains(" > 1=     _   The list has chest 1 right. Enter would undo that.")
  expect player.press("\r").contains("540 is 270!")
}
