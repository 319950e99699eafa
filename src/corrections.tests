// What a correction does, and what becomes of it when its chest is recounted or the case ends.
import ./detective { read_scene }
import ./player { Player }

test "a correction changes the sums, and 7= restores the clerk's entry" {
  var player = Player(1)
  chest = player.number_of(540)
  screen = player.press("{chest}{each("=", " ")}270\r")
  expect screen.contains("540 → 270") and screen.count("gap    0 ✓") == 3
  expect player.press("{chest}=\r").contains("gap +270 (9×30)")
}

test "a recount strikes out the correction that it disproves" {
  var player = Player.with_seed_3()
  scene = read_scene(player.press("2=360\r2\r"))
  expect scene.mark(2) == "✓" and scene.sums[0] == "1968" and scene.gaps[0] == "+270 (9×30)"
  expect scene.recounts == 1
  expect scene.remark.starts_with(
    "Chest 2 holds 630, just as it's listed. I've struck out your 360."
  )
  expect player.press("s").contains("doesn't even add up") and player.app.inquiry.stage is :open
}

test "a recount that disproves both the clerk and the player leaves the true value to be typed" {
  var player = Player.with_seed_3()
  scene = read_scene(player.press("1=5\r1\r"))
  expect scene.mark(1) == "is 270!" and scene.sums[0] == "1968"
  expect scene.remark
    == "Chest 1 holds 270, not 540! CLERK! I've struck out your 5. Type 1=270 to put it right."
  expect read_scene(player.press("1=5\r")).sums[0] == "1968"
  expect player.press("1=270\rs").contains("The list is right. ★★★")
}

test "a confirmed correction stays, and its chest can be restored but not changed" {
  var player = Player.with_seed_3()
  expect player.press("1=270\r1\r").contains("540 → 270 ✓")
  refused = read_scene(player.press("1=5\r"))
  expect refused.mark(1) == "→ 270 ✓" and refused.sums[0] == "1698"
  restored = read_scene(player.press(each("1=540\r", "1=\r")))
  expect restored.mark(1) == "is 270!" and restored.sums[0] == "1968"
}

test "any other amount for a recounted chest is refused at no cost, as the preview warns" {
  var player = Player.with_seed_3()
  before = read_scene(player.press("1\r"))
  amount = each("5", "27", "9990", "0", "9999")
  expect player.press("1={amount}")
    .contains(" > 1={amount}_   Chest 1 holds 270, so he'll refuse this amount.")
  after = read_scene(player.press("\r"))
  expect after.remark == "I counted chest 1 myself, and it holds 270. I won't write that down."
  expect after.lines == before.lines and after.sums == before.sums and after.recounts == 1
}

test "a refused recount leaves a wrong correction, which is crossed once the case is lost" {
  var player = Player.with_seed_3()
  refused = read_scene(player.press("4\r5\r2=360\r2\r"))
  expect refused.remark.starts_with("NO. More. Counting.")
  expect refused.mark(2) == "→ 360" and refused.sums[0] == "1698"
  screen = player.press("s")
  expect screen.contains("The dragon smolders.") and read_scene(screen).sums[0] == "1698"
  expect screen.contains("630 → 360 ✗") and screen.contains("540 is 270!")
}
