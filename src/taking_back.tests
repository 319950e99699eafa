// What u does.
import ./detective { number_near, read_scene }
import ./player { Player }

const nothing = "There's nothing to take back."

fn gap_in_all(screen: Str) -> Int { number_near(read_scene(screen).totals_line, "gap", 1) }

test "u takes back a correction, and then has nothing to take back" {
  var player = Player.with_seed_3()
  screen = player.press("2=360\ru")
  expect read_scene(screen).mark(2) == "" and gap_in_all(screen) == 270
  expect read_scene(screen).remark == "Chest 2 is back to 630. The sums don't all agree yet."
  before = player.app.inquiry
  expect player.hear("u") == nothing and player.app.inquiry == before
}

test "u takes back the latest correction first, and so on to the clerk's list" {
  var player = Player.with_seed_3()
  opening = read_scene(player.press(""))
  expect gap_in_all(player.press("1=54\r3=30\r1=270\r")) == -270
  first = player.press("u")
  expect first.contains("540 → 54") and gap_in_all(first) == -486
  second = player.press("u")
  expect read_scene(second).mark(3) == "" and gap_in_all(second) == -216
  third = player.press("u")
  expect read_scene(third).lines == opening.lines and gap_in_all(third) == 270
}

test "restoring a chest is a correction, but a line that's refused or changes nothing isn't" {
  var player = Player.with_seed_3()
  opening = read_scene(player.press(""))
  scene = read_scene(player.press("1=270\r1=\ru"))
  expect scene.mark(1) == "→ 270"
  expect scene.remark.starts_with("Chest 1 is back to 270. It all balances now")
  expect read_scene(player.press("1=270\r99=5\r2=0\ru")).lines == opening.lines
}

test "recounts and hints stay spent, and u does nothing once the case is won" {
  var player = Player.with_seed_3()
  scene = read_scene(player.press("1=54\r2\rhu"))
  expect scene.mark(1) == "" and scene.mark(2) == "✓" and scene.recounts == 1
  expect scene.mark(4) == "cleared" and scene.mark(5) == "cleared"
  won = player.press("1\r1=270\rs")
  expect won.contains("The list is right. ★★☆") and player.press("u") == won
}

test "u leaves the line that's being typed" {
  var player = Player.with_seed_3()
  screen = player.press("3=30\r1=27u")
  expect read_scene(screen).mark(3) == "" and screen.contains(" > 1=27_")
  expect player.press("0\r").contains("540 → 270")
}

test "u does nothing in a lost case, during a question or on another page" {
  var player = Player.with_seed_3()
  screen = player.press("2=360\r{each("s", "gy", "g", "q", "b", "bq", "?")}")
  before = player.app.saved().current
  expect player.press("u") == screen and player.app.saved().current == before
  expect not screen.contains("u take back")
}

test "the clerk's entry comes back in place of an amount that a recount has disproved" {
  var player = Player.with_seed_3()
  scene = read_scene(player.press("3=30\r1=54\r1={each(270, 99)}\r1\ru"))
  expect scene.mark(1) == "is 270!" and scene.mark(3) == "→ 30" and scene.recounts == 1
  expect scene.remark.starts_with(
    "Chest 1 is back to 540, since my recount disproved your 54. It all balances now"
  )
}

test "an amount that a recount has found right does come back" {
  var player = Player.with_seed_3()
  expect player.press("1=270\r1=54\r1\ru").contains("540 → 270 ✓")
}

test "a correction that a recount has struck out still takes its turn" {
  var player = Player.with_seed_3()
  before = read_scene(player.press("3=30\r2=360\r2\r"))
  after = read_scene(player.press("u"))
  expect after.lines == before.lines and after.remark.starts_with("Chest 2 is back to 630. ")
  expect read_scene(player.press("u")).mark(3) == ""
}

test "a case's corrections wait with it, and a new deal has none" {
  var player = Player(3)
  expect player.hear("4=35\rb1u") == nothing
  expect player.hear("1=5\rgynu") == nothing
  expect player.hear("1=5\rb3u").starts_with("Chest 4 is back to 350. ")
}
