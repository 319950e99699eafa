import ./detective { read_scene }
import ./palette
import ./player { Player }

test "the first case is 270 over in one room" {
  var player = Player(1)
  screen = player.press("")
  expect screen.contains("Case 1 of 7") and screen.contains("gap +270 (9×30)")
  expect screen.count("gap    0 ✓") == 2
}

test "burnt rooms hide their tallies, and share a gap" {
  var player = Player(4)
  screen = player.press("")
  expect screen.count("▒▒▒▒ burnt") == 2 and screen.contains("Burnt rooms: gap ")
}

test "only the entries that a hint has cleared are dimmed" {
  var player = Player(5)
  cleared = read_scene(player.press("hh")).lines.filter(line => line.is_cleared())
  runs = player.frame().runs().flat_map(row => copy row)
  dimmed = runs.filter(part => part.style.dim and part.style.color == palette.gold.color)
  expect not cleared.is_empty()
  expect dimmed.map(part => part.text.trim().to_int()) == cleared.map(line => some(line.entry))
}

test "the largest corrections still fit their rooms" {
  var player = Player(each(4, 5))
  for chest in 1..=player.app.inquiry.list.size { _ = player.press("{chest}=9990\r") }
  for coins in 9982..=9990 { expect not player.press("1={coins}\r").contains("…") }
}

test "a long number doesn't run into its label" {
  var player = Player(6, seed: 8)
  expect player.press("").contains("│ gap +1242 (9×138)")
}

test "the longest wrong correction and its cross fit in one of four rooms" {
  var player = Player(3, seed: 1)
  screen = player.press("14=9990\rgy")
  expect screen.contains("│  #14  932 → 9990✗│") and screen.contains("932 for 466")
  scene = read_scene(screen)
  expect scene.room_names[2] == "Lava Shelf" and scene.sums[2] == "12306"
}
