// Every case can be solved from the screen alone.
import ./detective { answer_rows, read_scene, sure_recounts }
import ./player { Player }

test "a detective who sees only the screen wins every case, and no hint clears a suspect of his" {
  var player = Player(each(1..=7), seed: each(0..12))
  opening = player.press("")
  scene = read_scene(opening)
  var theories = scene.theories(), recounts = scene.recounts
  loop {
    for line in read_scene(player.press("hhhh")).lines {
      if line.is_cleared() { expect not theories.any(theory => theory.has(line.number)) }
    }

    if theories.size == 1 { break }
    number = sure_recounts(theories, recounts).first() else panic("this case would take luck")
    coins = player.recount_and_correct(number)
    entry = (scene.lines.first_where(line => line.number == number) else panic("not listed")).entry
    theories.retain(theory => (theory.get(number) else entry) == coins)
    recounts -= 1
  }

  for number, coins in theories[0] { _ = player.press("{number}={coins}\r") }
  ending = player.press("s")
  expect ending.contains("The list is right.")

  // The mistakes that are revealed add up to the gap that the case opened with.
  revealed = answer_rows(ending)
  expect revealed.size == scene.mistakes
  expect revealed.sum(row => row.words().last()?.to_int() else panic("no gap in {row}"))
    == scene.gap()
  expect opening.contains(
    "dragon {scene.total}, gap {if scene.gap() > 0 { "+" } else { "" }}{scene.gap()}"
  )
}

test "the worked case in README.md runs as shown" {
  var player = Player.with_seed_3()
  scene = read_scene(player.press(""))
  expect scene.mistakes == 1 and scene.recounts == 2 and scene.room_names[0] == "Crypt"
  expect scene.lines.filter(line => line.room == 0).map(line => line.entry)
    == [540, 630, 300, 460, 38]
  expect scene.sums[0] == "1968" and scene.tallies.get(0) == 1698
  expect scene.gaps == ["+270 (9×30)", "0 ✓", "0 ✓"]
  expect scene.lines.any(line => line.room == 1 and line.entry == 411)
  expect scene.theories().map(theory => (theory.keys()[0], theory.values()[0]))
    == [(1, 270), (2, 360), (3, 30)]

  expect player.hear("2\r").starts_with("Chest 2 holds 630, just as it's listed.")
  expect player.hear("3\r").starts_with("Chest 3 holds 300, just as it's listed.")
  expect read_scene(player.press("1=270\r")).gaps.all(gap => gap == "0 ✓")
  expect player.press("s").contains("The list is right. ★★★")
}
