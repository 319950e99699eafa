// What becomes of the keys that go into the line. With seed 3, chests 1 to 3 are listed as 540, 630
// and 300, and chest 1 holds 270.
import ./detective { read_scene }
import ./player { Player }

// Checks that this line is shown, and that Enter refuses it at no cost, as the preview warns.
fn Player.expect_refusal(edit self, line: Str) {
  before = @app.inquiry
  expect @press("").contains(" > {line}_   That can't be read, and will be refused.")
  screen = @press("\r")
  expect screen.contains(" > _") and @app.inquiry == before
  expect read_scene(screen).remark.contains("Type 7 to have chest 7 recounted, or 7=145 to")
}

test "a line with a stray character, a third number or five digits is refused" {
  var player = Player(1, seed: 3)
  line = each("1,2", "1=27 2=5", "1=54000", "1=-270", "1=27o", "1 2 3", "00001", "1==2", "1=+27")
  _ = player.press(line)
  player.expect_refusal(line)
  scene = read_scene(player.press("u"))
  expect scene.recounts == 2 and scene.remark == "There's nothing to take back."
}

test "Backspace takes a stray character out" {
  var player = Player(1, seed: 3)
  expect player.press("1,2\x7f\x7f\r").contains("540 is 270!")
}

test "stray keys on an empty line, pastes and spare spaces are harmless" {
  var player = Player(1, seed: 3)
  expect player.press(",x= ").contains(" > _")
  expect player.press("1 = 270 \r").contains("540 → 270")
  expect player.press("3 3\x1b[200~,7\x1b[201~0\r").contains("300 → 30")
}
