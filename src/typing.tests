// What becomes of the keys that go into the line.
import ./detective { read_scene }
import ./player { Player }

// Checks that this line is shown, and that Enter refuses it at no cost, as the preview warns.
fn Player.expect_refusal(edit self, line: Str) {
  before = @app.inquiry
  expect @press("").contains(" > {line}_   That can't be read, and will be refused.")
  screen = @press("\r")
  expect screen.contains(" > _") and @app.inquiry == before
  expect read_scene(screen).remark.contains("Type 7 to have chest 7 recounted, or 7=145 to")
}

test "a line with a stray character, a third number or five digits is refused" {
  var player = Player.with_seed_3()
  line = each("1,2", "1=27 2=5", "1=54000", "1=-270", "1=27o", "1 2 3", "00001", "1==2", "1=+27")
  _ = player.press(line)
  player.expect_refusal(line)
  scene = read_scene(player.press("u"))
  expect scene.recounts == 2 and scene.remark == "There's nothing to take back."
}

test "Backspace takes a stray character out" {
  var player = Player.with_seed_3()
  expect player.press("1,2\x7f\x7f\r").contains("540 is 270!")
}

test "stray keys on an empty line, pastes and spare spaces are harmless" {
  var player = Player.with_seed_3()
  expect player.press(",x= ").contains(" > _")
  expect player.press("1 = 270 \r").contains("540 → 270")
  expect player.press("3 3\x1b[200~,7\x1b[201~0\r").contains("300 → 30")
}

// The plainest way to type what this line asks for, or none if it has to be refused.
fn plain_form(line: Str) -> Text? {
  spaced = line.replace("=", " = ")
  words = spaced.split(' ').filter(word => not word.is_empty())
  shape = words.map(word => {
    if word.size <= 4 and word.bytes.all(byte => byte.is_digit()) { "N" } else { "({word})" }
  })

  match shape.join("") {
    "N" if not line.ends_with(" ") => "{words[0]}"
    "N" | "N(=)" => "{words[0]}="
    "NN" | "N(=)N" => "{words[0]}={words[words.size - 1]}"
    else => none
  }
}

// Types these keys, checking the line after each, and then checks what Enter does.
fn expect_typed_or_refused(keys: Str) {
  var player = Player.with_seed_3(), twin = Player.with_seed_3(), line = ""
  for key in keys.chars {
    if key == '\x7f' {
      line = line.first_chars(min(line.char_count(), 12) - 1)
    } else if key.is_digit() or not line.is_empty() {
      line.push_char(key)
    }

    screen = player.press("{key}")
    expect screen.contains(" > {line.first_chars(12)}_") and not screen.contains("…")
  }

  if line.is_empty() { return }
  if plain_form(line) is some(plain) and line.trim_end().char_count() <= 12 {
    expect player.press("\r") == twin.press("{plain}\r")
  } else {
    player.expect_refusal(line.first_chars(12))
  }
}

test "every printable key that isn't a command goes into a line that has begun" {
  printable = List.filled_by(95, at => Char(u8(' ' + at))) + "é×٣１龍🐉".char_list()
  key = each(printable.filter(char => not "suhgb?q".contains("{char}")))
  expect_typed_or_refused(each("{key}1", "1{key}2", "1=2{key}"))
}

test "Enter carries out just the line that was typed, or refuses it at no cost" (
  choices: List<u8>,
) {
  pieces: List<Text> = [
    "1", "2", "0", "27", "=", " ", "     ", ",", "n", "龍", "\x7f", "\x7f\x7f\x7f",
  ]
  keys = choices.first_items(12).map(choice => pieces[choice % pieces.size])
  expect_typed_or_refused("1{keys.join("")}")
}

test "a line that's full is never carried out without the keys that didn't fit" {
  gap = " ".repeat(each(0..=12))
  line = each("1{gap}=270", "1={gap}270", "1=270{gap}", "1=27{gap}5", "1{gap}5")
  expect_typed_or_refused(line + each("", " ", "\x7f"))
}

test "a mistyped line costs nothing" {
  var player = Player(1)
  expect player.press("16\r").contains("numbered from 1 to 15")
  expect player.press("1=0\r").contains("No slip of the pen could hide")
  _ = player.press("3\x7f\r4\x1b")
  _ = player.press("\r")
  expect player.app.inquiry.recounts_left() == 2 and not player.app.inquiry.is_corrected(0)
}

test "no key that doesn't edit or enter the line loses it, or ends the case behind it" {
  var player = Player.with_seed_3()

  // The list doesn't balance, balances but is wrong, or is right.
  _ = player.press(each("", "2=360\r", "1=270\r"))
  line = each("1", "1=", "1=270", "99")
  _ = player.press(line)

  // A key that isn't a command goes into the line, so it's taken out again.
  var others = List
    .filled_by(95, at => "{Char(u8(' ' + at))}")
    .filter(key => not "0123456789= ?bgq".contains(key))
    .map(key => if "suh".contains(key) { "{key}" } else { "{key}\x7f" })
  others.extend(["\t", "??", "?q", "?\x1b", "gn", "g\x1b", "qn", "q\x1b", "bb", "b\x1b", "bqnb"])
  for keys in others {
    expect player.press(keys).contains(" > {line}_") and player.app.inquiry.stage is :open
  }
}

test "a Backspace that sends Ctrl-H works, and so does an Enter that sends a line feed" {
  var player = Player(1)
  _ = player.press(each("1\x082\r", "2\n"))
  expect player.app.inquiry.recounted == [1]
}

test "each key that has two codes does the same by either, whatever is on the screen" {
  (usual, other) = each(("\x7f", "\x08"), ("\r", "\n"))
  typed = each("", "12", "99", "12=", "12=34", "12=34\r12=", "12?", "12g", "12q", "gy")
  var one = Player(6), two = Player(6)
  expect one.press("{typed}{usual}") == two.press("{typed}{other}")
}
