// The window, the line of keys and the questions. What each key does is tested by its subject.
import ./detective { line_of_keys }
import ./player { Move, Player }

test "every case fits the smallest window, with every entry in sight" {
  var player = Player(each(1..=7), seed: each(0..5))
  screen = player.press("")
  expect not screen.contains("…")
  for chest, entry in player.app.inquiry.ledger().entries {
    expect screen.contains("#{chest + 1} {"{entry}".pad_start(4)}")
  }
}

test "a window that's too small says so, and q still quits" {
  var player = Player(1, size: each((79, 24), (80, 23)))
  expect player.press("").contains("needs a window of 80×24")
  _ = player.press("q")
  expect player.session.has_quit()
}

test "giving up and quitting both ask first" {
  var player = Player(1)
  _ = player.press("gnq1\rn")
  expect player.app.inquiry.stage is :open and player.app.inquiry.recounts_left() == 2
  expect not player.session.has_quit()
  expect player.press("gy").contains("The dragon smolders.")
  expect player.press("q").contains("start with --case 1.")
  _ = player.press("y")
  expect player.session.has_quit()
}

type Step = stray_key(u8) | move(Move)

test "no keys break the game, or push anything off the screen" (
  case_number: CaseNumber,
  seed: u8,
  steps: List<Step>,
) {
  var player = Player(case_number, seed: seed)
  keys = "0159= ,\r\x7f\x1bsuhgnyb?".char_list()
  for step in steps.first_items(25) {
    screen = player.press(match step {
      :stray_key(choice) => "{keys[choice % keys.size]}"
      :move(move) => player.keys_for(move)
    })

    expect not screen.contains("…")
    expect player.app.inquiry.recounted.size <= player.app.level().recounts
  }
}

test "the line of keys has room for u in every case" {
  var player = Player(each(1..=7))
  expect line_of_keys(player.press(""))
    == "s show the dragon u take back h hint g give up b book ? rules q quit"
}
