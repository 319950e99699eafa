import ./detective { read_scene, squeezed }
import ./player { Player }
import ./slips { possible_contents }

// Works out a gap's possible values as a player would, from the words of a trace's rule.
fn gaps_by_rule(rule: Str, entry: Int) -> List<Int> {
  match rule {
    "±9 × the digits' difference (±90 × with hundreds)" => {
      low = 9 * (entry % 10 - entry / 10 % 10)
      high = 90 * (entry / 10 % 10 - entry / 100)
      [low, -low, high, -high]
    }
    "+ half of the entry" => [entry / 2]
    "+9 × the entry without its last zero" => [9 * (entry / 10)]
    "-9 × the entry" => [-9 * entry]
    else => panic("this test can't read the rule {rule}")
  }
}

fn trace_name(slip: Slip) -> Str {
  match slip {
    :last_digits_swapped | :first_digits_swapped => "Swapped digits"
    :doubled => "Doubled"
    :extra_zero => "Zero too many"
    :dropped_zero => "Zero too few"
  }
}

test "the table of traces gives the gap of every mistake that the clerk can make" {
  slip = each(Slip.all)
  taught = traces.first_where(row => row.name == trace_name(slip)) else panic("it isn't taught")
  for coins in 1..=9990 {
    entry = slip.miscopy(coins) else continue
    expect gaps_by_rule(taught.rule, entry).has(entry - coins)
  }
}

// What an entry could stand for, to a player who takes "swapped digits" and "a zero too many or too
// few" as widely as can be. Each reading comes with the words that would rule it out, if any would.
fn widest_readings(entry: Entry) -> List<(Text, Text?)> {
  digits = "{entry}"
  var readings = List<(Text, Text?)>()
  for at in 1..=digits.size {
    limit: Text? = if at < digits.size { "a zero only at the end" } else { none }
    readings.push(("{digits[..at]}0{digits[at..]}", limit))
    if digits[at - 1] == '0' { readings.push((digits[..at - 1] + digits[at..], limit)) }
  }

  for right in 1..digits.size {
    for left in 0..right {
      var swapped = copy digits.bytes
      swapped.swap(left, right)
      limit: Text? = if right - left > 1 {
        "only neighboring digits"
      } else if swapped[0] == '0' {
        "no number begins with 0"
      } else {
        none
      }

      readings.push((swapped.utf8_lossy(), limit))
    }
  }

  readings
}

test "the page of rules excludes each reading of an entry that the hints don't consider" {
  page = rules.join(" ")
  for entry in 10..=999 {
    for (reading, limit) in widest_readings(entry) {
      if possible_contents(entry).any(coins => "{coins}" == reading) { continue }
      expect page.contains(limit else panic("no rule is against {entry} for {reading}"))
    }
  }
}

test "the rules fit on one page, and the case waits behind them" {
  var player = Player(1)
  before = player.press("")
  screen = player.press("?1\r")
  expect screen.contains("The dragon's counts are right.") and not screen.contains("…")
  expect player.press(each("\x1b", "?", "q")) == before
}

test "the rules explain luck and the book" {
  var player = Player(1)
  page = squeezed(player.press("?"))
  expect page.contains("is lucky, and earns just one star.") and page.contains("b Open the book")
  expect page.contains("except in practice.") and page.ends_with("back to the case")
}

test "the rules explain u" {
  var player = Player(1)
  page = squeezed(player.press("?"))
  expect page.contains(" u Take back your last correction, then the one before. It's free. s Show")
}

test "the rules say why 712 is dismissed, although 712 for 217 would leave just that gap" {
  var player = Player(2, seed: 5)
  screen = player.press("h")
  expect read_scene(screen).gap() == 712 - 217 and screen.contains("712 cleared")
  expect player.press("?").contains("neighboring")
}

test "the lens is lent only in the last two cases, and looking is free" {
  case_number = each(1..=7)
  var player = Player(case_number)
  entry = player.app.inquiry.ledger().entries[2]
  screen = player.press("3")
  expect screen.contains("the {entry} of chest 3 could stand for") == (case_number >= 6)
  expect screen.contains("{10 * entry}  a zero too few  gap -{9 * entry}") == (case_number >= 6)
  expect player.app.inquiry.recounted.is_empty()
}

test "the lens stays on a chest whose amount can't be read, but not on a number that can't" {
  var player = Player(6, seed: 8)
  refused = player.press("3=27o")
  expect refused.contains("will be refused") and refused.contains("the 43 of chest 3")
  unnamed = player.press("\x1b3,")
  expect unnamed.contains("Swapped digits") and not unnamed.contains("Under the lens")
}
