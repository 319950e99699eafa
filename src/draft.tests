// A < stands for Backspace.
fn typed(keys: Str) -> Draft {
  var draft = Draft.new()
  for key in keys.chars {
    if key == '<' { draft.backspace() } else { draft.type_char(key) }
  }

  draft
}

test "a number recounts, and = corrects or restores" {
  expect typed("").command(15) is none
  expect typed("15").command(15) == :recount(14)
  expect typed("1=145").command(15) == :correct(0, 145)
  expect typed("07=").command(15) == :restore(6)
}

test "numbers that are out of range are refused" {
  expect typed(each("0", "16", "123", "16=5")).command(15) == :no_such_chest
  expect typed(each("1=0", "1=9991")).command(15) == :impossible_amount(0)
}

test "Backspace goes back over the =, and stray keys are ignored only on an empty line" {
  expect typed("12=3<<<5").text == "15"
  expect typed("<=7==123456").text == "7==123456"
}
