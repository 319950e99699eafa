// Makes a slip as the clerk does, on the written digits.
fn miscopy_by_pen(slip: Slip, coins: Coins) -> Int? {
  var digits = copy "{coins}".bytes
  match slip {
    :last_digits_swapped if digits.size >= 2 => digits.swap(digits.size - 2, digits.size - 1)
    :first_digits_swapped if digits.size >= 3 => digits.swap(0, 1)
    :doubled => digits = copy "{coins + coins}".bytes
    :extra_zero => digits.push('0')
    :dropped_zero if digits.last() == '0' => _ = digits.pop()
    else => return none
  }

  written = try digits.to_int()
  if digits[0] == '0' or digits.size > 3 or written == coins { none } else { written }
}

test "each kind of slip can leave a list 270 over" {
  expect Slip.first_digits_swapped.miscopy(145) == 415
  expect Slip.doubled.miscopy(270) == 540
  expect Slip.extra_zero.miscopy(30) == 300
}

test "every slip of every number matches pen and paper" {
  for slip in Slip.all {
    for coins in 1..=9990 {
      expect slip.miscopy(coins).map(entry => Int(entry)) == miscopy_by_pen(slip, coins)
    }
  }
}

test "an entry's possible contents" {
  expect possible_contents(540) == [540, 504, 450, 270, 54, 5400]
  expect possible_contents(405) == [405, 450, 4050]
  expect possible_contents(77) == [77, 770]
}
