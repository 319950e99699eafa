// Works out a gap's possible values as a player would, from the words of a trace's rule.
fn gaps_by_rule(rule: Str, entry: Int) -> List<Int> {
  match rule {
    "±9 × the digits' difference (±90 × with hundreds)" => {
      low = 9 * (entry % 10 - entry / 10 % 10)
      high = 90 * (entry / 10 % 10 - entry / 100)
      [low, -low, high, -high]
    }
    "+ half of the entry" => [entry / 2]
    "+9 × the entry without its last zero" => [9 * (entry / 10)]
    "-9 × the entry" => [-9 * entry]
    else => panic("this test can't read the rule {rule}")
  }
}

fn trace_name(slip: Slip) -> Str {
  match slip {
    :last_digits_swapped | :first_digits_swapped => "Swapped digits"
    :doubled => "Doubled"
    :extra_zero => "Zero too many"
    :dropped_zero => "Zero too few"
  }
}

test "the table of traces gives the gap of every mistake that the clerk can make" {
  slip = each(Slip.all)
  taught = traces.first_where(row => row.name == trace_name(slip)) else panic("it isn't taught")
  for coins in 1..=9990 {
    entry = slip.miscopy(coins) else continue
    expect gaps_by_rule(taught.rule, entry).has(entry - coins)
  }
}
