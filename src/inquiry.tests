import ./samples { three_suspects }

test "recounts tell the truth until the dragon's patience runs out" {
  var inquiry = Inquiry.new(three_suspects())
  expect inquiry.recount(0) == :counted(415, none)
  expect inquiry.recount(0) == :already_counted(415) and inquiry.recounts_left() == 1
  expect inquiry.recount(1) == :counted(270, none)
  expect inquiry.recount(2) == :out_of_patience and inquiry.known_contents(2) is none
  expect inquiry.recount(1) == :already_counted(270)
}

test "the right correction wins" {
  var inquiry = Inquiry.new(three_suspects())
  inquiry.correct(1, 270)
  expect inquiry.solution() is none
  expect inquiry.present() == :won
  expect inquiry.stage is :won and inquiry.solution() is not none
}

test "a list that balances but is wrong loses" {
  var inquiry = Inquiry.new(three_suspects())
  inquiry.correct(0, 145)
  expect inquiry.present() == :lost
  expect inquiry.stage is :lost
}

test "a list that doesn't balance, overall or in a room, leaves the case open" {
  var inquiry = Inquiry.new(three_suspects())
  expect inquiry.present() == :turned_away(:unbalanced)
  expect inquiry.stage is :open
  inquiry.correct(4, 250)
  expect inquiry.present() == :turned_away(:unbalanced)
  expect inquiry.ledger().gap(inquiry.list) == 0 and inquiry.stage is :open
}
