import ./player { Player }

test "each verdict counts once, and giving up is a loss" {
  var player = Player.with_seed_3()
  _ = player.press("sgn2=360s")
  expect player.app.casebook.score(1) == Score {}
  _ = player.press("\rssgy")
  expect player.app.casebook.score(1) == Score { losses: 1 }
  _ = player.press("ngygyn")
  _ = player.press("{player.answer()}ss")
  expect player.app.casebook.score(1) == Score { best: 1, wins: 1, losses: 2 }
}

test "the total has only the best of each case's wins" {
  var casebook = Casebook.new(1)
  casebook.record_win(7, 1)
  for stars in [2, 3, 1] { casebook.record_win(1, stars) }
  expect casebook.score(1) == Score { best: 3, wins: 3 } and casebook.total_stars() == 4
}
