// What's read from a book has to keep the rules, even if its checksum is right.
import ./app { App, SavedGame }
import ./casebook { Casebook }
import ./inquiry { Correction, Inquiry, SavedInquiry }
import ./levels { levels }
import ./mystery { Chest }
import ./player { Player }
import ./samples { honest }

// Checks that a case with one recount and one hint is loaded, but not after this change.
fn is_case_refused(forge: fn(edit SavedInquiry)) -> Bool {
  var player = Player.with_seed_3()
  _ = player.press("2\rh")
  var saved = player.app.inquiry.saved()
  expect Inquiry.load(levels[0], saved) == player.app.inquiry
  forge(edit saved)
  Inquiry.load(levels[0], saved) is none
}

test "every deal is loaded at its own level, and at no other" (seed: Int) {
  for number in 1..=7 {
    dealt = App.new(seed, number).inquiry
    for at, level in levels {
      expect Inquiry.load(level, dealt.saved()) == if at + 1 == number { some(dealt) } else { none }
    }
  }
}

test "a case is refused if its moves break a rule" {
  expect is_case_refused((edit saved) => saved.recounted = [1, 2, 3])
  expect is_case_refused((edit saved) => saved.recounted = [1, 1])
  expect is_case_refused((edit saved) => saved.recounted = [15])
  expect is_case_refused((edit saved) => saved.list[1] = 360)
  expect is_case_refused((edit saved) => saved.list.truncate(14))
  expect is_case_refused((edit saved) => saved.corrections.push(Correction {
    chest: 15,
    before: 5,
  }))

  expect is_case_refused((edit saved) => saved.dismissed.push(2))
  expect is_case_refused((edit saved) => saved.stage = :won)
}

test "a case is refused if it doesn't have its level's shape" {
  expect is_case_refused((edit saved) => saved.chests.clear())
  expect is_case_refused((edit saved) => saved.plans.clear())
  expect is_case_refused((edit saved) => saved.plans[1].first = 4)
  expect is_case_refused((edit saved) => saved.plans[2].end = 99)
  expect is_case_refused((edit saved) => saved.plans[0].is_burnt = true)
  expect is_case_refused((edit saved) => saved.plans[0].name = "\x1b[2J")
  expect is_case_refused((edit saved) => saved.chests[14] = honest(540))
  expect is_case_refused((edit saved) => saved.chests[14] = Chest {
    coins: 11,
    entry: 22,
    slip: :doubled,
  })
}

test "a case is refused if it has too many suspects for its recounts, or only one" {
  expect is_case_refused((edit saved) => {
    saved.dismissed.clear()
    saved.chests[3] = honest(415)
  })

  expect is_case_refused((edit saved) => {
    saved.chests[1] = honest(111)
    saved.chests[2] = honest(113)
  })
}

// Checks that a game with a lucky win of case 1, and case 2 waiting, is loaded, but not after
// this change.
fn is_game_refused(forge: fn(edit SavedGame)) -> Bool {
  var player = Player(2)
  _ = player.press("b1")
  _ = player.press("{player.answer()}s")
  var saved = player.app.saved()
  expect App.load(saved) is not none
  forge(edit saved)
  App.load(saved) is none
}

test "a game is refused if its casebook leaves out a verdict, or gives luck three stars" {
  expect is_game_refused((edit saved) => saved.casebook = Casebook.new(2))
  expect is_game_refused((edit saved) => saved.current.inquiry.stage = :lost)
  expect is_game_refused((edit saved) => {
    saved.casebook = Casebook.new(2)
    saved.casebook.record_win(1, 3)
  })
}

test "a game is refused if a case in it is locked, there twice, or waiting though it's over" {
  expect is_game_refused((edit saved) => saved = SavedGame {
    ..App.new(1, 3).saved(),
    casebook: saved.casebook,
  })

  expect is_game_refused((edit saved) => saved.waiting[3] = App.new(1, 3).saved().current)
  expect is_game_refused((edit saved) => saved.waiting[1] = App.new(1, 1).saved().current)
  expect is_game_refused(
    (edit saved) => for _, edit left in saved.waiting { left.inquiry.stage = :lost }
  )
}

test "a game is refused if a waiting case breaks a rule" {
  expect is_game_refused(
    (edit saved) => for _, edit left in saved.waiting { left.inquiry.recounted = [0, 1] }
  )
}
