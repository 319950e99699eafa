import random
import ./deal { deal }
import ./levels { levels }
import ./mystery { Chest, Mystery, RoomPlan }
import ./samples { cave_and_crypt, honest, three_suspects }

test "hints clear the bystanders, guide the recounts and then name the mistake" {
  var inquiry = Inquiry.new(three_suspects())
  expect inquiry.take_hint() == :dismiss("Cave", [3])
  expect inquiry.take_hint() == :recount(0)
  _ = inquiry.recount(0)
  expect inquiry.take_hint() == :recount(1)
  _ = inquiry.recount(2)
  expect inquiry.take_hint() == :culprit(1, :doubled)
  inquiry.correct(1, 270)
  expect inquiry.take_hint() == :present
}

// The Cave of `three_suspects`, with a second mistake that keeps its gap open.
fn two_in_the_cave() -> Mystery {
  chests = three_suspects().chests[..4] + [Chest { coins: 19, entry: 38, slip: :doubled }]
  plans = [RoomPlan { name: "Cave", first: 0, end: 5, is_scorched: false }]
  Mystery.new(chests, plans, 2) else panic("two recounts settle it")
}

test "finding the mistake clears its lookalikes" {
  var inquiry = Inquiry.new(two_in_the_cave())
  _ = inquiry.recount(1)
  inquiry.correct(1, 270)
  expect inquiry.take_hint() == :dismiss("Cave", [0, 2, 3])
}

test "reminders go from the lowest chest up, come before any hint, and aren't counted" {
  var inquiry = Inquiry.new(two_in_the_cave())
  inquiry.correct(0, 5)
  for chest in [4, 1] { _ = inquiry.recount(chest) }
  expect inquiry.take_hint() == :reminder(1, 270)
  inquiry.correct(1, 270)
  expect inquiry.take_hint() == :reminder(4, 19)
  expect inquiry.hints.is_empty() and inquiry.dismissed.is_empty()
  inquiry.correct(4, 19)
  expect inquiry.take_hint() == :restore(0)
  inquiry.correct(1, 540)
  expect inquiry.take_hint() == :reminder(1, 270) and inquiry.hints.size == 1
}

test "burnt rooms are thinned out only while their shared gap is open" {
  var inquiry = Inquiry.new(cave_and_crypt(3, is_scorched: true) else panic("three settle it"))
  expect inquiry.take_hint() == :dismiss("Cave", [3])
  expect inquiry.take_hint() == :dismiss("Crypt", [5])

  // Here the list is off, but the Cave's tally accounts for all of that.
  chests: List<Chest> = [honest(86), Chest { coins: 270, entry: 540, slip: :doubled }, honest(415)]
  plans = [
    RoomPlan { name: "Crypt", first: 0, end: 1, is_scorched: true },
    RoomPlan { name: "Cave", first: 1, end: 3, is_scorched: false },
  ]
  var balanced = Inquiry.new(Mystery.new(chests, plans, 1) else panic("one settles it"))
  expect balanced.take_hint() == :recount(1)
}

test "a wrong correction doesn't mislead the hints" {
  var inquiry = Inquiry.new(three_suspects())
  inquiry.correct(0, 145)
  expect inquiry.take_hint() == :recount(0)
  _ = inquiry.recount(1)
  inquiry.correct(1, 270)
  expect inquiry.take_hint() == :restore(0)
}

test "after a wasted recount, a hint admits that it's a gamble, and repeating it is free" {
  var inquiry = Inquiry.new(three_suspects())
  _ = inquiry.recount(3)
  expect inquiry.take_hint() == :gamble([0, 1, 2], [])
  expect inquiry.take_hint() == :gamble([0, 1, 2], []) and inquiry.hints.size == 1
}

fn obey_hints(edit inquiry: Inquiry) {
  for _ in 0..30 {
    match inquiry.take_hint() {
      :reminder(chest, coins) => inquiry.correct(chest, coins)
      :dismiss(_, _) => {}
      :recount(chest) => expect inquiry.recount(chest) is :counted(_, _)
      :culprit(chest, slip) => {
        coins = slip.original(inquiry.ledger().entries[chest]) else panic("that slip doesn't fit")
        inquiry.correct(chest, coins)
      }
      :gamble(_, _) | :restore(_) => panic("the hints led astray")
      :present => return inquiry.present()
    }
  }
}

test "a player who only obeys the hints wins every case" {
  level = levels[each(0..levels.size)]
  for seed in 0..25 {
    var rng = random.new(seed)
    var inquiry = Inquiry.new(deal(level, edit rng))
    obey_hints(edit inquiry)
    expect inquiry.stage is :won
  }
}
