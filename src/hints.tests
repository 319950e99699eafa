import random
import ./deal { deal }
import ./detective { read_scene, sure_recounts }
import ./levels { levels }
import ./mystery { Chest, Mystery, RoomPlan }
import ./player { Player }
import ./samples { cave_and_crypt, honest, three_suspects }

test "hints clear the bystanders, guide the recounts and then name the mistake" {
  var inquiry = Inquiry.new(three_suspects())
  expect inquiry.take_hint() == :dismiss("Cave", [3])
  expect inquiry.take_hint() == :recount(0)
  _ = inquiry.recount(0)
  expect inquiry.take_hint() == :recount(1)
  _ = inquiry.recount(2)
  expect inquiry.take_hint() == :culprit(1, :doubled)
  inquiry.correct(1, 270)
  expect inquiry.take_hint() == :present
}

// The Cave of `three_suspects`, with a second mistake that keeps its gap open.
fn two_in_the_cave() -> Mystery {
  chests = three_suspects().chests[..4] + [Chest { coins: 19, entry: 38, slip: :doubled }]
  plans = [RoomPlan { name: "Cave", first: 0, end: 5, is_burnt: false }]
  Mystery.new(chests, plans, 2) else panic("two recounts settle it")
}

test "finding the mistake clears its lookalikes" {
  var inquiry = Inquiry.new(two_in_the_cave())
  _ = inquiry.recount(1)
  inquiry.correct(1, 270)
  expect inquiry.take_hint() == :dismiss("Cave", [0, 2, 3])
}

test "reminders go from the lowest chest up, come before any hint, and aren't counted" {
  var inquiry = Inquiry.new(two_in_the_cave())
  inquiry.correct(0, 5)
  for chest in [4, 1] { _ = inquiry.recount(chest) }
  expect inquiry.take_hint() == :reminder(1, 270)
  inquiry.correct(1, 270)
  expect inquiry.take_hint() == :reminder(4, 19)
  expect inquiry.hints.is_empty() and inquiry.dismissed.is_empty()
  inquiry.correct(4, 19)
  expect inquiry.take_hint() == :restore(0)
  inquiry.correct(1, 540)
  expect inquiry.take_hint() == :reminder(1, 270) and inquiry.hints.size == 1
}

test "burnt rooms are thinned out only while their shared gap is open" {
  var inquiry = Inquiry.new(cave_and_crypt(3, is_burnt: true) else panic("three settle it"))
  expect inquiry.take_hint() == :dismiss("Cave", [3])
  expect inquiry.take_hint() == :dismiss("Crypt", [5])

  // Here the list is off, but the Cave's tally accounts for all of that.
  chests: List<Chest> = [honest(86), Chest { coins: 270, entry: 540, slip: :doubled }, honest(415)]
  plans = [
    RoomPlan { name: "Crypt", first: 0, end: 1, is_burnt: true },
    RoomPlan { name: "Cave", first: 1, end: 3, is_burnt: false },
  ]
  var balanced = Inquiry.new(Mystery.new(chests, plans, 1) else panic("one settles it"))
  expect balanced.take_hint() == :recount(1)
}

test "a wrong correction doesn't mislead the hints" {
  var inquiry = Inquiry.new(three_suspects())
  inquiry.correct(0, 145)
  expect inquiry.take_hint() == :recount(0)
  _ = inquiry.recount(1)
  inquiry.correct(1, 270)
  expect inquiry.take_hint() == :restore(0)
}

test "after a wasted recount, a hint admits that it's a gamble, and repeating it is free" {
  var inquiry = Inquiry.new(three_suspects())
  _ = inquiry.recount(3)
  expect inquiry.take_hint() == :gamble([0, 1, 2], [])
  expect inquiry.take_hint() == :gamble([0, 1, 2], []) and inquiry.hints.size == 1
}

fn obey_hints(edit inquiry: Inquiry) {
  for _ in 0..30 {
    match inquiry.take_hint() {
      :reminder(chest, coins) => inquiry.correct(chest, coins)
      :dismiss(_, _) => {}
      :recount(chest) => expect inquiry.recount(chest) is :counted(_, _)
      :culprit(chest, slip) => {
        coins = slip.original(inquiry.ledger().entries[chest]) else panic("that slip doesn't fit")
        inquiry.correct(chest, coins)
      }
      :gamble(_, _) | :restore(_) => panic("the hints led astray")
      :present => {
        expect inquiry.present() == :won
        return
      }
    }
  }
}

test "a player who only obeys the hints wins every case" {
  level = levels[each(0..levels.size)]
  for seed in 0..25 {
    var rng = random.new(seed)
    var inquiry = Inquiry.new(deal(level, edit rng))
    obey_hints(edit inquiry)
    expect inquiry.stage is :won
  }
}

test "a hint marks the chests that it dismisses, and costs a star" {
  var player = Player(1)
  screen = player.press("h")
  expect screen.contains("Forget #") and screen.count("cleared") == 2
  expect not screen.contains("540 cleared") and not screen.contains("300 cleared")
  expect player.press("{player.sure_answer()}s").contains("★★☆")
    and player.app.casebook.total_stars() == 2
}

test "h only repeats what a recount found until it's put right, and that's free" {
  var player = Player(3)
  _ = player.press("1\r")
  for _ in 0..3 {
    screen = player.press("h")
    expect read_scene(screen).remark.contains("Type 1=315 ") and not screen.contains("cleared")
  }

  expect player.press("1=315\r14=466\rs").contains("The list is right. ★★★")
}

test "the hint after a reminder is the first that counts" {
  var player = Player(3)
  expect player.hear("1\rh1=315\rh").starts_with("Forget #11, #12, #13 and #15 ")
  expect player.press("14=466\rs").contains("The list is right. ★★☆")
}

test "a hint doesn't dismiss the chest whose correction has put its room off" {
  var player = Player(1)
  expect read_scene(player.press("")).gaps[0] == "0 ✓"
  expect read_scene(player.press("1=5\r")).gaps[0] == "-34"
  expect player.hear("h") == "Chest 1 was right as it was. Type 1= to restore it."
}

test "a hint that lists the suspects doesn't leave out one that has to be wrong" {
  var player = Player(3)
  expect player.answer().contains("14=466")
  remark = player.hear("6\rhhh")
  expect remark.starts_with("You've squandered") and remark.contains("#14")
}

test "a recount that's safe by the last case's briefing isn't called squandered" {
  var player = Player(7, seed: 1951)
  scene = read_scene(player.press(""))
  expect scene.remark.contains("Two of them are hiding under my burnt tallies.")
  burnt = scene.lines.filter(line => not scene.tallies.has(line.room))
  theories = scene.theories().filter(theory => burnt.count(line => theory.has(line.number)) == 2)
  number = each(sure_recounts(theories, scene.recounts))
  _ = player.recount_and_correct(number)
  expect not player.press("hhhhh").contains("squandered")
}
