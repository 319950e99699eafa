// An auditor who knows the answer plays carelessly, keeps books of his own, and checks the screen
// against them after every move. Like the detective, he learns all that he knows from the screen.
import ./casebook { CaseNumber }
import ./detective {
  Line, Scene, Theory, answer_rows, chests_in_doubt, number_near, other_readings, read_scene,
  squeezed, sure_recounts,
}
import ./player { Player }

type Auditor {
  player: Player,
  opening: Scene,
  truth: Theory,
  // All that the player could still believe, by the detective's brute force.
  theories: List<Theory>,
  corrections: Map<Int, Int> = Map(),
  // Each chest that he has changed and not taken back, with the amount that it had before.
  changes: List<(Int, Int)> = [],
  recounted: Set<Int> = Set(),
  cleared: Set<Int> = Set(),
  hints_heard: Set<Text> = Set(),
  is_over: Bool = false,
}

// He reads the answer by giving up in a second game with the same seed.
fn Auditor.new(case_number: CaseNumber, seed: Int) -> Auditor {
  var player = Player(case_number, seed), quitter = Player(case_number, seed)
  revealed = answer_rows(quitter.press("gy"))
  truth = Map.of(revealed, row => (number_near(row, "#", 0), number_near(row, "for", 1)))
  opening = read_scene(player.press(""))
  Auditor { player, theories: opening.theories(), opening, truth }
}

fn Auditor.line(self, number: Int) -> read Line {
  @opening.lines.first_where(line => line.number == number) else panic("no chest {number}")
}

fn Auditor.coins(self, line: Line) -> Int { @truth.get(line.number) else line.entry }

fn Auditor.listed(self, line: Line) -> Int { @corrections.get(line.number) else line.entry }

fn Auditor.recounts_left(self) -> Int { @opening.recounts - @recounted.size }

// How far the mistakes that remain in these lines throw their sum off.
fn Auditor.error_in(self, lines: [Line]) -> Int { lines.sum(line => @listed(line) - @coins(line)) }

fn Auditor.is_balanced(self) -> Bool {
  lines = @opening.lines
  @error_in(lines) == 0
    and @opening.tallies.all((room, _) => @error_in(lines.filter(line => line.room == room)) == 0)
}

// The chests that a recount has shown to be wrong, and that he hasn't put right.
fn Auditor.exposed(self) -> List<Int> {
  @recounted.keys().filter(number => @listed(@line(number)) != @coins(@line(number)))
}

fn gap_text(gap: Int) -> Text {
  if gap == 0 { "0 ✓" } else if gap > 0 { "+{gap}" } else { "{gap}" }
}

fn gap_with_ninths(gap: Int) -> Text {
  has_ninths = gap != 0 and gap % 9 == 0 and gap.abs() < 9000
  gap_text(gap) + if has_ninths { " (9×{gap.abs() / 9})" } else { "" }
}

fn Auditor.check_sums(self, scene: Scene) {
  expect scene.gaps.size == Set.of(@opening.lines.map(line => line.room)).size
  for room, gap in scene.gaps {
    lines = @opening.lines.filter(line => line.room == room)
    expect scene.sums[room] == "{lines.sum(line => @listed(line))}"
    shown = scene.lines.filter(line => line.room == room)
    expect scene.sums[room] == "{shown.sum(line => line.amount())}"
    if @opening.tallies.has(room) {
      expect scene.tallies.get(room) == lines.sum(line => @coins(line))
      expect gap == gap_with_ninths(@error_in(lines))
    } else {
      expect not scene.tallies.has(room) and gap == "?"
    }
  }

  lines = @opening.lines
  var totals = "In all: list {lines.sum(line => @listed(line))}"
  totals.add(", dragon {lines.sum(line => @coins(line))}, gap {gap_text(@error_in(lines))}")
  burnt = lines.filter(line => not @opening.tallies.has(line.room))
  if not burnt.is_empty() {
    totals.add("   Burnt rooms: gap {gap_with_ninths(@error_in(burnt))}")
  }

  expect scene.totals_line == totals
}

// Nothing but a recount or the end of the case may give away what a chest holds.
fn Auditor.expected_mark(self, line: Line) -> Text {
  correction = if @listed(line) == line.entry { "" } else { "→ {@listed(line)}" }
  is_known = if @is_over {
    @truth.has(line.number) or not correction.is_empty()
  } else {
    @recounted.has(line.number)
  }

  if not is_known {
    return if correction.is_empty() and @cleared.has(line.number) { "cleared" } else { correction }
  }

  if @listed(line) == @coins(line) { return "{correction} ✓".trim() }
  if correction.is_empty() { return "is {@coins(line)}!" }

  // Each of four rooms is a column too narrow for four digits and a space.
  if @listed(line) > 999 and @opening.gaps.size == 4 { "{correction}✗" } else { "{correction} ✗" }
}

fn Auditor.check(self, screen: Str) {
  scene = read_scene(screen)
  @check_sums(scene)
  expect scene.recounts == @recounts_left() and scene.mistakes == @truth.size
  expect scene.lines == @opening.lines.map(line => Line { ..line, mark: @expected_mark(line) })
  expect not screen.contains("…")

  // The dragon invites only a list that could win, and otherwise says what's still wrong with it.
  if scene.remark.contains("Press s") { expect @is_balanced() and @exposed().is_empty() }
  if scene.remark.contains("balances") and @exposed().min() is some(number) {
    expect scene.remark.contains("Type {number}={@coins(@line(number))} ")
  }
}

fn Auditor.recount(edit self, number: Int) {
  guess = @listed(@line(number))
  if @recounts_left() > 0 {
    @recounted.add(number)
    @theories.retain(theory => theory.get(number) == @truth.get(number))
    if @corrections.get(number) != @coins(@line(number)) { _ = @corrections.swap_remove(number) }
  }

  screen = @player.press("{number}\r")
  is_struck_out = @listed(@line(number)) != guess
  expect read_scene(screen).remark.contains("struck out your {guess}.") == is_struck_out
  @check(screen)
}

fn Auditor.write_down(edit self, number: Int, coins: Int) {
  before = @listed(@line(number))
  if coins != before { @changes.push((number, before)) }
  @corrections[number] = coins
}

fn Auditor.correct(edit self, number: Int, coins: Int) {
  held = @coins(@line(number))
  is_refused = @recounted.has(number) and coins != held and coins != @line(number).entry
  if not is_refused { @write_down(number, coins) }
  expect @player.press("{number}={coins}").contains("holds {held}, so he'll refuse") == is_refused
  screen = @player.press("\r")
  expect read_scene(screen).remark.contains("myself, and it holds {held}.") == is_refused
  @check(screen)
}

fn Auditor.restore(edit self, number: Int) {
  @write_down(number, @line(number).entry)
  screen = @player.press("{number}=\r")
  @check(screen)
}

fn Auditor.take_back(edit self) {
  screen = @player.press("u")
  remark = read_scene(screen).remark
  if @changes.pop() is some((number, before)) {
    line = copy @line(number)
    is_disproved = @recounted.has(number) and before != @coins(line)
    @corrections[number] = if is_disproved { line.entry } else { before }
    expect number_near(remark, "Chest", 1) == number
      and number_near(remark, "to", 1) == @listed(line)
    expect remark.contains("disproved your {before}.") == (@listed(line) != before)
    expect remark.contains(if @is_balanced() { "It all balances" } else { "don't all agree" })
  } else {
    expect remark == "There's nothing to take back."
  }

  @check(screen)
}

// What the player would take a hint's words to mean.
type Advice =
  | reminder(Int)
  | forget(List<Int>)
  | ask(Int)
  | gamble(in_doubt: List<Int>, wrong: List<Int>)
  | mend(Int)
  | restore(Int)
  | show

fn chests_named(text: Str) -> List<Int> {
  text.words().filter(word => word.starts_with("#")).map(word => number_near(word, "#", 0))
}

fn understand(remark: Str) -> Advice {
  if remark.starts_with("I've told you") { return :reminder(number_near(remark, "chest", 1)) }
  if remark.starts_with("Forget") { return :forget(chests_named(remark)) }
  if remark.contains("I'd ask about") { return :ask(number_near(remark, "chest", 1)) }
  if remark.starts_with("You've squandered") {
    (in_doubt, wrong) = remark.cut_text("Wrong for sure:")
    return :gamble(chests_named(in_doubt), chests_named(wrong else ""))
  }

  if remark.starts_with("Only one explanation") { return :mend(number_near(remark, "chest", 1)) }
  if remark.contains("was right as it was") { return :restore(number_near(remark, "Chest", 1)) }
  if remark.starts_with("Nothing else would fit") { return :show }
  panic("this isn't a hint: {remark}")
}

fn slip_name(entry: Int, coins: Int) -> Str {
  if entry == 2 * coins { return "doubled" }
  if entry == 10 * coins { return "a zero too many" }
  if coins == 10 * entry { "a zero too few" } else { "swapped digits" }
}

fn Auditor.is_suspect(self, number: Int) -> Bool { @theories.any(theory => theory.has(number)) }

fn Auditor.is_list_right(self) -> Bool { @opening.lines.all(line => @listed(line) == @coins(line)) }

// Takes a hint, and checks that all it says follows from what the player has been told.
fn Auditor.take_hint(edit self) -> Advice {
  screen = @player.press("h")
  remark = read_scene(screen).remark
  advice = understand(remark)
  exposed = @exposed()
  if exposed.min() is some(lowest) {
    expect advice == :reminder(lowest)
  } else {
    @hints_heard.add(remark)
  }

  match advice {
    :reminder(number) => {
      coins = @coins(@line(number))
      expect exposed.has(number)
      expect remark.ends_with(" holds {coins}. Type {number}={coins} to put it right.")
    }
    :forget(numbers) => {
      expect not numbers.is_empty()
      for number in numbers {
        expect not @is_suspect(number) and not @cleared.has(number)
        expect @listed(@line(number)) == @coins(@line(number))
        expect remark.contains(" in the {@opening.room_names[@line(number).room]}. ")
        @cleared.add(number)
      }
    }
    :ask(number) => expect sure_recounts(@theories, @recounts_left()).has(number)
    :gamble(in_doubt, wrong) => {
      expect @theories.size > 1 and sure_recounts(@theories, @recounts_left()).is_empty()
      expect @theories.all(theory => theory.keys().all(number => (in_doubt + wrong).has(number)))
      expect in_doubt == chests_in_doubt(@theories)
      expect wrong.all(number => @truth.has(number) and not in_doubt.has(number))
    }
    :mend(number) => {
      line = @line(number)
      expect @theories == [@truth] and @truth.has(number) and @listed(line) != @coins(line)
      expect remark.ends_with(": {slip_name(line.entry, @coins(line))}.")
    }
    :restore(number) => {
      expect not @is_suspect(number) and @listed(@line(number)) != @line(number).entry
      expect remark.contains("Type {number}= ")
    }
    :show => expect @theories == [@truth] and @is_list_right()
  }

  @check(screen)
  advice
}

// Takes a hint and does as it says, short of showing the list.
fn Auditor.follow_hint(edit self) -> Advice {
  advice = @take_hint()
  match advice {
    :ask(number) => @recount(number)
    :reminder(number) | :mend(number) => @correct(number, @coins(@line(number)))
    :restore(number) => @restore(number)
    :forget(_) | :gamble(_, _) | :show => {}
  }

  advice
}

// Follows the hints until they have nothing to add, and returns them all.
fn Auditor.follow_hints(edit self) -> List<Advice> {
  var heard = List<Advice>()
  while heard.last() is not some(:show | :gamble(_, _)) {
    expect heard.size < 40
    heard.push(@follow_hint())
  }

  heard
}

// Has chests recounted until just one theory is left, with no help from the hints.
fn Auditor.settle(edit self) {
  while sure_recounts(@theories, @recounts_left()).first() is some(number) { @recount(number) }
}

// Shows the list, checks the verdict and the stars, and returns whether the case was won.
fn Auditor.show_list(edit self) -> Bool {
  screen = @player.press("s")
  is_guess = @theories.size > 1
  stars = match @hints_heard.size {
    _ if is_guess => "★☆☆"
    0 => "★★★"
    1 | 2 => "★★☆"
    else => "★☆☆"
  }

  is_won = @is_list_right()
  expect screen.contains("The list is right. {stars}") == is_won
  expect number_near(screen, "★", 1) == if is_won { stars.count("★") } else { 0 }

  remark = read_scene(screen).remark
  expect remark.contains("you guessed") == (is_won and is_guess)
  if is_won { expect chests_named(remark) == chests_in_doubt(@theories) }

  @is_over = @is_balanced() and @exposed().is_empty()
  expect screen.contains("The dragon smolders.") == (@is_over and not is_won)
  if @is_balanced() and @exposed().min() is some(number) {
    expect understand(remark) == :reminder(number)
  }

  @check(screen)
  is_won
}

fn Auditor.give_up(edit self) {
  screen = @player.press("gy")
  @is_over = true
  @check(screen)
}

type Amount = Int where 1 <= it <= 9990

// A number picks one of the chests, or for `expose` and `mend` one of the mistakes.
type Move =
  | recount(u8)
  | correct(u8, Amount)
  | restore(u8)
  | take_back
  | test_guess(u8, Amount)
  | expose(u8)
  | mend(u8)
  | hint
  | follow_hint

type Moves = List<Move> where it.size <= 16

fn Auditor.chest(self, choice: u8) -> Int { 1 + choice % @opening.lines.size }

fn Auditor.make(edit self, move: Move) {
  match move {
    :recount(choice) => @recount(@chest(choice))
    :correct(choice, coins) => @correct(@chest(choice), coins)
    :restore(choice) => @restore(@chest(choice))
    :take_back => @take_back()
    :test_guess(choice, coins) => {
      @correct(@chest(choice), coins)
      @recount(@chest(choice))
    }
    :expose(choice) => @recount(@truth.keys()[choice % @truth.size])
    :mend(choice) => {
      number = @truth.keys()[choice % @truth.size]
      @correct(number, @coins(@line(number)))
    }
    :hint => _ = @take_hint()
    :follow_hint => _ = @follow_hint()
  }
}

test "every gap is the effect of the mistakes that remain, as each is put right" {
  var auditor = Auditor(each(1..=7), each(0..4))
  screen = auditor.player.press("")
  auditor.check(screen)
  for mistake in 0..auditor.truth.size { auditor.make(:mend(u8(mistake))) }
  expect auditor.show_list()
}

test "a chest's corrections and its recount agree with the books, in any order" {
  var auditor = Auditor(3, 1)
  number = each(1, 2)  // The clerk has chest 1 wrong, and chest 2 right.
  line = copy auditor.line(number)
  for _ in 0..3 {
    match each<Amount?>(none, 5, line.entry, auditor.coins(line)) {
      some(coins) => auditor.correct(number, coins)
      none => auditor.recount(number)
    }
  }

  for _ in 0..3 { auditor.take_back() }
}

test "sums and gaps of every length can be read" {
  var auditor = Auditor(each(1, 4, 5), 1)
  for coins in [1, 9990] {
    for number in 1..=auditor.opening.lines.size { auditor.correct(number, coins) }
  }
}

test "the screen agrees with the auditor's books, and only a right list wins" (
  case_number: CaseNumber,
  seed: u16,
  moves: Moves,
) {
  var auditor = Auditor(case_number, seed)
  for move in moves { auditor.make(move) }
  _ = auditor.show_list()
  if not auditor.is_over { auditor.give_up() }
}

test "taking everything back ends at the clerk's list, whatever was played" (
  case_number: CaseNumber,
  seed: u16,
  moves: Moves,
) {
  var auditor = Auditor(case_number, seed)
  for move in moves { auditor.make(move) }
  while not auditor.changes.is_empty() { auditor.take_back() }
  auditor.take_back()
  expect read_scene(auditor.player.press("")).lines.all(line => line.amount() == line.entry)
}

test "wrong corrections of every length can be read once a case is over" {
  var auditor = Auditor(each(1..=7), 1)
  for number in 1..=auditor.opening.lines.size {
    auditor.correct(number, [1, 99, 999, 1000, 9990][number % 5])
  }

  auditor.give_up()
}

test "the dragon's words lead to a win, even from a list with a wrong correction" {
  var auditor = Auditor(each(1..=7), each(0..6))
  bystander = auditor.opening.lines.first_where(line => not auditor.is_suspect(line.number))
  number = (bystander else panic("every chest is a suspect")).number
  auditor.correct(number, 5)
  heard = auditor.follow_hints()
  expect heard.any(advice => advice is :ask(_)) and heard.has(:restore(number))
  expect heard.last() == :show and auditor.show_list()
}

test "once every recount is wasted, the hints own up to it and keep each suspect in play" {
  var auditor = Auditor(each(1..=7), each(0..6))
  for line in copy auditor.opening.lines {
    if not auditor.is_suspect(line.number) { auditor.recount(line.number) }
  }

  expect auditor.follow_hints().last() is some(:gamble(_, _))
}

test "the hints stay true to the end, whatever was played before them" (
  case_number: CaseNumber,
  seed: u16,
  moves: Moves,
) {
  var auditor = Auditor(case_number, seed)
  for move in moves { auditor.make(move) }
  theories = auditor.theories
  is_in_reach =
    theories.size == 1 or not sure_recounts(theories, auditor.recounts_left()).is_empty()
  expect (auditor.follow_hints().last() == :show) == is_in_reach
  _ = auditor.show_list()
}

test "a list that fits any other explanation loses" {
  var auditor = Auditor(each(1..=7), each(0..3))
  rival = auditor.theories.first_where(theory => theory != auditor.truth) else panic("no rival")
  for number, coins in copy rival { auditor.correct(number, coins) }
  expect not auditor.show_list() and auditor.player.app.inquiry.stage is :lost
}

test "a list that balances loses only if no recount has disproved it, whatever is played" (
  case_number: CaseNumber,
  seed: u16,
  mistake: u8,
  moves: Moves,
) {
  var auditor = Auditor(case_number, seed)
  rivals = auditor.theories.filter(theory => theory != auditor.truth)
  auditor.make(:expose(mistake))
  for number, coins in rivals[seed % rivals.size] { auditor.correct(number, coins) }
  kept = auditor.changes.size
  for move in moves { auditor.make(move) }
  while auditor.changes.size > kept { auditor.take_back() }
  _ = auditor.show_list()
}

test "the first and third hints each cost a star" {
  var auditor = Auditor(5, 1)
  hint_count = each(0..=5)
  for _ in 0..hint_count { _ = auditor.follow_hint() }
  auditor.settle()
  for mistake in 0..auditor.truth.size { auditor.make(:mend(u8(mistake))) }
  expect auditor.show_list()
    and auditor.player.app.casebook.total_stars() == [3, 2, 2, 1, 1, 1][hint_count]
}

test "hearing a hint again is free" {
  var auditor = Auditor(1, 1)
  for _ in 0..5 { _ = auditor.take_hint() }
  auditor.settle()
  auditor.make(:mend(0))
  expect auditor.show_list() and auditor.player.app.casebook.total_stars() == 2
}

test "the lens shows all that an entry could stand for, and nothing else" {
  var auditor = Auditor(each(6, 7), each(0..3))
  for line in copy auditor.opening.lines {
    screen = auditor.player.press("\x1b{line.number}")
    (_, some(below)) = screen.cut_text("could stand for:") else panic("no lens in {screen}")
    shown = squeezed(below)
    readings = other_readings(line.entry)
    expect shown.count(" gap ") == readings.size
    for coins in readings {
      expect " {shown}".contains(
        " {coins} {slip_name(line.entry, coins)} gap {gap_text(line.entry - coins)} "
      )
    }

    auditor.check(screen)
  }
}

test "the answer gives each mistake's chest, entry, kind and gap" {
  var auditor = Auditor(each(1..=7), each(0..3))
  shown = squeezed(auditor.player.press("gy"))
  for number, coins in auditor.truth {
    entry = auditor.line(number).entry
    expect shown.contains("#{number} {entry} is {coins}!")
    expect shown.contains(
      "#{number} {entry} for {coins} {slip_name(entry, coins)} {gap_text(entry - coins)} "
    )
  }
}
