// An auditor who knows the answer plays carelessly, keeps books of his own, and checks the screen
// against them after every move. Like the detective, he learns all that he knows from the screen.
import ./app { CaseNumber }
import ./detective { Line, Scene, Theory, number_near, read_scene }
import ./player { Player }

type Auditor {
  player: Player,
  opening: Scene,
  truth: Theory,
  corrections: Map<Int, Int> = Map(),
  recounted: Set<Int> = Set(),
}

// He reads the answer by giving up in a second game with the same seed.
fn Auditor.new(case_number: CaseNumber, seed: Int) -> Auditor {
  var player = Player(case_number, seed), quitter = Player(case_number, seed)
  revealed = quitter.press("gy").lines().filter(row => row.trim().starts_with("#"))
  truth = Map.of(revealed, row => (number_near(row, "#", 0), number_near(row, "for", 1)))
  opening = read_scene(player.press(""))
  Auditor { player, opening, truth }
}

fn Auditor.line(self, number: Int) -> read Line {
  @opening.lines.first_where(line => line.number == number) else panic("no chest {number}")
}

fn Auditor.coins(self, line: Line) -> Int { @truth.get(line.number) else line.entry }

fn Auditor.listed(self, line: Line) -> Int { @corrections.get(line.number) else line.entry }

fn Auditor.recounts_left(self) -> Int { @opening.recounts - @recounted.size }

// How far the mistakes that remain in these lines throw their sum off.
fn Auditor.error_in(self, lines: [Line]) -> Int { lines.sum(line => @listed(line) - @coins(line)) }

fn gap_text(gap: Int) -> Text {
  if gap == 0 { "0 ✓" } else if gap > 0 { "+{gap}" } else { "{gap}" }
}

fn gap_with_ninths(gap: Int) -> Text {
  has_ninths = gap != 0 and gap % 9 == 0 and gap.abs() < 9000
  gap_text(gap) + if has_ninths { " (9×{gap.abs() / 9})" } else { "" }
}

fn Auditor.check_sums(self, scene: Scene) {
  expect scene.gaps.size == Set.of(@opening.lines.map(line => line.room)).size
  for room, gap in scene.gaps {
    lines = @opening.lines.filter(line => line.room == room)
    expect scene.sums[room] == "{lines.sum(line => @listed(line))}"
    if @opening.tallies.has(room) {
      expect scene.tallies.get(room) == lines.sum(line => @coins(line))
      expect gap == gap_with_ninths(@error_in(lines))
    } else {
      expect not scene.tallies.has(room) and gap == "?"
    }
  }

  lines = @opening.lines
  var totals = "In all: list {lines.sum(line => @listed(line))}"
  totals.add(", dragon {lines.sum(line => @coins(line))}, gap {gap_text(@error_in(lines))}")
  burnt = lines.filter(line => not @opening.tallies.has(line.room))
  if not burnt.is_empty() {
    totals.add("   Burnt rooms: gap {gap_with_ninths(@error_in(burnt))}")
  }

  expect scene.totals_line == totals
}

// Nothing but a recount may give away what a chest holds.
fn Auditor.expected_mark(self, line: Line) -> Text {
  correction = if @listed(line) == line.entry { "" } else { "→ {@listed(line)}" }
  if not @recounted.has(line.number) { return correction }
  if @listed(line) == @coins(line) { "{correction} ✓".trim() } else { "is {@coins(line)}!" }
}

fn Auditor.check(self, screen: Str) {
  scene = read_scene(screen)
  @check_sums(scene)
  expect scene.recounts == @recounts_left() and scene.mistakes == @truth.size
  expect scene.lines == @opening.lines.map(line => Line { ..line, mark: @expected_mark(line) })
  expect not screen.contains("…")
}

fn Auditor.recount(edit self, number: Int) {
  if @recounts_left() > 0 { @recounted.add(number) }
  screen = @player.press("{number}\r")
  @check(screen)
}

fn Auditor.correct(edit self, number: Int, coins: Int) {
  @corrections[number] = coins
  screen = @player.press("{number}={coins}\r")
  @check(screen)
}

fn Auditor.restore(edit self, number: Int) {
  _ = @corrections.swap_remove(number)
  screen = @player.press("{number}=\r")
  @check(screen)
}

type Amount = Int where 1 <= it <= 9990

// A number picks one of the chests, or for `mend` one of the mistakes.
type Move = recount(u8) | correct(u8, Amount) | restore(u8) | mend(u8)
type Moves = List<Move> where it.size <= 16

fn Auditor.chest(self, choice: u8) -> Int { 1 + choice % @opening.lines.size }

fn Auditor.make(edit self, move: Move) {
  match move {
    :recount(choice) => @recount(@chest(choice))
    :correct(choice, coins) => @correct(@chest(choice), coins)
    :restore(choice) => @restore(@chest(choice))
    :mend(choice) => {
      number = @truth.keys()[choice % @truth.size]
      @correct(number, @coins(@line(number)))
    }
  }
}

test "every gap is the effect of the mistakes that remain, as each is put right" {
  var auditor = Auditor(each(1..=7), each(0..4))
  screen = auditor.player.press("")
  auditor.check(screen)
  for mistake in 0..auditor.truth.size { auditor.make(:mend(u8(mistake))) }
  expect auditor.player.press("s").contains("The list is right.")
}

test "the screen agrees with the auditor's books, and only a right list wins" (
  case_number: CaseNumber,
  seed: u16,
  moves: Moves,
) {
  var auditor = Auditor(case_number, seed)
  for move in moves { auditor.make(move) }
  is_right = auditor.opening.lines.all(line => auditor.listed(line) == auditor.coins(line))
  expect auditor.player.press("s").contains("The list is right.") == is_right
}
