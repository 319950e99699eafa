// A player who reads only the screen, and reasons by brute force from the rules as they're worded.
// It calls none of the game's code, so that the two can't share a mistake.

// `room` counts from the left, and `mark` is whatever is written after the entry.
pub data Line { number: Int, room: Int, entry: Int, mark: Text }

pub fn Line.is_cleared(self) -> Bool { @mark == "cleared" }

// The amount that a reader would add up for this line: its correction, or else its entry.
pub fn Line.amount(self) -> Int {
  if @mark.starts_with("→") { number_near(@mark.replace("✗", ""), "→", 1) } else { @entry }
}

pub data Scene {
  // What the dragon is saying.
  remark: Text,
  room_names: List<Text>,
  lines: List<Line>,
  tallies: Map<Int, Int>,
  // What's written after "list" and after "gap" in each room, from the left.
  sums: List<Text>,
  gaps: List<Text>,
  totals_line: Text,
  total: Int,
  mistakes: Int,
  recounts: Int,
}

pub fn Scene.mark(self, number: Int) -> Text {
  (@lines.first_where(line => line.number == number) else panic("no chest {number}")).mark
}

// The true values of the entries that are wrong, by chest number.
pub type Theory = Map<Int, Int>

// The same words on one line, with single spaces between them.
pub fn squeezed(text: Str) -> Text { text.words().list().join(" ") }

// Returns the number in the word that is `offset` words from the first one that begins with
// `marker`.
pub fn number_near(text: Str, marker: Str, offset: Int) -> Int {
  words = text.words().list()
  at = words.find_where(word => word.starts_with(marker)) else panic("no {marker} in {text}")
  words[at + offset].trim_chars(ascii_set("#,.!")).to_int() else panic("no number near {marker}")
}

// The dragon's words are wrapped over the rows below the title, to the right of his picture.
fn read_remark(screen: Str) -> Text {
  rows = screen.lines()[1..5].map(row => row[row.first_chars(30).size..].trim())
  (_, some(quoted)) = rows.join(" ").cut_text("“") else panic("he's silent in {screen}")
  (remark, some(_)) = quoted.cut_text("”") else panic("he's cut off in {screen}")
  remark
}

fn read_room_names(screen: Str) -> List<Text> {
  tops = screen.lines().first_where(row => row.starts_with("╭")) else panic("no rooms")
  tops.split_text("╮╭").map(top => top.replace("╭", "").replace("─", "").replace("╮", "").trim())
}

pub fn read_scene(screen: Str) -> Scene {
  var lines = List<Line>(), tallies = Map<Int, Int>(), sums = List<Text>(), gaps = List<Text>()
  for row in screen.lines().filter(row => row.starts_with("│")) {
    for room, cell in row.split_text("││").list() {
      text = cell.replace("│", "")
      words = text.words().list()
      if words[0] == "tally" and words[1].to_int() is some(tally) { tallies[room] = tally }
      if text.trim().strip_prefix("list ") is some(sum) { sums.push(sum.trim()) }
      if text.trim().strip_prefix("gap ") is some(gap) { gaps.push(gap.trim()) }
      if words[0].strip_prefix("#")?.to_int() is some(number) {
        entry = words[1].to_int() else panic("no entry in {text}")
        lines.push(Line { number, room, entry, mark: words[2..].join(" ") })
      }
    }
  }

  status = screen.lines().first_where(row => row.contains("Patience")) else panic("no status")
  totals = screen.lines().first_where(row => row.contains("In all:")) else panic("no totals")
  Scene {
    remark: read_remark(screen),
    room_names: read_room_names(screen),
    lines,
    tallies,
    sums,
    gaps,
    totals_line: totals.trim(),
    total: number_near(totals, "dragon", 1),
    mistakes: number_near(status, "mistake", -1),
    recounts: number_near(status, "recount", -1),
  }
}

// The rows that give away the planted mistakes, once a case is over.
pub fn answer_rows(screen: Str) -> List<Text> {
  screen.lines().filter(row => row.trim().starts_with("#")).map(row => squeezed(row))
}

// The keys that the last row offers.
pub fn line_of_keys(screen: Str) -> Text {
  squeezed(screen.lines().last() else panic("the screen is empty"))
}

// The numbers that could have been miscopied as this one.
pub fn other_readings(entry: Int) -> List<Int> {
  var readings = Set.of([entry * 10])
  if entry % 10 == 0 { readings.add(entry / 10) }
  if entry % 2 == 0 { readings.add(entry / 2) }
  for at in 1.."{entry}".size {
    var digits = copy "{entry}".bytes
    digits.swap(at - 1, at)
    if digits[0] != '0' { readings.add(digits.to_int() else panic("they're digits")) }
  }

  readings.keys().filter(reading => reading != entry)
}

fn Scene.fits_tallies(self, theory: Theory) -> Bool {
  @tallies.all((room, tally) => {
    tally == @lines
      .filter(line => line.room == room)
      .sum(line => theory.get(line.number) else line.entry)
  })
}

// Tries every way to put the remaining mistakes in the lines from `first` on.
fn Scene.search(
  self,
  readings: [List<Int>],
  first: Int,
  gap: Int,
  edit theory: Theory,
  edit found: List<Theory>,
) {
  if theory.size == @mistakes {
    if gap == 0 and @fits_tallies(theory) { found.push(theory) }
    return
  }

  for at in first..@lines.size {
    line = @lines[at]
    for reading in readings[at] {
      theory[line.number] = reading
      @search(readings, at + 1, gap - (line.entry - reading), edit theory, edit found)
    }

    _ = theory.swap_remove(line.number)
  }
}

pub fn Scene.gap(self) -> Int { @lines.sum(line => line.entry) - @total }

pub fn Scene.theories(self) -> List<Theory> {
  var theory = Map<Int, Int>(), found = List<Theory>()
  @search(@lines.map(line => other_readings(line.entry)), 0, @gap(), edit theory, edit found)
  found
}

// The numbers of the chests that these theories disagree about, in order.
pub fn chests_in_doubt(theories: [Theory]) -> List<Int> {
  suspects = Set.of(theories.flat_map(theory => theory.keys())).keys().sorted()
  suspects.filter(number => theories.any(theory => theory.get(number) != theories[0].get(number)))
}

// Returns each chest in doubt whose every outcome can be settled by the other recounts.
pub fn sure_recounts(theories: [Theory], recounts: Int) -> List<Int> {
  if recounts == 0 { return [] }
  chests_in_doubt(theories).filter(number => theories.all(truth => {
    left = theories.filter(theory => theory.get(number) == truth.get(number))
    left.size == 1 or not sure_recounts(left, recounts - 1).is_empty()
  }))
}

// What the book's page says of this case after its number, with single spaces between the words.
pub fn book_line(screen: Str, number: Int) -> Text {
  rows = screen.lines().map(row => squeezed(row.replace(">", "")))
  row = rows.first_where(row => row.starts_with("{number} ")) else panic("no book in {screen}")
  row[2..]
}
