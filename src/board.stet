// Draws the clerk's list, room by room, with the sums and their gaps.
import extra/term_ui as ui
import extra/tui { Run, Style }
import ./inquiry { Inquiry }
import ./ledger { Room }
import ./mystery { Chest }
import ./palette { bad, faint, gold, good, pencil, plain, run, strong }

// The width of a room's labels, and of its numbers.
const column_width = 5

fn cell(text: Str) -> Text { text.pad_start(column_width) }

pub fn signed(gap: Int) -> Text {
  if gap > 0 { "+{gap}" } else { "{gap}" }
}

// A gap, with the division by 9 done for the player, since most traces begin with it. Only a wild
// correction makes a quotient too long to fit, and no slip could explain that gap.
fn gap_runs(gap: Int) -> List<Run> {
  if gap == 0 { return [run("0", good), run(" ✓", good)] }
  ninths = if gap % 9 == 0 and gap.abs() / 9 < 1000 { " (9×{gap.abs() / 9})" } else { "" }
  [run(signed(gap), bad), run(ninths)]
}

// What goes beside an entry: the player's correction, or what a recount or a hint found.
fn annotation(inquiry: Inquiry, chest: Size) -> Run {
  // An amount that counts in the sums in place of the entry is always written out.
  claim if inquiry.list[chest] != inquiry.ledger().entries[chest] {
    result.text.starts_with(" → {inquiry.list[chest]}")
  }

  current = inquiry.list[chest]
  correction = if inquiry.is_corrected(chest) { " → {current}" } else { "" }
  known = if inquiry.solution() is some(chests) {
    if chests[chest].slip is none and not inquiry.is_corrected(chest) {
      none
    } else {
      chests[chest].coins
    }
  } else {
    inquiry.known_contents(chest)
  }

  match known {
    some(coins) if coins == current => run("{correction} ✓", good)
    some(_) if inquiry.is_corrected(chest) => {
      // In one of four rooms, four digits leave no column for a space before the cross.
      is_tight = current > 999 and inquiry.ledger().rooms.size >= 4
      run(correction + if is_tight { "✗" } else { " ✗" }, bad)
    }
    some(coins) => run(" is {coins}!", bad)
    none if correction.is_empty() and inquiry.dismissed.has(chest) => run(" cleared", faint)
    none => run(correction, pencil)
  }
}

fn chest_line(inquiry: Inquiry, room: Room, chest: Size) {
  // The last entry is underlined, as it would be above a sum on paper.
  var style = Style {
    ..gold,
    strike: inquiry.is_corrected(chest),
    underline: chest == room.end - 1,
  }

  style.dim = inquiry.dismissed.has(chest)
  entry = "{inquiry.ledger().entries[chest]}".pad_start(column_width - 1)
  number = run(cell("#{chest + 1}") + " ")
  ui.styled_text([number, run(entry, style), annotation(inquiry, chest)], wraps: false)
}

// The first run is the number, which lines up with the entries. A long one pushes its label left.
fn sum_line(label: Str, runs: [Run]) {
  number_width = runs[0].text.char_count()
  spaces = " ".repeat(max(column_width - number_width, 1))
  lead = "{label}{spaces}".pad_start(2 * column_width - number_width)
  ui.styled_text([run(lead, faint)] + runs, wraps: false)
}

fn room_panel(inquiry: Inquiry, room: Room) {
  gap = room.gap(inquiry.list)
  border = match gap {
    some(0) => faint
    some(_) => Style { color: :red }
    none => Style { color: :magenta }
  }

  ui.panel(room.name, width: :fill, border_style: border, () => {
    for chest in room.first..room.end { chest_line(inquiry, room, chest) }
    sum_line("list", [run("{inquiry.list[room.first..room.end].sum()}")])
    burnt: List<Run> = [run("▒▒▒▒", border), run(" burnt", border)]
    sum_line("tally", if room.tally is some(tally) { [run("{tally}")] } else { burnt })
    sum_line("gap", if gap is some(known) { gap_runs(known) } else { [run("?", border)] })
  })
}

fn totals_line(inquiry: Inquiry) {
  ledger = inquiry.ledger()
  gap = ledger.gap(inquiry.list)
  var runs: List<Run> = [
    run(" In all: ", strong),
    run("list {inquiry.list.sum()}, dragon {ledger.total}, gap "),
    if gap == 0 { run("0 ✓", good) } else { run(signed(gap), bad) },
  ]

  if ledger.rooms.any(room => room.tally is none) {
    runs.push(run("   Burnt rooms: ", Style { color: :magenta, bold: true }))
    runs.push(run("gap ", plain))
    runs.append(gap_runs(ledger.burnt_gap(inquiry.list)))
  }

  ui.styled_text(runs, wraps: false)
}

pub fn show(inquiry: Inquiry) {
  ui.row(() => for room in inquiry.ledger().rooms { room_panel(inquiry, room) })
  totals_line(inquiry)
}

// Lists the planted mistakes, with the part of the gap that each one made.
pub fn show_solution(chests: [Chest]) {
  for at, chest in chests {
    slip = chest.slip else continue
    ui.styled_text([
      run(cell("#{at + 1}"), strong),
      run("  {chest.entry} for {chest.coins}".pad_end(16), gold),
      run(slip.description.pad_end(18)),
      run(cell(signed(chest.gap())), strong),
    ])
  }
}
