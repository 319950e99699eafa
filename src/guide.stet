// What teaches the game: the traces that the slips leave, the lens, and the page of rules.
import extra/term_ui as ui
import ./board { signed }
import ./palette { gold, pencil, run, strong }
import ./slips { Entry, Slip }

data Trace { name: Text, example: Text, rule: Text }

const traces: List<Trace> = [
  Trace {
    name: "Swapped digits",
    example: "72 for 27",
    rule: "±9 × the digits' difference (±90 × with hundreds)",
  },
  Trace { name: "Doubled", example: "250 for 125", rule: "+ half of the entry" },
  Trace {
    name: "Zero too many",
    example: "470 for 47",
    rule: "+9 × the entry without its last zero",
  },
  Trace { name: "Zero too few", example: "47 for 470", rule: "-9 × the entry" },
]

pub fn show_traces() {
  for trace in traces {
    ui.styled_text(
      [
        run(" {trace.name}".pad_end(17), strong),
        run(trace.example.pad_end(13), gold),
        run(trace.rule),
      ],
      wraps: false,
    )
  }
}

// Lists what a chest would hold after each slip that could have made its entry, and the gap from
// that.
pub fn show_lens(chest: Size, entry: Entry) {
  ui.label(" Under the lens, the {entry} of chest {chest + 1} could stand for:", style: pencil)
  readings = Slip.all.filter_map(slip => slip.original(entry).map(coins => (slip, coins)))
  for pair in readings.chunks(2) {
    ui.row(
      () => for (slip, coins) in pair {
        ui.styled_text(
          [
            run("{coins}".pad_start(5), gold),
            run("  {slip.description}".pad_end(18)),
            run("gap {signed(entry - coins)}".pad_end(15), strong),
          ],
          wraps: false,
        )
      }
    )
  }
}

const rules: List<Text> = [
  "The dragon's counts are right. He smells how many entries his clerk miscopied, each in one of the ways below. The clerk swaps only neighboring digits, and no number begins with 0. He adds or loses a zero only at the end.",
  "A gap is the list's sum less the dragon's. It tells you what to hunt for: a gap that isn't a multiple of 9 takes a doubled entry, and a list that's short takes a swap or a lost zero. Mistakes in one room add up.",
  "Several entries may fit a gap, so save your recounts for those. There are always enough, and the last suspect standing needs none. A win while more than one explanation still fits is lucky, and earns just one star.",
]

const keys: List<(Text, Text)> = [
  ("7 Enter", "Have chest 7 recounted."),
  ("7=145 Enter", "Correct chest 7 to 145. Space does for =, and 7= undoes it."),
  ("u", "Take back your last correction, then the one before. It's free."),
  ("s", "Show the dragon a list that balances. You get one try."),
  ("h", "Take a hint. The first costs a star, and so does the third."),
  ("b", "Open the book of best stars and waiting lists. A win unlocks"),
  ("", "the next case. Every move is saved there, except in practice."),
]

pub fn show_rules() {
  ui.column(padding: (1, 0), () => ui.text(rules[0]))
  show_traces()
  ui.column(gap: 1, padding: (1, 0), () => {
    for paragraph in rules[1..] { ui.text(paragraph) }
  })

  ui.label("")
  for (key, meaning) in keys {
    ui.styled_text([run(" {key}".pad_end(17), strong), run(meaning)])
  }
}
