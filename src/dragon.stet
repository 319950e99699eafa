// Draws the dragon, what he says, and how much patience he has left.
import extra/term_ui as ui
import extra/tui { Color, Frame, Style }
import ./inquiry { Inquiry }
import ./palette { bad, faint, gold, plain, run, strong }

const height = 5
const picture_width = 29
const puff_time = 600ms

const body: List<Text> = [
  `    /|/|/|    ,\_/,`,
  `   / | | |   /     \__`,
  `   \_|_|_|__/   _____:)`,
  `<==(__  ___   _/ vvv`,
  `      \_)  \_)`,
]

const coins = ` .o$$o   $$   o$$o$o.`

// His breath takes turns between its two pictures.
table Mood   | color: Color | eye: Str | breath: [Str; 2] {
  patient    | :green       | "o"      | [" .", "  ."]
  irked      | :yellow      | "ò"      | [" ~", " ~ ~"]
  fuming     | :red         | "Ò"      | ["~≈~", "≈~≈~"]
  pleased    | :green       | "^"      | [" ♪", "  ♫"]
  smoldering | :red         | "*"      | ["<≡≈≡≈", "<≈≡≈≡"]
}

fn mood(inquiry: Inquiry) -> Mood {
  match inquiry.stage {
    :won => :pleased
    :lost => :smoldering
    :open if inquiry.recounted.is_empty() => :patient
    :open if inquiry.recounts_left() > 0 => :irked
    :open => :fuming
  }
}

fn draw(edit frame: Frame, mood: Mood, beat: Int) {
  frame.put(0, 4, coins, gold)
  for row, line in body {
    for column, char in line.char_list() {
      if char != ' ' {
        frame.put(column, row, "{char}", Style { color: mood.color })
      }
    }
  }

  frame.put(16, 1, mood.eye, strong)
  breath = mood.breath[beat % 2]
  frame.put(23, 2, breath, if mood is :smoldering { Style { ..gold, bold: true } } else { plain })
  if mood is :fuming | :smoldering {
    frame.put(24 + beat % 2, 1, "( )", faint)
    frame.put(25 - beat % 2, 0, "(  )", faint)
  }
}

fn status_line(inquiry: Inquiry) {
  left = inquiry.recounts_left()
  ui.styled_text([
    run("Patience ", faint),
    run("●".repeat(left), bad),
    run("○".repeat(inquiry.recounted.size), faint),
    run(" {left.with_noun("recount", "recounts")} left   "),
    run(inquiry.ledger().mistake_count.with_noun("mistake", "mistakes"), strong),
    run(" in all"),
  ])
}

pub fn show(inquiry: Inquiry, remark: Str) {
  // The timer's only job is to make the view run again.
  _ = ui.every("breath", puff_time)
  beat = ui.elapsed().ms() / puff_time.ms()
  ui.row(height: :fixed(height), gap: 1, () => {
    ui.canvas(width: :fixed(picture_width), (edit frame) => draw(edit frame, mood(inquiry), beat))
    ui.column(width: :fill, () => {
      ui.text("“{remark}”")
      ui.spacer()
      status_line(inquiry)
    })
  })
}
