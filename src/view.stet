// What the screen shows, and what each key does.
import extra/term_ui as ui
import extra/tui { Style }
import ./app { App, Question }
import ./board
import ./book_page { star_marks }
import ./casebook { CaseNumber }
import ./draft { Draft }
import ./dragon
import ./guide
import ./levels { levels }
import ./palette { bad, faint, good, pencil, run, strong }
import ./preview { preview }

const screen_width = 80
const screen_height = 24

// This runs again after every key or timer, so the state changes only inside a handler.
pub fn show(edit app: App, is_kept: Bool) {
  ui.with_size((columns, rows) => {
    if columns < screen_width or rows < screen_height {
      ui.text(
        "The hoard needs a window of {screen_width}×{screen_height}. Enlarge it, or press q to quit."
      )
      if ui.is_pressed(:char('q')) { ui.quit() }
      return
    }

    ui.row(() => {
      ui.spacer()
      ui.column(width: :fixed(screen_width), () => game(edit app, is_kept))
      ui.spacer()
    })
  })
}

fn game(edit app: App, is_kept: Bool) {
  title_bar(app)
  match app.page {
    :case => case_page(edit app)
    :rules => rules_page(edit app)
    :book(refused) => casebook_page(edit app, refused)
  }

  if app.question is some(question) { confirm(edit app, question, is_kept) }
  ui.row(padding: (1, 0), () => ui.key_help())
}

fn rules_page(edit app: App) {
  guide.show_rules()
  ui.spacer()
  if ui.is_pressed(:escape, help: "back to the case") { app.page = :case }
  if ui.is_pressed(:char('?')) or ui.is_pressed(:char('q')) { app.page = :case }
}

fn casebook_page(edit app: App, refused: CaseNumber?) {
  book_page.show(app, refused)
  ui.spacer()

  if app.question is none {
    for number in 1..=levels.size {
      if ui.is_pressed(:char(Char(u8('0' + number)))) { app.go_to(number) }
    }

    if ui.is_pressed(:escape, help: "back to the case") { app.page = :case }
    if ui.is_pressed(:char('b')) { app.page = :case }
    if ui.is_pressed(:char('q'), help: "quit") { app.question = :quit }
  }
}

fn case_page(edit app: App) {
  dragon.show(app.inquiry, app.remark)
  board.show(app.inquiry)
  ui.spacer()
  notes(app)
  ui.spacer()

  if app.question is none {
    if app.inquiry.stage is :open { open_case(edit app) } else { closed_case(edit app) }
    if ui.is_pressed(:char('b'), help: "book") { app.page = :book(none) }
    if ui.is_pressed(:char('?'), help: "rules") { app.page = :rules }
    if ui.is_pressed(:char('q'), help: "quit") { app.question = :quit }
    if app.inquiry.stage is :open { type_other_keys(edit app.draft) }
  }
}

// A key goes to the first handler that asks for it, so this has to come after the commands.
fn type_other_keys(edit draft: Draft) {
  ui.on_event(event => {
    :key(:char(char), :plain) = event else return false
    if char.is_unsafe_to_print() { return false }
    draft.type_char(char)
    true
  })
}

// The rows below the list. Their height is fixed, so that nothing jumps as the player types.
fn notes(app: App) {
  ui.column(height: :fixed(4), () => {
    if app.inquiry.solution() is some(chests) {
      board.show_solution(chests)
    } else if app.level().has_lens and app.draft.chest_index(app.inquiry.list.size) is some(chest) {
      guide.show_lens(chest, app.inquiry.ledger().entries[chest])
    } else {
      guide.show_traces()
    }
  })
}

fn open_case(edit app: App) {
  prompt(edit app)
  if ui.is_pressed(:char('s'), help: "show the dragon") { app.present() }
  if ui.is_pressed(:char('u'), help: "take back") { app.take_back() }
  if ui.is_pressed(:char('h'), help: "hint") { app.take_hint() }
  if ui.is_pressed(:char('g'), help: "give up") { app.question = :give_up }
}

fn closed_case(edit app: App) {
  is_won = app.inquiry.stage is :won
  if is_won {
    ending = if app.is_finished() {
      "  You finish with {app.casebook.total_stars().with_noun("star", "stars")}."
    } else {
      ""
    }

    ui.label(" The list is right. {star_marks(app.case_stars())}{ending}", style: good)
  } else {
    ui.label(" The dragon smolders.", style: bad)
  }

  help = if app.is_finished() {
    "choose a case"
  } else if is_won {
    "next case"
  } else {
    "try a new list"
  }

  if ui.is_pressed(:char('n'), help: help) { app.next_case() }
}

fn confirm(edit app: App, question: Question, is_kept: Bool) {
  wording = match question {
    :give_up => " Give up, and see the answer?"
    :quit if is_kept => " Quit? Your game is kept in the book."
    :quit =>
      " Quit? Practice isn't kept. To come back to this level, start with --case {app.case_number}."
  }

  ui.label(wording, style: strong)
  if ui.is_pressed(:char('y'), help: "yes") {
    app.question = none
    match question {
      :give_up => app.give_up()
      :quit => ui.quit()
    }
  }

  if ui.is_pressed(:char('n'), help: "no") or ui.is_pressed(:escape) { app.question = none }
}

fn title_bar(app: App) {
  ui.row(padding: (1, 0), style: Style { color: :yellow, bold: true, reverse: true }, () => {
    ui.label("THE DRAGON'S MISCOUNT   Case {app.case_number} of {levels.size}: {app.level().title}")
    ui.spacer()
    ui.label("★ {app.casebook.total_stars()}")
  })
}

// The line that's being typed, and what Enter would do with it.
fn prompt(edit app: App) {
  ui.styled_text(
    [run(" > {app.draft.text}_", pencil), run("   {preview(app)}", faint)],
    wraps: false,
  )

  if ui.is_pressed(:escape) { app.draft = Draft.new() }

  // Some terminals send Ctrl-H for Backspace, or Ctrl-J for the keypad's Enter.
  if ui.is_pressed(:backspace) or ui.is_pressed(:char('h'), mods: :ctrl) { app.draft.backspace() }
  if ui.is_pressed(:enter) or ui.is_pressed(:char('j'), mods: :ctrl) { app.enter() }
}
