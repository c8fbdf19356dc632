// The small boxes that open over the replay.
import extra/term_ui as ui
import ./app { App }
import ./detail_panes { Line }
import ./entries_pane
import ./styles { run }

const keys: List<(Text, Text)> = [
  ("→ ↓ Space", "press the next stroke"),
  ("← ↑", "go back a stroke"),
  ("PgDn PgUp", "go a page of strokes, or to an end by End or Home"),
  ("g", "go to a stroke by its number"),
  ("t", "show the transcript so far, or the finished one"),
  ("d", "show the stroke's details, with nothing cut off"),
  ("/", "find text in the finished transcript"),
  ("n N", "the next or the previous place that has that text"),
  ("u U", "the next or the previous untranslated stroke"),
  ("f F", "the next or the previous fold, which is marked ƒ"),
  ("r R", "the next or the previous rewrite or correction"),
  ("a", "try a new entry, and see what it would change"),
  ("Tab", "scroll the competing entries, or the strokes again"),
  ("q", "quit"),
]

pub fn show(edit state: App) {
  dialog = state.dialog else return
  match dialog {
    :help => help(edit state)
    :details => details(edit state)
    :find => if ask(edit state, "Find in the finished transcript") { state.find_typed() }
    :entry => entry_form(edit state)
    :go_to => if ask(edit state, "Go to stroke number") { state.go_to_typed() }
  }
}

fn help(edit state: App) {
  ui.dialog("help", "Keys", width: :fixed(68), () => {
    for (key, action) in keys {
      ui.styled_text([run(key.pad_end(11), styles.strong), run(action)])
    }

    if ui.is_pressed(:escape, help: "close")
        or ui.is_pressed(:char('?'))
        or ui.is_pressed(:char('q')) {
      state.dialog = none
    }
  })
}

fn details(edit state: App) {
  ui.dialog("details", "Stroke {state.at + 1}", width: :percent(90), height: :percent(80), () => {
    ui.scroll("sections", () => ui.column(gap: 1, () => {
      section("Competing entries", entries_pane.in_full(state))
      section("Withdrawn", detail_panes.withdrawals(state))
      section("Suffix", detail_panes.suffixes(state))
    }))

    if ui.is_pressed(:escape, help: "close")
        or ui.is_pressed(:char('d'))
        or ui.is_pressed(:char('q')) {
      state.dialog = none
    }
  })
}

fn section(title: Str, lines: [Line]) {
  ui.column(() => {
    ui.label(title, style: styles.strong)
    detail_panes.draw(lines, wraps: true)
  })
}

// Returns true at Enter, and closes the dialog.
fn ask(edit state: App, title: Str) -> Bool {
  var is_answered = false
  ui.dialog("ask", title, () => {
    is_answered = ui.text_input("answer", edit state.typed)
    if ui.is_pressed(:escape, help: "cancel") or is_answered { state.dialog = none }
  })

  is_answered
}

fn entry_form(edit state: App) {
  ui.dialog("entry", "Try an entry", width: :fixed(68), () => {
    var is_submitted = false
    field("Outline", () => if ui.text_input("outline", edit state.form.outline) {
      is_submitted = true
    })

    field("Translation", () => {
      if ui.text_input("translation", edit state.form.translation) { is_submitted = true }
    })

    field("Dictionary", () => dictionary_choice(edit state))
    ui.autofocus("translation")

    if state.notice.is_empty() {
      ui.label("Tab next field   Enter preview   Esc cancel", style: styles.muted)
    } else {
      ui.text(state.notice, style: styles.warning)
    }

    if is_submitted or ui.is_pressed(:enter) { state.try_entry() }
    if ui.is_pressed(:escape) { state.dialog = none }
  })
}

fn field(label: Str, control: fn()) {
  ui.row(height: :fit, () => {
    ui.label(label, style: styles.strong, width: :fixed(13))
    control()
  })
}

fn dictionary_choice(edit state: App) {
  count = state.transcript.library.dictionaries.size
  state.form.dictionary = ui.list(
    "dictionary",
    count,
    state.form.dictionary,
    height: :fixed(min(count, 5)),
    rank => { ui.label(state.transcript.library.title(rank)) },
  )
}
