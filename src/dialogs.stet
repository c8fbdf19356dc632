// The small boxes that open over the replay.
import extra/term_ui as ui
import ./app { App }
import ./styles { run }

const keys: List<(Text, Text)> = [
  ("→ ↓ Space", "press the next stroke"),
  ("← ↑", "go back a stroke"),
  ("PgDn PgUp", "go a page of strokes, or to an end by End or Home"),
  ("g", "go to a stroke by its number"),
  ("t", "show the transcript so far, or the finished one"),
  ("/", "find text in the finished transcript"),
  ("n N", "the next or the previous place that has that text"),
  ("u U", "the next or the previous untranslated stroke"),
  ("r R", "the next or the previous rewrite or correction"),
  ("Tab", "scroll the competing entries, or the strokes again"),
  ("q", "quit"),
]

pub fn show(edit state: App) {
  dialog = state.dialog else return
  match dialog {
    :help => help(edit state)
    :find => if ask(edit state, "Find in the finished transcript") { state.find_typed() }
    :go_to => if ask(edit state, "Go to stroke number") { state.go_to_typed() }
  }
}

fn help(edit state: App) {
  ui.dialog("help", "Keys", width: :fixed(68), () => {
    for (key, action) in keys {
      ui.styled_text([run(key.pad_end(11), styles.strong), run(action)])
    }

    if ui.is_pressed(:escape, help: "close")
        or ui.is_pressed(:char('?'))
        or ui.is_pressed(:char('q')) {
      state.dialog = none
    }
  })
}

// Returns true at Enter, and closes the dialog.
fn ask(edit state: App, title: Str) -> Bool {
  var is_answered = false
  ui.dialog("ask", title, () => {
    is_answered = ui.text_input("answer", edit state.typed)
    if ui.is_pressed(:escape, help: "cancel") or is_answered { state.dialog = none }
  })

  is_answered
}
