// The list of strokes, each with what it did.
import unicode
import extra/term_ui as ui
import extra/tui { Run }
import ./app { App }
import ./replay { Phrase, Replay }
import ./styles { one_line, run }

// A pane this wide has room to give each key its own column, as a machine's paper tape does.
const paper_tape_columns = 44
const notation_columns = 10

pub fn show(edit state: App) {
  ui.panel("Strokes", width: :percent(40), () => ui.with_size((columns, _) => {
    selected = ui.list("strokes", state.stroke_count(), state.at, at => {
      ui.styled_text(row(state.replay.value, at, columns >= paper_tape_columns), wraps: false)
    })

    state.go_to(selected)
  }))
}

fn row(replay: Replay, at: Size, is_paper_tape: Bool) -> List<Run> {
  step = replay.steps[at]
  number = "{at + 1}".pad_start("{replay.steps.size}".size)
  keys = if is_paper_tape { step.stroke.tape_row() } else { step.stroke.notation() }
  effect = match step.effect {
    :wrote(id) => written(replay.phrases[id])
    :canceled(id) => run("cancels {replay.phrases[id].at + 1}", styles.warning)
    :nothing_to_cancel => run("cancels nothing", styles.warning)
  }

  [run("{number} ", styles.muted), run("{unicode.pad_end(keys, notation_columns)} "), effect]
}

fn written(phrase: Phrase) -> Run {
  mark = if phrase.outline.size > 1 { "« " } else { "" }
  match phrase.reading {
    :entry(entry) => run(mark + one_line(entry.translation))
    :fold(fold) => run(mark + one_line(fold.translations()))
    :unmatched if phrase.is_number() => run("as a number", styles.muted)
    :unmatched => run("no entry", styles.untranslated)
  }
}
