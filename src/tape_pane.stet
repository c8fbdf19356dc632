// The list of strokes, each with what it did.
import unicode
import extra/term_ui as ui
import extra/tui { Run }
import ./app { App }
import ./folding { Fold }
import ./replay { Phrase, Replay }
import ./styles { one_line, run }

// A pane this wide has room to give each key its own column, as a machine's paper tape does.
const paper_tape_columns = 44
const notation_columns = 10
const scroll_bar_columns = 1
const min_stem_columns = 4

pub fn show(edit state: App) {
  ui.panel("Strokes", width: :percent(40), () => ui.with_size((columns, _) => {
    selected = ui.list("strokes", state.stroke_count(), state.at, at => {
      ui.styled_text(row(state.transcript.replay.value, at, columns), wraps: false)
    })

    state.go_to(selected)
  }))
}

fn row(replay: Replay, at: Size, columns: Size) -> List<Run> {
  step = replay.steps[at]
  number = "{at + 1}".pad_start("{replay.steps.size}".size)
  keys = if columns >= paper_tape_columns { step.stroke.tape_row() } else { step.stroke.notation() }
  start: List<Run> = [
    run("{number} ", styles.muted),
    run("{unicode.pad_end(keys, notation_columns)} "),
  ]
  room = columns - scroll_bar_columns - start.sum(part => part.text.size)
  effect = match step.effect {
    :wrote(id) => written(replay.phrases[id], room)
    :canceled(id) => run("cancels {replay.phrases[id].at + 1}", styles.warning)
    :nothing_to_cancel => run("cancels nothing", styles.warning)
  }

  start + [effect]
}

fn written(phrase: Phrase, room: Int) -> Run {
  mark = if phrase.outline.size > 1 { "« " } else { "" }
  match phrase.reading {
    :entry(entry) => run(mark + one_line(entry.translation))
    :fold(fold) =>
      run(fold_text(if mark.is_empty() { "ƒ " } else { "ƒ{mark}" }, fold, room), styles.folded)
    :unmatched if phrase.is_number() => run("as a number", styles.muted)
    :unmatched => run("no entry", styles.untranslated)
  }
}

// A long stem is cut short, so that it doesn't push the key's translation off the row.
fn fold_text(mark: Str, fold: Fold, room: Int) -> Text {
  suffix = "+{one_line(fold.suffix.entry.translation)}"
  stem_columns = max(room - unicode.display_width(mark + suffix), min_stem_columns)
  mark + unicode.truncate(one_line(fold.stem.translation), stem_columns) + suffix
}
