// The entries that competed for the current stroke.
import extra/term_ui as ui
import extra/tui { Style }
import ./app { App }
import ./detail_panes { Line }
import ./rivals { Rival, rivals_of }
import ./stroke { outline_notation }
import ./styles { one_line, run }

const columns = [
  ui.TableColumn { title: "Outline", width: :at_most(26) },
  ui.TableColumn { title: "Translation", width: :fill },
  ui.TableColumn { title: "Dictionary", width: :at_most(20) },
  ui.TableColumn { title: "Result", width: :fill },
]

const number_note = "No entry matches this stroke, so it's written as a number."

pub fn show(edit state: App) {
  ui.panel("Competing entries", height: :percent(25), padding: (1, 0), () => {
    :wrote(id) = state.replay.steps[state.at].effect
      else return ui.label("A correction isn't looked up.", style: styles.muted)

    rivals = rivals_of(state.replay.phrases[id], state.replay.value, state.library)
    if state.replay.phrases[id].is_number() {
      // A longer entry that lost is still listed below.
      ui.label(number_note)
      if rivals.is_empty() { return }
    } else if rivals.is_empty() {
      return ui.label(
        "No dictionary has this stroke, so it's left as it is.",
        style: styles.untranslated,
      )
    }

    state.selected_rival = ui.table_list(
      "entries",
      columns,
      rivals.size,
      state.selected_rival,
      (row, column) => ui.label(cell(state, rivals[row], column), style: style_of(rivals[row])),
    )
  })
}

// The same entries, with all of their text.
pub fn in_full(state: App) -> List<Line> {
  :wrote(id) = state.replay.steps[state.at].effect else return []
  var lines = List<Line>()
  if state.replay.phrases[id].is_number() { lines.push([run(number_note)]) }
  for rival in rivals_of(state.replay.phrases[id], state.replay.value, state.library) {
    source = state.library.title(rival.entry.dictionary)
    lines.push([
      run("{outline_notation(rival.outline)} in {source}: {outcome(state, rival)}", styles.muted),
    ])
    lines.push([run(one_line(rival.entry.translation), style_of(rival))])
  }

  lines
}

fn style_of(rival: Rival) -> Style {
  if rival.verdict is :wins { styles.added } else { styles.plain }
}

fn cell(state: App, rival: Rival, column: Size) -> Text {
  match column {
    0 => outline_notation(rival.outline)
    1 => one_line(rival.entry.translation)
    2 => state.library.title(rival.entry.dictionary)
    else => outcome(state, rival)
  }
}

fn outcome(state: App, rival: Rival) -> Text {
  match rival.verdict {
    :wins => "wins"
    :outranked => "lower priority"
    :splits(id) => "would split {outline_notation(state.replay.phrases[id].outline)}"
    :shorter => "shorter"
  }
}
