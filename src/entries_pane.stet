// The entries that competed for the current stroke.
import extra/term_ui as ui
import ./app { App }
import ./rivals { Rival, rivals_of }
import ./stroke { outline_notation }
import ./styles { one_line }

const columns = [
  ui.TableColumn { title: "Outline", width: :at_most(26) },
  ui.TableColumn { title: "Translation", width: :fill },
  ui.TableColumn { title: "Dictionary", width: :at_most(20) },
  ui.TableColumn { title: "Result", width: :fill },
]

pub fn show(edit state: App) {
  ui.panel("Competing entries", height: :percent(25), padding: (1, 0), () => {
    :wrote(id) = state.replay.steps[state.at].effect
      else return ui.label("A correction isn't looked up.", style: styles.muted)

    rivals = rivals_of(state.replay.phrases[id], state.replay.value, state.library)
    if rivals.is_empty() {
      return ui.label(
        "No dictionary has this stroke, so it's left as it is.",
        style: styles.untranslated,
      )
    }

    state.selected_rival = ui.table_list(
      "entries",
      columns,
      rivals.size,
      state.selected_rival,
      (row, column) => {
        style = if rivals[row].verdict is :wins { styles.added } else { styles.plain }
        ui.label(cell(state, rivals[row], column), style: style)
      },
    )
  })
}

fn cell(state: App, rival: Rival, column: Size) -> Text {
  match column {
    0 => outline_notation(rival.outline)
    1 => one_line(rival.entry.translation)
    2 => state.library.title(rival.entry.dictionary)
    else => match rival.verdict {
      :wins => "wins"
      :outranked => "lower priority"
      :splits(id) => "would split {outline_notation(state.replay.phrases[id].outline)}"
      :shorter => "shorter"
    }
  }
}
