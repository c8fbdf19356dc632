// The entries that competed for the current stroke.
import extra/term_ui as ui
import extra/tui { Style }
import ./app { App }
import ./detail_panes { Line }
import ./dictionary { Entry }
import ./rivals { Rival, rivals_of }
import ./stroke { Stroke, outline_notation }
import ./styles { one_line, run }

const columns = [
  ui.TableColumn { title: "Outline", width: :at_most(26) },
  ui.TableColumn { title: "Translation", width: :fill },
  ui.TableColumn { title: "Dictionary", width: :at_most(20) },
  ui.TableColumn { title: "Result", width: :fill },
]

const number_note = "No entry matches this stroke, so it's written as a number."

pub fn show(edit state: App) {
  ui.panel("Competing entries", height: :percent(25), padding: (1, 0), () => {
    :wrote(id) = state.transcript.replay.steps[state.at].effect
      else return ui.label("A correction isn't looked up.", style: styles.muted)

    phrase = state.transcript.replay.phrases[id]
    rivals = rivals_of(phrase, state.transcript)
    if phrase.is_number() {
      // A longer entry that lost is still listed below.
      ui.label(number_note)
      if rivals.is_empty() { return }
    } else if rivals.is_empty() {
      return ui.label(
        "No dictionary has this stroke, so it's left as it is.",
        style: styles.untranslated,
      )
    }

    state.selected_rival = ui.table_list(
      "entries",
      columns,
      rivals.size,
      state.selected_rival,
      (row, column) => ui.label(cell(state, rivals[row], column), style: style_of(rivals[row])),
    )
  })
}

// The same entries, with all of their text.
pub fn in_full(state: App) -> List<Line> {
  :wrote(id) = state.transcript.replay.steps[state.at].effect else return []
  phrase = state.transcript.replay.phrases[id]
  var lines = List<Line>()
  if phrase.is_number() { lines.push([run(number_note)]) }
  for rival in rivals_of(phrase, state.transcript) {
    sources = each_part(rival, (outline, entry) => {
      "{outline_notation(outline)} in {state.transcript.library.title(entry.dictionary)}"
    })

    lines.push([run("{sources}: {outcome(state, rival)}", styles.muted)])
    lines.push([run(translations(rival), style_of(rival))])
  }

  lines
}

fn style_of(rival: Rival) -> Style {
  if rival.verdict.is_win() { styles.added } else { styles.plain }
}

// Describes the rival's entry, or both entries of a fold that lost.
fn each_part(rival: Rival, describe: fn([Stroke], Entry) -> Text) -> Text {
  first = describe(rival.outline, rival.entry)
  suffix = rival.suffix else return first
  "{first} + {describe([suffix.key.stroke], suffix.entry)}"
}

fn translations(rival: Rival) -> Text {
  each_part(rival, (_, entry) => one_line(entry.translation))
}

fn cell(state: App, rival: Rival, column: Size) -> Text {
  match column {
    0 => each_part(rival, (outline, _) => outline_notation(outline))
    1 => translations(rival)
    2 if rival.suffix is some(suffix) and suffix.entry.dictionary != rival.entry.dictionary =>
      each_part(rival, (_, entry) => state.transcript.library.title(entry.dictionary))
    2 => state.transcript.library.title(rival.entry.dictionary)
    else => outcome(state, rival)
  }
}

fn outcome(state: App, rival: Rival) -> Text {
  match rival.verdict {
    :wins => "wins"
    :wins_as_stem => "wins as the stem"
    :wins_as_key => "wins as the key"
    :outranked => "lower priority"
    :splits(id) => "would split {outline_notation(state.transcript.replay.phrases[id].outline)}"
    :shorter => if rival.suffix is none { "shorter" } else { "shorter stem" }
    :not_as_written => "entry matched as written"
    :later_key => "later key"
  }
}
