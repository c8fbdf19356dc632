// The transcript, as it stood after the current stroke or as it was finished.
import extra/term_ui as ui
import extra/tui { Frame, Run, Style }
import ./app { App }
import ./replay { Replay, Span }
import ./styles { run }

// Only the phrases near the current one are wrapped. The first of them is a multiple of this, so
// that the lines don't break somewhere new at every stroke.
const anchor_spacing = 512

pub fn show(state: App) {
  title = if state.shows_finished {
    "Finished transcript"
  } else {
    "Transcript after stroke {state.at + 1}"
  }

  ui.panel(title, width: :fill, padding: (1, 0), () => ui.canvas((edit frame) => {
    if state.shows_finished {
      draw_finished(edit frame, state)
    } else {
      draw_so_far(edit frame, state)
    }
  }))
}

// The first phrase to wrap, so that there's enough before `focus` to fill the frame.
fn anchor(frame: Frame, focus: Size) -> Size {
  max(focus - frame.columns * frame.rows, 0) / anchor_spacing * anchor_spacing
}

fn draw_so_far(edit frame: Frame, state: App) {
  last = state.transcript.replay.last_before(state.at + 1)
  count = state.transcript.replay.phrase_count(last)
  if count == 0 { return }
  spans = state.transcript.replay.spans(last, count - anchor(frame, count))
  draw(edit frame, state, spans, spans.size - 1)
}

fn draw_finished(edit frame: Frame, state: App) {
  page = state.transcript.finished.value
  if page.is_empty() { return }
  focus = min(state.transcript.finished_index(state.at), page.size - 1)
  start = anchor(frame, focus)
  end = min(focus + frame.columns * frame.rows + 1, page.size)
  draw(edit frame, state, page[start..end], focus - start)
}

// Draws the spans with the one at `focus` in the middle, or as near to it as they allow.
fn draw(edit frame: Frame, state: App, spans: [Span], focus: Size) {
  var runs = List<Run>()
  for index, span in spans {
    add_runs(edit runs, state.transcript.replay.value, span, index == focus)
  }

  rows = tui.wrap(runs, frame.columns)
  focus_row = row_holding(rows, spans[..=focus].sum(span => span.text.size))
  top = max(min(focus_row - frame.rows / 2, rows.size - frame.rows), 0)
  for index, row in rows[top..].first_items(frame.rows) { frame.put_row(0, index, row) }
}

fn add_runs(edit runs: List<Run>, replay: Replay, span: Span, is_focus: Bool) {
  phrase = replay.phrases[span.phrase]
  style = if phrase.is_untranslated() { styles.untranslated } else { styles.plain }
  words = span.text.trim_start()
  runs.push(run(span.text[..span.text.size - words.size]))
  runs.push(run(words, Style { ..style, reverse: is_focus }))
}

// The row in which the first `bytes` bytes of the text end.
fn row_holding(rows: [List<Run>], bytes: Int) -> Size {
  var seen = 0
  for index, row in rows {
    seen += row.sum(part => part.text.size)
    if seen >= bytes { return index }
  }

  rows.size
}
