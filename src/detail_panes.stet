// Three small panes: the words that a stroke withdrew, the suffix that it attached, and what it
// left pending.
import extra/term_ui as ui
import extra/tui { Run, Style }
import ./app { App }
import ./earlier_text
import ./replay { Phrase, Replay, Span }
import ./styles { one_line, run }
import ./transcript { Transcript }

// A pane cuts each of these off at its edge, and the stroke's details wrap them.
pub type Line = List<Run>

pub fn show(state: App) {
  ui.row(height: :fixed(5), () => {
    pane("Withdrawn", 4, withdrawals(state))
    pane("Suffix", 3, suffixes(state))
    pane("Pending", 3, pending(state))
  })
}

fn pane(title: Str, weight: u16, lines: [Line]) {
  ui.panel(title, width: :weighted(weight), padding: (1, 0), () => draw(lines, wraps: false))
}

pub fn draw(lines: [Line], wraps: Bool) {
  if lines.is_empty() { ui.label("nothing", style: styles.muted) }
  for runs in lines { ui.styled_text(runs, wraps: wraps) }
}

fn line(text: Str, style: Style = styles.plain) -> Line { [run(one_line(text), style)] }

fn labeled(label: Str, text: Str, style: Style) -> Line {
  line(label.pad_end(5), styles.muted) + line(text, style)
}

// A change of case takes just one row when it shares the pane with withdrawn words.
fn case_line(before: Str, after: Str) -> Line {
  labeled("case", before, styles.removed) + line(" → ") + line(after, styles.added)
}

// What a phrase wrote, or its translation if that's only a command.
fn wording(phrase: Phrase, text: Str) -> Text {
  match phrase.reading {
    :entry(entry) if text.is_blank() => entry.translation
    :fold(fold) if text.is_blank() => fold.translations()
    else => text.trim()
  }
}

fn listed(replay: Replay, spans: [Span]) -> Text {
  spans.map(span => wording(replay.phrases[span.phrase], span.text)).join(" · ")
}

pub fn withdrawals(state: App) -> List<Line> {
  replay = state.transcript.replay.value
  var lines = List<Line>()
  match replay.steps[state.at].effect {
    :wrote(id) => {
      withdrawn = earlier_text.withdrawn_by(replay, id)
      recased = earlier_text.word_recased_by(replay, id)
      if not withdrawn.is_empty() {
        lines.push(labeled("out", listed(replay, withdrawn), styles.removed))
        lines.push(labeled("in", listed(replay, replay.spans(id, 1)), styles.added))
        if recased is some((before, after)) { lines.push(case_line(before, after)) }
      } else if recased is some((before, after)) {
        lines.push(labeled("out", before, styles.removed))
        lines.push(labeled("in", after, styles.added))
      } else {
        lines.push(line("nothing", styles.muted))
      }

      if fate(state.transcript, state.at) is some(later) { lines.push(line(later, styles.warning)) }
    }
    :canceled(id) => {
      phrase = replay.phrases[id]
      lines.push(labeled("out", listed(replay, replay.spans(id, 1)), styles.removed))
      restored = earlier_text.withdrawn_by(replay, id)
      if not restored.is_empty() {
        lines.push(labeled("back", listed(replay, restored), styles.added))
      }

      if earlier_text.word_recased_by(replay, id) is some((before, after)) {
        lines.push(case_line(after, before))
      }

      lines.push(line("as before stroke {phrase.at + 1}", styles.muted))
    }
    :nothing_to_cancel => {}
  }

  lines
}

// Says so if the finished transcript doesn't have what stroke `at` wrote.
fn fate(transcript: Transcript, at: Size) -> Text? {
  replay = transcript.replay.value
  if replay.canceled_by.get(at) is some(later) { return "canceled at stroke {later + 1}" }
  phrase = replay.phrases[transcript.finished.value[transcript.finished_index(at)].phrase]
  if phrase.at == at { none } else { "rewritten at stroke {phrase.at + 1}" }
}

pub fn suffixes(state: App) -> List<Line> {
  replay = state.transcript.replay.value
  effect = replay.steps[state.at].effect
  (:wrote(id) | :canceled(id)) = effect else return []
  var lines = List<Line>()
  for attachment in replay.phrases[id].output.attachments {
    if effect is :canceled(_) {
      lines.push(line("{attachment.suffix} is taken off"))
      lines.push(match replay.phrases[id].reading {
        :fold(_) => line("with the whole fold", styles.muted)  // Its stem doesn't come back.
        :entry(_) | :unmatched => match earlier_text.token_left_by(replay, id, attachment) {
          some(token) => line(token, styles.added)
          none => line("with the whole entry", styles.muted)
        }
      })
    } else {
      lines.push(line("{attachment.token} + {attachment.suffix}".trim_prefix(" ")))
      lines.push(line(attachment.result, styles.added))
      lines.push(line(attachment.rule.reason, styles.muted))
    }
  }

  lines
}

fn pending(state: App) -> List<Line> {
  replay = state.transcript.replay.value
  next = replay.pending_after(replay.last_before(state.at + 1))
  var lines = List<Line>()
  if next.case is some(case) { lines.push(line(case.description, styles.added)) }
  if next.attaches { lines.push(line("no space", styles.added)) }
  if next.keeps_spelling { lines.push(line("a suffix as it is", styles.added)) }
  if next.is_glue and not next.attaches { lines.push(line("glued if spelled", styles.added)) }
  lines
}
