// Three small panes: the words that a stroke withdrew, the suffix that it attached, and what it
// left pending.
import extra/term_ui as ui
import extra/tui
import ./app { App }
import ./replay { Phrase, Replay, Span }
import ./styles { one_line, run }

pub fn show(state: App) {
  ui.row(height: :fixed(5), () => {
    ui.panel("Withdrawn", width: :weighted(4), padding: (1, 0), () => withdrawals(state))
    ui.panel("Suffix", width: :weighted(3), padding: (1, 0), () => suffixes(state))
    ui.panel("Pending", width: :weighted(3), padding: (1, 0), () => pending(state))
  })
}

fn nothing() { ui.label("nothing", style: styles.muted) }

fn line(label: Str, text: Str, style: tui.Style) {
  ui.styled_text([run(label.pad_end(5), styles.muted), run(one_line(text), style)], wraps: false)
}

// What a phrase wrote, or its translation if that's only a command.
fn wording(phrase: Phrase, text: Str) -> Text {
  if text.is_blank() and phrase.entry is some(entry) { entry.translation } else { text.trim() }
}

fn listed(replay: Replay, spans: [Span]) -> Text {
  spans.map(span => wording(replay.phrases[span.phrase], span.text)).join(" · ")
}

fn withdrawals(state: App) {
  replay = state.replay.value
  match replay.steps[state.at].effect {
    :wrote(id) => {
      phrase = replay.phrases[id]
      withdrawn = replay.withdrawn_by(id)
      if withdrawn.is_empty() {
        nothing()
      } else {
        line("out", listed(replay, withdrawn), styles.removed)
        line("in", wording(phrase, phrase.output.text), styles.added)
      }

      if fate(state) is some(later) { ui.label(later, style: styles.warning) }
    }
    :canceled(id) => {
      phrase = replay.phrases[id]
      line("out", wording(phrase, phrase.output.text), styles.removed)
      restored = replay.withdrawn_by(id)
      if not restored.is_empty() { line("back", listed(replay, restored), styles.added) }
      ui.label("as before stroke {phrase.at + 1}", style: styles.muted)
    }
    :nothing_to_cancel => nothing()
  }
}

// Says so if the finished transcript doesn't have what the current stroke wrote.
fn fate(state: App) -> Text? {
  if state.replay.canceled_by.get(state.at) is some(at) { return "canceled at stroke {at + 1}" }
  phrase = state.replay.phrases[state.finished.value[state.finished_index()].phrase]
  if phrase.at == state.at { none } else { "rewritten at stroke {phrase.at + 1}" }
}

fn suffixes(state: App) {
  effect = state.replay.steps[state.at].effect
  (:wrote(id) | :canceled(id)) = effect else return nothing()
  attachments = state.replay.phrases[id].output.attachments
  if attachments.is_empty() { return nothing() }

  for attachment in attachments {
    if effect is :canceled(_) {
      ui.label("{one_line(attachment.suffix)} is taken off")
      ui.label(attachment.word, style: styles.added)
    } else {
      ui.label(one_line("{attachment.word} + {attachment.suffix}").trim())
      ui.label(one_line(attachment.result), style: styles.added)
      ui.label(attachment.rule.reason, style: styles.muted)
    }
  }
}

fn pending(state: App) {
  next = state.replay.pending_after(state.replay.last_before(state.at + 1))
  if next.case is some(case) { ui.label(case.description, style: styles.added) }
  if next.attaches { ui.label("no space", style: styles.added) }
  if next.is_glue and not next.attaches { ui.label("glued if spelled", style: styles.added) }
  if next.case is none and not next.attaches and not next.is_glue { nothing() }
}
