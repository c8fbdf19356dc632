// The passages that a new entry would change, each as it is and as it would be.
import extra/term_ui as ui
import extra/tui { Style }
import ./app { App }
import ./dictionary { Library }
import ./passages { Passage }
import ./replay { Span, text_of }
import ./stroke { outline_notation }
import ./styles { one_line, run }
import ./this_passage
import ./trial { Trial }

// How many phrases are shown on each side of a change.
const context_phrases = 6

// A longer summary scrolls, so that the passages keep most of the screen.
const max_summary_rows = 6

pub fn show(state: App, trial: Trial) {
  ui.scroll(
    "summary",
    height: :at_most(max_summary_rows),
    () => summary(state.transcript.library, trial),
  )
  is_current = this_passage.marks(state.transcript, state.at, trial.passages)
  ui.panel(count_title(is_current), height: :fill, padding: (1, 0), () => {
    ui.scroll_list("passages", trial.passages.size, index => {
      passage(state, trial, trial.passages[index], is_current[index])
    })
  })

  ui.autofocus("passages")
}

fn summary(library: Library, trial: Trial) {
  proposal = trial.proposal
  ui.styled_text([
    run("Trying {outline_notation(proposal.outline)} → ", styles.strong),
    run(one_line(proposal.translation), styles.added),
    run(" in {library.title(proposal.dictionary)}. It isn't saved yet."),
  ])

  for entry in library.entries_for(proposal.outline) {
    other = "\"{one_line(entry.translation)}\" in {library.title(entry.dictionary)}"
    if entry.dictionary < proposal.dictionary {
      ui.text("It would never be used, since {other} comes first.", style: styles.warning)
    } else if entry.dictionary == proposal.dictionary {
      ui.text("It would replace {other}.", style: styles.warning)
    } else {
      ui.text("It would outrank {other}.", style: styles.muted)
    }
  }
}

fn count_title(is_current: [Bool]) -> Text {
  others = is_current.count(is_this => not is_this)
  match (is_current.has(true), others) {
    (false, 0) => "No passage would change"
    (true, 0) => "Only this passage would change"
    (true, _) => "This passage and {others.with_noun("other", "others")} would change"
    (false, _) => "{others.with_noun("passage", "passages")} would change, but not this one"
  }
}

fn passage(state: App, trial: Trial, changed: Passage, is_current: Bool) {
  page = state.transcript.finished.value
  (first, last) = this_passage.stroke_range(state.transcript, changed)
  place = if first == last { "Stroke {first + 1}" } else { "Strokes {first + 1} to {last + 1}" }
  ui.label(place + if is_current { " (this passage)" } else { "" }, style: styles.strong)
  excerpt("now", page, changed.start.before, changed.end.before, styles.warning)
  excerpt(
    "new",
    trial.transcript.finished.value,
    changed.start.after,
    changed.end.after,
    styles.added,
  )
  ui.label("")
}

fn excerpt(label: Str, page: [Span], start: Size, end: Size, style: Style) {
  ui.row(gap: 1, () => {
    ui.label("  {label}", style: styles.muted)
    ui.styled_text(
      [
        run(one_line(words_before(page, start)).trim_start()),
        run(one_line(text_of(page[start..end])), style),
        run(one_line(words_after(page, end))),
      ],
      width: :fill,
    )
  })
}

// A phrase may be only part of a word, so these leave out a word that they'd otherwise cut.
fn words_before(page: [Span], start: Size) -> Text {
  text = text_of(page[..start].last_items(context_phrases))
  if start > context_phrases and text.find(' ') is some(space) { text[space..] } else { text }
}

fn words_after(page: [Span], end: Size) -> Text {
  text = text_of(page[end..].first_items(context_phrases))
  is_cut = page.size - end > context_phrases
  if is_cut and text.find_last(' ') is some(space) { text[..space] } else { text }
}
