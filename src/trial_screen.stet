// The passages that a new entry would change, each as it is and as it would be.
import extra/term_ui as ui
import extra/tui { Style }
import ./app { App }
import ./dictionary { Library }
import ./earlier_text
import ./passages { Passage }
import ./reach
import ./replay { Span, text_of }
import ./stroke { outline_notation }
import ./styles { one_line, run }
import ./trial { Trial }

// How many phrases are shown on each side of a change.
const context_phrases = 6

// A longer summary scrolls, so that the passages keep most of the screen.
const max_summary_rows = 6

pub fn show(state: App, trial: Trial) {
  ui.scroll(
    "summary",
    height: :at_most(max_summary_rows),
    () => summary(state.transcript.library, trial),
  )
  is_current = current_passages(state, trial)
  ui.panel(count_title(is_current), height: :fill, padding: (1, 0), () => {
    ui.scroll_list("passages", trial.passages.size, index => {
      passage(state, trial, trial.passages[index], is_current[index])
    })
  })

  ui.autofocus("passages")
}

fn summary(library: Library, trial: Trial) {
  proposal = trial.proposal
  ui.styled_text([
    run("Trying {outline_notation(proposal.outline)} → ", styles.strong),
    run(one_line(proposal.translation), styles.added),
    run(" in {library.title(proposal.dictionary)}. It isn't saved yet."),
  ])

  for entry in library.entries_for(proposal.outline) {
    other = "\"{one_line(entry.translation)}\" in {library.title(entry.dictionary)}"
    if entry.dictionary < proposal.dictionary {
      ui.text("It would never be used, since {other} comes first.", style: styles.warning)
    } else if entry.dictionary == proposal.dictionary {
      ui.text("It would replace {other}.", style: styles.warning)
    } else {
      ui.text("It would outrank {other}.", style: styles.muted)
    }
  }
}

fn count_title(is_current: [Bool]) -> Text {
  others = is_current.count(is_this => not is_this)
  match (is_current.has(true), others) {
    (false, 0) => "No passage would change"
    (true, 0) => "Only this passage would change"
    (true, _) => "This passage and {others.with_noun("other", "others")} would change"
    (false, _) => "{others.with_noun("passage", "passages")} would change, but not this one"
  }
}

// Whether each passage is "this passage": it holds the current stroke, or text that it acts on.
fn current_passages(state: App, trial: Trial) -> List<Bool> {
  replay = state.transcript.replay
  stands = replay.steps[state.at].effect is :wrote(_) and not replay.canceled_by.has(state.at)
  reached = if stands {
    reach.acted_on(state.transcript.value, state.transcript.finished_index(state.at))
  } else {
    []
  }

  trial.passages.map(changed => {
    next = reached.get(reached.partition_point(index => index < changed.start.before))
    holds_current_stroke(state, changed) or (next is some(index) and index < changed.end.before)
  })
}

// A correction or a canceled stroke is in a passage only if the passage began before it.
fn holds_current_stroke(state: App, changed: Passage) -> Bool {
  changed.start.before <= state.transcript.finished_index(state.at) < changed.end.before
    and first_stroke(state, changed) <= state.at
}

fn first_stroke(state: App, changed: Passage) -> Size {
  earlier_text.first_stroke_of(
    state.transcript.replay,
    state.transcript.finished[changed.start.before].phrase,
  )
}

fn passage(state: App, trial: Trial, changed: Passage, is_current: Bool) {
  page = state.transcript.finished
  first = first_stroke(state, changed) + 1
  last = state.transcript.replay.phrases[page[changed.end.before - 1].phrase].at + 1
  place = if first == last { "Stroke {first}" } else { "Strokes {first} to {last}" }
  ui.label(place + if is_current { " (this passage)" } else { "" }, style: styles.strong)
  excerpt("now", page, changed.start.before, changed.end.before, styles.warning)
  excerpt("new", trial.transcript.finished, changed.start.after, changed.end.after, styles.added)
  ui.label("")
}

fn excerpt(label: Str, page: [Span], start: Size, end: Size, style: Style) {
  ui.row(gap: 1, () => {
    ui.label("  {label}", style: styles.muted)
    ui.styled_text(
      [
        run(one_line(words_before(page, start)).trim_start()),
        run(one_line(text_of(page[start..end])), style),
        run(one_line(words_after(page, end))),
      ],
      width: :fill,
    )
  })
}

// A phrase may be only part of a word, so these leave out a word that they'd otherwise cut.
fn words_before(page: [Span], start: Size) -> Text {
  text = text_of(page[..start].last_items(context_phrases))
  if start > context_phrases and text.find(' ') is some(space) { text[space..] } else { text }
}

fn words_after(page: [Span], end: Size) -> Text {
  text = text_of(page[end..].first_items(context_phrases))
  is_cut = page.size - end > context_phrases
  if is_cut and text.find_last(' ') is some(space) { text[..space] } else { text }
}
