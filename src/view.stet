// How the panes are laid out, and what each key does.
import extra/term_ui as ui
import ./app { App }
import ./detail_panes
import ./dialogs
import ./dictionary { Library }
import ./entries_pane
import ./page_pane
import ./styles { one_line, run }
import ./tape_pane
import ./trial { SaveResult, Trial }
import ./trial_screen

// This runs several times for each key, so the state changes only inside a handler.
pub fn show(edit state: App, save: fn(Library, Trial) -> SaveResult) {
  ui.intercept_keys(_ => {
    state.notice.clear()
    false
  })

  if copy state.trial is some(trial) {
    trial_screen.show(state, trial.value)
    if ui.is_pressed(:char('s'), help: "save the entry") { state.save_trial(save) }
    if ui.is_pressed(:escape, help: "edit it") { state.close_trial() }
    status_line(state)
  } else {
    replay_screen(edit state)
  }
}

fn replay_screen(edit state: App) {
  heading(state)
  ui.row(height: :fill, () => {
    tape_pane.show(edit state)
    page_pane.show(state)
  })

  entries_pane.show(edit state)
  detail_panes.show(state)
  shortcuts(edit state)

  // A dialog shows the notice itself.
  if state.dialog is none { status_line(state) } else { ui.key_help() }
  dialogs.show(edit state)
}

fn status_line(state: App) {
  if state.notice.is_empty() { return ui.key_help() }
  ui.text(one_line(state.notice), style: styles.warning)
}

fn heading(state: App) {
  position = "  stroke {(state.at + 1).with_commas()} of {state.stroke_count().with_commas()}"
  ui.styled_text([run(" {state.name}", styles.strong), run(position)], wraps: false)
}

fn shortcuts(edit state: App) {
  if ui.is_pressed(:right, help: "step") or ui.is_pressed(:char(' ')) { state.go_to(state.at + 1) }
  if ui.is_pressed(:left, help: "back") { state.go_to(state.at - 1) }
  if ui.is_pressed(:char('t'), help: if state.shows_finished { "so far" } else { "finished" }) {
    state.shows_finished = not state.shows_finished
  }

  if ui.is_pressed(:char('d')) { state.open(:details) }
  if ui.is_pressed(:char('/'), help: "find") { state.open(:find) }
  if ui.is_pressed(:char('n')) { state.go_to_occurrence(:forward) }
  if ui.is_pressed(:char('N')) { state.go_to_occurrence(:backward) }
  if ui.is_pressed(:char('u')) { state.go_to_untranslated(:forward) }
  if ui.is_pressed(:char('U')) { state.go_to_untranslated(:backward) }
  if ui.is_pressed(:char('f')) { state.go_to_fold(:forward) }
  if ui.is_pressed(:char('F')) { state.go_to_fold(:backward) }
  if ui.is_pressed(:char('r')) { state.go_to_rewrite(:forward) }
  if ui.is_pressed(:char('R')) { state.go_to_rewrite(:backward) }
  if ui.is_pressed(:char('g')) { state.open(:go_to) }
  if ui.is_pressed(:char('a'), help: "try an entry") { state.open_form() }
  if ui.is_pressed(:char('?'), help: "keys") { state.open(:help) }
  if ui.is_pressed(:char('q'), help: "quit") { ui.quit() }
}
