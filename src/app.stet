// Where the stenographer is in her strokes, and what she can do there. It knows nothing about the
// screen or the files.
import ./dictionary { Library }
import ./landmarks { Direction }
import ./passages
import ./stroke { Stroke, outline_notation }
import ./transcript { Transcript }
import ./trial { Proposal, SaveResult, Trial }

pub type Dialog = help | details | find | go_to | entry

// A new entry, as it's being typed.
pub data Form { outline: Text = "", translation: Text = "", dictionary: Size = 0 }

// The state is copied for each key, so whatever is large is Frozen.
pub type App {
  pub readonly name: Text,
  pub readonly transcript: Transcript,
  // The stroke that was pressed last, counted from 0. The screen counts from 1.
  pub readonly at: Size = 0,
  pub selected_rival: Size = 0,
  pub shows_finished: Bool = false,
  pub dialog: Dialog? = none,
  // What's been typed in the dialog, and the text that was last searched for.
  pub typed: Text = "",
  query: Text = "",
  pub form: Form = Form {},
  // The entry that's being previewed.
  pub readonly trial: Frozen<Trial>? = none,
  // A message that stays until the next key.
  pub notice: Text = "",
}
  // A preview is never out of date with the transcript.
  claim if @trial is some(trial) { trial.is_preview_of(@transcript) }
  // Nothing turns folding on or off once the program has started.
  claim every method { @transcript.replay.folds == old @transcript.replay.folds }

pub fn App.new(name: Str, take library: Library, strokes: [Stroke], folds: Bool = true) -> App {
  require not strokes.is_empty()
  claim result.transcript.replay.strokes() == strokes
    and identical(result.transcript.library, old library)
  claim result.transcript.replay.folds == folds

  notice = unreadable_keys_notice(library)
  App { name, notice, transcript: Transcript.new(library, strokes, folds) }
}

fn unreadable_keys_notice(library: Library) -> Text {
  for dictionary in library.dictionaries {
    first = dictionary.unreadable_keys.first() else continue
    count = library.dictionaries.sum(any_one => any_one.unreadable_keys.size)
    return "Not steno, so not used: {count.with_noun("entry", "entries")}, such as \"{first}\" in {dictionary.name}."
  }

  ""
}

pub fn App.stroke_count(self) -> Size { @transcript.replay.steps.size }

// Stops at the first or the last stroke.
pub fn App.go_to(edit self, at: Int) {
  target = at.clamp(0, @stroke_count() - 1)
  if target != @at { @selected_rival = 0 }
  @at = target
}

pub fn App.open(edit self, dialog: Dialog) {
  @dialog = dialog
  @typed.clear()
}

pub fn App.go_to_typed(edit self) {
  if @typed.trim().replace(",", "").to_int() is some(number) and 1 <= number <= @stroke_count() {
    @go_to(number - 1)
  } else {
    @notice = "The strokes are numbered from 1 to {@stroke_count().with_commas()}."
  }
}

pub fn App.find_typed(edit self) {
  @query = @typed.trim()
  @go_to_occurrence(:forward)
}

pub fn App.go_to_occurrence(edit self, direction: Direction) {
  if @query.is_empty() {
    @notice = "Press / and type the text to find."
    return
  }

  found = landmarks.occurrences(@transcript, @query)
  @jump(found, direction, "\"{@query}\"")
}

pub fn App.go_to_untranslated(edit self, direction: Direction) {
  @jump(landmarks.untranslated(@transcript), direction, "Untranslated")
}

pub fn App.go_to_fold(edit self, direction: Direction) {
  @jump(landmarks.folds(@transcript), direction, "Folds")
}

pub fn App.go_to_rewrite(edit self, direction: Direction) {
  @jump(landmarks.rewrites(@transcript.replay.value), direction, "Rewrites")
}

fn App.jump(edit self, strokes: [Size], direction: Direction, what: Str) {
  if landmarks.next(strokes, @at, direction) is some(index) {
    @go_to(strokes[index])
    @notice = "{what}: {(index + 1).with_commas()} of {strokes.size.with_commas()}"
  } else {
    @notice = "{what}: none found"
  }
}

// Starts with the strokes that wrote the current phrase.
pub fn App.open_form(edit self) {
  outline = match @transcript.replay.steps[@at].effect {
    :wrote(id) => outline_notation(@transcript.replay.phrases[id].outline)
    :canceled(_) | :nothing_to_cancel => ""
  }

  @form = Form { outline, dictionary: @form.dictionary }
  @dialog = :entry
}

pub fn App.try_entry(edit self) {
  proposal = Proposal.parse(@form.dictionary, @form.outline, @form.translation) catch refusal {
    @notice = refusal.message
    return
  }

  @trial = Frozen.of(Trial.run(proposal, @transcript))
}

pub fn App.close_trial(edit self) { @trial = none }

// `save` is given the dictionaries that the trial started from.
pub fn App.save_trial(edit self, save: fn(Library, Trial) -> SaveResult) {
  claim @transcript.replay.strokes() == old @transcript.replay.strokes()

  trial = copy @trial else return
  match save(@transcript.library, trial.value) {
    :saved => {
      @transcript = trial.transcript
      (@trial, @dialog) = (none, none)
      place = @transcript.library.title(trial.proposal.dictionary)
      @notice = "Saved {outline_notation(trial.proposal.outline)} in {place}."
    }
    :out_of_date(library) => {
      @transcript = @transcript.with_library(library)
      @trial = none
      @notice = "Not saved: a dictionary has changed on disk. It's been read again, so press Enter for a new preview."
    }
    :in_doubt(reason) =>
      @notice = "The entry may or may not have been saved: {reason}. Press s to try again."
    :failed(reason) => @notice = "Couldn't save: {reason}"
  }
}
