// Where the stenographer is in her strokes, and what she can do there. It knows nothing about the
// screen or the files.
import ./dictionary { Library }
import ./landmarks { Direction }
import ./passages
import ./replay { Replay, Span }
import ./stroke { Stroke, outline_notation }
import ./trial { Proposal, SaveResult, Trial }

pub type Dialog = help | details | find | go_to | entry

// A new entry, as it's being typed.
pub data Form { outline: Text = "", translation: Text = "", dictionary: Size = 0 }

// The state is copied for each key, so whatever is large is Frozen.
pub type App {
  pub readonly name: Text,
  pub readonly library: Library,
  pub readonly replay: Frozen<Replay>,
  pub readonly finished: Frozen<List<Span>>,
  // The stroke that was pressed last, counted from 0. The screen counts from 1.
  pub readonly at: Size = 0,
  pub selected_rival: Size = 0,
  pub shows_finished: Bool = false,
  pub dialog: Dialog? = none,
  // What's been typed in the dialog, and the text that was last searched for.
  pub typed: Text = "",
  query: Text = "",
  pub form: Form = Form {},
  // The entry that's being previewed.
  pub readonly trial: Frozen<Trial>? = none,
  // A message that stays until the next key.
  pub notice: Text = "",
}
  // The replay and the transcript are never out of date with the dictionaries.
  claim @replay.value == Replay.new(@library, @replay.strokes(), @replay.folds)
  claim @finished.value == @replay.finished_page()
  // Nor is a preview.
  claim if @trial is some(trial) {
    trial.starts_from(@library)
      and trial.replay.strokes() == @replay.strokes()
      and trial.replay.folds == @replay.folds
      and trial.passages == passages.changed(@finished.value, trial.finished.value)
  }
  // Nothing turns folding on or off once the program has started.
  claim every method { @replay.folds == old @replay.folds }

pub fn App.new(name: Str, take library: Library, strokes: [Stroke], folds: Bool = true) -> App {
  require not strokes.is_empty()
  claim result.replay.strokes() == strokes and identical(result.library, library)
  claim result.replay.folds == folds

  replay = Frozen.of(Replay.new(library, strokes, folds))
  finished = Frozen.of(replay.finished_page())
  App { name, notice: unreadable_keys_notice(library), library, replay, finished }
}

fn unreadable_keys_notice(library: Library) -> Text {
  for dictionary in library.dictionaries {
    first = dictionary.unreadable_keys.first() else continue
    count = library.dictionaries.sum(any_one => any_one.unreadable_keys.size)
    return "Not steno, so not used: {count.with_noun("entry", "entries")}, such as \"{first}\" in {dictionary.name}."
  }

  ""
}

pub fn App.stroke_count(self) -> Size { @replay.steps.size }

// The position in `finished` of the phrase that the current stroke ended up in. For a correction or
// a canceled stroke, it's the next phrase, or the size of `finished` if there's none.
pub fn App.finished_index(self) -> Size {
  @finished.value.partition_point(span => @replay.phrases[span.phrase].at < @at)
}

// Stops at the first or the last stroke.
pub fn App.go_to(edit self, at: Int) {
  target = at.clamp(0, @stroke_count() - 1)
  if target != @at { @selected_rival = 0 }
  @at = target
}

pub fn App.open(edit self, dialog: Dialog) {
  @dialog = dialog
  @typed.clear()
}

pub fn App.go_to_typed(edit self) {
  if @typed.trim().replace(",", "").to_int() is some(number) and 1 <= number <= @stroke_count() {
    @go_to(number - 1)
  } else {
    @notice = "The strokes are numbered from 1 to {@stroke_count().with_commas()}."
  }
}

pub fn App.find_typed(edit self) {
  @query = @typed.trim()
  @go_to_occurrence(:forward)
}

pub fn App.go_to_occurrence(edit self, direction: Direction) {
  if @query.is_empty() {
    @notice = "Press / and type the text to find."
    return
  }

  found = landmarks.occurrences(@replay.value, @finished.value, @query)
  @jump(found, direction, "\"{@query}\"")
}

pub fn App.go_to_untranslated(edit self, direction: Direction) {
  @jump(landmarks.untranslated(@replay.value, @finished.value), direction, "Untranslated")
}

pub fn App.go_to_fold(edit self, direction: Direction) {
  @jump(landmarks.folds(@replay.value, @finished.value), direction, "Folds")
}

pub fn App.go_to_rewrite(edit self, direction: Direction) {
  @jump(landmarks.rewrites(@replay.value), direction, "Rewrites")
}

fn App.jump(edit self, strokes: [Size], direction: Direction, what: Str) {
  if landmarks.next(strokes, @at, direction) is some(index) {
    @go_to(strokes[index])
    @notice = "{what}: {(index + 1).with_commas()} of {strokes.size.with_commas()}"
  } else {
    @notice = "{what}: none found"
  }
}

// Starts with the strokes that wrote the current phrase.
pub fn App.open_form(edit self) {
  outline = match @replay.steps[@at].effect {
    :wrote(id) => outline_notation(@replay.phrases[id].outline)
    :canceled(_) | :nothing_to_cancel => ""
  }

  @form = Form { outline, dictionary: @form.dictionary }
  @dialog = :entry
}

pub fn App.try_entry(edit self) {
  proposal = Proposal.parse(@form.dictionary, @form.outline, @form.translation) catch refusal {
    @notice = refusal.message
    return
  }

  @trial = Frozen.of(Trial.run(proposal, @library, @replay.value))
}

pub fn App.close_trial(edit self) { @trial = none }

// `save` is given the dictionaries that the trial started from.
pub fn App.save_trial(edit self, save: fn(Library, Trial) -> SaveResult) {
  claim @replay.strokes() == old @replay.strokes()

  trial = copy @trial else return
  match save(@library, trial.value) {
    :saved => {
      (@library, @replay, @finished) = (trial.library, trial.replay, trial.finished)
      (@trial, @dialog) = (none, none)
      place = @library.title(trial.proposal.dictionary)
      @notice = "Saved {outline_notation(trial.proposal.outline)} in {place}."
    }
    :out_of_date(library) => {
      @replay = Frozen.of(Replay.new(library, @replay.strokes(), @replay.folds))
      @finished = Frozen.of(@replay.finished_page())
      (@library, @trial) = (library, none)
      @notice = "Not saved: a dictionary has changed on disk. It's been read again, so press Enter for a new preview."
    }
    :in_doubt(reason) =>
      @notice = "The entry may or may not have been saved: {reason}. Press s to try again."
    :failed(reason) => @notice = "Couldn't save: {reason}"
  }
}
