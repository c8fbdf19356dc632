// The entries and the folds that competed for a stroke, and why each loser lost.
import ./dictionary { Entry, Library }
import ./folding { Suffix, stem_of }
import ./replay { Phrase, Replay }
import ./stroke { Outline, SuffixKey }
import ./transcript { Transcript }

pub type Verdict =
  | wins
  | wins_as_stem
  | wins_as_key
  | outranked     // A dictionary with a higher priority has the same outline.
  | splits(Size)  // It would start in the middle of this earlier phrase.
  | shorter
  | not_as_written  // It's a fold, and an entry matched the stroke as it was written.
  | later_key       // It's a fold, and the one that won has as long a stem and an earlier key.

pub fn Verdict.is_win(self) -> Bool { self is :wins | :wins_as_stem | :wins_as_key }

// A fold that lost has a `suffix`, and then `outline` and `entry` are its stem's.
pub data Rival { outline: Outline, entry: Entry, verdict: Verdict, suffix: Suffix? = none }

// A run that ends with the current stroke, and the phrase that it starts in the middle of, if any.
data Candidate { outline: Outline, inside: Size? }

// Returns every entry and fold that matches the strokes up to the one that wrote `phrase`. What won
// comes first, then the other entries from the longest down, and then the other folds.
pub fn rivals_of(phrase: Phrase, transcript: Transcript) -> List<Rival> {
  replay = transcript.replay.value
  library = transcript.library
  runs = candidates(replay, phrase.at, library.max_strokes())
  var rivals = List<Rival>()
  if phrase.reading is :fold(fold) {
    stem = stem_of(phrase.outline, fold.suffix.key) else panic("a fold has its key")
    rivals.append(part_of_fold(library, stem, fold.stem, :wins_as_stem))
    rivals.append(part_of_fold(library, [fold.suffix.key.stroke], fold.suffix.entry, :wins_as_key))
  }

  for run in runs {
    for entry in library.entries_for(run.outline) {
      rivals.push(Rival { outline: run.outline, verdict: judge(run, entry, phrase), entry })
    }
  }

  rivals.sort_by(rival => (not rival.verdict.is_win(), -rival.outline.size))
  if replay.folds {
    for _, run in reverse runs { rivals.append(lost_folds(library, run, phrase)) }
  }

  rivals
}

// The entry that a fold used for its stem or its key, and those that it outranked.
fn part_of_fold(library: Library, outline: Outline, used: Entry, win: Verdict) -> List<Rival> {
  library.entries_for(outline).map(entry => {
    Rival { outline, entry, verdict: if entry == used { win } else { :outranked } }
  })
}

fn lost_folds(library: Library, run: Candidate, winner: Phrase) -> List<Rival> {
  SuffixKey.all.filter_map(key => {
    outline = try stem_of(run.outline, key)
    suffix = Suffix { key, entry: try library.look_up([key.stroke]) }
    entry = try library.look_up(outline)
    Rival { outline, entry, suffix, verdict: try why_fold_lost(run, key, winner) }
  })
}

fn candidates(replay: Replay, at: Size, max_strokes: Size) -> List<Candidate> {
  var outline: Outline = [replay.steps[at].stroke], next = replay.last_before(at)
  var found: List<Candidate> = [Candidate { outline, inside: none }]
  while next is some(id) and outline.size < max_strokes {
    for index, earlier in reverse replay.phrases[id].outline {
      outline.insert(0, earlier)
      found.push(Candidate { outline, inside: if index > 0 { id } else { none } })
    }

    next = replay.phrases[id].follows
  }

  found
}

fn judge(run: Candidate, entry: Entry, winner: Phrase) -> Verdict {
  // A shorter entry would still have beaten a fold, if it didn't split a phrase.
  if winner.reading is :entry(_) and run.outline.size < winner.outline.size { return :shorter }
  if run.inside is some(id) { return :splits(id) }
  if winner.reading == :entry(entry) { :wins } else { :outranked }
}

// Returns none for the fold that won.
fn why_fold_lost(run: Candidate, key: SuffixKey, winner: Phrase) -> Verdict? {
  if winner.reading is :entry(_) { return :not_as_written }
  if run.inside is some(id) { return :splits(id) }
  if run.outline.size < winner.outline.size { return :shorter }
  if winner.reading is :fold(fold) and fold.suffix.key == key { none } else { :later_key }
}
