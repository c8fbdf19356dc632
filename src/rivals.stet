// The entries that competed for a stroke, and why all but one of them lost.
import ./dictionary { Entry, Library }
import ./replay { Phrase, Replay }
import ./stroke { Outline }

pub type Verdict =
  | wins
  | outranked     // A dictionary with a higher priority has the same outline.
  | splits(Size)  // It's longer, but it would start in the middle of this earlier phrase.
  | shorter

pub data Rival { outline: Outline, entry: Entry, verdict: Verdict }

// A run that ends with the current stroke, and the phrase that it starts in the middle of, if any.
data Tail { outline: Outline, inside: Size? }

// Returns every entry that matches the strokes up to the one that wrote `phrase`. The winner comes
// first, and then the rest from the longest down.
pub fn rivals_of(phrase: Phrase, replay: Replay, library: Library) -> List<Rival> {
  var rivals = List<Rival>()
  for tail in tails(replay, phrase.at, library.max_strokes()) {
    for entry in library.entries_for(tail.outline) {
      rivals.push(Rival { outline: tail.outline, verdict: judge(tail, entry, phrase), entry })
    }
  }

  rivals.sort_by(rival => (rival.verdict is not :wins, -rival.outline.size))
  rivals
}

fn tails(replay: Replay, at: Size, max_strokes: Size) -> List<Tail> {
  var outline: Outline = [replay.steps[at].stroke], next = replay.last_before(at)
  var found: List<Tail> = [Tail { outline, inside: none }]
  while next is some(id) and outline.size < max_strokes {
    for index, earlier in reverse replay.phrases[id].outline {
      outline.insert(0, earlier)
      found.push(Tail { outline, inside: if index > 0 { id } else { none } })
    }

    next = replay.phrases[id].follows
  }

  found
}

fn judge(tail: Tail, entry: Entry, winner: Phrase) -> Verdict {
  if tail.outline.size < winner.outline.size { return :shorter }
  if tail.inside is some(id) { return :splits(id) }
  if winner.reading == :entry(entry) { :wins } else { :outranked }
}
