// Which of a preview's passages are called "this passage": those that hold the current stroke, or
// text that its entry acts on.
import ./earlier_text
import ./passages { Passage }
import ./transcript { Transcript }

// Whether each passage is this one, at stroke `at`. `transcript` is today's, without the new entry.
pub fn marks(transcript: Transcript, at: Size, changed: [Passage]) -> List<Bool> {
  reached = acted_on(transcript, at)
  changed.map(passage => {
    next = reached.get(reached.partition_point(index => index < passage.start.before))
    holds_stroke(transcript, passage, at) or (next is some(index) and index < passage.end.before)
  })
}

// The positions of a passage's first and last strokes.
pub fn stroke_range(transcript: Transcript, passage: Passage) -> (Size, Size) {
  first = transcript.finished.value[passage.start.before].phrase
  last = transcript.finished.value[passage.end.before - 1].phrase
  (earlier_text.first_stroke_of(transcript.replay.value, first), transcript.replay.phrases[last].at)
}

// A correction or a canceled stroke is in a passage only if the passage began before it.
fn holds_stroke(transcript: Transcript, passage: Passage, at: Size) -> Bool {
  passage.start.before <= transcript.finished_index(at) < passage.end.before
    and stroke_range(transcript, passage).0 <= at
}

// The positions in the finished page of the other spans that a stroke's entry acts on, in order.
// For a command that changes the last word's case, they hold that word. For any other entry that
// writes no text, it's the span with the next text.
fn acted_on(transcript: Transcript, at: Size) -> List<Size> {
  replay = transcript.replay.value
  if replay.steps[at].effect is not :wrote(_) or replay.canceled_by.has(at) { return [] }

  page = transcript.finished.value
  index = transcript.finished_index(at)
  output = replay.phrases[page[index].phrase].output
  if output.target is some(start) {
    first = index + 1 - earlier_text.phrases_from(replay, page[index].phrase, start)
    earlier = List.filled_by(index - first, offset => Size(first + offset))
    return earlier.filter(position => not page[position].text.is_empty())
  }

  if not output.text.is_empty() { return [] }
  offset = page[index..].find_where(span => not span.text.is_empty()) else return []
  [index + offset]
}
