// Finds the text that an entry's commands act on, where other strokes wrote it.
import ./earlier_text
import ./transcript { Transcript }

// The positions in the finished page of the spans that the one at `index` acts on, in order. For a
// command that changes the last word's case, they hold that word. For any other entry that writes
// no text, it's the span with the next text.
pub fn acted_on(transcript: Transcript, index: Size) -> List<Size> {
  replay = transcript.replay
  page = transcript.finished
  id = page[index].phrase
  output = replay.phrases[id].output
  if output.target is some(start) {
    first = index + 1 - earlier_text.phrases_from(replay, id, start)
    earlier = List.filled_by(index - first, offset => Size(first + offset))
    return earlier.filter(at => not page[at].text.is_empty())
  }

  if not output.text.is_empty() { return [] }
  offset = page[index..].find_where(span => not span.text.is_empty()) else return []
  [index + offset]
}
