// Finds the text that an entry's commands act on, where other strokes wrote it.
import ./earlier_text
import ./markup
import ./replay { Phrase, Replay, Span }

// The positions in `page` of the spans that the one at `index` acts on, in order. For a command
// that changes the last word's case, they hold that word. For any other entry that writes no text,
// it's the span with the next text.
pub fn acted_on(replay: Replay, page: [Span], index: Size) -> List<Size> {
  phrase = replay.phrases[page[index].phrase]
  if changes_last_word(phrase) { return earlier_spans_of_word(replay, page, index) }
  if not phrase.output.text.is_empty() { return [] }
  offset = page[index..].find_where(span => not span.text.is_empty()) else return []
  [index + offset]
}

fn changes_last_word(phrase: Phrase) -> Bool {
  parts = match phrase.reading {
    :entry(entry) => markup.parse(entry.translation)
    :fold(fold) => markup.parse(fold.stem.translation) + markup.parse(fold.suffix.entry.translation)
    :unmatched => []
  }

  parts.any(part => part is :recase(_))
}

fn earlier_spans_of_word(replay: Replay, page: [Span], index: Size) -> List<Size> {
  start = replay.phrases[page[index].phrase].output.changes.first()?.start else return []
  first = index + 1 - earlier_text.phrases_from(replay, page[index].phrase, start)
  List
    .filled_by(index - first, offset => Size(first + offset))
    .filter(at => not page[at].text.is_empty())
}
