// What a stroke did to the text that earlier strokes wrote: what it withdrew, and the word that it
// touched. These only read a replay, and none of them is proved.
import unicode
import ./casing
import ./replay { Replay, Span, text_of }
import ./typing { Attachment }

// The position of a phrase's first stroke. Corrections may lie between that and its last.
pub fn first_stroke_of(replay: Replay, id: Size) -> Size {
  var first = id
  while withdrawn_by(replay, first).first() is some(span) { first = span.phrase }
  replay.phrases[first].at
}

// The text that was taken off the page to make way for a phrase, as it stood then.
pub fn withdrawn_by(replay: Replay, id: Size) -> List<Span> {
  last = replay.last_before(replay.phrases[id].at)
  replay.spans(last, replay.phrase_count(last) - replay.phrases[id].depth)
}

// Whether a phrase changes the case of letters that the phrases before it wrote.
pub fn recases(replay: Replay, id: Size) -> Bool {
  output = replay.phrases[id].output
  not output.changes.is_empty()
    and replay.pending_after(replay.phrases[id].follows).tail
      .is_recased_by(output.erased, output.changes)
}

// The word before and after a phrase's stroke, if that changed the case of an earlier word. It may
// have done so by a command, or by withdrawing one.
pub fn word_recased_by(replay: Replay, id: Size) -> (Text, Text)? {
  start = try word_start(replay, replay.phrases[id].follows)
  involved = [id] + withdrawn_by(replay, id).map(span => span.phrase)
  if not involved.any(
    other => recases(replay, other) and word_start(replay, replay.phrases[other].follows) == start
  ) {
    return none
  }

  before = word_at(replay, replay.last_before(replay.phrases[id].at), start)
  after = word_at(replay, id, start)
  if before == after { none } else { (before, after) }
}

fn word_start(replay: Replay, last: Size?) -> Size? {
  replay.pending_after(last).tail.last_word?.start
}

// The word that was typed at position `start`, as it reads on the page that ends with `last`.
fn word_at(replay: Replay, last: Size?, start: Size) -> Text {
  unicode.split_prefix_where(text_from(replay, last, start), char => casing.continues_word(char)).0
}

// The token that one of a phrase's suffixes was attached to, as it reads once that phrase is
// canceled. Returns none if the token goes with the phrase.
pub fn token_left_by(replay: Replay, id: Size, attachment: Attachment) -> Text? {
  tail = replay.pending_after(replay.phrases[id].follows).tail
  restored = text_from(replay, replay.last_before(replay.phrases[id].at), tail.token_start)
  tokens = unicode.words(restored).map(token => Text(token))
  is_in_token = not tail.text.is_empty()
  if is_in_token and attachment.token_start == tail.token_start { return tokens[0] }

  // The phrase wrote the token, but it may have withdrawn the same one, which then comes back.
  withdrawn = if is_in_token { tokens[1..] } else { tokens[..] }
  Text(try withdrawn.last_where(token => unicode.equals_no_case(token, attachment.token)))
}

// Counts the phrases from `last` back to the one that wrote position `start`. Typing records where
// a word or a token starts, and this is the one walk back to it.
pub fn phrases_from(replay: Replay, last: Size?, start: Size) -> Size {
  var count = 0, next = last
  while next is some(id) {
    count += 1
    if replay.phrases[id].output.start() <= start { break }
    next = replay.phrases[id].follows
  }

  count
}

// The page that ends with `last`, as it now reads, from what was typed at position `start`.
fn text_from(replay: Replay, last: Size?, start: Size) -> Text {
  var spans = replay.typed_spans(last, phrases_from(replay, last, start))
  edit first = spans.first() else return ""

  // It's cut before its case is changed, since that can change its size.
  first.text = Text(first.text[start - replay.phrases[first.phrase].output.start()..])
  text_of(replay.recased(spans))
}
