// Replays strokes through the dictionaries, and keeps what the page held after each one.
//
// A phrase never changes once it's written. It names the phrase that it follows, so the whole page
// at any stroke is known from its last phrase. A longer match follows an earlier phrase, which
// withdraws the ones between, and a correction just goes back to an earlier last phrase.
import ./dictionary { Entry, Library }
import ./stroke { Outline, Stroke, correction }
import ./typing { Output, Pending }

// A run of strokes and its text. `entry` is none for a stroke that has no translation.
pub data Phrase {
  outline: Outline,
  entry: Entry?,
  output: Output,
  // The stroke that wrote it, which is the last of its outline.
  at: Size,
  // The phrase before it on the page, and how many are before it.
  follows: Size?,
  depth: Size,
}

// Each case holds a position in `phrases`.
pub type Effect = wrote(Size) | canceled(Size) | nothing_to_cancel

// `last` is the phrase that ends the page after this stroke.
pub data Step { stroke: Stroke, effect: Effect, last: Size? }

// The text that a phrase has on the page, with its space, and after any respelling by a suffix.
pub data Span { phrase: Size, text: Text }

pub type Replay {
  pub readonly steps: List<Step> = [],
  pub readonly phrases: List<Phrase> = [],
  // For each stroke that was canceled, the correction that did it.
  pub readonly canceled_by: Map<Size, Size> = Map(),
}

pub fn Replay.new(library: Library, strokes: [Stroke]) -> Replay {
  var replay = Replay {}
  for stroke in strokes { replay.press(library, stroke) }
  replay
}

fn Replay.press(edit self, library: Library, stroke: Stroke) {
  if stroke == correction { @correct() } else { @translate(library, stroke) }
}

fn Replay.correct(edit self) {
  step = if @last_before(@steps.size) is some(id) {
    @canceled_by[@phrases[id].at] = @steps.size
    Step { stroke: correction, effect: :canceled(id), last: @last_before(@phrases[id].at) }
  } else {
    Step { stroke: correction, effect: :nothing_to_cancel, last: none }
  }

  @steps.push(step)
}

fn Replay.translate(edit self, library: Library, stroke: Stroke) {
  Match { outline, entry, follows } = @longest_match(library, stroke)
  before = @pending_after(follows)
  output = if entry is some(found) {
    typing.type_translation(before, found.translation)
  } else {
    typing.type_raw(before, stroke.notation())
  }

  id = @phrases.size
  depth = @phrase_count(follows)
  @phrases.push(Phrase { outline, entry, output, at: @steps.size, follows, depth })
  @steps.push(Step { stroke, effect: :wrote(id), last: id })
}

data Match { outline: Outline, entry: Entry?, follows: Size? }

// Tries the stroke alone, then with the last phrase's strokes before it, then with the last two
// phrases' and so on.
fn Replay.longest_match(self, library: Library, stroke: Stroke) -> Match {
  max_strokes = library.max_strokes()
  var run: Outline = [stroke], follows = @last_before(@steps.size)
  var best = Match { outline: run, entry: library.look_up(run), follows }
  while follows is some(id) and run.size < max_strokes {
    run = @phrases[id].outline + run
    follows = @phrases[id].follows
    if library.look_up(run) is some(entry) { best = Match { outline: run, entry, follows } }
  }

  best
}

pub fn Replay.strokes(self) -> List<Stroke> { @steps.map(step => step.stroke) }

// The phrase that ended the page before stroke `at`. Pass the number of strokes for the final one.
pub fn Replay.last_before(self, at: Size) -> Size? {
  if at == 0 { none } else { @steps[at - 1].last }
}

pub fn Replay.pending_after(self, last: Size?) -> Pending {
  if last is some(id) { @phrases[id].output.pending } else { typing.at_start }
}

// How many phrases are on the page that ends with this one.
pub fn Replay.phrase_count(self, last: Size?) -> Size {
  if last is some(id) { @phrases[id].depth + 1 } else { 0 }
}

// Returns the final `count` phrases of the page that ends with `last`, in reading order.
pub fn Replay.spans(self, last: Size?, count: Size) -> List<Span> {
  var spans = List<Span>(), next = last, to_erase = 0
  while next is some(id) and spans.size < count {
    output = @phrases[id].output
    cut = min(to_erase, output.text.size)
    spans.push(Span { phrase: id, text: output.text[..output.text.size - cut] })
    to_erase += output.erased - cut
    next = @phrases[id].follows
  }

  spans.reverse()
  spans
}

// The position of a phrase's first stroke. Corrections may lie between that and its last.
pub fn Replay.first_stroke_of(self, id: Size) -> Size {
  var first = id
  while @withdrawn_by(first).first() is some(span) { first = span.phrase }
  @phrases[first].at
}

// The text that was taken off the page to make way for a phrase, as it stood then.
pub fn Replay.withdrawn_by(self, id: Size) -> List<Span> {
  last = @last_before(@phrases[id].at)
  @spans(last, @phrase_count(last) - @phrases[id].depth)
}

// The whole page as it stood before stroke `at`.
pub fn Replay.page_before(self, at: Size) -> List<Span> {
  last = @last_before(at)
  @spans(last, @phrase_count(last))
}

pub fn Replay.finished_page(self) -> List<Span> { @page_before(@steps.size) }

pub fn text_of(spans: [Span]) -> Text {
  var text = ""
  for span in spans { text.add(span.text) }
  text
}
