// Replays strokes through the dictionaries, and keeps what the page held after each one.
//
// A phrase never changes once it's written. It names the phrase that it follows, so the whole page
// at any stroke is known from its last phrase. A longer match follows an earlier phrase, which
// withdraws the ones between, and a correction just goes back to an earlier last phrase.
part replay/specs, proofs/replay

import ./casing { Change }
import ./dictionary { Entry, Library }
import ./folding { Fold, Suffix }
import ./stroke { Outline, Stroke, SuffixKey, correction }
import ./typing { Output, Pending }

// What the dictionaries make of a run of strokes.
pub type Reading = entry(Entry) | fold(Fold) | unmatched

// A run of strokes, as they were written, and its text. A whole fold is one phrase.
pub data Phrase {
  outline: Outline,
  reading: Reading,
  output: Output,
  // The stroke that wrote it, which is the last of its outline.
  at: Size,
  // The phrase before it on the page, and how many are before it.
  follows: Size?,
  depth: Size,
}

// Whether it's a number stroke that was written as its digits, since no entry matches it.
pub fn Phrase.is_number(self) -> Bool {
  @reading is :unmatched and @outline is [stroke] and stroke.digits() is not none
}

pub fn Phrase.is_untranslated(self) -> Bool { @reading is :unmatched and not @is_number() }

// Each case holds a position in `phrases`.
pub type Effect = wrote(Size) | canceled(Size) | nothing_to_cancel

// `last` is the phrase that ends the page after this stroke.
pub data Step { stroke: Stroke, effect: Effect, last: Size? }

// The text that a phrase has on the page, with its space, after any respelling by a suffix and any
// change of case by a command.
pub data Span { phrase: Size, text: Text }

pub type Replay {
  // Whether a stroke that no entry matches is tried as a fold.
  pub readonly folds: Bool,
  pub readonly steps: List<Step> = [],
  pub readonly phrases: List<Phrase> = [],
  // For each stroke that was canceled, the correction that did it.
  pub readonly canceled_by: Map<Size, Size> = Map(),
}
  claim every id, phrase in @phrases {
    phrase.at < @steps.size
      and @steps[phrase.at].effect == :wrote(id)
      and if phrase.follows is some(earlier) { earlier < id }
  }
  claim every phrase in @phrases { is_sound_text(@phrases, phrase) }
  claim every at in 0..@steps.size { is_sound_step(@steps, @phrases, at) }
  claim every phrase in @phrases { phrase.depth == page_size(@phrases, phrase.follows) }
  claim every at in 0..=@steps.size {
    strokes_on(@phrases, page_end(@steps, at)) == standing(@steps[..at])
  }

// The page after a correction, and all that's pending there, are as they were before the stroke
// that wrote its last phrase.
pub proof fn correction_restores_the_page(replay: Replay, at: Size, id: Size) {
  require at < replay.steps.size, replay.steps[at].stroke == correction
  require replay.last_before(at) == id

  spec canceled = replay.phrases[id].at
  claim replay.page_before(at + 1) == replay.page_before(canceled)
  claim replay.pending_after(replay.last_before(at + 1))
    == replay.pending_after(replay.last_before(canceled))
}

pub fn Replay.new(library: Library, strokes: [Stroke], folds: Bool = true) -> Replay {
  claim result.steps.size == strokes.size and result.folds == folds
  claim every at, step in result.steps { step.stroke == strokes[at] }
  claim every phrase in result.phrases { is_from(library, phrase.outline, phrase.reading) }

  // Whatever the dictionaries say, each stroke but a correction writes one phrase.
  claim result.phrases.map(phrase => Int(phrase.at))
    == range_list(0, strokes.size).filter(at => strokes[at] != correction)

  // Each stroke takes the longest run that has an entry, on the page as it stood.
  claim every id, phrase in result.phrases {
    is_longest_match(
      library,
      result.phrases[..id],
      page_end(result.steps, phrase.at),
      strokes[phrase.at],
      phrase.outline,
      phrase.reading,
      phrase.follows,
    )
  }

  // Failing that, it takes the best fold if there is one, unless folding is off.
  claim every id, phrase in result.phrases {
    if not folds {
      phrase.reading is not :fold(_)
    } else {
      is_best_fold(
        library,
        result.phrases[..id],
        page_end(result.steps, phrase.at),
        strokes[phrase.at],
        phrase.outline,
        phrase.reading,
      )
    }
  }

  // Each phrase is its entries' words, a number or raw steno, typed with what was pending.
  claim every phrase in result.phrases {
    before = pending_at(result.phrases, phrase.follows)
    phrase.output == match phrase.reading {
      :entry(used) => typing.type_translation(before, used.translation)
      :fold(used) => typing.type_fold(before, used.stem.translation, used.suffix.entry.translation)
      :unmatched => type_unmatched(before, strokes[phrase.at])
    }
  }

  var replay = Replay { folds }
  for stroke in strokes { replay.press(library, stroke) }
  replay
}

fn Replay.press(edit self, library: Library, stroke: Stroke) {
  if stroke == correction { @correct() } else { @translate(library, stroke) }
}

fn Replay.correct(edit self) {
  step = if @last_before(@steps.size) is some(id) {
    @canceled_by[@phrases[id].at] = @steps.size
    Step { stroke: correction, effect: :canceled(id), last: @last_before(@phrases[id].at) }
  } else {
    Step { stroke: correction, effect: :nothing_to_cancel, last: none }
  }

  // The canceled stroke added just itself to those that stood, and the earlier pages don't change.
  spec earlier = @steps
  if @last_before(@steps.size) is some(id) {
    spec at = @phrases[id].at
    prove standing(@steps[..at + 1]) == standing(@steps[..at]) + [@steps[at].stroke]
    prove strokes_on(@phrases, id) == standing(@steps[..at + 1])
  }

  prove standing(@steps) == strokes_on(@phrases, page_end(@steps, @steps.size))
  @steps.push(step)
  prove standing(@steps) == strokes_on(@phrases, step.last)
  prove every at in 0..=earlier.size {
    @steps[..at] == earlier[..at] and page_end(@steps, at) == page_end(earlier, at)
  }
}

fn Replay.translate(edit self, library: Library, stroke: Stroke) {
  require stroke != correction

  // The page now ends with the best match, in its entries' words, as digits or as raw steno.
  spec best = old @best_match(library, stroke)
  claim @phrases.size == old @phrases.size + 1
    and page_end(@steps, @steps.size) == old @phrases.size
  claim @phrases.last() is some(new)
    and (new.outline, new.reading, new.follows) == (best.outline, best.reading, best.follows)
    and match new.reading {
      :entry(used) =>
        new.output == typing.type_translation(@pending_after(new.follows), used.translation)
      :fold(used) => new.output == typing.type_fold(
        @pending_after(new.follows),
        used.stem.translation,
        used.suffix.entry.translation,
      )
      :unmatched => new.output.text.ends_with(stroke.digits() else stroke.notation())
    }

  Match { outline, reading, follows } = @best_match(library, stroke)
  before = @pending_after(follows)
  output = match reading {
    :entry(entry) => typing.type_translation(before, entry.translation)
    :fold(fold) => typing.type_fold(before, fold.stem.translation, fold.suffix.entry.translation)
    :unmatched => type_unmatched(before, stroke)
  }

  id = @phrases.size
  depth = @phrase_count(follows)

  // The new page has one more stroke than the last, and the earlier pages don't change.
  spec earlier = @steps
  spec written = @phrases
  @phrases.push(Phrase { outline, reading, output, at: @steps.size, follows, depth })
  @steps.push(Step { stroke, effect: :wrote(id), last: id })
  prove standing(@steps) == strokes_on(@phrases, id)
  prove every at in 0..=earlier.size {
    @steps[..at] == earlier[..at]
      and page_end(@steps, at) == page_end(earlier, at)
      and strokes_on(@phrases, page_end(earlier, at)) == strokes_on(written, page_end(earlier, at))
  }
}

fn type_unmatched(before: Pending, stroke: Stroke) -> Output {
  claim result.text.ends_with(stroke.digits() else stroke.notation())

  match stroke.digits() {
    some(digits) => typing.type_number(before, digits)
    none => typing.type_raw(before, stroke.notation())
  }
}

data Match { outline: Outline, reading: Reading, follows: Size? }

// An entry that matches the stroke as it was written beats any fold.
fn Replay.best_match(self, library: Library, stroke: Stroke) -> Match {
  spec top = page_end(@steps, @steps.size)
  claim is_from(library, result.outline, result.reading)
  claim strokes_on(@phrases, result.follows) + result.outline
    == strokes_on(@phrases, top) + [stroke]
  claim is_longest_match(
    library, @phrases, top, stroke, result.outline, result.reading, result.follows,
  )
  claim if @folds {
    is_best_fold(library, @phrases, top, stroke, result.outline, result.reading)
  } else {
    result.reading is not :fold(_)
  }

  var best = @longest_match(library, stroke)
  if best.reading is not :unmatched or not @folds { return best }
  for key in SuffixKey.all {
    folded = @longest_fold(library, stroke, key) else continue
    if best.reading is :unmatched or folded.outline.size > best.outline.size { best = folded }
  }

  best
}

// Returns the fold of this key that has the longest stem. Its outline has the key put back.
fn Replay.longest_fold(self, library: Library, stroke: Stroke, key: SuffixKey) -> Match? {
  spec top = page_end(@steps, @steps.size)
  claim if result is some(found) {
    found.reading is :fold(fold)
      and fold.suffix.key == key
      and is_from(library, found.outline, found.reading)
  }

  claim if result is some(found) {
    strokes_on(@phrases, found.follows) + found.outline == strokes_on(@phrases, top) + [stroke]
  }

  claim if result is some(found) {
    any count in 0..=@phrases.size {
      found.outline == run_of(@phrases, top, count, stroke)
        and found.follows == end_without(@phrases, top, count)
    }
  }

  claim match result {
    some(found) => beats_folds_of(library, @phrases, top, stroke, key, found.outline, found.reading)
    none => beats_folds_of(library, @phrases, top, stroke, key, [stroke], :unmatched)
  }

  rest = try stroke.without(key)
  suffix = Suffix { key, entry: try library.look_up([key.stroke]) }
  Match { outline, reading, follows } = @longest_match(library, rest)
  :entry(stem) = reading else return none
  prove every count: Size {
    run = run_of(@phrases, top, count, rest)
    run.last() == rest and run_of(@phrases, top, count, stroke) == run[..run.size - 1] + [stroke]
  } by {
    runs_differ_at_the_end(@phrases, top, count, rest, stroke)
  }

  written = outline[..outline.size - 1] + [stroke]
  Match { outline: written, reading: :fold(Fold { stem, suffix }), follows }
}

// Tries the stroke alone, then with the last phrase's strokes before it, then with the last two
// phrases' and so on.
fn Replay.longest_match(self, library: Library, stroke: Stroke) -> Match {
  spec top = page_end(@steps, @steps.size)
  claim result.reading is not :fold(_) and is_from(library, result.outline, result.reading)
  claim if result.reading is :unmatched { result.outline == [stroke] and result.follows == top }
  claim strokes_on(@phrases, result.follows) + result.outline
    == strokes_on(@phrases, top) + [stroke]
  claim every count: Size {
    run = run_of(@phrases, top, count, stroke)
    if library.has(run) {
      result.reading is :entry(_) and run.size <= result.outline.size
    }
  }

  claim any count in 0..=@phrases.size {
    result.outline == run_of(@phrases, top, count, stroke)
      and result.follows == end_without(@phrases, top, count)
  }

  max_strokes = library.max_strokes()
  var run: Outline = [stroke], follows = @last_before(@steps.size)
  var best = Match { outline: run, reading: :unmatched, follows }
  if library.look_up(run) is some(entry) { best.reading = :entry(entry) }
  spec var tried = 0
  spec var matched = 0
  while follows is some(id) and run.size < max_strokes {
    invariant 0 <= matched <= tried <= @phrases.size
    invariant if follows is some(next) { next + tried < @phrases.size }
    invariant run == run_of(@phrases, top, tried, stroke)
    invariant follows == end_without(@phrases, top, tried)
    invariant best.outline == run_of(@phrases, top, matched, stroke)
    invariant best.follows == end_without(@phrases, top, matched)
    invariant best.outline.size <= run.size
    invariant strokes_on(@phrases, follows) + run == strokes_on(@phrases, top) + [stroke]
    invariant strokes_on(@phrases, best.follows) + best.outline
      == strokes_on(@phrases, top) + [stroke]
    invariant every count in 0..=tried {
      shorter = run_of(@phrases, top, count, stroke)
      if library.has(shorter) {
        best.reading is :entry(_) and shorter.size <= best.outline.size
      }
    }

    spec tried += 1
    run = @phrases[id].outline + run
    follows = @phrases[id].follows
    if library.look_up(run) is some(entry) {
      best = Match { outline: run, reading: :entry(entry), follows }
      spec matched = tried
    }
  }

  // No run that's left untried can be in a dictionary, unless it's the last one over again.
  prove every count: Size {
    longer = run_of(@phrases, top, count, stroke)
    if count > tried { longer == run or longer.size > max_strokes }
  } by {
    if count > tried { runs_grow(@phrases, top, tried, count, stroke) }
  }

  best
}

pub fn Replay.strokes(self) -> List<Stroke> {
  claim result.size == @steps.size and every at, step in @steps { result[at] == step.stroke }

  @steps.map(step => step.stroke)
}

// The phrase that ended the page before stroke `at`. Pass the number of strokes for the final one.
pub fn Replay.last_before(self, at: Size) -> Size? {
  if at == 0 { none } else { @steps[at - 1].last }
}

pub fn Replay.pending_after(self, last: Size?) -> Pending {
  if last is some(id) { @phrases[id].output.pending } else { typing.at_start }
}

// How many phrases are on the page that ends with this one.
pub fn Replay.phrase_count(self, last: Size?) -> Size {
  if last is some(id) { @phrases[id].depth + 1 } else { 0 }
}

// Returns the final `count` phrases of the page that ends with `last`, in reading order.
pub fn Replay.spans(self, last: Size?, count: Size) -> List<Span> {
  claim is_in_order(result) and @is_recasing_of(@typed_spans(last, count), result)

  @recased(@typed_spans(last, count))
}

// Applies the changes of case that these phrases made. They have to be the end of a page.
pub fn Replay.recased(self, take spans: List<Span>) -> List<Span> {
  claim @is_recasing_of(old spans, result)

  last = spans.last()?.phrase
  var ends = List<Int>(), end = @pending_after(last).tail.size - spans.sum(span => span.text.size)
  var changes = Map<Size, List<Change>>()
  for at, span in spans {
    invariant ends.size == at and end == @end_of(spans, at)
    invariant every index in 0..at {
      ends[index] == @end_of(spans, index + 1) and ends[index] <= end
    }

    invariant ends.is_sorted()
    invariant every index, _ in changes { @is_reached(spans, index) }

    end += span.text.size
    ends.push(end)
    for change in @phrases[span.phrase].output.changes {
      for index in ends.partition_point(other => other <= change.start)..ends.size {
        if ends[index] - spans[index].text.size >= change.end { break }
        changes.get_or_insert(index, []).push(change)
      }
    }
  }

  for index, own in changes {
    invariant @is_recasing_of(old spans, spans)
    invariant every at, span in spans {
      if _rest.has(at) { span == (old spans)[at] }
    }

    edit span = spans[index]
    if @phrases[span.phrase].reading is :unmatched { continue }
    span.text = casing.recased(span.text, ends[index] - span.text.size, own)
  }

  spans
}

// The same spans, in the case that they were typed in.
pub fn Replay.typed_spans(self, last: Size?, count: Size) -> List<Span> {
  // Nothing that comes later takes a letter or a digit from a stroke that no entry matches.
  claim every span in result {
    span.phrase < @phrases.size
      and if @phrases[span.phrase].reading is :unmatched {
        span.text == @phrases[span.phrase].output.text
      }
  }

  // A span has no text but what its own phrase typed.
  claim every span in result {
    span.text.bytes.is_prefix_of(@phrases[span.phrase].output.text.bytes)
  }

  // None is left out: the last is `last`, and each follows the one before it.
  claim result.size == min(count, page_size(@phrases, last))
  claim if result.last() is some(span) { last == span.phrase }
  claim every at in 1..result.size { @phrases[result[at].phrase].follows == result[at - 1].phrase }
  claim is_in_order(result)

  // A whole page has all of its phrases' strokes, and all of their text.
  claim if count >= page_size(@phrases, last) {
    result.flat_map(span => @phrases[span.phrase].outline) == strokes_on(@phrases, last)
  }

  claim if count >= page_size(@phrases, last) {
    result.flat_map(span => span.text.bytes) == text_on(@phrases, last)
  }

  var spans = List<Span>(), next = last, to_erase = 0
  while next is some(id) and spans.size < count {
    invariant 0 <= to_erase <= word_size(@phrases, next)
    invariant spans.size <= count
      and spans.size + page_size(@phrases, next) == page_size(@phrases, last)
    invariant every span in spans {
      span.phrase < @phrases.size and if next is some(earlier) { earlier < span.phrase }
    }

    invariant every earlier, span in spans {
      every later in 0..earlier { span.phrase < spans[later].phrase }
    }

    invariant strokes_on(@phrases, next)
        + spans.reversed().flat_map(span => @phrases[span.phrase].outline)
      == strokes_on(@phrases, last)
    invariant next == if spans.last() is some(span) { @phrases[span.phrase].follows } else { last }
    invariant if spans.first() is some(span) { last == span.phrase }
    invariant every at in 1..spans.size {
      @phrases[spans[at - 1].phrase].follows == spans[at].phrase
    }

    invariant to_erase <= text_on(@phrases, next).size
    invariant text_on(@phrases, next)[..text_on(@phrases, next).size - to_erase]
        + spans.reversed().flat_map(span => span.text.bytes)
      == text_on(@phrases, last)

    output = @phrases[id].output
    proof word_is_on_the_page(self, @phrases[id].follows)
    proof later_phrases_are_ignored(@phrases, id, @phrases[id].follows)
    cut = min(to_erase, output.text.size)
    spans.push(Span { phrase: id, text: output.text[..output.text.size - cut] })
    to_erase += output.erased - cut
    next = @phrases[id].follows
  }

  spans.reverse()
  spans
}

// The whole page as it stood before stroke `at`.
pub fn Replay.page_before(self, at: Size) -> List<Span> {
  // Every stroke that hasn't been canceled is on the page, once and in order.
  claim result.flat_map(span => @phrases[span.phrase].outline) == standing(@steps[..at])

  // It's all that their entries typed, apart from the case that commands have changed.
  spec end = page_end(@steps, at)
  claim @is_page(end, @typed_spans(end, @phrase_count(end)), result)

  proof word_is_on_the_page(self, page_end(@steps, at))
  last = @last_before(at)
  @spans(last, @phrase_count(last))
}

pub fn Replay.finished_page(self) -> List<Span> {
  claim result.flat_map(span => @phrases[span.phrase].outline) == standing(@steps)
  spec end = page_end(@steps, @steps.size)
  claim @is_page(end, @typed_spans(end, @phrase_count(end)), result)

  @page_before(@steps.size)
}

pub fn text_of(spans: [Span]) -> Text {
  claim result.bytes == spans.flat_map(span => span.text.bytes)

  var text = ""
  for span in spans { text.add(span.text) }
  text
}
