// The terms that replay's claims are written in. Some of them say again what the code does, as
// `page_end` does of `last_before`. They have to stay apart from it, or one slip would change both.
part of replay

// What a replay records

spec fn page_end(steps: [Step], count: Int) -> Size? {
  if 0 < count <= steps.size { steps[count - 1].last } else { none }
}

spec fn pending_at(phrases: [Phrase], last: Size?) -> Pending {
  if last is some(id) and id < phrases.size { phrases[id].output.pending } else { typing.at_start }
}

spec fn page_size(phrases: [Phrase], last: Size?) -> Int {
  if last is some(id) and id < phrases.size { phrases[id].depth + 1 } else { 0 }
}

// How much of the end of a page a suffix may respell.
spec fn letters_size(phrases: [Phrase], last: Size?) -> Int {
  if last is some(id) and id < phrases.size { phrases[id].output.pending.letters.size } else { 0 }
}

// The strokes that no correction has canceled. A correction cancels the last one that stands.
spec fn standing(steps: [Step]) -> [Stroke] {
  step = steps.last() else return []
  before = standing(steps[..steps.size - 1])
  if step.stroke != correction { before + [step.stroke] } else { before[..max(before.size - 1, 0)] }
}

// The strokes of all the phrases on the page that ends with `last`.
spec fn strokes_on(phrases: [Phrase], last: Size?) -> [Stroke] {
  decreases phrases.size

  id = last else return []
  if id >= phrases.size { return [] }
  strokes_on(phrases[..id], phrases[id].follows) + phrases[id].outline
}

// The text of that page, if each phrase in turn erases what it says, and then adds its own.
spec fn text_on(phrases: [Phrase], last: Size?) -> [u8] {
  decreases phrases.size

  id = last else return []
  if id >= phrases.size { return [] }
  before = text_on(phrases[..id], phrases[id].follows)
  before[..max(before.size - phrases[id].output.erased, 0)] + phrases[id].output.text.bytes
}

spec fn is_sound_text(phrases: [Phrase], phrase: Phrase) -> Bool {
  phrase.output.stays_within(letters_size(phrases, phrase.follows))
    and phrase.output.size_before() == pending_at(phrases, phrase.follows).tail.size
    and if phrase.reading is :unmatched { phrase.output.pending.letters.is_empty() }
}

// A correction cancels the stroke that wrote the end of the page, and the page then ends as it did
// before that stroke. Any other stroke writes the new end of the page.
spec fn is_sound_step(steps: [Step], phrases: [Phrase], at: Int) -> Bool {
  step = steps.get(at) else return false
  (step.stroke == correction) == (step.effect is not :wrote(_))
    and (if step.last is some(id) { id < phrases.size and phrases[id].at <= at })
    and match step.effect {
      :wrote(id) => step.last == id and phrases[id].at == at
      :canceled(id) => id < phrases.size
        and page_end(steps, at) == id
        and phrases[id].at < at
        and step.last == page_end(steps, phrases[id].at)
      :nothing_to_cancel => page_end(steps, at) is none and step.last is none
    }
}

// Which run a stroke takes

// How the page that ends with `last` would end without its final `count` phrases.
spec fn end_without(phrases: [Phrase], last: Size?, count: Int) -> Size? {
  if count <= 0 { return last }
  id = end_without(phrases, last, count - 1) else return none
  if id < phrases.size { phrases[id].follows } else { none }
}

// The strokes of those final `count` phrases, and then `stroke`.
spec fn run_of(phrases: [Phrase], last: Size?, count: Int, stroke: Stroke) -> [Stroke] {
  if count <= 0 { return [stroke] }
  shorter = run_of(phrases, last, count - 1, stroke)
  id = end_without(phrases, last, count - 1) else return shorter
  if id < phrases.size { phrases[id].outline + shorter } else { shorter }
}

// `outline` is `stroke` and some whole phrases from the end of the page, and no longer run of that
// kind has an entry. If it's a fold or unmatched, then no such run has one, and if it's unmatched,
// it's just the stroke.
spec fn is_longest_match(
  library: Library,
  phrases: [Phrase],
  last: Size?,
  stroke: Stroke,
  outline: [Stroke],
  reading: Reading,
  follows: Size?,
) -> Bool {
  (any count in 0..=phrases.size {
    outline == run_of(phrases, last, count, stroke) and follows == end_without(phrases, last, count)
  })
    and (every count: Size {
      run = run_of(phrases, last, count, stroke)
      if library.has(run) { reading is :entry(_) and run.size <= outline.size }
    })
    and if reading is :unmatched { outline == [stroke] and follows == last }
}

// Each of the reading's entries is the first that the dictionaries have for its strokes. A fold's
// stem and key have exactly the outline's keys between them.
spec fn is_from(library: Library, outline: [Stroke], reading: Reading) -> Bool {
  match reading {
    :entry(entry) => library.look_up(outline) == entry
    :fold(fold) => library.look_up([fold.suffix.key.stroke]) == fold.suffix.entry
      and outline.last() is some(pressed)
      and pressed.without(fold.suffix.key) is some(rest)
      and library.look_up(outline[..outline.size - 1] + [rest]) == fold.stem
    :unmatched => not library.has(outline)
  }
}

// If any fold has both of its entries, the stroke isn't unmatched. If it's read as a fold, no other
// has a longer stem, or as long a stem and an earlier key.
spec fn is_best_fold(
  library: Library,
  phrases: [Phrase],
  last: Size?,
  stroke: Stroke,
  outline: [Stroke],
  reading: Reading,
) -> Bool {
  every key: SuffixKey {
    beats_folds_of(library, phrases, last, stroke, key, outline, reading)
  }
}

spec fn beats_folds_of(
  library: Library,
  phrases: [Phrase],
  last: Size?,
  stroke: Stroke,
  key: SuffixKey,
  outline: [Stroke],
  reading: Reading,
) -> Bool {
  rest = stroke.without(key) else return true
  every count: Size {
    stem = run_of(phrases, last, count, rest)
    if library.has(stem) and library.has([key.stroke]) {
      match reading {
        :entry(_) => true
        :fold(fold) => stem.size < outline.size
          or (stem.size == outline.size and Int(fold.suffix.key) <= Int(key))
        :unmatched => false
      }
    }
  }
}

// What a page reads back as

pub spec fn is_in_order(spans: [Span]) -> Bool {
  every later in 0..spans.size {
    every earlier in 0..later { spans[earlier].phrase < spans[later].phrase }
  }
}

// The spans are those that were typed, apart from case. Each is just the same unless a change of
// case reaches it, and a stroke that no entry matches is the same even then.
spec fn Replay.is_recasing_of(self, typed: [Span], spans: [Span]) -> Bool {
  spans.size == typed.size and every at, span in typed {
    spans[at].phrase == span.phrase
      and casing.differs_only_in_case(span.text.bytes, spans[at].text.bytes)
      and (spans[at] == span or @is_reached(typed, at))
      and if @phrases.get(span.phrase)?.reading is some(:unmatched) { spans[at] == span }
  }
}

// Where the first `count` spans end on the page as it was typed.
spec fn Replay.end_of(self, spans: [Span], count: Int) -> Int {
  pending_at(@phrases, spans.last()?.phrase).tail.size
    - spans.sum(span => span.text.size)
    + spans[..count].sum(span => span.text.size)
}

// Whether that span's phrase, or a later one, changes the case of any of its positions.
spec fn Replay.is_reached(self, spans: [Span], at: Int) -> Bool {
  any later in at..spans.size {
    spans[later].phrase < @phrases.size
      and any change in @phrases[spans[later].phrase].output.changes {
        change.start < @end_of(spans, at + 1) and @end_of(spans, at) < change.end
      }
  }
}

// `typed` has the text of the page that ends with `last`, changes of case count their positions
// from the start of that text, and `spans` differ from it only by those changes.
spec fn Replay.is_page(self, last: Size?, typed: [Span], spans: [Span]) -> Bool {
  typed.flat_map(span => span.text.bytes) == text_on(@phrases, last)
    and pending_at(@phrases, last).tail.size == text_on(@phrases, last).size
    and @is_recasing_of(typed, spans)
}
