// The lemmas that replay's proofs use.
part of replay

// A page doesn't depend on the phrases that were written after it.
proof fn later_phrases_are_ignored(phrases: [Phrase], count: Int, last: Size?) {
  require 0 <= count <= phrases.size, if last is some(id) { id < count }

  claim strokes_on(phrases[..count], last) == strokes_on(phrases, last)
  claim text_on(phrases[..count], last) == text_on(phrases, last)
}

// The letters that a suffix may respell are all on the page, and the tail has the page's size.
proof fn letters_are_on_the_page(replay: Replay, last: Size?) {
  require if last is some(id) { id < replay.phrases.size }
  decreases if last is some(id) { id + 1 } else { 0 }

  claim letters_size(replay.phrases, last) <= text_on(replay.phrases, last).size
  claim pending_at(replay.phrases, last).tail.size == text_on(replay.phrases, last).size

  if last is some(id) { letters_are_on_the_page(replay, replay.phrases[id].follows) }
}

proof fn runs_grow(phrases: [Phrase], last: Size?, few: Int, many: Int, stroke: Stroke) {
  require 0 <= few <= many

  spec short = run_of(phrases, last, few, stroke)
  spec long = run_of(phrases, last, many, stroke)
  claim long == short or long.size > short.size
  claim if end_without(phrases, last, few) is none {
    long == short and end_without(phrases, last, many) is none
  }

  if few < many { runs_grow(phrases, last, few, many - 1, stroke) }
}

proof fn runs_differ_at_the_end(
  phrases: [Phrase],
  last: Size?,
  count: Int,
  one: Stroke,
  other: Stroke,
) {
  spec run = run_of(phrases, last, count, one)
  claim run.last() == one and run_of(phrases, last, count, other) == run[..run.size - 1] + [other]

  if count > 0 { runs_differ_at_the_end(phrases, last, count - 1, one, other) }
}
