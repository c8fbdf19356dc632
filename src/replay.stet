// Replays strokes through the dictionaries, and keeps what the page held after each one.
//
// A phrase never changes once it's written. It names the phrase that it follows, so the whole page
// at any stroke is known from its last phrase. A longer match follows an earlier phrase, which
// withdraws the ones between, and a correction just goes back to an earlier last phrase.
//
// This file records the strokes. With its parts, it's the proved core of the program.
part replay/matching, replay/pages, replay/specs, proofs/replay

import ./casing { Change }
import ./dictionary { Entry, Library }
import ./folding { Fold, Suffix }
import ./stroke { Outline, Stroke, SuffixKey, correction }
import ./typing { Output, Pending }

// What the dictionaries make of a run of strokes.
pub type Reading = entry(Entry) | fold(Fold) | unmatched

// A run of strokes, as they were written, and its text. A whole fold is one phrase.
pub data Phrase {
  outline: Outline,
  reading: Reading,
  output: Output,
  // The stroke that wrote it, which is the last of its outline.
  at: Size,
  // The phrase before it on the page, and how many are before it.
  follows: Size?,
  depth: Size,
}

// Whether it's a number stroke that was written as its digits, since no entry matches it.
pub fn Phrase.is_number(self) -> Bool {
  @reading is :unmatched and @outline is [stroke] and stroke.digits() is not none
}

pub fn Phrase.is_untranslated(self) -> Bool { @reading is :unmatched and not @is_number() }

// Each case holds a position in `phrases`.
pub type Effect = wrote(Size) | canceled(Size) | nothing_to_cancel

// `last` is the phrase that ends the page after this stroke.
pub data Step { stroke: Stroke, effect: Effect, last: Size? }

pub type Replay {
  // Whether a stroke that no entry matches is tried as a fold.
  pub readonly folds: Bool,
  pub readonly steps: List<Step> = [],
  pub readonly phrases: List<Phrase> = [],
  // For each stroke that was canceled, the correction that did it.
  pub readonly canceled_by: Map<Size, Size> = Map(),
}
  claim every id, phrase in @phrases {
    phrase.at < @steps.size
      and @steps[phrase.at].effect == :wrote(id)
      and if phrase.follows is some(earlier) { earlier < id }
  }
  claim every phrase in @phrases { is_sound_text(@phrases, phrase) }
  claim every at in 0..@steps.size { is_sound_step(@steps, @phrases, at) }
  claim every phrase in @phrases { phrase.depth == page_size(@phrases, phrase.follows) }
  claim every at in 0..=@steps.size {
    strokes_on(@phrases, page_end(@steps, at)) == standing(@steps[..at])
  }

// The page after a correction, and all that's pending there, are as they were before the stroke
// that wrote its last phrase.
pub proof fn correction_restores_the_page(replay: Replay, at: Size, id: Size) {
  require at < replay.steps.size, replay.steps[at].stroke == correction
  require replay.last_before(at) == id

  spec canceled = replay.phrases[id].at
  claim replay.page_before(at + 1) == replay.page_before(canceled)
  claim replay.pending_after(replay.last_before(at + 1))
    == replay.pending_after(replay.last_before(canceled))
}

pub fn Replay.new(library: Library, strokes: [Stroke], folds: Bool = true) -> Replay {
  claim result.steps.size == strokes.size and result.folds == folds
  claim every at, step in result.steps { step.stroke == strokes[at] }
  claim every phrase in result.phrases { is_from(library, phrase.outline, phrase.reading) }

  // Whatever the dictionaries say, each stroke but a correction writes one phrase.
  claim result.phrases.map(phrase => Int(phrase.at))
    == range_list(0, strokes.size).filter(at => strokes[at] != correction)

  // Each stroke takes the longest run that has an entry, on the page as it stood.
  claim every id, phrase in result.phrases {
    is_longest_match(
      library,
      result.phrases[..id],
      page_end(result.steps, phrase.at),
      strokes[phrase.at],
      phrase.outline,
      phrase.reading,
      phrase.follows,
    )
  }

  // Failing that, it takes the best fold if there is one, unless folding is off.
  claim every id, phrase in result.phrases {
    if not folds {
      phrase.reading is not :fold(_)
    } else {
      is_best_fold(
        library,
        result.phrases[..id],
        page_end(result.steps, phrase.at),
        strokes[phrase.at],
        phrase.outline,
        phrase.reading,
      )
    }
  }

  // Each phrase is its entries' words, a number or raw steno, typed with what was pending.
  claim every phrase in result.phrases {
    before = pending_at(result.phrases, phrase.follows)
    phrase.output == match phrase.reading {
      :entry(used) => typing.type_translation(before, used.translation)
      :fold(used) => typing.type_fold(before, used.stem.translation, used.suffix.entry.translation)
      :unmatched => type_unmatched(before, strokes[phrase.at])
    }
  }

  var replay = Replay { folds }
  for stroke in strokes { replay.press(library, stroke) }
  replay
}

fn Replay.press(edit self, library: Library, stroke: Stroke) {
  if stroke == correction { @correct() } else { @translate(library, stroke) }
}

fn Replay.correct(edit self) {
  step = if @last_before(@steps.size) is some(id) {
    @canceled_by[@phrases[id].at] = @steps.size
    Step { stroke: correction, effect: :canceled(id), last: @last_before(@phrases[id].at) }
  } else {
    Step { stroke: correction, effect: :nothing_to_cancel, last: none }
  }

  // The canceled stroke added just itself to those that stood, and the earlier pages don't change.
  spec earlier = @steps
  if @last_before(@steps.size) is some(id) {
    spec at = @phrases[id].at
    prove standing(@steps[..at + 1]) == standing(@steps[..at]) + [@steps[at].stroke]
    prove strokes_on(@phrases, id) == standing(@steps[..at + 1])
  }

  prove standing(@steps) == strokes_on(@phrases, page_end(@steps, @steps.size))
  @steps.push(step)
  prove standing(@steps) == strokes_on(@phrases, step.last)
  prove every at in 0..=earlier.size {
    @steps[..at] == earlier[..at] and page_end(@steps, at) == page_end(earlier, at)
  }
}

fn Replay.translate(edit self, library: Library, stroke: Stroke) {
  require stroke != correction

  // The page now ends with the best match, in its entries' words, as digits or as raw steno.
  spec best = old @best_match(library, stroke)
  claim @phrases.size == old @phrases.size + 1
    and page_end(@steps, @steps.size) == old @phrases.size
  claim @phrases.last() is some(new)
    and (new.outline, new.reading, new.follows) == (best.outline, best.reading, best.follows)
    and match new.reading {
      :entry(used) =>
        new.output == typing.type_translation(@pending_after(new.follows), used.translation)
      :fold(used) => new.output == typing.type_fold(
        @pending_after(new.follows),
        used.stem.translation,
        used.suffix.entry.translation,
      )
      :unmatched => new.output.text.ends_with(stroke.digits() else stroke.notation())
    }

  Match { outline, reading, follows } = @best_match(library, stroke)
  before = @pending_after(follows)
  output = match reading {
    :entry(entry) => typing.type_translation(before, entry.translation)
    :fold(fold) => typing.type_fold(before, fold.stem.translation, fold.suffix.entry.translation)
    :unmatched => type_unmatched(before, stroke)
  }

  id = @phrases.size
  depth = @phrase_count(follows)

  // The new page has one more stroke than the last, and the earlier pages don't change.
  spec earlier = @steps
  spec written = @phrases
  @phrases.push(Phrase { outline, reading, output, at: @steps.size, follows, depth })
  @steps.push(Step { stroke, effect: :wrote(id), last: id })
  prove standing(@steps) == strokes_on(@phrases, id)
  prove every at in 0..=earlier.size {
    @steps[..at] == earlier[..at]
      and page_end(@steps, at) == page_end(earlier, at)
      and strokes_on(@phrases, page_end(earlier, at)) == strokes_on(written, page_end(earlier, at))
  }
}

fn type_unmatched(before: Pending, stroke: Stroke) -> Output {
  claim result.text.ends_with(stroke.digits() else stroke.notation())

  match stroke.digits() {
    some(digits) => typing.type_number(before, digits)
    none => typing.type_raw(before, stroke.notation())
  }
}

pub fn Replay.strokes(self) -> List<Stroke> {
  claim result.size == @steps.size and every at, step in @steps { result[at] == step.stroke }

  @steps.map(step => step.stroke)
}

// The phrase that ended the page before stroke `at`. Pass the number of strokes for the final one.
pub fn Replay.last_before(self, at: Size) -> Size? {
  if at == 0 { none } else { @steps[at - 1].last }
}

pub fn Replay.pending_after(self, last: Size?) -> read Pending {
  if last is some(id) { @phrases[id].output.pending } else { typing.at_start }
}

// How many phrases are on the page that ends with this one.
pub fn Replay.phrase_count(self, last: Size?) -> Size {
  if last is some(id) { @phrases[id].depth + 1 } else { 0 }
}
