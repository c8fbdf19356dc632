// Finds the run of strokes that a new stroke ends, and the entry or the fold that it's read with.
part of replay

data Match { outline: Outline, reading: Reading, follows: Size? }

// An entry that matches the stroke as it was written beats any fold.
fn Replay.best_match(self, library: Library, stroke: Stroke) -> Match {
  spec top = page_end(@steps, @steps.size)
  claim is_from(library, result.outline, result.reading)
  claim strokes_on(@phrases, result.follows) + result.outline
    == strokes_on(@phrases, top) + [stroke]
  claim is_longest_match(
    library, @phrases, top, stroke, result.outline, result.reading, result.follows,
  )
  claim if @folds {
    is_best_fold(library, @phrases, top, stroke, result.outline, result.reading)
  } else {
    result.reading is not :fold(_)
  }

  var best = @longest_match(library, stroke)
  if best.reading is not :unmatched or not @folds { return best }
  for key in SuffixKey.all {
    folded = @longest_fold(library, stroke, key) else continue
    if best.reading is :unmatched or folded.outline.size > best.outline.size { best = folded }
  }

  best
}

// Returns the fold of this key that has the longest stem. Its outline has the key put back.
fn Replay.longest_fold(self, library: Library, stroke: Stroke, key: SuffixKey) -> Match? {
  spec top = page_end(@steps, @steps.size)
  claim if result is some(found) {
    found.reading is :fold(fold)
      and fold.suffix.key == key
      and is_from(library, found.outline, found.reading)
  }

  claim if result is some(found) {
    strokes_on(@phrases, found.follows) + found.outline == strokes_on(@phrases, top) + [stroke]
  }

  claim if result is some(found) {
    any count in 0..=@phrases.size {
      found.outline == run_of(@phrases, top, count, stroke)
        and found.follows == end_without(@phrases, top, count)
    }
  }

  claim match result {
    some(found) => beats_folds_of(library, @phrases, top, stroke, key, found.outline, found.reading)
    none => beats_folds_of(library, @phrases, top, stroke, key, [stroke], :unmatched)
  }

  rest = try stroke.without(key)
  suffix = Suffix { key, entry: try library.look_up([key.stroke]) }
  Match { outline, reading, follows } = @longest_match(library, rest)
  :entry(stem) = reading else return none
  prove every count: Size {
    run = run_of(@phrases, top, count, rest)
    run.last() == rest and run_of(@phrases, top, count, stroke) == run[..run.size - 1] + [stroke]
  } by {
    runs_differ_at_the_end(@phrases, top, count, rest, stroke)
  }

  written = outline[..outline.size - 1] + [stroke]
  Match { outline: written, reading: :fold(Fold { stem, suffix }), follows }
}

// Tries the stroke alone, then with the last phrase's strokes before it, then with the last two
// phrases' and so on.
fn Replay.longest_match(self, library: Library, stroke: Stroke) -> Match {
  spec top = page_end(@steps, @steps.size)
  claim result.reading is not :fold(_) and is_from(library, result.outline, result.reading)
  claim if result.reading is :unmatched { result.outline == [stroke] and result.follows == top }
  claim strokes_on(@phrases, result.follows) + result.outline
    == strokes_on(@phrases, top) + [stroke]
  claim every count: Size {
    run = run_of(@phrases, top, count, stroke)
    if library.has(run) {
      result.reading is :entry(_) and run.size <= result.outline.size
    }
  }

  claim any count in 0..=@phrases.size {
    result.outline == run_of(@phrases, top, count, stroke)
      and result.follows == end_without(@phrases, top, count)
  }

  max_strokes = library.max_strokes()
  var run: Outline = [stroke], follows = @last_before(@steps.size)
  var best = Match { outline: run, reading: :unmatched, follows }
  if library.look_up(run) is some(entry) { best.reading = :entry(entry) }
  spec var tried = 0
  spec var matched = 0
  while follows is some(id) and run.size < max_strokes {
    invariant 0 <= matched <= tried <= @phrases.size
    invariant if follows is some(next) { next + tried < @phrases.size }
    invariant run == run_of(@phrases, top, tried, stroke)
    invariant follows == end_without(@phrases, top, tried)
    invariant best.outline == run_of(@phrases, top, matched, stroke)
    invariant best.follows == end_without(@phrases, top, matched)
    invariant best.outline.size <= run.size
    invariant strokes_on(@phrases, follows) + run == strokes_on(@phrases, top) + [stroke]
    invariant strokes_on(@phrases, best.follows) + best.outline
      == strokes_on(@phrases, top) + [stroke]
    invariant every count in 0..=tried {
      shorter = run_of(@phrases, top, count, stroke)
      if library.has(shorter) {
        best.reading is :entry(_) and shorter.size <= best.outline.size
      }
    }

    spec tried += 1
    run = @phrases[id].outline + run
    follows = @phrases[id].follows
    if library.look_up(run) is some(entry) {
      best = Match { outline: run, reading: :entry(entry), follows }
      spec matched = tried
    }
  }

  // No run that's left untried can be in a dictionary, unless it's the last one over again.
  prove every count: Size {
    longer = run_of(@phrases, top, count, stroke)
    if count > tried { longer == run or longer.size > max_strokes }
  } by {
    if count > tried { runs_grow(@phrases, top, tried, count, stroke) }
  }

  best
}
