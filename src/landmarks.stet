// Finds the strokes that are worth jumping to. Each list is in order.
import unicode
import ./replay { Replay, Span }

// The strokes that are still untranslated in the finished page.
pub fn untranslated(replay: Replay, finished: [Span]) -> List<Size> {
  finished.filter_map(span => {
    phrase = replay.phrases[span.phrase]
    if phrase.is_untranslated() { phrase.at } else { none }
  })
}

// The strokes that are still folds in the finished page.
pub fn folds(replay: Replay, finished: [Span]) -> List<Size> {
  finished.filter_map(span => {
    phrase = replay.phrases[span.phrase]
    if phrase.reading is :fold(_) { phrase.at } else { none }
  })
}

// The strokes that changed earlier text: longer matches, suffixes that respell, commands that
// change its case, and corrections.
pub fn rewrites(replay: Replay) -> List<Size> {
  var found = List<Size>()
  for at, step in replay.steps {
    is_rewrite = match step.effect {
      :wrote(id) => replay.phrases[id].outline.size > 1
        or replay.phrases[id].output.erased > 0
        or replay.recases(id)
      :canceled(_) => true
      :nothing_to_cancel => false
    }

    if is_rewrite { found.push(at) }
  }

  found
}

// The strokes that wrote the start of each occurrence of `query`, in any case.
pub fn occurrences(replay: Replay, finished: [Span], query: Str) -> List<Size> {
  var page = "", ends = List<Size>(), found = List<Size>()
  for span in finished {
    page.add(searchable(span.text))
    ends.push(page.size)
  }

  wanted = searchable(query.trim())
  var from = 0
  while not wanted.is_empty() and page.bytes[from..].find_bytes(wanted) is some(offset) {
    index = ends.partition_point(end => end <= from + offset)
    found.push(replay.phrases[finished[index].phrase].at)
    from = ends[index]
  }

  found
}

fn searchable(text: Str) -> Text { unicode.fold_simple(text).replace("\n", " ") }

pub type Direction = forward | backward

// Returns the position in `strokes` of the next one from `at`, going round at the ends.
pub fn next(strokes: [Size], at: Size, direction: Direction) -> Size? {
  match direction {
    _ if strokes.is_empty() => none
    :forward => strokes.find_where(stroke => stroke > at) else 0
    :backward => strokes.find_last_where(stroke => stroke < at) else strokes.size - 1
  }
}
