// Finds the strokes that are worth jumping to. Each list is in order.
import unicode
import ./earlier_text
import ./replay { Replay }
import ./transcript { Transcript }

// The strokes that are still untranslated in the finished page.
pub fn untranslated(transcript: Transcript) -> List<Size> {
  transcript.finished.value.filter_map(span => {
    phrase = transcript.replay.phrases[span.phrase]
    if phrase.is_untranslated() { phrase.at } else { none }
  })
}

// The strokes that are still folds in the finished page.
pub fn folds(transcript: Transcript) -> List<Size> {
  transcript.finished.value.filter_map(span => {
    phrase = transcript.replay.phrases[span.phrase]
    if phrase.reading is :fold(_) { phrase.at } else { none }
  })
}

// The strokes that changed earlier text: longer matches, suffixes that respell, commands that
// change its case, and corrections.
pub fn rewrites(replay: Replay) -> List<Size> {
  var found = List<Size>()
  for at, step in replay.steps {
    is_rewrite = match step.effect {
      :wrote(id) => replay.phrases[id].outline.size > 1
        or replay.phrases[id].output.erased > 0
        or earlier_text.recases(replay, id)
      :canceled(_) => true
      :nothing_to_cancel => false
    }

    if is_rewrite { found.push(at) }
  }

  found
}

// The strokes that wrote the start of each occurrence of `query`, in any case and spacing.
pub fn occurrences(transcript: Transcript, query: Str) -> List<Size> {
  var page = "", ends = List<Size>(), found = List<Size>()
  for span in transcript.finished.value {
    add_searchable(edit page, span.text)
    ends.push(page.size)
  }

  var wanted = "", from = 0
  add_searchable(edit wanted, unicode.trim(query))
  while not wanted.is_empty() and page.bytes[from..].find_bytes(wanted) is some(offset) {
    index = ends.partition_point(end => end <= from + offset)
    found.push(transcript.replay.phrases[transcript.finished.value[index].phrase].at)
    from = ends[index]
  }

  found
}

// Adds text in a form that's the same in any case, with one space for each run of whitespace.
// Folding alone would keep ı from I, and İ from i, so it goes by way of capitals and drops İ's dot.
fn add_searchable(edit searched: Text, text: Str) {
  for char in unicode.fold_full(unicode.upper(text)).chars {
    if char.is_space() {
      if not searched.ends_with(" ") { searched.push(' ') }
    } else if not (char == '\u{307}' and searched.ends_with("i")) {
      searched.push_char(char)
    }
  }
}

pub type Direction = forward | backward

// Returns the position in `strokes` of the next one from `at`, going round at the ends.
pub fn next(strokes: [Size], at: Size, direction: Direction) -> Size? {
  match direction {
    _ if strokes.is_empty() => none
    :forward => strokes.find_where(stroke => stroke > at) else 0
    :backward => strokes.find_last_where(stroke => stroke < at) else strokes.size - 1
  }
}
