// Finds where two pages differ, when both come from the same strokes.
//
// Each stroke that isn't a correction writes one phrase, whatever the dictionaries say. So spans
// with the same `phrase` end at the same stroke, and the two pages can be lined up there.
import ./replay { Span, text_of }

// Changes that touch are listed as one passage, until it has this many phrases.
const max_merged_phrases = 12

// A position in each page's spans.
pub data Mark { before: Size, after: Size }

pub data Passage { start: Mark, end: Mark }

spec fn wording(spans: [Span]) -> [u8] { spans.flat_map(span => span.text.bytes) }

spec fn reads_same(before: [Span], after: [Span], start: Mark, end: Mark) -> Bool {
  start.before <= end.before <= before.size
    and start.after <= end.after <= after.size
    and wording(before[start.before..end.before]) == wording(after[start.after..end.after])
}

// Where the first `count` passages end.
spec fn end_of(passages: [Passage], count: Int) -> Mark {
  if 0 < count <= passages.size { passages[count - 1].end } else { Mark { before: 0, after: 0 } }
}

pub fn changed(before: [Span], after: [Span]) -> List<Passage> {
  // The pages read the same before the first passage, between any two, and after the last.
  claim every index, passage in result {
    reads_same(before, after, end_of(result, index), passage.start)
  }

  claim reads_same(before, after, end_of(result, result.size), Mark {
    before: before.size,
    after: after.size,
  })

  var passages = List<Passage>(), start = Mark { before: 0, after: 0 }
  while start.before < before.size or start.after < after.size {
    end = stretch_end(before, after, start)
    if differs(before, after, start, end) { passages.push(Passage { start, end }) }
    start = end
  }

  passages
}

fn differs(before: [Span], after: [Span], start: Mark, end: Mark) -> Bool {
  text_of(before[start.before..end.before]) != text_of(after[start.after..end.after])
}

// Returns the end of a stretch that's either all the same or all changed.
fn stretch_end(before: [Span], after: [Span], start: Mark) -> Mark {
  var end = next_in_line(before, after, start)
  if not differs(before, after, start, end) { return end }
  while end.before - start.before < max_merged_phrases {
    further = next_in_line(before, after, end)
    if not differs(before, after, end, further) { break }
    end = further
  }

  end
}

// Returns the next mark at which both pages have just finished a phrase at the same stroke.
fn next_in_line(before: [Span], after: [Span], start: Mark) -> Mark {
  var left = start.before, right = start.after
  while left < before.size and right < after.size {
    if before[left].phrase == after[right].phrase {
      return Mark { before: left + 1, after: right + 1 }
    }

    if before[left].phrase < after[right].phrase { left += 1 } else { right += 1 }
  }

  Mark { before: before.size, after: after.size }
}
