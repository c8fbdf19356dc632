// Finds where two pages differ, when both come from the same strokes.
//
// Each stroke that isn't a correction writes one phrase, whatever the dictionaries say. So spans
// with the same `phrase` end at the same stroke, and the two pages can be lined up there.
import ./replay { Span, is_in_order, text_of }

// Changes that touch are listed as one passage, until it has this many phrases.
const max_merged_phrases = 12

// A position in each page's spans.
pub data Mark { before: Size, after: Size }

pub data Passage { start: Mark, end: Mark }

spec fn wording(spans: [Span]) -> [u8] { spans.flat_map(span => span.text.bytes) }

spec fn reads_same(before: [Span], after: [Span], start: Mark, end: Mark) -> Bool {
  start.before <= end.before <= before.size
    and start.after <= end.after <= after.size
    and wording(before[start.before..end.before]) == wording(after[start.after..end.after])
}

// Where the first `count` passages end.
spec fn end_of(passages: [Passage], count: Int) -> Mark {
  if 0 < count <= passages.size { passages[count - 1].end } else { Mark { before: 0, after: 0 } }
}

// Both pages begin here, or both have just finished a phrase at the same stroke.
spec fn is_in_line(before: [Span], after: [Span], left: Int, right: Int) -> Bool {
  (left == 0 and right == 0)
    or (0 < left <= before.size
      and 0 < right <= after.size
      and before[left - 1].phrase == after[right - 1].phrase)
}

// No phrase between the marks has the same strokes and the same text on both pages.
spec fn is_all_changed(before: [Span], after: [Span], start: Mark, end: Mark) -> Bool {
  every left in start.before..min(end.before, before.size) {
    every right in start.after..min(end.after, after.size) {
      if is_in_line(before, after, left, right) { before[left] != after[right] }
    }
  }
}

pub fn changed(before: [Span], after: [Span]) -> List<Passage> {
  proved require is_in_order(before) and is_in_order(after)

  // The pages read the same before the first passage, between any two, and after the last.
  claim every index, passage in result {
    reads_same(before, after, end_of(result, index), passage.start)
  }

  claim reads_same(before, after, end_of(result, result.size), Mark {
    before: before.size,
    after: after.size,
  })

  // Each passage begins at the same stroke on both pages, reads differently, and takes in no phrase
  // that stays as it was.
  claim every passage in result {
    is_in_line(before, after, passage.start.before, passage.start.after)
      and passage.start.before <= passage.end.before <= before.size
      and passage.start.after <= passage.end.after <= after.size
      and not reads_same(before, after, passage.start, passage.end)
  }

  claim every passage in result { is_all_changed(before, after, passage.start, passage.end) }

  var passages = List<Passage>(), start = Mark { before: 0, after: 0 }
  while start.before < before.size or start.after < after.size {
    end = stretch_end(before, after, start)
    if differs(before, after, start, end) { passages.push(Passage { start, end }) }
    start = end
  }

  passages
}

// A stretch can end where the pages are in line, or where they both end.
spec fn is_boundary(before: [Span], after: [Span], mark: Mark) -> Bool {
  is_in_line(before, after, mark.before, mark.after)
    or (mark.before == before.size and mark.after == after.size)
}

fn differs(before: [Span], after: [Span], start: Mark, end: Mark) -> Bool {
  claim result == not reads_same(before, after, start, end)

  text_of(before[start.before..end.before]) != text_of(after[start.after..end.after])
}

// Returns the end of a stretch that's either all the same or all changed.
fn stretch_end(before: [Span], after: [Span], start: Mark) -> Mark {
  proved require is_in_order(before) and is_in_order(after)
  proved require is_boundary(before, after, start)
  claim is_boundary(before, after, result)
  claim start.before <= result.before and start.after <= result.after
  claim reads_same(before, after, start, result) or is_all_changed(before, after, start, result)

  var end = next_in_line(before, after, start)
  if not differs(before, after, start, end) { return end }
  while end.before - start.before < max_merged_phrases {
    invariant is_all_changed(before, after, start, end)

    further = next_in_line(before, after, end)
    if not differs(before, after, end, further) { break }
    end = further
  }

  end
}

// Returns the next mark at which both pages have just finished a phrase at the same stroke.
fn next_in_line(before: [Span], after: [Span], start: Mark) -> Mark {
  proved require is_in_order(before) and is_in_order(after)
  proved require is_boundary(before, after, start)
  claim is_boundary(before, after, result)
  claim start.before <= result.before and start.after <= result.after

  // It passes no stroke at which both finish a phrase.
  claim every i in start.before..before.size {
    every j in start.after..after.size {
      if before[i].phrase == after[j].phrase { result.before <= i + 1 and result.after <= j + 1 }
    }
  }

  var left = start.before, right = start.after
  while left < before.size and right < after.size {
    if before[left].phrase == after[right].phrase {
      return Mark { before: left + 1, after: right + 1 }
    }

    if before[left].phrase < after[right].phrase { left += 1 } else { right += 1 }
  }

  Mark { before: before.size, after: after.size }
}
