// Reads a page back from its last phrase, with its respellings and its changes of case.
part of replay

// The text that a phrase has on the page, with its space, after any respelling by a suffix and any
// change of case by a command.
pub data Span { phrase: Size, text: Text }

pub fn text_of(spans: [Span]) -> Text {
  claim result.bytes == spans.flat_map(span => span.text.bytes)

  var text = ""
  for span in spans { text.add(span.text) }
  text
}

pub fn Replay.finished_page(self) -> List<Span> {
  claim result.flat_map(span => @phrases[span.phrase].outline) == standing(@steps)
  spec end = page_end(@steps, @steps.size)
  claim @is_page(end, @typed_spans(end, @phrase_count(end)), result)

  @page_before(@steps.size)
}

// The whole page as it stood before stroke `at`.
pub fn Replay.page_before(self, at: Size) -> List<Span> {
  // Every stroke that hasn't been canceled is on the page, once and in order.
  claim result.flat_map(span => @phrases[span.phrase].outline) == standing(@steps[..at])

  // It's all that their entries typed, apart from the case that commands have changed.
  spec end = page_end(@steps, at)
  claim @is_page(end, @typed_spans(end, @phrase_count(end)), result)

  proof letters_are_on_the_page(self, page_end(@steps, at))
  last = @last_before(at)
  @spans(last, @phrase_count(last))
}

// Returns the final `count` phrases of the page that ends with `last`, in reading order.
pub fn Replay.spans(self, last: Size?, count: Size) -> List<Span> {
  claim is_in_order(result) and @is_recasing_of(@typed_spans(last, count), result)

  @recased(@typed_spans(last, count))
}

// Applies the changes of case that these phrases made. They have to be the end of a page.
pub fn Replay.recased(self, take spans: List<Span>) -> List<Span> {
  claim @is_recasing_of(old spans, result)

  last = spans.last()?.phrase
  var ends = List<Int>(), end = @pending_after(last).tail.size - spans.sum(span => span.text.size)
  var changes = Map<Size, List<Change>>()
  for at, span in spans {
    invariant ends.size == at and end == @end_of(spans, at)
    invariant every index in 0..at {
      ends[index] == @end_of(spans, index + 1) and ends[index] <= end
    }

    invariant ends.is_sorted()
    invariant every index, _ in changes { @is_reached(spans, index) }

    end += span.text.size
    ends.push(end)
    for change in @phrases[span.phrase].output.changes {
      for index in ends.partition_point(other => other <= change.start)..ends.size {
        if ends[index] - spans[index].text.size >= change.end { break }
        changes.get_or_insert(index, []).push(change)
      }
    }
  }

  for index, own in changes {
    invariant @is_recasing_of(old spans, spans)
    invariant every at, span in spans {
      if _rest.has(at) { span == (old spans)[at] }
    }

    edit span = spans[index]
    if @phrases[span.phrase].reading is :unmatched { continue }
    span.text = casing.recased(span.text, ends[index] - span.text.size, own)
  }

  spans
}

// The same spans, in the case that they were typed in.
pub fn Replay.typed_spans(self, last: Size?, count: Size) -> List<Span> {
  // Nothing that comes later takes a letter or a digit from a stroke that no entry matches.
  claim every span in result {
    span.phrase < @phrases.size
      and if @phrases[span.phrase].reading is :unmatched {
        span.text == @phrases[span.phrase].output.text
      }
  }

  // A span has no text but what its own phrase typed.
  claim every span in result {
    span.text.bytes.is_prefix_of(@phrases[span.phrase].output.text.bytes)
  }

  // None is left out: the last is `last`, and each follows the one before it.
  claim result.size == min(count, page_size(@phrases, last))
  claim if result.last() is some(span) { last == span.phrase }
  claim every at in 1..result.size { @phrases[result[at].phrase].follows == result[at - 1].phrase }
  claim is_in_order(result)

  // A whole page has all of its phrases' strokes, and all of their text.
  claim if count >= page_size(@phrases, last) {
    result.flat_map(span => @phrases[span.phrase].outline) == strokes_on(@phrases, last)
  }

  claim if count >= page_size(@phrases, last) {
    result.flat_map(span => span.text.bytes) == text_on(@phrases, last)
  }

  var spans = List<Span>(), next = last, to_erase = 0
  while next is some(id) and spans.size < count {
    invariant 0 <= to_erase <= letters_size(@phrases, next)
    invariant spans.size <= count
      and spans.size + page_size(@phrases, next) == page_size(@phrases, last)
    invariant every span in spans {
      span.phrase < @phrases.size and if next is some(earlier) { earlier < span.phrase }
    }

    invariant every earlier, span in spans {
      every later in 0..earlier { span.phrase < spans[later].phrase }
    }

    invariant strokes_on(@phrases, next)
        + spans.reversed().flat_map(span => @phrases[span.phrase].outline)
      == strokes_on(@phrases, last)
    invariant next == if spans.last() is some(span) { @phrases[span.phrase].follows } else { last }
    invariant if spans.first() is some(span) { last == span.phrase }
    invariant every at in 1..spans.size {
      @phrases[spans[at - 1].phrase].follows == spans[at].phrase
    }

    invariant to_erase <= text_on(@phrases, next).size
    invariant text_on(@phrases, next)[..text_on(@phrases, next).size - to_erase]
        + spans.reversed().flat_map(span => span.text.bytes)
      == text_on(@phrases, last)

    output = @phrases[id].output
    proof letters_are_on_the_page(self, @phrases[id].follows)
    proof later_phrases_are_ignored(@phrases, id, @phrases[id].follows)
    cut = min(to_erase, output.text.size)
    spans.push(Span { phrase: id, text: output.text[..output.text.size - cut] })
    to_erase += output.erased - cut
    next = @phrases[id].follows
  }

  spans.reverse()
  spans
}
