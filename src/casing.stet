// The last word of the transcript, and the commands that change its case.
//
// Such a command doesn't type the word again, which would take it away from the strokes that wrote
// it. It records a Change, which is applied when the page is read. A letter such as İ has another
// size in its other case, so positions count the bytes of the page as it was typed.
import unicode
import ./markup { Case }

// The spelling rules only look at how a word ends, so `Pending.letters` is cut to this size.
// Otherwise a long run of fingerspelling would hold a longer copy of itself at each stroke.
pub const letters_bytes = 48

// A suffix is shown with those letters, and with this much of what's joined on before them.
pub const joined_bytes = 48

// Both are read from a Tail's text, so it has to have room for them.
const tail_bytes = letters_bytes + joined_bytes

// Each character from `start` up to `end` is put in this case.
pub data Change { start: Size, end: Size, case: Case }

// All that a command needs to know of the last word, however long that is.
pub data LastWord {
  start: Size,
  // Its first character, as it now reads, and whether that's a key of an untranslated stroke.
  initial: Char,
  is_key: Bool,
  // After the first character, there's no small letter before this position.
  capitals_end: Size,
  // Where it starts in the tail's text. It's negative if its start has been cut off.
  start_in_tail: Int,
} where start < capitals_end

// What's kept of the end of a page.
pub data Tail {
  // The size of the whole page.
  size: Size = 0,
  // Where its last token starts, which is just after its last space.
  token_start: Size = 0,
  // That token as it now reads, cut to its last `tail_bytes`.
  text: Text = "",
  last_word: LastWord? = none,
}

fn starts_word(char: Char) -> Bool { unicode.is_letter(char) or unicode.is_digit(char) }

pub fn continues_word(char: Char) -> Bool {
  starts_word(char)
    or char is '\'' | '’' | '-' | '\u{2010}' | '\u{2011}'
    or unicode.category(char) is :nonspacing_mark | :spacing_mark | :enclosing_mark
}

fn is_small(char: Char) -> Bool { char is 'a'..='z' or unicode.upper("{char}") != "{char}" }

pub fn Tail.add(edit self, typed: Str, is_steno: Bool = false) {
  claim @size == old @size + typed.size

  for char in typed.chars {
    invariant @size + _rest.size == old @size + typed.size

    end = @size + char.utf8_size()
    if not continues_word(char) {
      @last_word = none
    } else if edit @last_word is some(word) {
      if word.capitals_end == @size and not is_small(char) { word.capitals_end = end }
    } else if starts_word(char) {
      @last_word = LastWord {
        start: @size,
        initial: char,
        is_key: is_steno and unicode.is_letter(char),
        capitals_end: end,
        start_in_tail: @text.size,
      }
    }

    if char.is_space() {
      @token_start = end
      @text.clear()
    } else {
      @text.push_char(char)
    }

    @size = end
  }

  if @text.size > tail_bytes {
    kept = Text(@text.last_bytes(tail_bytes))
    if edit @last_word is some(word) { word.start_in_tail -= @text.size - kept.size }
    @text = kept
  }
}

// Takes off the letters that a suffix drops, which are given as they were typed.
pub fn Tail.erase(edit self, typed: Str) {
  @size -= typed.size
  @text.truncate(@text.size - last_chars(@text, typed.char_count()).size)
  if @last_word is some(word) and word.start >= @size { @last_word = none }
  if edit @last_word is some(word) { word.capitals_end = min(word.capitals_end, @size) }
}

// Changes the case of the last word, and returns what that does to the page.
pub fn Tail.recase(edit self, case: Case) -> List<Change> {
  // It does nothing without a last word, and changes nothing before that word's start.
  claim match old @last_word {
    some(word) => every change in result { change.case == case and change.start >= word.start }
    none => result.is_empty() and self == old self
  }

  edit word = @last_word else return []

  // An untranslated stroke has to show as it was written, and that's in capitals.
  if word.is_key and case is :lower { return [] }

  var changes: List<Change> = [Change { start: word.start, end: word.start + 1, case }]
  word.initial = in_case("{word.initial}", case).chars.first() else panic("no case is empty")
  if case is :upper {
    changes.push(Change { start: word.capitals_end, end: @size, case })
    word.capitals_end = @size
  }

  if case is :upper or word.start_in_tail >= 0 {
    start = max(word.start_in_tail, 0)
    @text = @text[..start] + in_case(@text[start..], case)
  }

  changes
}

// Whether the page reads differently once it loses `erased` bytes and has these changes.
pub fn Tail.is_recased_by(self, erased: Size, changes: [Change]) -> Bool {
  word = @last_word else return false
  end = @size - erased
  initial = "{word.initial}"
  small = word.capitals_end
  (word.start < end and recased(initial, word.start, changes) != initial)
    or (small < end and changes.any(change => change.start <= small < change.end))
}

// The two have the same characters, apart from case. It says nothing of text that isn't ASCII.
pub spec fn differs_only_in_case(typed: [u8], text: [u8]) -> Bool {
  if (every byte in typed { byte < 128 }) {
    text.size == typed.size
      and every at, byte in typed { text[at].lower_ascii() == byte.lower_ascii() }
  }
}

// Returns some text that was typed at `start`, as it reads after the changes.
pub fn recased(typed: Str, start: Size, changes: [Change]) -> Text {
  claim differs_only_in_case(typed.bytes, result.bytes)

  var text = "", offset = 0
  for char in typed.chars {
    invariant 0 <= offset
      and offset + _rest.size == typed.size
      and _rest.bytes == typed.bytes[offset..]
    invariant differs_only_in_case(typed.bytes[..offset], text.bytes)

    var letter = "{char}"
    for change in changes {
      invariant differs_only_in_case("{char}".bytes, letter.bytes)

      if change.start <= start + offset < change.end { letter = in_case(letter, change.case) }
    }

    text.add(letter)
    offset += char.utf8_size()
  }

  text
}

pub fn in_case(text: Str, case: Case?) -> Text {
  claim differs_only_in_case(text.bytes, result.bytes)

  first = text.chars.first() else return ""
  rest = text[first.utf8_size()..]
  match case {
    none => text
    some(:capital) => "{unicode.title_char(first)}{rest}"
    some(:lower) => "{unicode.lower_char(first)}{rest}"
    some(:upper) => unicode.upper(text)
  }
}

pub fn last_chars(text: Str, count: Size) -> Str {
  text[text.first_chars(text.char_count() - count).size..]
}
