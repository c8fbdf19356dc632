// The end of the transcript, and the case of its letters.
import unicode
import ./markup { Case }

// Keeping just this much means that a long run of fingerspelling doesn't hold a longer copy of
// itself at each stroke.
const tail_bytes = 96

// `size` is that of the whole page, and `text` is what follows its last space.
pub data Tail { size: Size = 0, text: Text = "" }

pub fn Tail.add(edit self, typed: Str) {
  @size += typed.size
  joined = @text + typed
  (_, since_space) = unicode.split_suffix_where(joined, char => not char.is_space())
  @text = since_space.last_bytes(tail_bytes)
}

// Takes off the letters that a suffix drops.
pub fn Tail.erase(edit self, typed: Str) {
  @size -= typed.size
  @text.truncate(@text.size - typed.size)
}

pub fn in_case(text: Str, case: Case?) -> Text {
  first = text.chars.first() else return ""
  rest = text[first.utf8_size()..]
  match case {
    none => text
    some(:capital) => "{unicode.title_char(first)}{rest}"
    some(:lower) => "{unicode.lower_char(first)}{rest}"
    some(:upper) => unicode.upper(text)
  }
}
