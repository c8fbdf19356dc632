// Strokes, and the notation that dictionaries and stroke logs write them in.

// The keys in steno order. A letter that appears twice has a key under each hand.
const key_letters = "#STKPWHRAO*EUFRPBLGTSDZ"

// The digit that each key stands for while the number bar is down, or a space.
const key_digits = " 12 3 4 50   6 7 8 9   "
const key_count = 23
const number_bar = 0
const first_middle_key = 8    // A, the first of the vowels and the asterisk
const first_right_vowel = 11  // E
const first_right_key = 13    // -F

// A set of keys that were pressed together, with a bit for each.
pub type Stroke = distinct u32

// The run of strokes that a dictionary entry translates.
pub type Outline = List<Stroke>

// The asterisk by itself, which cancels the stroke before it.
pub const correction = Stroke(1 << 10)

// The right-hand keys that can be folded into a stroke, with the one that's preferred first.
pub table SuffixKey | stroke: Stroke {
  z                 | Stroke(1 << 22)
  d                 | Stroke(1 << 21)
  s                 | Stroke(1 << 20)
  g                 | Stroke(1 << 18)
}

fn Stroke.has_key(self, key: Int) -> Bool { (u32(self) >> key) & 1 == 1 }

// The two have exactly this stroke's keys between them, and none in common.
pub spec fn Stroke.is_made_of(self, one: Stroke, other: Stroke) -> Bool {
  u32(one) | u32(other) == u32(self) and u32(one) & u32(other) == 0
}

// Returns the rest of the stroke, if it has the key and the rest is neither nothing nor a lone *.
pub fn Stroke.without(self, key: SuffixKey) -> Stroke? {
  claim every rest: Stroke {
    (result == rest) == (@is_made_of(rest, key.stroke) and u32(rest) != 0 and rest != correction)
  }

  rest = Stroke(u32(self) & ~u32(key.stroke))
  if rest == self or u32(rest) == 0 or rest == correction { none } else { rest }
}

// Reads a stroke such as KAT, -G, TP-PL or 1-9. Returns none unless its keys are in steno order.
pub fn Stroke.parse(text: Str) -> Stroke? {
  var keys: u32 = 0, next = 0, has_hyphen = false
  for byte in text.bytes {
    if byte == '#' {
      keys |= 1 << number_bar
    } else if byte == '-' {
      if has_hyphen or next > first_right_key { return none }
      has_hyphen = true
      next = max(next, first_right_vowel)
    } else {
      names = if byte.is_digit() { key_digits } else { key_letters }
      key = next + try names.bytes[next..].find(byte)
      keys |= u32(1) << key
      if byte.is_digit() { keys |= 1 << number_bar }
      next = key + 1
    }
  }

  if keys == 0 { none } else { Stroke(keys) }
}

// Returns the one spelling that the program shows and saves.
pub fn Stroke.notation(self) -> Text {
  var left = "", middle = "", right = "", has_digit = false
  for key in 1..key_count {
    if not @has_key(key) { continue }
    is_digit = @has_key(number_bar) and key_digits[key] != ' '
    has_digit = has_digit or is_digit
    edit part = if key < first_middle_key {
      left
    } else if key < first_right_key {
      middle
    } else {
      right
    }

    part.push_char(Char(if is_digit { key_digits[key] } else { key_letters[key] }))
  }

  bar = if @has_key(number_bar) and not has_digit { "#" } else { "" }
  hyphen = if middle.is_empty() and not right.is_empty() { "-" } else { "" }
  "{bar}{left}{middle}{hyphen}{right}"
}

// Returns a number stroke's digits, in steno order. It has the number bar, at least one key that's
// a digit, and no other keys.
pub fn Stroke.digits(self) -> Text? {
  if not @has_key(number_bar) { return none }
  keys = @notation().replace("-", "")
  if keys.bytes.all(byte => byte.is_digit()) { keys } else { none }
}

// Returns the stroke as a steno machine prints it, with each key in a column of its own.
pub fn Stroke.tape_row(self) -> Text {
  var row = ""
  for key in 0..key_count {
    row.push_char(if @has_key(key) { Char(key_letters[key]) } else { ' ' })
  }

  row
}

// Reads strokes that are joined by slashes, such as KAT/A/HROG.
pub fn parse_outline(text: Str) -> Outline? {
  var outline = Outline()
  for part in text.split('/') { outline.push(try Stroke.parse(part)) }
  outline
}

pub fn outline_notation(outline: [Stroke]) -> Text {
  outline.map(stroke => stroke.notation()).join("/")
}
