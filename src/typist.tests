// A plain model of spacing, capitals and suffixes, written from README.md and NOTES.md.
//
// It calls none of the program's code. It's told what each command means and doesn't parse it, and
// where the program carries what's pending forward, it looks back over all that was typed.
import unicode
import ./casing { Tail }
import ./markup { Case }
import ./typing { Pending }

pub table Role | joins_left: Bool | joins_right: Bool | asks_for: Case? {
  word         | false            | false             | none
  raw          | false            | false             | none
  glue         | false            | false             | none
  suffix       | true             | false             | none
  prefix       | false            | true              | none
  infix        | true             | true              | none
  full_stop    | true             | false             | :capital
  pause        | true             | false             | none
  opening      | false            | true              | none
  closing      | true             | false             | none
  capital      | false            | false             | :capital
  lower        | false            | false             | :lower
  upper        | false            | false             | :upper
  last_capital | false            | false             | none
  last_lower   | false            | false             | none
  last_upper   | false            | false             | none
  no_space     | false            | true              | none
  forget       | false            | false             | none
}

// Each is a translation, with the text that it writes.
pub table Meaning  | translation: Str | text: Str   | role: Role {
  tie              | "tie"            | "tie"       | :word
  carry            | "carry"          | "carry"     | :word
  two_words        | "café stop"      | "café stop" | :word
  name             | "Éva"            | "Éva"       | :word
  unknown          | `{#Tab}`         | `{#Tab}`    | :word
  nothing          | ""               | ""          | :word
  ing              | `{^ing}`         | "ing"       | :suffix
  ed               | `{^ed}`          | "ed"        | :suffix
  plural           | `{^s}`           | "s"         | :suffix
  possessive       | `{^'s}`          | "'s"        | :suffix
  prefix           | `{re^}`          | "re"        | :prefix
  hyphen           | `{^-^}`          | "-"         | :infix
  letter           | `{&e}`           | "e"         | :glue
  consonant        | `{&t}`           | "t"         | :glue
  digits           | "12"             | "12"        | :glue
  full_stop        | `{.}`            | "."         | :full_stop
  question         | `{?}`            | "?"         | :full_stop
  exclamation      | `{!}`            | "!"         | :full_stop
  comma            | `{,}`            | ","         | :pause
  colon            | `{:}`            | ":"         | :pause
  semicolon        | `{;}`            | ";"         | :pause
  open_quote       | `{~|"^}`         | `"`         | :opening
  close_quote      | `{^~|"}`         | `"`         | :closing
  capital          | `{-|}`           | ""          | :capital
  small            | `{>}`            | ""          | :lower
  all_capitals     | `{<}`            | ""          | :upper
  now_capital      | `{*-|}`          | ""          | :last_capital
  now_small        | `{*>}`           | ""          | :last_lower
  now_all_capitals | `{*<}`           | ""          | :last_upper
  no_space         | `{^}`            | ""          | :no_space
  forget           | `{}`             | ""          | :forget
}

pub data Piece { text: Text, role: Role }

pub fn Meaning.piece(self) -> Piece { Piece { text: @text, role: @role } }

// Whether what was pending before this piece is gone after it.
fn Piece.settles(self) -> Bool { not @text.is_empty() or @role is :forget }

fn is_joined_after(earlier: [Piece]) -> Bool {
  last = earlier.last_where(piece => piece.settles() or piece.role.joins_right) else return true
  last.role.joins_right
}

fn is_glued_after(earlier: [Piece]) -> Bool {
  earlier.last_where(piece => piece.settles()) is some(last) and last.role is :glue
}

fn is_spelling_kept_after(earlier: [Piece]) -> Bool {
  earlier.last_where(piece => piece.settles() or piece.role is :no_space)?.role == :no_space
}

fn case_after(earlier: [Piece]) -> Case? {
  for _, piece in reverse earlier {
    if piece.role.asks_for is some(case) { return case }
    if piece.settles() and piece.role is not (:opening | :closing) { return none }
  }

  :capital
}

fn cased(text: Str, case: Case?) -> Text {
  var written = ""
  for char in text.chars {
    is_first = written.is_empty()
    written.add(match case {
      some(:upper) => unicode.upper("{char}")
      some(:capital) if is_first => unicode.upper("{char}")
      some(:lower) if is_first => unicode.lower_simple("{char}")
      else => "{char}"
    })
  }

  written
}

// The case that a command gives to the last word.
pub table case_for_last_word(role: Role) -> Case? {
  :last_capital => :capital
  :last_lower   => :lower
  :last_upper   => :upper
  else          => none
}

fn is_letter_or_digit(char: Char) -> Bool { unicode.is_letter(char) or char.is_digit() }

// Returns what's before the word that ends the page, and that word, which may be empty.
pub fn cut_at_last_word(page: Str) -> (Str, Str) {
  (_, run) =
    unicode.split_suffix_where(page, char => is_letter_or_digit(char) or char is '\'' | '-')
  word = run.trim_start_chars(ascii_set("'-"))
  (page.trim_suffix(word), word)
}

pub fn with_last_word_in(page: Str, case: Case) -> Text {
  (before, word) = cut_at_last_word(page)
  before + cased(word, case)
}

fn is_vowel(char: Char) -> Bool { char is 'a' | 'e' | 'é' | 'i' | 'o' }

// Knows just enough English for the words that the meanings can make.
fn with_suffix(word: Str, suffix: Str) -> Text {
  if word.bytes.last() is not some('a'..='z') { return word + suffix }
  small = unicode.lower(word)
  shape = small.chars.map(char => Text(if is_vowel(char) { "v" } else { "c" })).join("")
  stem = word[..word.size - 1]
  match suffix {
    "s" if small.ends_with("ry") => stem + "ies"
    "s" if small.ends_with("s") => word + "es"
    "ed" if small.ends_with("ry") => stem + "ied"
    "ed" if small.ends_with("e") and word.size > 2 => stem + "ed"
    "ing" if small.ends_with("ie") => word[..word.size - 2] + "ying"
    "ing" if shape.ends_with("cv") and word.size > 2 and small.ends_with("e") => stem + "ing"
    "ed" | "ing" if shape.ends_with("cvc") and shape.count("v") == 1 =>
      word + word.last_bytes(1) + suffix
    else => word + suffix
  }
}

// What follows the page's last space.
pub fn last_token(page: Str) -> Text { page.split(' ').list().last() else "" }

// Returns the page, and what's pending at its end.
pub fn type_pieces(pieces: [Piece]) -> (Text, Pending) {
  var page = "", letters = "", raw_positions = Set<Size>()
  for at, piece in pieces {
    if case_for_last_word(piece.role) is some(case) {
      changed = with_last_word_in(page, case)
      if raw_positions.all(position => changed[position] == page[position]) { page = changed }
      letters = page.last_bytes(letters.size)
    }

    if piece.text.is_empty() { continue }
    earlier = pieces[..at]
    is_glued = piece.role is :glue and is_glued_after(earlier)
    if not (is_glued or piece.role.joins_left or is_joined_after(earlier)) { page.add(" ") }

    // Only a suffix or more fingerspelling goes on with the last letters.
    if not (is_glued or piece.role is :suffix) { letters = "" }
    page.truncate(page.size - letters.size)
    text = if piece.role is :raw { copy piece.text } else { cased(piece.text, case_after(earlier)) }
    respells = piece.role is :suffix and not is_spelling_kept_after(earlier)
    written = if respells { with_suffix(letters, text) } else { letters + text }
    if piece.role is :raw {
      raw_positions.extend(List.filled_by(text.size, i => page.size + i))
    }

    page.add(written)
    (_, ending) = unicode.split_suffix_where(written, char => unicode.is_letter(char))
    letters = if piece.role is :raw { "" } else { ending }
  }

  token = last_token(page)
  pending = Pending {
    case: case_after(pieces),
    attaches: is_joined_after(pieces),
    is_glue: is_glued_after(pieces),
    keeps_spelling: is_spelling_kept_after(pieces),
    // The program keeps no more of the page than this.
    letters: letters.last_bytes(48),
    tail: Tail { size: page.size, token_start: page.size - token.size, text: token.last_bytes(96) },
  }

  (page, pending)
}
