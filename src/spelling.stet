// How English spelling changes where a suffix meets a word.
import unicode

pub table Rule | reason: Str {
  unchanged    | "attached as it is"
  drop_e       | "the final e is dropped"
  double       | "the consonant doubles"
  y_to_i       | "y becomes i"
  ie_to_y      | "ie becomes y"
  add_es       | "s becomes es"
  le_to_ly     | "le becomes ly"
  ll_takes_y   | "ll takes just y"
  ic_to_ically | "ic takes ally"
}

// To attach the suffix, take `dropped` letters off the end of the word, and then write `ending`.
pub data Join { rule: Rule, dropped: Size, ending: Text }

const vowels = ascii_set("aeiouy")
const consonants = ascii_set("bcdfghjklmnpqrstvwxz")
const doubling_consonants = ascii_set("bdfgklmnprstvz")
const hissing_endings: List<Text> = ["s", "x", "z", "sh", "ch"]
const suffixes_that_change_y: List<Text> = ["ful", "less", "ly", "ment", "ness"]

// A longer word doubles its consonant only if its last syllable is stressed, which its letters
// don't show. These are the common endings of those that do.
const stressed_endings: List<Text> = [
  "admit", "acquit", "begin", "commit", "compel", "concur", "confer", "control", "defer", "equip",
  "expel", "forbid", "forget", "incur", "infer", "occur", "omit", "patrol", "permit", "propel",
  "rebut", "recur", "refer", "regret", "remit", "submit", "transfer", "transmit",
]

// Other suffixes take the stress off a word's final "fer", as in "reference".
const suffixes_that_double_fer: List<Text> = ["al", "ed", "er", "ing"]

// Only the suffix's own letters count, and not what follows them, such as the apostrophe in s'.
pub fn join(word: Str, written: Str) -> Join {
  (suffix, rest) = unicode.split_prefix_where(written, char => unicode.is_letter(char))
  rule = choose_rule(word, suffix)
  (dropped, ending): (Size, Text) = match rule {
    :unchanged => (0, suffix)
    :drop_e => (1, suffix)
    :double => (0, "{word.last_bytes(1)}{suffix}")
    :y_to_i => (1, if suffix == "s" { "ies" } else { "i{suffix.trim_prefix("i")}" })
    :ie_to_y => (2, "y{suffix}")
    :add_es => (0, "es")
    :le_to_ly => (1, "y")
    :ll_takes_y => (0, "y")
    :ic_to_ically => (0, "ally")
  }

  Join { rule, dropped, ending: ending + rest }
}

fn choose_rule(written: Str, suffix: Str) -> Rule {
  // An abbreviation in capitals keeps its letters.
  if written.bytes.last() is not some('a'..='z') { return :unchanged }
  word = written.lower_ascii()

  if word.ends_with("y") and has_consonant_before(word, 1) and changes_y(suffix) { return :y_to_i }
  if suffix == "s" and hissing_endings.any(ending => word.ends_with(ending)) { return :add_es }
  if suffix == "ly" and word.ends_with("le") and has_consonant_before(word, 2) { return :le_to_ly }
  if suffix == "ly" and word.ends_with("ll") { return :ll_takes_y }
  if suffix == "ly" and word.ends_with("ic") and word != "public" { return :ic_to_ically }
  if suffix == "ing" and word.ends_with("ie") { return :ie_to_y }

  if suffix.bytes.first() is some(first) and vowels.has(first) {
    if drops_e(word, first) { return :drop_e }
    if doubles(word, suffix) { return :double }
  }

  :unchanged
}

// Whether a consonant comes just before the word's last `count` letters.
fn has_consonant_before(word: Str, count: Size) -> Bool {
  word.get(word.size - count - 1) is some(letter) and consonants.has(letter)
}

fn changes_y(suffix: Str) -> Bool {
  suffix is "s" | "ist" | "ize"
    or suffix.bytes.first() is some('a' | 'e' | 'o')
    or suffixes_that_change_y.any(known => suffix.starts_with(known))
}

fn drops_e(word: Str, vowel: u8) -> Bool {
  if not word.ends_with("e") or word.size <= 2 { return false }
  if vowel == 'e' { return true }

  // The e keeps c and g soft in "noticeable" and "courageous".
  if (word.ends_with("ce") or word.ends_with("ge")) and vowel is 'a' | 'o' { return false }
  has_consonant_before(word, 1) or word.ends_with("ue")
}

fn doubles(word: Str, suffix: Str) -> Bool {
  if stressed_endings.any(ending => word.ends_with(ending)) and word != "vomit" {
    return not word.ends_with("fer")
      or suffixes_that_double_fer.any(known => suffix.starts_with(known))
  }

  // One syllable, with one vowel and then one consonant. The u in qu isn't a vowel, nor is a y that
  // begins the word.
  letters = word.replace("qu", "q")
  start = if letters.starts_with("y") { 1 } else { letters.skip(0, consonants) }
  start > 0
    and letters.bytes[start..] is [vowel, last]
    and vowels.has(vowel)
    and doubling_consonants.has(last)
}
