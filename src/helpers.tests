// Short ways for tests to write their inputs.
import ./casing { Tail }
import ./dictionary { Dictionary, Library }
import ./stroke { Outline, Stroke, parse_outline, parse_strokes }
import ./typing { Pending }

pub fn outline(text: Str) -> Outline { parse_outline(text) else panic("{text} isn't steno") }

// Each source is the inside of a JSON object. They're named 1.json, 2.json and so on.
pub fn library_of(sources: [Str]) -> Library {
  var dictionaries = List<Frozen<Dictionary>>()
  for index, members in sources {
    dictionaries.push(Frozen.of(Dictionary.parse("{index + 1}.json", "\{{members}}")))
  }

  Library { dictionaries }
}

pub fn strokes(text: Str) -> List<Stroke> {
  parse_strokes(text) catch _ { panic("{text} isn't steno") }
}

// The plain model changes a word's case on the page itself. So it has the word as it now reads, and
// keeps nothing else for those commands.
pub fn as_modeled(pending: Pending) -> Pending {
  Pending { ..pending, word: pending.cased_word(), tail: Tail { ..pending.tail, last_word: none } }
}

// Words that are each easy to find on a screen, as in "Old0x Old1x Old2x".
pub fn numbered_words(stem: Str, last: u8) -> Text {
  List.filled_by(Int(last) + 1, number => "{stem}{number}x").join(" ")
}

// A dictionary for numbers and spellings.
pub const lobby = `
  "KAT": "cat", "TKO": "do", "RAOPL": "room", "PHAEUBG": "make", "HROB": "lobby", "STOP": "stop",
  "A*": "{&a}", "TK-LS": "{^}", "-G": "{^ing}", "-D": "{^ed}", "-S": "{^s}", "EUFT": "{^ist}"
  `

// A dictionary with an entry for each suffix key.
pub const endings = `
  "KAT": "cat", "A": "a", "HROG": "log", "KAT/A/HROG": "catalog", "WAUBG": "walk", "HOEP": "hope",
  "KAER": "carry", "PWAPB": "ban", "PWAPBD": "band", "KPA": "{-|}",
  "-Z": "{^s}", "-D": "{^ed}", "-S": "{^s}", "-G": "{^ing}"
  `

// A dictionary with the commands that change the last word's case.
pub const names = `
  "KAT": "cat", "A": "a", "HROG": "log", "HOEP": "hope", "PHARBG": "Mark", "TPHORBG": "new york",
  "RE": "{re^}", "H-PB": "{^-^}", "-G": "{^ing}", "-S": "{^s}", "AES": "{^'s}", "TP-PL": "{.}",
  "KPA": "{-|}", "KA*P": "{*-|}", "HRO*ER": "{*>}", "*UP": "{*<}"
  `

// A dictionary for questions, paragraphs and suffixes that have a longer form.
pub const hearing = `
  "A": "a", "KAT": "cat", "HROG": "log", "HOEP": "hope", "KAER": "care", "PHARBG": "Mark",
  "STRAS": "straße", "TPUL": "{^ful}", "TPUL/HREU": "{^fully}", "-G": "{^ing}", "TK-LS": "{^}",
  "KPA": "{-|}", "KA*P": "{*-|}", "*UP": "{*<}", "STKPWHR": "Q.\t{^}{-|}", "R-R": "{^\n\n^}"
  `

// A dictionary with something of everything.
pub const basic = `
  "KAT": "cat", "A": "a", "HROG": "log", "KAT/A/HROG": "catalog", "-T": "the", "KAER": "carry",
  "-D": "{^ed}", "-S": "{^s}", "TP-PL": "{.}", "KPA": "{-|}", "RE": "{re^}", "*": "star"
  `
