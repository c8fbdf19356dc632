// Short ways for tests to write their inputs.
import ./casing { Tail }
import ./dictionary { Dictionary, Library }
import ./stroke { Outline, Stroke, parse_outline }
import ./stroke_file { parse_strokes }
import ./typing { Pending }

pub fn outline(text: Str) -> Outline { parse_outline(text) else panic("{text} isn't steno") }

// Each source is the inside of a JSON object. They're named 1.json, 2.json and so on.
pub fn library_of(sources: [Str]) -> Library {
  var dictionaries = List<Frozen<Dictionary>>()
  for index, members in sources {
    dictionaries.push(Frozen.of(Dictionary.parse("{index + 1}.json", "\{{members}}")))
  }

  Library { dictionaries }
}

pub fn strokes(text: Str) -> List<Stroke> {
  parse_strokes(text) catch _ { panic("{text} isn't steno") }
}

// The plain model changes a word's case on the page itself. So it has the letters as they now read,
// and keeps nothing else for those commands.
pub fn as_modeled(pending: Pending) -> Pending {
  Pending {
    ..pending,
    letters: pending.cased_letters(),
    tail: Tail { ..pending.tail, last_word: none },
  }
}

// Words that are each easy to find on a screen, as in "Old0x Old1x Old2x".
pub fn numbered_words(stem: Str, last: u8) -> Text {
  List.filled_by(Int(last) + 1, number => "{stem}{number}x").join(" ")
}

// The dictionary that the examples share: words, then affixes, then commands. A test that needs
// other entries gives them itself. The entry for a lone * must never be used.
pub const common = `
  "A": "a", "-T": "the", "KAT": "cat", "HROG": "log", "KAT/A/HROG": "catalog", "WAUBG": "walk",
  "HOEP": "hope", "KAER": "carry", "PHAEUBG": "make", "STOP": "stop", "HROB": "lobby",
  "RAOPL": "room", "PWAPB": "ban", "PWAPBD": "band", "PHARBG": "Mark", "TPHORBG": "new york",
  "STRAS": "straße", "*": "star",
  "-Z": "{^s}", "-D": "{^ed}", "-S": "{^s}", "-G": "{^ing}", "EUFT": "{^ist}", "AES": "{^'s}",
  "RE": "{re^}", "H-PB": "{^-^}", "A*": "{&a}",
  "TK-LS": "{^}", "TP-PL": "{.}", "KPA": "{-|}", "KA*P": "{*-|}", "HRO*ER": "{*>}", "*UP": "{*<}",
  "STKPWHR": "Q.\t{^}{-|}", "R-R": "{^\n\n^}"
  `
