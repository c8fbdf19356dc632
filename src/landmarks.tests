import json
import ./helpers { common, library_of, strokes }
import ./replay { text_of }

fn replayed(pressed: Str) -> Transcript { Transcript.new(library_of([common]), strokes(pressed)) }

test "a canceled stroke isn't counted as untranslated" {
  transcript = replayed("TPHRE KAT TKOG * TKOG")
  expect untranslated(transcript) == [0, 4]
}

expect rewrites(replayed("* KAT A HROG -S KAER -D *").replay.value) == [3, 6, 7]

test "a fold is a rewrite only if it withdraws or respells what an earlier stroke wrote" {
  transcript =
    Transcript.new(library_of([common]), strokes("KAERD KAT A HROGS KAER -DZ KAT -DZ HOEPG"))
  expect rewrites(transcript.replay.value) == [3, 5]
}

fn with_commands(pressed: Str) -> Transcript {
  more = `"-Z": "{*<}", "S": "{*-|}{*>}", "T": "{^s}{*<}", "K": "{*<}{*>}"`
  Transcript.new(library_of([more, common]), strokes(pressed))
}

test "a command is a rewrite if it changes the case of what an earlier stroke wrote" {
  expect rewrites(with_commands("A KAT KA*P A PHARBG HRO*ER HROG *UP").replay.value) == [2, 5, 7]
  expect rewrites(with_commands("A PHARBG *UP *UP -S *UP").replay.value) == [2, 5]
  expect rewrites(with_commands(each("A KAT T", "A KAT K", "A KAT KA*PS")).replay.value) == [2]
}

test "a command that changes nothing, or only its own stroke's text, isn't a rewrite" {
  pressed = each(
    "HRO*ER KAT",
    "A KAT TP-PL *UP HROG",
    "A PHARBG KA*P",
    "A KATZ",
    "A KAT S",
    "A T",
    "1 KA*P",
    "TPHRE HRO*ER *UP",
  )
  expect rewrites(with_commands(pressed).replay.value).is_empty()
}

test "a search goes to the stroke that wrote a word, and not to one that changed its case" {
  transcript = with_commands("A KAT HROG *UP")
  expect occurrences(transcript, "log") == [2]
}

test "a fold that was withdrawn or canceled isn't counted" {
  library = library_of([`"KATS/KEUL": "Catskill"`, common])
  transcript = Transcript.new(library, strokes("KATS KEUL KATS KEUL * HOEPG * KATS KEULZ PWAPBD"))
  expect folds(transcript) == [2, 8]
}

test "text is found across strokes, in any case" {
  transcript = replayed("KAT KAER -D KAT A HROG")
  expect occurrences(transcript, "CAT") == [0, 5] and occurrences(transcript, "a") == [0, 1, 5]
  expect occurrences(transcript, " carried cat") == [1]
  expect occurrences(transcript, each("", " ", "carry")).is_empty()
}

// Replays a stroke for each of these translations.
fn typed_out(translations: [Text]) -> Transcript {
  keys = List.filled_by(translations.size, at => Text("STKPWHRAOEUF"[at..at + 1]))
  members = List.filled_by(keys.size, at => "\"{keys[at]}\": {json.quote(translations[at])}")
  Transcript.new(library_of([members.join(",")]), strokes(keys.join(" ")), folds: false)
}

const case_commands: List<Text> = [`{}`, `{*-|}`, `{*>}`, `{*<}`, `{*>}{*<}`, `{*<}{*>}`]

fn in_each_case(text: Str) -> List<Text> {
  [Text(text), unicode.upper(text), unicode.lower(text), unicode.lower_simple(text)]
}

test "no change of case hides any letter" {
  set_time_limit(120s)
  command = each(case_commands)
  for code in 0..0x20000 {
    letter = "{Char.of(u32(code)) else continue}"
    queries = in_each_case(letter)
    if queries.all(query => query == letter) { continue }
    transcript = typed_out(["1", "{letter}2", command])
    for query in queries { expect occurrences(transcript, query + "2") == [1] }
  }
}

const gaps: List<Text> = [" ", "  ", "\t", "\n", "\r\n", " \n\n\t"]

const phrasings: List<Text> = [
  "cat",
  "Straße",
  "ışık İzmir",
  "ΟΔΟΣ\tﬁne",
  "Q.\t\{^}\{-|}",
  "\{^\n\n^}",
  "\{^ }",
  "\r\n",
  "a  log",
  `{^ing}`,
  `{^}`,
  `{<}`,
  `{*-|}`,
  `{*>}`,
  `{*<}`,
]

test "any words that stand together are found, in any case and with any spacing" (
  picks: [u8; 12],
  gap: u8,
) {
  transcript = typed_out(picks.map(pick => phrasings[pick % phrasings.size]))
  page = transcript.finished.value
  words = text_of(page).words().list()
  for first in 0..words.size {
    // The stroke with which the page first has this word.
    writer = page.find_where(span => text_of(page[..=span.phrase]).words().count() > first)
    for count in 1..=3 {
      for query in in_each_case(words[first..].first_items(count).join(gaps[gap % gaps.size])) {
        expect occurrences(transcript, query).any(at => at == writer)
      }
    }
  }
}

test "a space in a search has to be in the transcript, and the other way round" {
  transcript = typed_out(["cat" + each(gaps) + "log", "hope", `{^ful}`])
  expect occurrences(transcript, each("catlog", "hope ful", "c at")).is_empty()
}

test "the next landmark goes round at the ends" {
  expect next([2, 5], 2, :forward) == 1 and next([2, 5], 5, :forward) == 0
  expect next([2, 5], 5, :backward) == 0 and next([2, 5], 2, :backward) == 1
  expect next([], 2, :forward) is none
}
