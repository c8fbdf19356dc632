// Gives the built program a long day's strokes, and a dictionary of a professional's size.
import io
import ./session { replay }

const sentence_count = 25_000  // of 8 strokes each
const filler_count = 200_000

// The fillers are different outlines of 18 strokes, which spell their numbers in binary. The text
// is left open, so that the caller can add to it.
fn dictionary_start() -> Text {
  var source = "\{\n"
  for number in 0..filler_count {
    outline = List.filled_by(18, bit => if (number >> bit) & 1 == 1 { "S" } else { "K" }).join("/")
    source.add("\"{outline}\": \"word{number}\",\n")
  }

  source + `"PHEU": "my", "KAT": "cat", "A": "a", "HROG": "log", "TP-PL": "{.}", "KAT/A/HROG": `
}

fn main() {
  start = dictionary_start()
  strokes = "PHEU KAT TKOG * A HROG TPHRE TP-PL\n".repeat(sentence_count)
  replay(start + `"catalog"}`, strokes, [
    ("     ", "My catalog"),
    ("U", "Untranslated: 25,000 of 25,000"),
    ("/catalog\r", `"catalog": 1 of 25,000`),
    ("acat a log\r", "This passage and 24,999 others would change"),
    ("\x1b[F", "Strokes 199994 to 199998"),
    ("s", "My cat a log"),
  ])

  if io.read_text("main.json") != start + `"cat a log"}` { panic("it didn't save just the entry") }
}
