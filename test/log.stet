// Gives the built program a long day's strokes as Plover's log. They're first ordinary questions,
// and then all one word.
import ./session { replay }

const dictionary = `
  {
    "KAT": "cat", "A": "a", "STRAS": "straße", "A*": "{&a}", "-G": "{^ing}", "*UP": "{*<}",
    "STKPWHR": "Q.\t{^}{-|}", "R-R": "{^\n\n^}"
  }
  `

// Each stroke has a line for its translation too. The program doesn't read a stroke's keys.
fn logged(strokes: Str) -> Text {
  date = "2027-01-07 09:30:00,123"
  strokes.words()
    .map(stroke => "{date} Stroke({stroke} : [])\r\n{date} Translation(('{stroke}',) : \"x\")\r\n")
    .join("")
}

fn main() {
  replay(dictionary, logged("STKPWHR A KAT -G * STRAS *UP R-R").repeat(25_000), [
    ("/straße q. a cat\r", "1 of 24,999"),
    (" a\{*-|}\r", "This passage and 24,999 others would change"),
    ("s", "Q. A cat Straße"),
  ])

  replay(dictionary, logged("A*").repeat(199_997) + logged("*UP -G *"), [
    ("\x1b[F", "ing is taken off"),
    ("g199998\ra\{*-|}\r", "Only this passage would change"),
    ("s", "Saved *UP"),
  ])
}
