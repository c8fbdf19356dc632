// Gives the built program a long day's strokes, with 100,000 commands that change the last word's
// case. They're first spread over ordinary words, and then all given to one word.
import ./session { replay }

const dictionary = `
  {
    "KAT": "cat", "A": "a", "HROG": "log", "PHARBG": "Mark", "A*": "{&a}",
    "KA*P": "{*-|}", "HRO*ER": "{*>}", "*UP": "{*<}"
  }
  `

fn main() {
  replay(dictionary, "A HRO*ER KAT KA*P PHARBG HRO*ER HROG *UP\n".repeat(25_000), [
    ("t", "a Cat mark LOG a Cat mark LOG"),
    ("R", "Rewrites: 75,001 of 75,001"),
    ("a\{*-|}\r", "This passage and 24,999 others would change"),
    ("s", "a Cat mark Log a Cat mark Log"),
  ])

  replay(dictionary, "A* *UP A* HRO*ER\n".repeat(50_000), [
    ("t", "aAAAAAAAAAAAAAAA"),
    ("R", "Rewrites: 99,999 of 99,999"),
    ("d", "in aAAAAAAAAAAAAAAA"),
    ("d", "Finished transcript"),
  ])
}
