// Gives the built program a long day's strokes, half of them folds, with and without --no-fold.
import io
import ./session { Session }

const sentence_count = 25_000  // of 8 strokes each

// The long outline makes each search go far back, for the stroke and for each of its suffix keys.
const entries = `
  "PHEU": "my", "KAT": "cat", "A": "a", "HROG": "log", "KAT/A/HROG": "catalog", "TP-PL": "{.}",
  "-Z": "{^s}", "-D": "{^ed}", "-S": "{^s}", "-G": "{^ing}", "KAGSD": "cascade",
  "S/S/S/S/S/S/S/S/S/S/S/S/S/S/S/S/S/S": "hiss"
  `

fn main() {
  io.save("main.json", "\{{entries}}")
  io.save("day.strokes", "PHEU KATS KAT A HROGS KAGSDZ HROGD TP-PL\n".repeat(sentence_count))

  var program = Session.start(["day.strokes", "-d", "main.json"])
  for (keys, expected) in [
    ("", "stroke 1 of 200,000"),
    ("t", "My cats catalogs cascades logged."),
    ("F", "Folds: 100,000 of 100,000"),
    ("alumbered\r", "This passage and 24,999 others would change"),
    ("s", "cascades lumbered."),
    ("f", "Folds: 1 of 75,000"),
  ] {
    program.press(keys, expected)
  }

  program.quit()

  program = Session.start(["day.strokes", "-d", "main.json", "--no-fold"])
  program.press("", "stroke 1 of 200,000")
  program.press("t", "My KATS cat a HROGS KAGSDZ lumbered.")
  program.press("f", "Folds: none found")
  program.quit()
}
