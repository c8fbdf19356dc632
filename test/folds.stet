// Gives the built program a long day's strokes, half of them folds, with and without --no-fold.
import io
import ./session { replay }

const sentence_count = 25_000  // of 8 strokes each

// The long outline makes each search go far back, for the stroke and for each of its suffix keys.
const dictionary = `
  {
    "PHEU": "my", "KAT": "cat", "A": "a", "HROG": "log", "KAT/A/HROG": "catalog", "TP-PL": "{.}",
    "-Z": "{^s}", "-D": "{^ed}", "-S": "{^s}", "-G": "{^ing}", "KAGSD": "cascade",
    "S/S/S/S/S/S/S/S/S/S/S/S/S/S/S/S/S/S": "hiss"
  }
  `

fn main() {
  strokes = "PHEU KATS KAT A HROGS KAGSDZ HROGD TP-PL\n".repeat(sentence_count)
  replay(dictionary, strokes, [
    ("t", "My cats catalogs cascades logged."),
    ("F", "Folds: 100,000 of 100,000"),
    ("alumbered\r", "This passage and 24,999 others would change"),
    ("s", "cascades lumbered."),
    ("f", "Folds: 1 of 75,000"),
  ])

  saved = io.read_text("main.json")
  steps = [("t", "My KATS cat a HROGS KAGSDZ lumbered."), ("f", "Folds: none found")]
  replay(saved, strokes, steps, options: ["--no-fold"])
}
