// The keys that jump to another stroke: g, a search, u, f and r.
import ./helpers { common }
import ./screens { end, escape, sample_screen, screen_of, shows }

test "g goes to a stroke that exists" {
  var screen = sample_screen()
  expect screen.press("g99\r").contains("stroke 99 of")
  expect screen.press("g{each("0", "100", "x", "")}\r").contains("numbered from 1 to 99")
  expect screen.press("g5" + escape).contains("stroke 99 of")
}

test "g takes a number with commas, and says how many strokes there are" {
  var screen = screen_of([common], "A KAT ".repeat(600))
  expect screen.press("g1,100\r").contains("stroke 1,100 of 1,200")
  text = screen.press("g1201\r")
  expect text.contains("stroke 1,100 of 1,200")
  expect text.contains("The strokes are numbered from 1 to 1,200.")
}

test "a search goes to the stroke that wrote the text" {
  var screen = sample_screen()
  expect screen.press("n").contains("Press / and type")
  text = screen.press("/mark\r")
  expect text.contains("stroke 52 of") and text.contains(`"mark": 1 of 2`)
  expect screen.press("n").contains("stroke 78 of") and screen.press("N").contains("stroke 52 of")
  expect screen.press("/quail\r").contains("none found") and screen.state.at == 51
}

// They read "Q.", a tab, "A cat", a blank line and "log a STRASSE".
const question = "STKPWHR A KAT R-R HROG A STRAS *UP"

test "a search finds words across a tab or a blank line, and after a change of case" {
  (typed, number) =
    each(("Q. A cat", 1), ("cat log", 3), ("cat  log", 3), ("straße", 7), ("strasse", 7))
  var screen = screen_of([common], question)
  text = screen.press("/{typed}\r")
  expect text.contains("stroke {number} of") and text.contains(": 1 of 1")
}

test "a tab or a line break that's pasted into a search is a space" {
  var screen = screen_of([common], question)
  text = screen.press("/\x1b[200~cat{each("\t", "\n", "\r", "\r\n\r\n")}log\x1b[201~\r")
  expect text.contains("stroke 3 of") and text.contains(": 1 of 1")
}

test "a search doesn't join words across a blank line" {
  var screen = screen_of([common], question)
  expect screen.press("/catlog\r").contains("none found")
}

test "u and r go to untranslated strokes and to rewrites" {
  var screen = sample_screen()
  expect screen.press("u").contains("stroke 18 of") and screen.press("r").contains("stroke 31 of")
  expect screen.press("RR").contains("stroke 3 of") and screen.press("U").contains("stroke 67 of")
}

test "r passes over a correction that cancels nothing" {
  var screen = screen_of([common], "* A * *")
  text = screen.press(end + "r")
  expect text.contains("stroke 3 of") and text.contains("Rewrites: 1 of 1")
}

test "u and U pass over numbers" {
  var screen = screen_of([common], "RAOPL 1 2 0 5")
  expect screen.press(each("u", "U")).contains("none found")

  screen = screen_of([common], "RAOPL 1 12K 1*9 2")
  expect screen.press("u").contains("stroke 3 of") and screen.press("u").contains("stroke 4 of")
  expect screen.press("u").contains("stroke 3 of") and screen.press("U").contains("stroke 4 of")
}

test "u and r pass over a fold that rewrites nothing" {
  var screen = screen_of([common], "KATS WAUBGD HOEPG KAERD KAGT")
  expect screen.press(end + each("u", "U", "r", "R")).contains("none found")
}

test "f and F go round the folds in the finished transcript" {
  var screen = screen_of([common], "KATS WAUBGD * KAT KAT A HROGS")
  expect screen.press("tf").contains("Cats cat catalogs") and screen.state.at == 6
  expect screen.press("f").contains("stroke 1 of") and screen.press("F").contains("stroke 7 of")

  screen = screen_of([common], "KATS KATS KATS")
  expect screen.press("F").contains("Folds: 3 of 3") and screen.press("F").contains("Folds: 2 of 3")
}

test "f finds the sample's fold that goes wrong, and an entry puts it right" {
  var screen = sample_screen()
  text = screen.press("f")
  expect text.contains("Folds: 1 of 1") and text.contains("Was it my doing")
  expect shows(text, "TKO do 2 main.json wins as the stem")
  expect screen.press("adog\rs").contains("Was it my dog")
}

test "f finds no fold if folding is off" {
  var screen = screen_of([common], "KATS WAUBGD HOEPG KAERD KAGT", folds: false)
  expect screen.press(each("f", "F")).contains("Folds: none found")
}
