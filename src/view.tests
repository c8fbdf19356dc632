import ./helpers { common, library_of, numbered_words, strokes }
import ./screens {
  Screen, down, end, escape, left, page_down, right, sample_screen, screen_of, shows,
}
import ./worlds { World, Worlds }

test "the arrows step through the strokes, and stop at each end" {
  var screen = sample_screen()
  expect screen.press(left).contains("stroke 1 of 99")
  expect screen.press(right).contains("Practice dictate ")
  expect screen.press(down).contains("Practice dictation ")
  expect screen.press(end + right).contains("stroke 99 of 99")
}

test "what the panes have no room for can still be read" {
  outline = `"HRAEUDZ/SKP/SKWRE/-F/-T/SKWRUR": `
  sources: List<Text> = [
    outline + `"ladies and gentlemen of the jury", "-RS": "{^er}{^s}"`,
    outline + `"ladies and gentlemen of the journey"`,
    `"HRAEUDZ": "ladies", "SKP": "and", "SKWRE": "gentlemen", "-F": "of"`,
    common,
  ]
  pressed = "HRAEUDZ SKP SKWRE -F -T SKWRUR KAER -RS"
  var screen = screen_of(sources, pressed)
  text = screen.press("g6\rd")
  expect shows(text, "Ladies · and · gentlemen · of · the") and shows(text, "of the journey")
  _ = screen.press(escape)
  expect shows(screen.press("g8\rd"), "carrier + s")
}

test "all of a stroke's entries, withdrawn words and suffixes can be read, however long" (
  lengths: [u8; 4],
  suffix_count: u8,
) {
  first = numbered_words("First", lengths[0])
  second = numbered_words("Second", lengths[1])
  winner = numbered_words("Winner", lengths[2])
  loser = numbered_words("Loser", lengths[3])
  suffixes = numbered_words("s", suffix_count % 16)
  attached = suffixes.words().map(suffix => "\{^{suffix}}").join("")
  sources: List<Text> = [
    `"S": "` + first + `", "T": "` + second + `", "S/T/K": "` + winner + `"`,
    `"S/T/K": "` + loser + `", "P": "` + attached + `"`,
  ]

  var screen = screen_of(sources, "S T K * P")
  for (number, expected) in [
    (3, "{first} {second} {winner} {loser}"),
    (4, "{first} {second} {winner}"),
  ] {
    text = screen.details_at(number)
    for word in expected.words() { expect text.contains(word) }
  }

  text = screen.details_at(5)
  for suffix in suffixes.words() { expect text.words().has(suffix) }
}

test "all of a fold's entries, and the folds that lost, can be read, however long" (
  lengths: [u8; 5],
) {
  texts = List.filled_by(5, at => numbered_words("Entry{at}n", lengths[at]))
  [stem, key, outranked, other_stem, other_key] = texts else panic("there are five")
  sources: List<Text> = [
    `"S-D": "` + stem + `", "-Z": "` + key + `", "S-Z": "` + other_stem + `"`,
    `"-Z": "` + outranked + `", "-D": "` + other_key + `"`,
  ]

  var screen = screen_of(sources, "S-DZ")
  text = screen.details_at(1)
  for word in texts.join(" ").words() { expect text.contains(word) }
}

test "all of a long word that was changed can be read" {
  word = numbered_words("part", 99).replace(" ", "-")
  var screen = screen_of([`"S": "` + word + `"`, common], "A S *UP")
  text = screen.details_at(3).chars.filter(char => not char.is_space() and char != '│')
  for part in word.split('-') {
    expect text.map(char => "{char}").join("").contains(part.upper_ascii())
  }
}

test "a search goes to the stroke that wrote the text" {
  var screen = sample_screen()
  expect screen.press("n").contains("Press / and type")
  text = screen.press("/mark\r")
  expect text.contains("stroke 52 of") and text.contains(`"mark": 1 of 2`)
  expect screen.press("n").contains("stroke 78 of") and screen.press("N").contains("stroke 52 of")
  expect screen.press("/quail\r").contains("none found") and screen.state.at == 51
}

// They read "Q.", a tab, "A cat", a blank line and "log a STRASSE".
const question = "STKPWHR A KAT R-R HROG A STRAS *UP"

test "a search finds words across a tab or a blank line, and after a change of case" {
  (typed, number) =
    each(("Q. A cat", 1), ("cat log", 3), ("cat  log", 3), ("straße", 7), ("strasse", 7))
  var screen = screen_of([common], question)
  text = screen.press("/{typed}\r")
  expect text.contains("stroke {number} of") and text.contains(": 1 of 1")
}

test "a tab or a line break that's pasted into a search is a space" {
  var screen = screen_of([common], question)
  text = screen.press("/\x1b[200~cat{each("\t", "\n", "\r", "\r\n\r\n")}log\x1b[201~\r")
  expect text.contains("stroke 3 of") and text.contains(": 1 of 1")
}

test "a search doesn't join words across a blank line" {
  var screen = screen_of([common], question)
  expect screen.press("/catlog\r").contains("none found")
}

test "u and r go to untranslated strokes and to rewrites" {
  var screen = sample_screen()
  expect screen.press("u").contains("stroke 18 of") and screen.press("r").contains("stroke 31 of")
  expect screen.press("RR").contains("stroke 3 of") and screen.press("U").contains("stroke 67 of")
}

test "u and U pass over numbers" {
  var screen = screen_of([common], "RAOPL 1 2 0 5")
  expect screen.press(each("u", "U")).contains("none found")

  screen = screen_of([common], "RAOPL 1 12K 1*9 2")
  expect screen.press("u").contains("stroke 3 of") and screen.press("u").contains("stroke 4 of")
  expect screen.press("u").contains("stroke 3 of") and screen.press("U").contains("stroke 4 of")
}

test "u and r pass over a fold that rewrites nothing" {
  var screen = screen_of([common], "KATS WAUBGD HOEPG KAERD KAGT")
  expect screen.press(end + each("u", "U", "r", "R")).contains("none found")
}

test "f and F go round the folds in the finished transcript" {
  var screen = screen_of([common], "KATS WAUBGD * KAT KAT A HROGS")
  expect screen.press("tf").contains("Cats cat catalogs") and screen.state.at == 6
  expect screen.press("f").contains("stroke 1 of") and screen.press("F").contains("stroke 7 of")

  screen = screen_of([common], "KATS KATS KATS")
  expect screen.press("F").contains("Folds: 3 of 3") and screen.press("F").contains("Folds: 2 of 3")
}

test "f finds the sample's fold that goes wrong, and an entry puts it right" {
  var screen = sample_screen()
  text = screen.press("f")
  expect text.contains("Folds: 1 of 1") and text.contains("Was it my doing")
  expect shows(text, "TKO do 2 main.json wins as the stem")
  expect screen.press("adog\rs").contains("Was it my dog")
}

test "f finds no fold if folding is off" {
  var screen = screen_of([common], "KATS WAUBGD HOEPG KAERD KAGT", folds: false)
  expect screen.press(each("f", "F")).contains("Folds: none found")
}

test "g goes to a stroke that exists" {
  var screen = sample_screen()
  expect screen.press("g99\r").contains("stroke 99 of")
  expect screen.press("g{each("0", "100", "x", "")}\r").contains("numbered from 1 to 99")
  expect screen.press("g5" + escape).contains("stroke 99 of")
}

test "? lists the keys" {
  var screen = sample_screen()
  text = screen.press("?")
  expect text.contains("untranslated stroke") and shows(text, "f F the next or the previous fold")
  expect not screen.press(escape).contains("untranslated stroke")
}

test "entries that aren't steno are pointed out until the first key" {
  var screen = screen_of([`"cat": "x", "dog": "y"`], "KAT")
  expect screen.press("").contains(`not used: 2 entries, such as "cat" in 1.json`)
  expect not screen.press(right).contains("not used")
}

test "a translation can't send commands to the terminal" {
  var screen = screen_of([`"KAT": "a\u001b[2Jb"`], "KAT")
  expect not screen.press("").contains("\x1b")
}

test "any keys work on any strokes, at any size" (
  worlds: Worlds,
  columns: u8,
  rows: u8,
  choices: List<u8>,
) {
  world = worlds.each_one()
  state = World { ..world, presses: world.presses + [none] }.app()
  var screen = Screen.new(state, Int(columns), Int(rows) / 4)
  for choice in choices.first_items(40) {
    events = screen.session.active_events()
    screen.session.send_event(events[choice % events.size])
    _ = screen.render()
    expect screen.state.at < screen.state.stroke_count()
  }
}
