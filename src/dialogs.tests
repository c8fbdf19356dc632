import ./helpers { common, numbered_words }
import ./screens { back_tab, escape, sample_screen, screen_of, shows }

test "? lists the keys" {
  var screen = sample_screen()
  text = screen.press("?")
  expect text.contains("untranslated stroke") and shows(text, "f F the next or the previous fold")
  expect not screen.press(escape).contains("untranslated stroke")
}

test "q closes the list of keys, and the details" {
  var screen = screen_of([common], "A KAT")
  before = screen.press("")
  expect screen.press(each("?", "d")) != before and screen.press("q") == before
}

test "at a correction, the form starts with no outline, and stays open until it has one" {
  var screen = screen_of([common], "* A * *")
  _ = screen.at_stroke(3)
  expect screen.press("a").contains("Try an entry") and screen.state.form.outline == ""
  for (typed, message) in [
    ("x\r", "Write the outline in steno order, as in KAT/A/HROG."),
    ("{back_tab}*\r", "A lone * is the correction stroke, so it can't be in an entry."),
  ] {
    text = screen.press(typed)
    expect text.contains(message) and screen.state.dialog is some(:entry)
  }
}

test "what the panes have no room for can still be read" {
  outline = `"HRAEUDZ/SKP/SKWRE/-F/-T/SKWRUR": `
  sources: List<Text> = [
    outline + `"ladies and gentlemen of the jury", "-RS": "{^er}{^s}"`,
    outline + `"ladies and gentlemen of the journey"`,
    `"HRAEUDZ": "ladies", "SKP": "and", "SKWRE": "gentlemen", "-F": "of"`,
    common,
  ]
  pressed = "HRAEUDZ SKP SKWRE -F -T SKWRUR KAER -RS"
  var screen = screen_of(sources, pressed)
  text = screen.press("g6\rd")
  expect shows(text, "Ladies · and · gentlemen · of · the") and shows(text, "of the journey")
  _ = screen.press(escape)
  expect shows(screen.press("g8\rd"), "carrier + s")
}

test "all of a stroke's entries, withdrawn words and suffixes can be read, however long" (
  lengths: [u8; 4],
  suffix_count: u8,
) {
  first = numbered_words("First", lengths[0])
  second = numbered_words("Second", lengths[1])
  winner = numbered_words("Winner", lengths[2])
  loser = numbered_words("Loser", lengths[3])
  suffixes = numbered_words("s", suffix_count % 16)
  attached = suffixes.words().map(suffix => "\{^{suffix}}").join("")
  sources: List<Text> = [
    `"S": "` + first + `", "T": "` + second + `", "S/T/K": "` + winner + `"`,
    `"S/T/K": "` + loser + `", "P": "` + attached + `"`,
  ]

  var screen = screen_of(sources, "S T K * P")
  for (number, expected) in [
    (3, "{first} {second} {winner} {loser}"),
    (4, "{first} {second} {winner}"),
  ] {
    text = screen.details_at(number)
    for word in expected.words() { expect text.contains(word) }
  }

  text = screen.details_at(5)
  for suffix in suffixes.words() { expect text.words().has(suffix) }
}

test "all of a fold's entries, and the folds that lost, can be read, however long" (
  lengths: [u8; 5],
) {
  texts = List.filled_by(5, at => numbered_words("Entry{at}n", lengths[at]))
  [stem, key, outranked, other_stem, other_key] = texts else panic("there are five")
  sources: List<Text> = [
    `"S-D": "` + stem + `", "-Z": "` + key + `", "S-Z": "` + other_stem + `"`,
    `"-Z": "` + outranked + `", "-D": "` + other_key + `"`,
  ]

  var screen = screen_of(sources, "S-DZ")
  text = screen.details_at(1)
  for word in texts.join(" ").words() { expect text.contains(word) }
}

test "all of a long word that was changed can be read" {
  word = numbered_words("part", 99).replace(" ", "-")
  var screen = screen_of([`"S": "` + word + `"`, common], "A S *UP")
  text = screen.details_at(3).chars.filter(char => not char.is_space() and char != '│')
  for part in word.split('-') {
    expect text.map(char => "{char}").join("").contains(part.upper_ascii())
  }
}
