import ./helpers { common, library_of, numbered_words, strokes }
import ./screens {
  Screen, down, end, escape, left, page_down, right, sample_screen, screen_of, shows,
}
import ./worlds { World, Worlds }

test "the arrows step through the strokes, and stop at each end" {
  var screen = sample_screen()
  expect screen.press(left).contains("stroke 1 of 99")
  expect screen.press(right).contains("Practice dictate ")
  expect screen.press(down).contains("Practice dictation ")
  expect screen.press(end + right).contains("stroke 99 of 99")
}

test "a longer match shows the words that it withdrew, and they say where they went" {
  var screen = sample_screen()
  text = screen.at_stroke(31)
  expect shows(text, "out cat · a") and shows(text, "in catalog") and not shows(text, "rewritten")
  expect shows(screen.at_stroke(29), "rewritten at stroke 31")
  expect shows(screen.at_stroke(45), "canceled at stroke 46")
}

test "a correction shows what it took away and what came back" {
  var screen = sample_screen()
  text = screen.at_stroke(89)
  expect shows(text, "out catalog") and shows(text, "back cat · a")
  expect shows(text, "as before stroke 88")

  screen = screen_of([common], "KAER -D *")
  expect shows(screen.at_stroke(3), "ed is taken off")
}

// Whether the screen says that the suffix is taken off, with just `expected` under that.
fn is_taken_off(screen: Str, suffix: Str, expected: Str) -> Bool {
  cells = screen.lines().map(row => row.split_text("│").map(cell => cell.trim()))
  cells.find_where(row => row.has("{suffix} is taken off")) is some(at)
    and cells[at + 1].has(expected)
}

// A suffix that has a longer form, and a word for it.
const careful = `"KAER": "care", "TPUL": "{^ful}", "TPUL/HREU": "{^fully}"`

fn expect_taken_off(more: Str, pressed: Str, suffix: Str, expected: Str) {
  var screen = screen_of([more, careful, common], pressed)
  for key in [end, "d"] { expect is_taken_off(screen.press(key), suffix, expected) }
}

test "after a correction, the Suffix pane and d show the word as it's left" {
  (more, pressed, suffix, word) = each(
    ("", "A KAER TPUL HREU *", "fully", "careful"),
    ("", "A HOEP -G *", "ing", "hope"),
    (`"-Z": "{*<}{^s}"`, "A KAT -Z *", "s", "cat"),
    (`"KA*P/-G": "{^ing}"`, "A HOEP KA*P -G *", "ing", "Hope"),
    (`"-Z": "{^ful}{^ly}"`, "A KAER -Z *", "ful", "care"),
    (`"HROG/-G": "{^ing}"`, "A HOEP HROG -G *", "ing", "hope"),
    (`"HOEP/-G": "hope{^ing}"`, "A HOEP -G *", "ing", "hope"),
    (`"HOEPG": "hope{^ing}"`, "A RE HOEPG *", "ing", "re"),
  )

  expect_taken_off(more, pressed, suffix, word)
}

test "after a correction, they name no word that went with the stroke" {
  more = `"HOEPG": "hope{^ing}", "KAT/A/HROG": "catalog{^ing}"`
  pressed = each("A HOEPG *", "A HOEP HOEPG *", "HOEPG *", "KAT A HROG *", "A R-R -G *")
  expect_taken_off(more, pressed, "ing", "with the whole entry")
  expect_taken_off(more, "-G *", "Ing", "with the whole entry")
}

test "d shows the word that's left under each of an entry's suffixes" {
  var screen = screen_of([`"-Z": "{^ful}{^ly}"`, careful, common], "A KAER -Z *")
  expect is_taken_off(screen.press(end + "d"), each("ful", "ly"), "care")
}

test "a suffix shows its word and its spelling rule" {
  var screen = sample_screen()
  text = screen.at_stroke(16)
  expect shows(text, "carry + ed") and shows(text, "y becomes i")
}

test "the panes say that a suffix after \{^} is attached as it is" {
  var screen = screen_of([common], "PHAEUBG TK-LS -G")
  expect shows(screen.at_stroke(2), "a suffix as it is")
  text = screen.at_stroke(3)
  expect shows(text, "Make + ing") and shows(text, "attached as it is")
  expect not shows(text, "a suffix as it is") and screen.press("r").contains("none found")
}

test "a suffix is shown with the whole word that it attached to" {
  var screen = sample_screen()
  expect shows(screen.at_stroke(19), "KRAEUT + s")
  expect shows(screen.at_stroke(60), "unzip + ed")
}

test "what the panes have no room for can still be read" {
  outline = `"HRAEUDZ/SKP/SKWRE/-F/-T/SKWRUR": `
  sources: List<Text> = [
    outline + `"ladies and gentlemen of the jury", "-RS": "{^er}{^s}"`,
    outline + `"ladies and gentlemen of the journey"`,
    `"HRAEUDZ": "ladies", "SKP": "and", "SKWRE": "gentlemen", "-F": "of"`,
    common,
  ]
  pressed = "HRAEUDZ SKP SKWRE -F -T SKWRUR KAER -RS"
  var screen = screen_of(sources, pressed)
  text = screen.press("g6\rd")
  expect shows(text, "Ladies · and · gentlemen · of · the") and shows(text, "of the journey")
  _ = screen.press(escape)
  expect shows(screen.press("g8\rd"), "carrier + s")
}

// Every screen of the details of the stroke with this number.
fn Screen.details_at(edit self, number: Int) -> Text {
  _ = @press("g{number}\rd")
  text = @scrolled(page_down).join(" ")
  _ = @press(escape)
  text
}

test "all of a stroke's entries, withdrawn words and suffixes can be read, however long" (
  lengths: [u8; 4],
  suffix_count: u8,
) {
  first = numbered_words("First", lengths[0])
  second = numbered_words("Second", lengths[1])
  winner = numbered_words("Winner", lengths[2])
  loser = numbered_words("Loser", lengths[3])
  suffixes = numbered_words("s", suffix_count % 16)
  attached = suffixes.words().map(suffix => "\{^{suffix}}").join("")
  sources: List<Text> = [
    `"S": "` + first + `", "T": "` + second + `", "S/T/K": "` + winner + `"`,
    `"S/T/K": "` + loser + `", "P": "` + attached + `"`,
  ]

  var screen = screen_of(sources, "S T K * P")
  for (number, expected) in [
    (3, "{first} {second} {winner} {loser}"),
    (4, "{first} {second} {winner}"),
  ] {
    text = screen.details_at(number)
    for word in expected.words() { expect text.contains(word) }
  }

  text = screen.details_at(5)
  for suffix in suffixes.words() { expect text.words().has(suffix) }
}

test "the panes show what a fold withdrew, and how its suffix attached" {
  var screen = screen_of([common], "KAT A HROGS HOEPG")
  var text = screen.at_stroke(3)
  expect shows(text, "out Cat · a") and shows(text, "in Catalogs") and shows(text, "Catalog + s")
  text = screen.at_stroke(4)
  expect shows(text, "hope + ing") and shows(text, "the final e is")
}

test "a canceled fold doesn't say that its stem comes back" {
  var screen = screen_of([common], "KAT A HROGS *")
  text = screen.press(end + "d")
  expect shows(text, "out Catalogs") and shows(text, "back Cat · a")
  expect shows(text, "with the whole fold") and not text.words().has("Catalog")
}

test "a fold that wrote nothing is named by both of its commands" {
  var screen = screen_of([`"-Z": "{^}"`, common], "KPAZ *")
  expect shows(screen.press(end), `out {-|} + {^}`)
}

test "all of a fold's entries, and the folds that lost, can be read, however long" (
  lengths: [u8; 5],
) {
  texts = List.filled_by(5, at => numbered_words("Entry{at}n", lengths[at]))
  [stem, key, outranked, other_stem, other_key] = texts else panic("there are five")
  sources: List<Text> = [
    `"S-D": "` + stem + `", "-Z": "` + key + `", "S-Z": "` + other_stem + `"`,
    `"-Z": "` + outranked + `", "-D": "` + other_key + `"`,
  ]

  var screen = screen_of(sources, "S-DZ")
  text = screen.details_at(1)
  for word in texts.join(" ").words() { expect text.contains(word) }
}

test "r stops at each change of case, and the pane and d show the word before and after" {
  var screen = screen_of([common], "A KAT KA*P A PHARBG HRO*ER HROG *UP")
  for (number, before, after) in [(3, "cat", "Cat"), (6, "Mark", "mark"), (8, "log", "LOG")] {
    text = screen.press("r")
    expect text.contains("stroke {number} of")
    expect shows(text, "out {before} ") and shows(text, "in {after} ")
    expect screen.details_at(number).words().has(before)
  }

  expect screen.press("").contains("A Cat a mark LOG")
}

// The rows of the Withdrawn pane at the last of these strokes.
fn withdrawn_rows(more: Str, pressed: Str) -> List<Text> {
  var screen = screen_of([more, common], pressed)
  _ = screen.press(end)
  detail_panes.withdrawals(screen.state).map(runs => runs.map(part => part.text).join(""))
}

test "the whole of a changed word is shown, and nothing round it" {
  more = `"STRAOET": "{*-|}Street", "S": "ı/ışık", "T": "{^ing}{*-|}"`
  (pressed, before, after) = each(
    ("A KAT H-PB HROG AES *UP", "cat-log's", "CAT-LOG'S"),
    ("A TPHORBG KA*P", "york", "York"),
    ("A HROG STRAOET", "log", "Log"),
    ("A S *UP HRO*ER", "IŞIK", "iŞIK"),
    ("A HOEP T", "hope", "Hoping"),
    ("A RE HOEP -G KA*P", "rehoping", "Rehoping"),
  )

  expect withdrawn_rows(more, pressed) == ["out  {before}", "in   {after}"]
}

test "a command that changes no earlier stroke's word withdraws nothing" {
  pressed = each("HRO*ER", "A KAT TP-PL *UP", "A PHARBG KA*P", "A KATZ", "TPHRE HRO*ER")
  expect withdrawn_rows(`"-Z": "{*<}"`, pressed) == ["nothing"]
}

test "a correction or a longer match shows the change of case that it undoes or makes" {
  more = `"KA*P/HROG": "backlog", "KA*P/KA*P": "{*<}", "KA*P/KAT": "{*-|}tom{*<}"`
  expect withdrawn_rows(more, "A KAT *UP *")
    == [`out  {*<}`, "case CAT → cat", "as before stroke 3"]
  expect withdrawn_rows(more, "A KAT KA*P HROG") == [`out  {*-|}`, "in   backlog", "case Cat → cat"]
  expect withdrawn_rows(more, "A KAT KA*P KA*P") == [`out  {*-|}`, `in   {*<}`, "case Cat → CAT"]
  expect withdrawn_rows(more, "A KAT KA*P KAT") == [`out  {*-|}`, "in   TOM"]
}

test "all of a long word that was changed can be read" {
  word = numbered_words("part", 99).replace(" ", "-")
  var screen = screen_of([`"S": "` + word + `"`, common], "A S *UP")
  text = screen.details_at(3).chars.filter(char => not char.is_space() and char != '│')
  for part in word.split('-') {
    expect text.map(char => "{char}").join("").contains(part.upper_ascii())
  }
}

test "a capital is shown until a word uses it" {
  var screen = sample_screen()
  expect shows(screen.at_stroke(5), "a capital") and not shows(screen.at_stroke(6), "a capital")
  expect shows(screen.at_stroke(58), "no space")

  screen = screen_of([`"A*": "{&a}"`], "A*")
  expect shows(screen.press(""), "glued if spelled")
}

test "a search goes to the stroke that wrote the text" {
  var screen = sample_screen()
  expect screen.press("n").contains("Press / and type")
  text = screen.press("/mark\r")
  expect text.contains("stroke 52 of") and text.contains(`"mark": 1 of 2`)
  expect screen.press("n").contains("stroke 78 of") and screen.press("N").contains("stroke 52 of")
  expect screen.press("/quail\r").contains("none found") and screen.state.at == 51
}

// They read "Q.", a tab, "A cat", a blank line and "log a STRASSE".
const question = "STKPWHR A KAT R-R HROG A STRAS *UP"

test "a search finds words across a tab or a blank line, and after a change of case" {
  (typed, number) =
    each(("Q. A cat", 1), ("cat log", 3), ("cat  log", 3), ("straße", 7), ("strasse", 7))
  var screen = screen_of([common], question)
  text = screen.press("/{typed}\r")
  expect text.contains("stroke {number} of") and text.contains(": 1 of 1")
}

test "a tab or a line break that's pasted into a search is a space" {
  var screen = screen_of([common], question)
  text = screen.press("/\x1b[200~cat{each("\t", "\n", "\r", "\r\n\r\n")}log\x1b[201~\r")
  expect text.contains("stroke 3 of") and text.contains(": 1 of 1")
}

test "a search doesn't join words across a blank line" {
  var screen = screen_of([common], question)
  expect screen.press("/catlog\r").contains("none found")
}

test "u and r go to untranslated strokes and to rewrites" {
  var screen = sample_screen()
  expect screen.press("u").contains("stroke 18 of") and screen.press("r").contains("stroke 31 of")
  expect screen.press("RR").contains("stroke 3 of") and screen.press("U").contains("stroke 67 of")
}

test "u and U pass over numbers" {
  var screen = screen_of([common], "RAOPL 1 2 0 5")
  expect screen.press(each("u", "U")).contains("none found")

  screen = screen_of([common], "RAOPL 1 12K 1*9 2")
  expect screen.press("u").contains("stroke 3 of") and screen.press("u").contains("stroke 4 of")
  expect screen.press("u").contains("stroke 3 of") and screen.press("U").contains("stroke 4 of")
}

test "u and r pass over a fold that rewrites nothing" {
  var screen = screen_of([common], "KATS WAUBGD HOEPG KAERD KAGT")
  expect screen.press(end + each("u", "U", "r", "R")).contains("none found")
}

test "f and F go round the folds in the finished transcript" {
  var screen = screen_of([common], "KATS WAUBGD * KAT KAT A HROGS")
  expect screen.press("tf").contains("Cats cat catalogs") and screen.state.at == 6
  expect screen.press("f").contains("stroke 1 of") and screen.press("F").contains("stroke 7 of")

  screen = screen_of([common], "KATS KATS KATS")
  expect screen.press("F").contains("Folds: 3 of 3") and screen.press("F").contains("Folds: 2 of 3")
}

test "f finds the sample's fold that goes wrong, and an entry puts it right" {
  var screen = sample_screen()
  text = screen.press("f")
  expect text.contains("Folds: 1 of 1") and text.contains("Was it my doing")
  expect shows(text, "TKO do 2 main.json wins as the stem")
  expect screen.press("adog\rs").contains("Was it my dog")
}

test "f finds no fold if folding is off" {
  var screen = screen_of([common], "KATS WAUBGD HOEPG KAERD KAGT", folds: false)
  expect screen.press(each("f", "F")).contains("Folds: none found")
}

test "g goes to a stroke that exists" {
  var screen = sample_screen()
  expect screen.press("g99\r").contains("stroke 99 of")
  expect screen.press("g{each("0", "100", "x", "")}\r").contains("numbered from 1 to 99")
  expect screen.press("g5" + escape).contains("stroke 99 of")
}

test "? lists the keys" {
  var screen = sample_screen()
  text = screen.press("?")
  expect text.contains("untranslated stroke") and shows(text, "f F the next or the previous fold")
  expect not screen.press(escape).contains("untranslated stroke")
}

test "entries that aren't steno are pointed out until the first key" {
  var screen = screen_of([`"cat": "x", "dog": "y"`], "KAT")
  expect screen.press("").contains(`not used: 2 entries, such as "cat" in 1.json`)
  expect not screen.press(right).contains("not used")
}

test "a translation can't send commands to the terminal" {
  var screen = screen_of([`"KAT": "a\u001b[2Jb"`], "KAT")
  expect not screen.press("").contains("\x1b")
}

test "any keys work on any strokes, at any size" (
  worlds: Worlds,
  columns: u8,
  rows: u8,
  choices: List<u8>,
) {
  world = worlds.each_one()
  state = World { ..world, presses: world.presses + [none] }.app()
  var screen = Screen.new(state, Int(columns), Int(rows) / 4)
  for choice in choices.first_items(40) {
    events = screen.session.active_events()
    screen.session.send_event(events[choice % events.size])
    _ = screen.render()
    expect screen.state.at < screen.state.stroke_count()
  }
}
