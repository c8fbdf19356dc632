import json
import unicode
import ./helpers { common, library_of, strokes }
import ./replay { text_of }
import ./screens { end, pane_rows, sample_screen, screen_of, shows }
import ./typist { Meaning }

test "a longer match shows the words that it withdrew, and they say where they went" {
  var screen = sample_screen()
  text = screen.at_stroke(31)
  expect shows(text, "out cat · a") and shows(text, "in catalog") and not shows(text, "rewritten")
  expect shows(screen.at_stroke(29), "rewritten at stroke 31")
  expect shows(screen.at_stroke(45), "canceled at stroke 46")
}

test "a correction shows what it took away and what came back" {
  var screen = sample_screen()
  text = screen.at_stroke(89)
  expect shows(text, "out catalog") and shows(text, "back cat · a")
  expect shows(text, "as before stroke 88")

  screen = screen_of([common], "KAER -D *")
  expect shows(screen.at_stroke(3), "ed is taken off")
}

test "the panes show what a fold withdrew, and how its suffix attached" {
  var screen = screen_of([common], "KAT A HROGS HOEPG")
  var text = screen.at_stroke(3)
  expect shows(text, "out Cat · a") and shows(text, "in Catalogs") and shows(text, "Catalog + s")
  text = screen.at_stroke(4)
  expect shows(text, "hope + ing") and shows(text, "the final e is")
}

test "a canceled fold doesn't say that its stem comes back" {
  var screen = screen_of([common], "KAT A HROGS *")
  text = screen.press(end + "d")
  expect shows(text, "out Catalogs") and shows(text, "back Cat · a")
  expect shows(text, "with the whole fold") and not text.words().has("Catalog")
}

test "a fold that wrote nothing is named by both of its commands" {
  var screen = screen_of([`"-Z": "{^}"`, common], "KPAZ *")
  expect shows(screen.press(end), `out {-|} + {^}`)
}

test "r stops at each change of case, and the pane and d show the word before and after" {
  var screen = screen_of([common], "A KAT KA*P A PHARBG HRO*ER HROG *UP")
  for (number, before, after) in [(3, "cat", "Cat"), (6, "Mark", "mark"), (8, "log", "LOG")] {
    text = screen.press("r")
    expect text.contains("stroke {number} of")
    expect shows(text, "out {before} ") and shows(text, "in {after} ")
    expect screen.details_at(number).words().has(before)
  }

  expect screen.press("").contains("A Cat a mark LOG")
}

// The rows of the Withdrawn pane at the last of these strokes.
fn withdrawn_rows(more: Str, pressed: Str) -> List<Text> {
  var screen = screen_of([more, common], pressed)
  _ = screen.press(end)
  withdrawals(screen.state).map(runs => runs.map(part => part.text).join(""))
}

test "the whole of a changed word is shown, and nothing round it" {
  more = `"STRAOET": "{*-|}Street", "S": "ı/ışık", "T": "{^ing}{*-|}"`
  (pressed, before, after) = each(
    ("A KAT H-PB HROG AES *UP", "cat-log's", "CAT-LOG'S"),
    ("A TPHORBG KA*P", "york", "York"),
    ("A HROG STRAOET", "log", "Log"),
    ("A S *UP HRO*ER", "IŞIK", "iŞIK"),
    ("A HOEP T", "hope", "Hoping"),
    ("A RE HOEP -G KA*P", "rehoping", "Rehoping"),
  )

  expect withdrawn_rows(more, pressed) == ["out  {before}", "in   {after}"]
}

test "a command that changes no earlier stroke's word withdraws nothing" {
  pressed = each("HRO*ER", "A KAT TP-PL *UP", "A PHARBG KA*P", "A KATZ", "TPHRE HRO*ER")
  expect withdrawn_rows(`"-Z": "{*<}"`, pressed) == ["nothing"]
}

test "a correction or a longer match shows the change of case that it undoes or makes" {
  more = `"KA*P/HROG": "backlog", "KA*P/KA*P": "{*<}", "KA*P/KAT": "{*-|}tom{*<}"`
  expect withdrawn_rows(more, "A KAT *UP *")
    == [`out  {*<}`, "case CAT → cat", "as before stroke 3"]
  expect withdrawn_rows(more, "A KAT KA*P HROG") == [`out  {*-|}`, "in   backlog", "case Cat → cat"]
  expect withdrawn_rows(more, "A KAT KA*P KA*P") == [`out  {*-|}`, `in   {*<}`, "case Cat → CAT"]
  expect withdrawn_rows(more, "A KAT KA*P KAT") == [`out  {*-|}`, "in   TOM"]
}

// Whether a pane or a dialog has a row that's just `upper`, and under it one that's just `lower`.
fn is_just_above(screen: Str, upper: Str, lower: Str) -> Bool {
  cells = screen.lines().map(row => row.split_text("│").map(cell => cell.trim()))
  cells.find_where(row => row.has(upper)) is some(at) and cells[at + 1].has(lower)
}

test "a suffix shows its word and its spelling rule" {
  var screen = sample_screen()
  text = screen.at_stroke(16)
  expect shows(text, "carry + ed") and shows(text, "y becomes i")
}

test "d gives each suffix's result and its reason" {
  more = `
    "TAOEU": "tie", "PWOBGS": "box", "HUPL": "humble", "TPUL": "full", "PWAEUBG": "basic",
    "HREU": "{^ly}"
    `
  (pressed, spelled, reason) = each(
    ("A TAOEU -G", "tying", "ie becomes y"),
    ("A STOP -G", "stopping", "the consonant doubles"),
    ("A PWOBGS -S", "boxes", "s becomes es"),
    ("A HUPL HREU", "humbly", "le becomes ly"),
    ("A TPUL HREU", "fully", "ll takes just y"),
    ("A PWAEUBG HREU", "basically", "ic takes ally"),
  )

  var screen = screen_of([more, common], pressed)
  expect is_just_above(screen.press(end + "d"), spelled, reason)
}

test "the panes say that a suffix after \{^} is attached as it is" {
  var screen = screen_of([common], "PHAEUBG TK-LS -G")
  expect shows(screen.at_stroke(2), "a suffix as it is")
  text = screen.at_stroke(3)
  expect shows(text, "Make + ing") and shows(text, "attached as it is")
  expect not shows(text, "a suffix as it is") and screen.press("r").contains("none found")
}

test "a suffix is shown with the whole word that it attached to" {
  var screen = sample_screen()
  expect shows(screen.at_stroke(19), "KRAEUT + s")
  expect shows(screen.at_stroke(60), "unzip + ed")
}

// A suffix that has a longer form, and a word for it.
const careful = `"KAER": "care", "TPUL": "{^ful}", "TPUL/HREU": "{^fully}"`

fn expect_taken_off(more: Str, pressed: Str, suffix: Str, expected: Str) {
  var screen = screen_of([more, careful, common], pressed)
  for key in [end, "d"] {
    expect is_just_above(screen.press(key), "{suffix} is taken off", expected)
  }
}

test "after a correction, the Suffix pane and d show the word as it's left" {
  (more, pressed, suffix, word) = each(
    ("", "A KAER TPUL HREU *", "fully", "careful"),
    ("", "A HOEP -G *", "ing", "hope"),
    (`"-Z": "{*<}{^s}"`, "A KAT -Z *", "s", "cat"),
    (`"KA*P/-G": "{^ing}"`, "A HOEP KA*P -G *", "ing", "Hope"),
    (`"-Z": "{^ful}{^ly}"`, "A KAER -Z *", "ful", "care"),
    (`"HROG/-G": "{^ing}"`, "A HOEP HROG -G *", "ing", "hope"),
    (`"HOEP/-G": "hope{^ing}"`, "A HOEP -G *", "ing", "hope"),
    (`"HOEPG": "hope{^ing}"`, "A RE HOEPG *", "ing", "re"),
  )

  expect_taken_off(more, pressed, suffix, word)
}

test "after a correction, they name no word that went with the stroke" {
  more = `"HOEPG": "hope{^ing}", "KAT/A/HROG": "catalog{^ing}"`
  pressed = each("A HOEPG *", "A HOEP HOEPG *", "HOEPG *", "KAT A HROG *", "A R-R -G *")
  expect_taken_off(more, pressed, "ing", "with the whole entry")
  expect_taken_off(more, "-G *", "Ing", "with the whole entry")
}

test "d shows the word that's left under each of an entry's suffixes" {
  var screen = screen_of([`"-Z": "{^ful}{^ly}"`, careful, common], "A KAER -Z *")
  expect is_just_above(screen.press(end + "d"), "{each("ful", "ly")} is taken off", "care")
}

test "a capital is shown until a word uses it" {
  var screen = sample_screen()
  expect shows(screen.at_stroke(5), "a capital") and not shows(screen.at_stroke(6), "a capital")
  expect shows(screen.at_stroke(58), "no space")

  screen = screen_of([`"A*": "{&a}"`], "A*")
  expect shows(screen.press(""), "glued if spelled")
}

test "only the latest case that was asked for is pending" {
  var screen = screen_of([`"HRO": "{>}", "KPAL": "{<}"`, common], "A HRO KPAL KAT")
  for index, pending in ["nothing", "a small letter", "all capitals", "nothing"] {
    expect pane_rows(screen.at_stroke(index + 1), "Pending") == [pending]
  }

  expect pane_rows(screen.at_stroke(4), "Transcript") == ["A CAT"]
}

test "a correction with nothing to cancel withdraws nothing, and leaves the start's capital" {
  var screen = screen_of([common], "* A * *")
  text = screen.at_stroke(4)
  expect pane_rows(text, "Withdrawn") == ["nothing"]
  expect pane_rows(text, "Pending") == ["a capital", "no space"]
}

// The rest compares what the panes show as coming back with the transcript, on generated entries.

// Whichever of these a stroke matches, it may withdraw what the strokes before it wrote.
const outlines: List<Text> = ["S", "T", "K", "-G", "S/T", "T/K", "K/S", "K/K", "S/T/K"]
const presses: List<Text> = ["S", "T", "K", "S", "T", "K", "S-G", "P", "*"]

// The meanings that make or change a word, and a few that end one.
const meanings: List<Meaning> = [
  :tie,
  :carry,
  :two_words,
  :name,
  :ing,
  :ed,
  :plural,
  :prefix,
  :hyphen,
  :letter,
  :full_stop,
  :now_capital,
  :now_small,
  :now_all_capitals,
  :no_space,
  :nothing,
]

data Drawn { is_defined: Bool, parts: [u8; 2], ends_in_suffix: Bool }

fn Drawn.translation(self) -> Text {
  text = @parts.map(pick => Text(meanings[pick % meanings.size].translation)).join(" ")
  if @ends_in_suffix { text + `{^ing}` } else { text }
}

// The state at a correction that follows each of the picked strokes in turn.
fn corrections(entries: [Drawn; 9], picks: [u8; 12]) -> List<App> {
  var members = List<Text>()
  for at, entry in entries {
    if at < 4 or entry.is_defined {
      members.push("{json.quote(outlines[at])}: {json.quote(entry.translation())}")
    }
  }

  library = library_of([members.join(",")])
  pressed = picks.map(pick => presses[pick % presses.size])
  List.filled_by(pressed.size, last => {
    var state = App.new("a", library, strokes(pressed[..=last].join(" ") + " *"))
    state.go_to(last + 1)
    state
  })
}

// The parts of a line that are drawn as added to the transcript.
fn coming_back(shown: Line) -> List<Text> {
  shown.filter(part => part.style == styles.added).map(part => part.text)
}

test "the Suffix pane names a word as the transcript has it, and the one that lost the suffix" (
  entries: [Drawn; 9],
  picks: [u8; 12],
) {
  for state in corrections(entries, picks) {
    words = text_of(state.transcript.finished.value).words().map(word => Text(word))
    lines = suffixes(state)
    for word in lines.flat_map(shown => coming_back(shown)) { expect words.has(word) }

    // A final suffix was on the last word. If earlier strokes began that word, it's still there.
    replay = state.transcript.replay.value
    :canceled(id) = replay.steps[state.at].effect else continue
    :entry(entry) = replay.phrases[id].reading else continue
    if not entry.translation.ends_with(`{^ing}`) { continue }
    count = text_of(replay.page_before(state.at)).words().count()
    follows = replay.phrases[id].follows
    if text_of(replay.spans(follows, replay.phrase_count(follows))).words().count() == count {
      expect coming_back(lines[lines.size - 1]) == [words[count - 1]]
    }
  }
}

test "what the Withdrawn pane shows as coming back is what the transcript has" (
  entries: [Drawn; 9],
  picks: [u8; 12],
) {
  for state in corrections(entries, picks) {
    page = text_of(state.transcript.finished.value)
    for shown in withdrawals(state) {
      [text] = coming_back(shown) else continue
      if shown[0].text == "case " {
        words = unicode.split_where(page, char => not unicode.is_letter(char) and char != '-')
        expect words.any(word => word.trim_start_chars("-") == text)
      } else {
        // It lists each translation's text, or its commands if it has none.
        written = text.split_text(" · ").filter(part => not part.contains("\{")).join("")
        expect page.replace(" ", "").ends_with(written.replace(" ", ""))
      }
    }
  }
}
