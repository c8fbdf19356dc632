import ./helpers { common, numbered_words }
import ./model
import ./replay { text_of }
import ./screens {
  Screen, back_tab, clear_field, down, end, escape, page_down, sample_library, sample_screen,
  screen_of, shows,
}
import ./worlds { Worlds }

test "the preview shows this passage and the other one that would change" {
  var screen = sample_screen()
  text = screen.press("g31\racat a log\r")
  expect shows(text, "Trying KAT/A/HROG → cat a log in 1 personal.json")
  expect shows(text, `It would outrank "catalog" in 2 main.json`)
  expect shows(text, "This passage and 1 other would change")
  expect shows(text, "Strokes 29 to 31 (this passage)") and shows(text, "Strokes 70 to 72 │")
  expect shows(text, "now Was the KRAEUT in the catalog?")
    and shows(text, "new Was the KRAEUT in the cat a log?")
}

test "the preview shows a number being split by an entry for one of its strokes" {
  var screen = screen_of([common], "RAOPL 1 2 0 KAT")
  text = screen.press("g3\ratwo\r")
  expect shows(text, "now Room 120 cat") and shows(text, "new Room 1 two 0 cat")
}

test "the preview shows what an entry would change through a fold, unless folding is off" {
  folds = each(true, false)
  var screen = screen_of([common], "KRAEUT A WAUBGD A KRAEUTS", folds)
  text = screen.press("acrate\r")
  if folds {
    expect shows(text, "and 1 other would") and shows(text, "new Crate a walked a crates")
  } else {
    expect shows(text, "Only this passage") and shows(text, "new Crate a WAUBGD a KRAEUTS")
  }
}

test "a offers a fold's strokes as they were written, and the saved entry displaces it" {
  (pressed, offered) = each(("KRAEUT A WAUBGD A KRAEUTS", "WAUBGD"), ("KAT A HROGS", "KAT/A/HROGS"))
  var screen = screen_of([common], pressed)
  expect shows(screen.press("fa"), "Outline {offered} ") and screen.state.at == 2
  expect screen.press("strolled\rs").contains("trolled")
  expect screen.press("f").contains("Folds: none found")
}

test "the preview shows each word whose case would change, and saving changes them" {
  var screen = screen_of([common], "A KAT KA*P A HROG KA*P")
  _ = screen.press("g3\ra" + `{*<}` + "\r")
  expect screen.highlights("now", styles.warning) == [" Cat", " Log"]
  expect screen.highlights("new", styles.added) == [" CAT", " LOG"]
  expect screen.press("st").contains("A CAT a LOG")
}

test "the outline can be changed, and a mistake in it is explained" {
  var screen = sample_screen()
  expect screen.press("g31\ramy cat a log{back_tab}{clear_field}my\r").contains("in steno order")
  expect shows(screen.press("{clear_field}pheu/kat/a/hrog\r"), "Only this passage would change")
}

test "the preview warns of an entry that would be replaced or never used" {
  var screen = sample_screen()
  text = screen.press("g52\ramarque\t{down}\r")
  expect shows(text, `never be used, since "Mark" in 1 personal.json comes first`)
  expect shows(text, `replace "mark" in 2 main.json`) and shows(text, "No passage would change")
}

test "leaving a trial keeps what was typed, and changes nothing" {
  var screen = sample_screen()
  before = screen.at_stroke(18)
  _ = screen.press("acrate\r")
  expect screen.press(escape).contains("crate")
  expect screen.press(escape) == before
}

test "q does nothing in a preview" {
  var screen = screen_of([common], "A KAT")
  preview = screen.press("aan\r")
  expect preview.contains("Trying A") and screen.press("q") == preview
}

test "the last of many passages can be scrolled to" {
  var screen = screen_of([common], "KAT -T ".repeat(200))
  expect screen.press("adog\r").contains("and 199 others")
  expect screen.press(end).contains("Stroke 399")
}

test "a passage that's taller than the screen can be read to its end" {
  var screen = screen_of([`"S/T": "alphabet soup", "K": "last"`], "T " + "S T ".repeat(200) + "S K")
  expect screen.press("abravo{back_tab}{clear_field}T/S\r").contains("Strokes 1 to 402")
  expect screen.press(end).contains("bravo last")
}

test "a long entry that would be replaced doesn't crowd out the passages" {
  caution = "Members of the jury, you are reminded not to discuss this case. ".repeat(30)
  var screen = screen_of([`"KAT": "` + caution + `"`], "KAT")
  expect shows(screen.press("acat\r"), "now Members of the jury")
}

// How many words the entry has in each dictionary.
type Lengths = List<u8> where 1 <= it.size <= 25

fn passage_rows(screen: Str) -> List<Str> { screen.lines().filter(row => row.starts_with("│")) }

test "whatever the entries, the passages have half of the screen, and all can be read" (
  lengths: Lengths,
  new_length: u8,
) {
  sources = lengths.map(length => `"KAT": "` + numbered_words("Old", length) + `"`)
  var screen = screen_of(sources.map(text => text[..]), "KAT")
  proposed = numbered_words("New", new_length)
  screen.preview("KAT", proposed)
  expect passage_rows(screen.press("")).size >= 12

  passages = screen.scrolled(page_down).flat_map(text => passage_rows(text)).join(" ")
  for word in "{numbered_words("Old", lengths[0])} {proposed}".words() {
    expect passages.contains(word)
  }

  // What the entry would replace or outrank isn't given up to make the room.
  _ = screen.press("\t")
  summary = screen.scrolled(page_down).join(" ")
  for rank in 1..=lengths.size { expect shows(summary, " {rank}.json.") }
}

test "the preview says so if only other passages would change" {
  var screen = sample_screen()
  text = screen.press("acrate{back_tab}{clear_field}KRAEUT\r")
  expect shows(text, "2 passages would change, but not this one")
}

test "the passage after a canceled stroke isn't called this one" {
  var screen = screen_of([common], "KAT * HROG")
  text = screen.press("alodge{back_tab}{clear_field}HROG\r")
  expect shows(text, "1 passage would change, but not this one")
}

// A command that writes text too, and a longer match that takes a command in.
const command_and_text = `"STRAOET": "{*-|}Street", "KPA/A": "an"`

test "the passage that a command acts on is this passage" {
  (pressed, outline, translation) = each(
    ("A KAT KA*P A HROG", "KA*P", `{*<}`),
    ("A KAT KPA HROG", "KPA", `{<}`),
    ("A KAT TK-LS HROG", "TK-LS", `{}`),
    ("A KAT KPA TK-LS KAT * HROG", "HROG", "dog"),
    ("A PHARBG KA*P", "KA*P", `{*<}`),
    ("A TPHRE HRO*ER", "TPHRE", "flea"),
    ("A KAT STRAOET", "KAT", "dog"),
    ("RE KAT *UP", "RE", `{un^}`),
  )

  var screen = screen_of([command_and_text, common], pressed)
  screen.preview(outline, translation)
  text = screen.at_stroke(3)
  expect shows(text, "Only this passage would change") and text.contains("(this passage)")
}

test "the same command's other passages aren't this one" {
  var screen = screen_of([common], "A KAT KA*P A HROG KA*P")
  screen.preview("KA*P", `{*<}`)
  text = screen.at_stroke(3)
  expect shows(text, "This passage and 1 other would change")
  expect shows(text, "Stroke 2 (this passage)") and shows(text, "Stroke 5 │")
  expect shows(screen.at_stroke(1), "2 passages would change, but not this one")
}

test "a passage that today's entry doesn't act on isn't this one" {
  (pressed, outline, translation) = each(
    ("A PHARBG KA*P A HROG KA*P", "KA*P", `{}`),
    ("A PHARBG KA*P HROG", "KA*P", `{-|}`),
    ("A TP-PL KA*P HROG", "HROG", "dog"),
    ("A KAT KPA HROG", "KAT", "dog"),
    ("A KAT KA*P * HROG", "KAT", "dog"),
    ("A KAT KPA * KPA HROG", "HROG", "dog"),
    ("A KAT KPA A HROG", "HROG", "dog"),
    ("KAT KAT * KA*P", "KAT", "dog"),
  )

  var screen = screen_of([command_and_text, common], pressed)
  screen.preview(outline, translation)
  expect shows(screen.at_stroke(3), "1 passage would change, but not this")
}

test "no passage that's marked as this one is counted among the others" {
  var screen = screen_of([common], "A RE KAT KA*P")
  screen.preview("KA*P", `{^s}`)
  text = screen.at_stroke(4)
  expect text.count("(this passage)") == 2 and shows(text, "Only this passage would change")
}

fn any_stroke() -> Str { each("KAT", "A", "*") }

test "a passage is called this one just when the current stroke is among its strokes" {
  pressed = List.filled_by(4, _ => any_stroke()).join(" ")
  var screen = screen_of([common], pressed)
  screen.preview(each("KAT", "KAT/A"), "kitten")
  for number in 1..=screen.state.stroke_count() {
    text = screen.at_stroke(number)
    for row in passage_rows(text).filter(row => row.starts_with("│ Stroke")) {
      ends = row.words().filter_map(word => word.to_int())
      expect row.contains("(this passage)") == (ends[0] <= number <= ends[ends.size - 1])
    }

    is_in_title = text.contains("This passage and") or text.contains("Only this passage")
    expect is_in_title == text.contains("(this passage)")
  }
}

// What's drawn in this style on each row that has the label.
fn Screen.highlights(edit self, label: Str, style: Style) -> List<Text> {
  @render()
    .runs()
    .filter(row => row.map(part => part.text).join("").starts_with("│   {label} "))
    .map(row => row.filter(part => part.style == style).map(part => part.text).join(""))
}

test "this passage has the current stroke, or text that its entry acts on" (worlds: Worlds) {
  set_time_limit(120s)
  (world, added) = worlds.each_with_entry()
  short = world.short()
  var screen = Screen.new(short.app(), columns: 80, rows: 120)
  screen.preview(added.notation, added.meaning.translation, added.dictionary())
  trial = copy screen.state.trial else return
  phrases = model.page(short, short.presses.size)
  texts = screen.state.transcript.finished.map(span => span.text)
  standing = model.standing(short, short.presses.size).map(press => press.at)
  for at in 0..short.presses.size {
    reached = match phrases.find_where(phrase => phrase.last >= at) {
      some(index) if standing.has(at) => model.acted_on(phrases, texts, index)
      else => []
    }

    expected = trial.passages.map(shown => {
      (start, stop) = (shown.start.before, shown.end.before)
      phrases[start].first <= at <= phrases[stop - 1].last
        or reached.any(index => start <= index < stop)
    })

    text = screen.at_stroke(at + 1)
    headings = passage_rows(text).filter(row => row.starts_with("│ Stroke"))
    expect headings.map(row => row.contains("(this passage)")) == expected

    others = expected.count(is_this => not is_this)
    if expected.has(true) {
      expect shows(
        text,
        if others == 0 { "Only this passage" } else { "passage and {others} other" },
      )
    } else if others > 0 {
      expect shows(text, "but not this one")
    }
  }
}

test "every changed passage is drawn, as it is and as it would be" (worlds: Worlds) {
  (world, added) = worlds.each_with_entry()
  var screen = Screen.new(world.short().app(), columns: 200, rows: 80)
  screen.preview(added.notation, added.meaning.translation, added.dictionary())
  trial = copy screen.state.trial else {
    expect added.meaning is :nothing or added.notation.split('/').has("*")
    return
  }

  before = copy screen.state.transcript.finished
  expect screen.highlights("now", styles.warning)
    == trial.passages.map(shown => text_of(before[shown.start.before..shown.end.before]))
  expect screen.highlights("new", styles.added) == trial.passages.map(
    shown => text_of(trial.transcript.finished[shown.start.after..shown.end.after])
  )
}

test "s saves nothing unless a preview is on the screen" {
  var screen = sample_screen()
  _ = screen.press("uacrate\r")
  _ = screen.press(escape)
  _ = screen.press(each("", escape))
  expect not screen.press("s").contains("Saved")
  expect screen.state.transcript.library.has_same_entries(sample_library())
}

test "a saved entry is used at once, and the replay stays at its stroke" {
  var screen = sample_screen()
  text = screen.press("uacrate\rs")
  expect text.contains("Saved KRAEUT in 1 personal.json.") and text.contains("stroke 18 of")
  expect text.contains("I carried the crate") and screen.press("u").contains("none found")
}
