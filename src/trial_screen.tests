import ./helpers { common, numbered_words }
import ./replay { text_of }
import ./screens {
  Screen, back_tab, clear_field, down, end, escape, page_down, passage_rows, sample_library,
  sample_screen, screen_of, shows,
}
import ./worlds { Worlds }

test "the preview shows this passage and the other one that would change" {
  var screen = sample_screen()
  text = screen.press("g31\racat a log\r")
  expect shows(text, "Trying KAT/A/HROG → cat a log in 1 personal.json")
  expect shows(text, `It would outrank "catalog" in 2 main.json`)
  expect shows(text, "This passage and 1 other would change")
  expect shows(text, "Strokes 29 to 31 (this passage)") and shows(text, "Strokes 70 to 72 │")
  expect shows(text, "now Was the KRAEUT in the catalog?")
    and shows(text, "new Was the KRAEUT in the cat a log?")
}

test "the preview shows a number being split by an entry for one of its strokes" {
  var screen = screen_of([common], "RAOPL 1 2 0 KAT")
  text = screen.press("g3\ratwo\r")
  expect shows(text, "now Room 120 cat") and shows(text, "new Room 1 two 0 cat")
}

test "the preview shows what an entry would change through a fold, unless folding is off" {
  folds = each(true, false)
  var screen = screen_of([common], "KRAEUT A WAUBGD A KRAEUTS", folds)
  text = screen.press("acrate\r")
  if folds {
    expect shows(text, "and 1 other would") and shows(text, "new Crate a walked a crates")
  } else {
    expect shows(text, "Only this passage") and shows(text, "new Crate a WAUBGD a KRAEUTS")
  }
}

test "a offers a fold's strokes as they were written, and the saved entry displaces it" {
  (pressed, offered) = each(("KRAEUT A WAUBGD A KRAEUTS", "WAUBGD"), ("KAT A HROGS", "KAT/A/HROGS"))
  var screen = screen_of([common], pressed)
  expect shows(screen.press("fa"), "Outline {offered} ") and screen.state.at == 2
  expect screen.press("strolled\rs").contains("trolled")
  expect screen.press("f").contains("Folds: none found")
}

test "the preview shows each word whose case would change, and saving changes them" {
  var screen = screen_of([common], "A KAT KA*P A HROG KA*P")
  _ = screen.press("g3\ra" + `{*<}` + "\r")
  expect screen.highlights("now", styles.warning) == [" Cat", " Log"]
  expect screen.highlights("new", styles.added) == [" CAT", " LOG"]
  expect screen.press("st").contains("A CAT a LOG")
}

test "the outline can be changed, and a mistake in it is explained" {
  var screen = sample_screen()
  expect screen.press("g31\ramy cat a log{back_tab}{clear_field}my\r").contains("in steno order")
  expect shows(screen.press("{clear_field}pheu/kat/a/hrog\r"), "Only this passage would change")
}

test "the preview warns of an entry that would be replaced or never used" {
  var screen = sample_screen()
  text = screen.press("g52\ramarque\t{down}\r")
  expect shows(text, `never be used, since "Mark" in 1 personal.json comes first`)
  expect shows(text, `replace "mark" in 2 main.json`) and shows(text, "No passage would change")
}

test "leaving a trial keeps what was typed, and changes nothing" {
  var screen = sample_screen()
  before = screen.at_stroke(18)
  _ = screen.press("acrate\r")
  expect screen.press(escape).contains("crate")
  expect screen.press(escape) == before
}

test "q does nothing in a preview" {
  var screen = screen_of([common], "A KAT")
  preview = screen.press("aan\r")
  expect preview.contains("Trying A") and screen.press("q") == preview
}

test "the last of many passages can be scrolled to" {
  var screen = screen_of([common], "KAT -T ".repeat(200))
  expect screen.press("adog\r").contains("and 199 others")
  expect screen.press(end).contains("Stroke 399")
}

test "a passage that's taller than the screen can be read to its end" {
  var screen = screen_of([`"S/T": "alphabet soup", "K": "last"`], "T " + "S T ".repeat(200) + "S K")
  expect screen.press("abravo{back_tab}{clear_field}T/S\r").contains("Strokes 1 to 402")
  expect screen.press(end).contains("bravo last")
}

test "a long entry that would be replaced doesn't crowd out the passages" {
  caution = "Members of the jury, you are reminded not to discuss this case. ".repeat(30)
  var screen = screen_of([`"KAT": "` + caution + `"`], "KAT")
  expect shows(screen.press("acat\r"), "now Members of the jury")
}

// How many words the entry has in each dictionary.
type Lengths = List<u8> where 1 <= it.size <= 25

test "whatever the entries, the passages have half of the screen, and all can be read" (
  lengths: Lengths,
  new_length: u8,
) {
  sources = lengths.map(length => `"KAT": "` + numbered_words("Old", length) + `"`)
  var screen = screen_of(sources.map(text => text[..]), "KAT")
  proposed = numbered_words("New", new_length)
  screen.preview("KAT", proposed)
  expect passage_rows(screen.press("")).size >= 12

  passages = screen.scrolled(page_down).flat_map(text => passage_rows(text)).join(" ")
  for word in "{numbered_words("Old", lengths[0])} {proposed}".words() {
    expect passages.contains(word)
  }

  // What the entry would replace or outrank isn't given up to make the room.
  _ = screen.press("\t")
  summary = screen.scrolled(page_down).join(" ")
  for rank in 1..=lengths.size { expect shows(summary, " {rank}.json.") }
}

// What's drawn in this style on each row that has the label.
fn Screen.highlights(edit self, label: Str, style: Style) -> List<Text> {
  @render()
    .runs()
    .filter(row => row.map(part => part.text).join("").starts_with("│   {label} "))
    .map(row => row.filter(part => part.style == style).map(part => part.text).join(""))
}

test "every changed passage is drawn, as it is and as it would be" (worlds: Worlds) {
  (world, added) = worlds.each_with_entry()
  var screen = Screen.new(world.short().app(), columns: 200, rows: 80)
  screen.preview(added.notation, added.meaning.translation, added.dictionary())
  trial = copy screen.state.trial else {
    expect added.meaning is :nothing or added.notation.split('/').has("*")
    return
  }

  before = copy screen.state.transcript.finished.value
  expect screen.highlights("now", styles.warning)
    == trial.passages.map(shown => text_of(before[shown.start.before..shown.end.before]))
  expect screen.highlights("new", styles.added) == trial.passages.map(
    shown => text_of(trial.transcript.finished.value[shown.start.after..shown.end.after])
  )
}

test "s saves nothing unless a preview is on the screen" {
  var screen = sample_screen()
  _ = screen.press("uacrate\r")
  _ = screen.press(escape)
  _ = screen.press(each("", escape))
  expect not screen.press("s").contains("Saved")
  expect screen.state.transcript.library.has_same_entries(sample_library())
}

test "a saved entry is used at once, and the replay stays at its stroke" {
  var screen = sample_screen()
  text = screen.press("uacrate\rs")
  expect text.contains("Saved KRAEUT in 1 personal.json.") and text.contains("stroke 18 of")
  expect text.contains("I carried the crate") and screen.press("u").contains("none found")
}
