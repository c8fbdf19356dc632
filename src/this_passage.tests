import ./helpers { common }
import ./model
import ./screens { Screen, back_tab, clear_field, passage_rows, sample_screen, screen_of, shows }
import ./worlds { Worlds }

test "the preview says so if only other passages would change" {
  var screen = sample_screen()
  text = screen.press("acrate{back_tab}{clear_field}KRAEUT\r")
  expect shows(text, "2 passages would change, but not this one")
}

test "the passage after a canceled stroke isn't called this one" {
  var screen = screen_of([common], "KAT * HROG")
  text = screen.press("alodge{back_tab}{clear_field}HROG\r")
  expect shows(text, "1 passage would change, but not this one")
}

// A command that writes text too, and a longer match that takes a command in.
const command_and_text = `"STRAOET": "{*-|}Street", "KPA/A": "an"`

test "the passage that a command acts on is this passage" {
  (pressed, outline, translation) = each(
    ("A KAT KA*P A HROG", "KA*P", `{*<}`),
    ("A KAT KPA HROG", "KPA", `{<}`),
    ("A KAT TK-LS HROG", "TK-LS", `{}`),
    ("A KAT KPA TK-LS KAT * HROG", "HROG", "dog"),
    ("A PHARBG KA*P", "KA*P", `{*<}`),
    ("A TPHRE HRO*ER", "TPHRE", "flea"),
    ("A KAT STRAOET", "KAT", "dog"),
    ("RE KAT *UP", "RE", `{un^}`),
  )

  var screen = screen_of([command_and_text, common], pressed)
  screen.preview(outline, translation)
  text = screen.at_stroke(3)
  expect shows(text, "Only this passage would change") and text.contains("(this passage)")
}

test "the same command's other passages aren't this one" {
  var screen = screen_of([common], "A KAT KA*P A HROG KA*P")
  screen.preview("KA*P", `{*<}`)
  text = screen.at_stroke(3)
  expect shows(text, "This passage and 1 other would change")
  expect shows(text, "Stroke 2 (this passage)") and shows(text, "Stroke 5 │")
  expect shows(screen.at_stroke(1), "2 passages would change, but not this one")
}

test "a passage that today's entry doesn't act on isn't this one" {
  (pressed, outline, translation) = each(
    ("A PHARBG KA*P A HROG KA*P", "KA*P", `{}`),
    ("A PHARBG KA*P HROG", "KA*P", `{-|}`),
    ("A TP-PL KA*P HROG", "HROG", "dog"),
    ("A KAT KPA HROG", "KAT", "dog"),
    ("A KAT KA*P * HROG", "KAT", "dog"),
    ("A KAT KPA * KPA HROG", "HROG", "dog"),
    ("A KAT KPA A HROG", "HROG", "dog"),
    ("KAT KAT * KA*P", "KAT", "dog"),
  )

  var screen = screen_of([command_and_text, common], pressed)
  screen.preview(outline, translation)
  expect shows(screen.at_stroke(3), "1 passage would change, but not this")
}

test "no passage that's marked as this one is counted among the others" {
  var screen = screen_of([common], "A RE KAT KA*P")
  screen.preview("KA*P", `{^s}`)
  text = screen.at_stroke(4)
  expect text.count("(this passage)") == 2 and shows(text, "Only this passage would change")
}

fn any_stroke() -> Str { each("KAT", "A", "*") }

test "if no entry has a command, a passage is this one just when it holds the current stroke" {
  pressed = List.filled_by(4, _ => any_stroke()).join(" ")
  var screen = screen_of([common], pressed)
  screen.preview(each("KAT", "KAT/A"), "kitten")
  for number in 1..=screen.state.stroke_count() {
    text = screen.at_stroke(number)
    for row in passage_rows(text).filter(row => row.starts_with("│ Stroke")) {
      ends = row.words().filter_map(word => word.to_int())
      expect row.contains("(this passage)") == (ends[0] <= number <= ends[ends.size - 1])
    }

    is_in_title = text.contains("This passage and") or text.contains("Only this passage")
    expect is_in_title == text.contains("(this passage)")
  }
}

test "this passage has the current stroke, or text that its entry acts on" (worlds: Worlds) {
  set_time_limit(120s)
  (world, added) = worlds.each_with_entry()
  short = world.short()
  var screen = Screen.new(short.app(), columns: 80, rows: 120)
  screen.preview(added.notation, added.meaning.translation, added.dictionary())
  trial = copy screen.state.trial else return
  phrases = model.page(short, short.presses.size)
  texts = screen.state.transcript.finished.value.map(span => span.text)
  standing = model.standing(short, short.presses.size).map(press => press.at)
  for at in 0..short.presses.size {
    reached = match phrases.find_where(phrase => phrase.last >= at) {
      some(index) if standing.has(at) => model.acted_on(phrases, texts, index)
      else => []
    }

    expected = trial.passages.map(shown => {
      (start, stop) = (shown.start.before, shown.end.before)
      phrases[start].first <= at <= phrases[stop - 1].last
        or reached.any(index => start <= index < stop)
    })

    text = screen.at_stroke(at + 1)
    headings = passage_rows(text).filter(row => row.starts_with("│ Stroke"))
    expect headings.map(row => row.contains("(this passage)")) == expected

    others = expected.count(is_this => not is_this)
    if expected.has(true) {
      expect shows(
        text,
        if others == 0 { "Only this passage" } else { "passage and {others} other" },
      )
    } else if others > 0 {
      expect shows(text, "but not this one")
    }
  }
}
