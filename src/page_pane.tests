import ./helpers { common }
import ./model
import ./screens { Screen, pane_rows, sample_screen, screen_of }
import ./worlds { Worlds }

test "t shows the finished transcript, and marks the word that the stroke ended up in" {
  var screen = sample_screen()
  expect not screen.at_stroke(29).contains("my catalog")
  expect screen.press("t").contains("my catalog.") and screen.marked_text() == "catalog"
}

test "a stroke with no translation is in the transcript" {
  var screen = sample_screen()
  expect screen.at_stroke(19).contains("I carried the KRAEUTs")
}

test "the transcript is empty once every stroke is canceled" {
  var screen = screen_of([common], "* A * *")
  expect pane_rows(screen.at_stroke(2), "Transcript") == ["A"]
  expect pane_rows(screen.at_stroke(4), "Transcript").is_empty()
}

test "a tab stays on its row of the transcript, and each line break starts another" {
  var screen = screen_of([common], "STKPWHR A R-R KAT")
  rows = pane_rows(screen.at_stroke(4), "Transcript")
  expect rows.map(row => row.words().list()) == [["Q.", "A"], [], ["cat"]]
}

// The first row of the transcript's pane, without its padding.
fn transcript_row(screen: Str) -> Text {
  [_, _, _, pane, ..] = screen.lines()[2].split_text("│").list() else panic("there's no pane")
  pane[1..].trim_end()
}

test "the transcript that's drawn is the model's, so far and finished" (worlds: Worlds) {
  set_time_limit(120s)

  // The pane's first row has to hold 16 folds, each of the longest translation twice.
  short = worlds.each_one().short()
  var screen = Screen.new(short.app(), columns: 560, rows: 20)
  for count in 1..=short.presses.size {
    expect transcript_row(screen.at_stroke(count)) == model.typed(model.page(short, count)).0
  }

  finished = model.typed(model.page(short, short.presses.size)).0
  _ = screen.at_stroke(1)
  expect transcript_row(screen.press("t")) == finished
}

test "the current word is in view anywhere in a long transcript" {
  pressed = "KAT -T ".repeat(1500) + "KAER " + "KAT -T ".repeat(1500)
  between = each(`"the"`, `"{^\n\n^}"`, `"日本\t語"`, `""`)
  var screen = screen_of([`"-T": ` + between, common], pressed)
  expect screen.at_stroke(3001).contains("carry")
  _ = screen.press(each("", "t"))
  expect screen.marked_text() == "carry"
}
