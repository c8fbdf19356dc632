import ./helpers { common }
import ./screens { end, sample_screen, screen_of, shows }

test "the entries pane names the entry and the dictionary behind a wrong word" {
  var screen = sample_screen()
  text = screen.at_stroke(52)
  expect shows(text, "PHARBG Mark 1 personal.json wins")
  expect shows(text, "PHARBG mark 2 main.json lower priority")
  expect shows(screen.at_stroke(31), "A/HROG analog 2 main.json shorter")
  expect shows(screen.at_stroke(18), "No dictionary has this stroke")
  expect shows(screen.at_stroke(46), "A correction isn't looked up")
}

test "the entries pane names the match that a longer entry would split" {
  var screen = screen_of([`"HROG/-S": "logs"`, common], "KAT A HROG -S")
  expect shows(screen.at_stroke(4), "HROG/-S logs 1 1.json would split KAT/A/HROG")
}

test "the entries pane blames a dictionary for each of a fold's entries" {
  var screen = screen_of([`"-S": "is"`, common], "A KPA KATS")
  text = screen.press(end)
  expect shows(text, "A Cat is") and shows(text, "KAT cat 2 2.json wins as the stem")
  expect shows(text, "-S is 1 1.json wins as the key")
  expect shows(text, `-S {^s} 2 2.json lower priority`)
}

test "the entries pane lists a fold that lost, and says why" {
  (pressed, row) = each(
    ("PWAPBD", `PWAPB + -D ban + {^ed} 2 2.json entry matched as written`),
    ("KAT A HROGS", `HROG + -S log + {^s} 2 2.json shorter stem`),
    ("PHAEUDZ", `PHAEUZ + -D maze + {^ed} 1 1.json + 2 2.json later key`),
    ("A A KATS", `A/KAT + -S x + {^s} 2 2.json would split A/A`),
  )

  second = `"PHAEUD": "maid", "A/A": "aa", "A/KAT": "x",` + common
  var screen = screen_of([`"PHAEUZ": "maze"`, second], pressed)
  expect shows(screen.press(end), row)
}

test "the details give the dictionary of both entries of a fold that lost" {
  var screen = screen_of([`"PWAPB": "ban"`, common], "PWAPBD")
  expect shows(screen.press("d"), "PWAPB in 1 1.json + -D in 2 2.json: entry matched as written")
}

test "the panes say that a stroke was written as a number, and blame no dictionary" {
  var screen = screen_of([common], "RAOPL #S-T")
  text = screen.at_stroke(2)
  expect shows(text, "2 1-9 as a number") and shows(text, "it's written as a number")
  expect not text.contains("1.json") and not text.contains("No dictionary")
  expect shows(screen.press("d"), "it's written as a number")
}

test "a number is still called one beside a longer entry that lost" {
  var screen = screen_of([`"HROG/1": "login"`, common], "KAT A HROG 1")
  text = screen.at_stroke(4)
  expect shows(text, "written as a number") and shows(text, "login 1 1.json would split KAT/A/HROG")
}

test "Tab reaches the entries that don't fit" {
  var screen = screen_of(List.filled(8, `"KAT": "cat"`), "KAT")
  expect not screen.press("").contains("8.json") and screen.press("\t" + end).contains("8.json")
}
