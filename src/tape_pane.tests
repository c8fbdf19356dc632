import ./helpers { common }
import ./screens { Screen, end, sample_screen, screen_of, shows }

fn Screen.has_untranslated_mark(edit self) -> Bool {
  @render().runs().any(row => row.any(part => part.style.color == styles.untranslated.color))
}

test "only a stroke that's neither an entry nor a number is marked as untranslated" {
  (pressed, is_number, is_marked) =
    each(("1", true, false), ("2", false, false), ("12K", false, true))
  var screen = screen_of([`"2": "2"`], pressed)
  expect screen.has_untranslated_mark() == is_marked
  expect screen.press("").contains("as a number") == is_number
}

test "a fold's row is marked, and has both translations" {
  var screen = screen_of([common], "WAUBGD KAT A HROGS")
  text = screen.press(end)
  expect shows(text, `1 WAUBGD ƒ walk+{^ed}`) and shows(text, `4 HROGS ƒ« catalog+{^s}`)
  expect text.count("ƒ") == 2 and not screen.has_untranslated_mark()
}

test "a long stem leaves room in its row for the key's translation" {
  var screen = screen_of(
    [`"WAUBG": "walk very slowly round the block"`, common],
    "WAUBGD ".repeat(each(1, 100)),
    columns: each(80, 120),
  )
  expect screen.press("").lines()[2].contains(`…+{^ed}`)
}

test "a wide screen shows the paper tape" {
  var screen = sample_screen(columns: 120)
  expect screen.press("").contains("    P  RA       B G S   practice")
}

test "a correction's row says which stroke it cancels, if any" {
  var screen = screen_of([common], "* A * *")
  text = screen.press("")
  expect shows(text, "1 * cancels nothing") and shows(text, "3 * cancels 2")
  expect shows(text, "4 * cancels nothing")
}

test "a translation's tabs and line breaks are shown as symbols" {
  var screen = screen_of([common], "STKPWHR A R-R KAT")
  text = screen.press("")
  expect shows(text, `1 STKPWHR Q.⇥{^}{-|}`) and shows(text, `3 R-R {^↵↵^}`)
}
