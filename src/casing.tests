// Types the text, and then gives each command in turn.
fn after(typed: Str, cases: [Case], is_steno: Bool = false) -> Text {
  var tail = Tail {}, changes = List<Change>()
  tail.add(typed, is_steno)
  for case in cases { changes.extend(tail.recase(case)) }
  page = recased(typed, 0, changes)
  expect page.ends_with(tail.text)
  page
}

test "a command changes the last word's first character, or all of it" {
  expect after("new york", [:capital]) == "new York" and after("A Mark", [:lower]) == "A mark"
  expect after("a cat", [:upper]) == "a CAT" and after("a cat", [:upper, :lower]) == "a cAT"
}

test "a word runs on through apostrophes, hyphens, digits and accents" {
  word = each("cat-log's", "cats'", "o’clock", "pre-", "x\u{2011}ray", "b12s", "cafe\u{301}s")
  expect after("a {word}", [:upper]) == "a {unicode.upper(word)}"
}

test "a word starts with a letter or a digit" {
  before = each(`"`, "'", "--", "and/", "(", "so—", "one\n", "e.")
  expect after("{before}tis", [:capital]) == "{before}Tis"
  expect after("a 1st", [:capital]) == "a 1st" and after("a 1st", [:upper]) == "a 1ST"
}

test "a command does nothing unless the page ends in a word" {
  page = each("", "Cat.", "Cat ", `Cat"`, "Cat -", "Cat\n", "Cat.'", `Cat {#Tab}`)
  expect after(page, [each(Case.all)]) == page
}

test "a word can be of any length" {
  rest = each("o", "é", "-").repeat(each(47, 48, 95, 96, 1000))
  expect after("a n{rest}", [:capital]) == "a N{rest}"
  expect after("a n{rest}", [:upper, :lower]) == "a n{unicode.upper(rest)}"
}

test "a letter can have another size in its other case" {
  expect after("a ışık", [:upper]) == "a IŞIK" and after("İzmir", [:lower]) == "izmir"
  expect after("straße", [:upper]) == "STRASSE" and after("ﬁne", [:upper, :lower]) == "fINE"
}

test "an untranslated stroke keeps its capitals" {
  expect after(" TPHRE", [each(Case.all)], is_steno: true) == " TPHRE"
}
