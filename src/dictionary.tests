import ./helpers { library_of, outline }

test "the first dictionary that has an outline wins it" {
  library = library_of([`"KAT": "Kat"`, `"KAT": "cat", "KAT/A/HROG": "catalog"`])
  expect library.look_up(outline("KAT")) == Entry { dictionary: 0, translation: "Kat" }
  expect library.look_up(outline("KAT/A/HROG")) == Entry { dictionary: 1, translation: "catalog" }
  expect library.look_up(outline("KAT/A")) is none
  expect library.entries_for(outline("KAT")).map(entry => entry.translation) == ["Kat", "cat"]
  expect library.max_strokes() == 3
}

test "the later of two entries for an outline counts, however it's spelled" {
  library = library_of([`"KAT": "one", "KAT": "two", "KA-T": "three"`])
  expect library.look_up(outline("KAT"))?.translation == "three"
}

test "a key that isn't steno is set aside, and the rest is read" {
  dictionary = Dictionary.parse("user.json", `{"cat": "cat", "KAT": "cat", "": "x"}`)
  expect dictionary.unreadable_keys == ["cat", ""] and dictionary.entries.size == 1
}

test "a file that isn't an object of texts is refused" {
  expect Dictionary.parse("user.json", each("", "[]", `{"KAT": "cat"`)) fails json.Error { .. }
  expect Dictionary.parse("user.json", each(`{"KAT": 1}`, `{"KAT": null}`)) fails NotText {
    key: "KAT",
    ..,
  }
}
