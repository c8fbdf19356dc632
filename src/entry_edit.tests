import ./dictionary { Dictionary }
import ./helpers { outline }

fn with_cat(source: Str) -> Text { with_entry(source, outline("KAT"), "cat").utf8_lossy() }

test "a new entry is laid out like the one before it" {
  expect with_cat("\{\r\n  \"A\": \"a\"\r\n}\r\n")
    == "\{\r\n  \"A\": \"a\",\r\n  \"KAT\": \"cat\"\r\n}\r\n"
  expect with_cat(`{"A":"a"}`) == `{"A":"a","KAT": "cat"}`
  expect with_cat("\u{feff}\{ }\n") == "\u{feff}\{\n\"KAT\": \"cat\"\n}\n"
}

test "only the entry that counts is replaced, under its own spelling" {
  expect with_cat(`{"KAT": "x", "\u004bA-T" : "y", "A": "KAT", "junk": "\u00e9"}`)
    == `{"KAT": "x", "\u004bA-T" : "cat", "A": "KAT", "junk": "\u00e9"}`
}

test "quotes and backslashes in other entries don't confuse it" {
  expect with_cat(`{"A": "\\", "S": "\"KAT\": \\\"", "KAT": "x"}`)
    == `{"A": "\\", "S": "\"KAT\": \\\"", "KAT": "cat"}`
}

const keys: List<Text> = ["KAT", "KA-T", "KAT/A", "A", "", "not \"steno\"\\"]

test "the file reads back with the new entry and all the others" (
  members: List<(u8, Text)>,
  translation: Text,
) {
  written = members.map(((key, text)) => "{json.quote(keys[key % keys.size])}: {json.quote(text)}")
  source = "\{{written.join(",\n")}}"
  var expected = Dictionary.parse("a", source)
  expected.define(outline("KAT"), translation)
  saved = Dictionary.parse("a", with_entry(source, outline("KAT"), translation))
  expect saved.entries == expected.entries and saved.unreadable_keys == expected.unreadable_keys
}
