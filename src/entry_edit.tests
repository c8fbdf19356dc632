import ./dictionary { Dictionary }
import ./helpers { outline }

fn with_cat(source: Str) -> Text { with_entry(source, outline("KAT"), "cat").utf8_lossy() }

test "a new entry is laid out like the one before it" {
  expect with_cat("\{\r\n  \"A\": \"a\"\r\n}\r\n")
    == "\{\r\n  \"A\": \"a\",\r\n  \"KAT\": \"cat\"\r\n}\r\n"
  expect with_cat(`{"A":"a"}`) == `{"A":"a","KAT": "cat"}`
  expect with_cat("\u{feff}\{ }\n") == "\u{feff}\{\n\"KAT\": \"cat\"\n}\n"
}

test "only the entry that counts is replaced, under its own spelling" {
  expect with_cat(`{"KAT": "x", "\u004bA-T" : "y", "A": "KAT", "junk": "\u00e9"}`)
    == `{"KAT": "x", "\u004bA-T" : "cat", "A": "KAT", "junk": "\u00e9"}`
}

test "quotes and backslashes in other entries don't confuse it" {
  expect with_cat(`{"A": "\\", "S": "\"KAT\": \\\"", "KAT": "x"}`)
    == `{"A": "\\", "S": "\"KAT\": \\\"", "KAT": "cat"}`
}

const keys: List<Text> = ["KAT", "KA-T", "KAT/A", "A", "", "not \"steno\"\\"]

test "the file reads back with the new entry and all the others" (
  members: List<(u8, Text)>,
  translation: Text,
) {
  written = members.map(((key, text)) => "{json.quote(keys[key % keys.size])}: {json.quote(text)}")
  source = "\{{written.join(",\n")}}"
  var expected = Dictionary.parse("a", source)
  expected.define(outline("KAT"), translation)
  saved = Dictionary.parse("a", with_entry(source, outline("KAT"), translation))
  expect saved.entries == expected.entries and saved.unreadable_keys == expected.unreadable_keys
}

table Gap | text: Str {
  tight   | ""
  space   | " "
  tab     | "\t"
  line    | "\r\n  "
}

data Member { key: u8, text: Text, gaps: [Gap; 4] }

fn Member.name(self) -> Str { keys[@key % keys.size] }

// The JSON up to the end of the translation, and the gap after that.
fn Member.written(self) -> (Text, Text) {
  [indent, before_colon, after_colon, trailing] = @gaps
  key = json.quote(@name())
  ("{indent.text}{key}{before_colon.text}:{after_colon.text}{json.quote(@text)}", trailing.text)
}

fn written(members: [Member]) -> Text {
  "\{{members.map(member => member.written().0 + member.written().1).join(",")}}"
}

test "every other byte of the file stays as it was" (
  earlier: List<Member>,
  last: Member,
  translation: Text,
) {
  var members = earlier + [last]
  source = written(members)
  if members.find_last_where(member => member.name() is "KAT" | "KA-T") is some(at) {
    members[at].text = translation
  } else {
    members[earlier.size].gaps[3] = :tight
    members.push(Member {
      key: 0,
      text: translation,
      gaps: [last.gaps[0], :tight, :space, last.gaps[3]],
    })
  }

  expect with_entry(source, outline("KAT"), translation).utf8_lossy() == written(members)
}
