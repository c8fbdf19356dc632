// Small generated dictionaries and strokes. With so few keys, runs overlap and tie all the time.
import json
import ./dictionary { Library }
import ./helpers { library_of, strokes }
import ./stroke { Stroke }
import ./typist { Meaning }

pub table Key | notation: Str | digits: Str? {
  s           | "S"           | none
  t           | "T"           | none
  k           | "K"           | none
  number      | "1-9"         | "19"
}

pub data Definition { is_personal: Bool, first: Key, more: (Key?, Key?), meaning: Meaning }

pub fn Definition.notation(self) -> Text {
  var notation = Text(@first.notation)
  for key in [@more.0, @more.1] {
    if key is some(next) { notation.add("/{next.notation}") }
  }

  notation
}

// A press of none is a correction.
pub data World { definitions: List<Definition>, presses: List<Key?> }

// The personal dictionary comes first.
pub fn World.library(self) -> Library { library_of([@members(true), @members(false)]) }

fn World.members(self, is_personal: Bool) -> Text {
  @definitions
    .filter(each_one => each_one.is_personal == is_personal)
    .map(own => "{json.quote(own.notation())}: {json.quote(own.meaning.translation)}")
    .join(",")
}

pub fn World.strokes(self) -> List<Stroke> {
  strokes(@presses.map(press => press?.notation else "*").join(" "))
}
