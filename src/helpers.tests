// Short ways for tests to write their inputs.
import ./dictionary { Dictionary, Library }
import ./stroke { Outline, parse_outline }

pub fn outline(text: Str) -> Outline { parse_outline(text) else panic("{text} isn't steno") }

// Each source is the inside of a JSON object. They're named 1.json, 2.json and so on.
pub fn library_of(sources: [Str]) -> Library {
  var dictionaries = List<Frozen<Dictionary>>()
  for index, members in sources {
    dictionaries.push(Frozen.of(Dictionary.parse("{index + 1}.json", "\{{members}}")))
  }

  Library { dictionaries }
}
