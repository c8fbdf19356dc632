// Dictionaries in Plover's JSON format, and the order of priority among them.
import json
import ./json_strings { quoted_strings }
import ./stroke { Outline, Stroke, parse_outline }

pub type Dictionary {
  pub readonly name: Text,
  pub readonly entries: Map<Outline, Text> = Map(),
  // No entry has more strokes than this, so a search can stop there.
  pub readonly max_strokes: Size = 0,
  // Keys that aren't steno. No stroke can match one, and a large dictionary often has a few.
  pub readonly unreadable_keys: List<Text> = [],
}
  claim every outline, _ in @entries { outline.size <= @max_strokes }

// Reads a JSON object of outlines and translations. If it has an outline twice, in any spelling,
// the later entry counts, as it does in Plover.
pub fn Dictionary.parse(name: Str, source: [u8]) -> Dictionary {
  var dictionary = Dictionary { name }
  for (key, translation) in read_members(source) {
    if parse_outline(key) is some(outline) {
      dictionary.define(outline, translation)
    } else {
      dictionary.unreadable_keys.push(key)
    }
  }

  dictionary
}

// An entry whose translation isn't text. `spelled` is its key in the file, with quotes and escapes.
pub data NotText { key: Text, spelled: Text }

NotText is Shown {
  fn text(self) -> Text {
    unescaped = if @spelled.has('\\') { " ({@key})" } else { "" }
    "the translation of {@spelled}{unescaped} isn't text"
  }
}

fn read_members(source: [u8]) -> List<(Text, Text)> {
  document = json.parse_with(source, json.Options { allow_duplicates: true, keep_deeper_raw: true })
  var members = List<(Text, Text)>()
  for member in document.root().entries() {
    translation = member.value.as_text()
      else fail NotText { key: member.name, spelled: spelled_key(source, members.size) }
    members.push((member.name, translation))
  }

  members
}

// Returns an entry's key as the file has it. The translations before it all have to be text, so
// that keys and translations take turns.
fn spelled_key(source: [u8], index: Size) -> Text {
  quoted_strings(source)[2 * index].spelling(source)
}

pub fn Dictionary.define(edit self, take outline: Outline, take translation: Text) {
  @max_strokes = max(@max_strokes, outline.size)
  @entries[outline] = translation
}

// What one dictionary says about a run of strokes. `dictionary` is its position in the Library.
pub data Entry { dictionary: Size, translation: Text }

// The stenographer's dictionaries, with the highest priority first.
pub data Library { dictionaries: List<Frozen<Dictionary>> }

// Has the rank in it, since files in different folders can have the same name.
pub fn Library.title(self, rank: Size) -> Text { "{rank + 1} {@dictionaries[rank].name}" }

pub fn Library.has_same_entries(self, other: Library) -> Bool {
  claim if result {
    @dictionaries.size == other.dictionaries.size
      and every outline: Outline { @look_up(outline) == other.look_up(outline) }
  }

  // An entry that's outranked counts too, and nothing but entries does.
  claim result
    == (@dictionaries.size == other.dictionaries.size and every rank, dictionary in @dictionaries {
      every outline: Outline {
        dictionary.entries.get(outline) == other.dictionaries[rank].entries.get(outline)
      }
    })

  @dictionaries.size == other.dictionaries.size and every rank in 0..@dictionaries.size {
    @dictionaries[rank].entries == other.dictionaries[rank].entries
  }
}

pub fn Library.max_strokes(self) -> Size {
  claim every dictionary in @dictionaries { dictionary.max_strokes <= result }

  var most: Size = 0
  for dictionary in @dictionaries { most = max(most, dictionary.max_strokes) }
  most
}

pub spec fn Library.has(self, outline: [Stroke]) -> Bool {
  any dictionary in @dictionaries { dictionary.entries.has(outline) }
}

// Returns the entry for exactly these strokes from the first dictionary that has one.
pub fn Library.look_up(self, outline: [Stroke]) -> Entry? {
  claim (result is not none) == @has(outline)
  claim if result is some(entry) {
    entry.dictionary < @dictionaries.size
      and @dictionaries[entry.dictionary].entries.get(outline) == entry.translation
      and every rank in 0..entry.dictionary { not @dictionaries[rank].entries.has(outline) }
  }

  for rank, dictionary in @dictionaries {
    if dictionary.entries.get(outline) is some(translation) {
      return Entry { dictionary: rank, translation }
    }
  }

  none
}

// Returns every dictionary's entry for exactly these strokes, in order of priority.
pub fn Library.entries_for(self, outline: [Stroke]) -> List<Entry> {
  var entries = List<Entry>()
  for rank, dictionary in @dictionaries {
    if dictionary.entries.get(outline) is some(translation) {
      entries.push(Entry { dictionary: rank, translation })
    }
  }

  entries
}
