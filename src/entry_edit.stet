// Puts one entry into a dictionary's JSON, and leaves every other byte as it was.
import json
import ./json_strings { Quoted, quoted_strings }
import ./stroke { outline_notation, parse_outline, Stroke }

// `source` has to be a valid dictionary. If it has the outline, in any spelling, the entry that
// counts gets the new translation. Otherwise the entry is added at the end.
pub fn with_entry(source: [u8], outline: [Stroke], translation: Str) -> List<u8> {
  require source.has('{')

  // A dictionary has no strings but its keys and their translations, which take turns.
  strings = quoted_strings(source)
  value = json.quote(translation)
  for index in reverse 0..strings.size / 2 {
    if spells(source, strings[2 * index], outline) {
      replaced = strings[2 * index + 1]
      return concat([source[..replaced.start], value, source[replaced.end..]])
    }
  }

  member = "{json.quote(outline_notation(outline))}: {value}"
  if strings.last_items(2) is [last_key, last_value] {
    indent = source[source[..last_key.start].trim_end().size..last_key.start]
    concat([source[..last_value.end], ",", indent, member, source[last_value.end..]])
  } else {
    inside = source.find_or_end('{') + 1
    concat([source[..inside], "\n{member}\n", source[inside..].trim_start()])
  }
}

fn spells(source: [u8], key: Quoted, outline: [Stroke]) -> Bool {
  text = json.unquote(key.spelling(source)) else return false
  parse_outline(text) is some(found) and found == outline
}
