// Finds the strings in JSON as the file spells them, which a parsed document no longer shows.

// Where a JSON string is, with its quotes.
pub data Quoted { start: Size, end: Size }

pub fn Quoted.spelling(self, source: [u8]) -> Text { source[@start..@end].utf8_lossy() }

pub fn quoted_strings(source: [u8]) -> List<Quoted> {
  var strings = List<Quoted>(), start: Size? = none, is_escaped = false
  for at, byte in source {
    if byte == '"' and not is_escaped {
      if start.take() is some(opened) {
        strings.push(Quoted { start: opened, end: at + 1 })
      } else {
        start = at
      }
    }

    is_escaped = byte == '\\' and not is_escaped
  }

  strings
}
