// Plover's strokes.log, in which each line is the record of a stroke or of a translation:
//
//     2027-01-07 09:30:00,123 Stroke(KAT : ['K-', 'A-', '-T'])
//     2027-01-07 09:30:00,124 Translation(('KAT',) : "cat")
//
// A crash can cut a line anywhere, and the next record then goes on from there.
import ./stroke { Stroke }

const record_starts: List<Text> = ["Stroke(", "Translation("]

// What comes before a record's name, with a 0 for each digit. A * may follow it.
const date_shape = "0000-00-00 00:00:00,000 "
const date_chars = ascii_set("0123456789-:, *")

// A translation's record has no stroke, and nor has a blank line. Any other line is damaged, unless
// it holds just one record.
pub type Line = stroke(Str) | no_stroke | damaged

pub fn has_record(text: Str) -> Bool { record_starts.any(start => text.contains(start)) }

pub fn parse_line(line: Str) -> Line {
  if line.is_blank() { return :no_stroke }
  (head, some(rest)) = line.cut('(') else return :damaged
  if head.strip_suffix("Translation") is some(before) {
    return if has_strokes(before) or hides_record(rest) { :damaged } else { :no_stroke }
  }

  before = head.strip_suffix("Stroke") else return :damaged
  (notation, some(_)) = rest.cut_text(" : ") else return :damaged
  if has_strokes(before) or has_record(rest) { :damaged } else { :stroke(notation) }
}

// A file of plain strokes may have been joined on before a record's date.
fn has_strokes(before: Str) -> Bool {
  words = before.trim_end_chars(date_chars).replace("/", " ")
  words.words().any(word => Stroke.parse(word) is not none)
}

// Whether another record begins in the rest of a translation's line. Between quotes that are closed
// at the end of the line, a record's name is only text, unless it has a date.
fn hides_record(rest: Str) -> Bool {
  if not has_record(rest) { return false }
  unescaped = rest.trim_end().replace(`\"`, "")
  [outline, text, ")"] = unescaped.split('"').list() else return true
  shape = text.bytes.map(byte => if byte.is_digit() { u8('0') } else { byte }).replace("*", "")
  has_record(outline) or record_starts.any(start => shape.contains(date_shape + start))
}
