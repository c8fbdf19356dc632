// A file of strokes. They're separated by spaces, slashes or line breaks, unless any line is from
// Plover's strokes.log. Then every line has to be.
import ./stroke { Stroke }
import ./stroke_log

pub type Problem = not_utf8 | not_a_stroke(line_number: Int, word: Text) | damaged(line_number: Int)

pub fn parse_strokes(source: [u8]) -> List<Stroke> {
  // A log can be cut in the middle of a letter, and then it helps more to name the damaged line. So
  // a file that isn't UTF-8 is read too, as far as its first problem.
  valid = source.utf8()
  text = valid else source.utf8_lossy()[..]
  is_log = stroke_log.has_record(text)
  var strokes = List<Stroke>()
  for index, line in text.replace("\r\n", "\n").replace("\r", "\n").lines() {
    line_number = index + 1
    written = if not is_log {
      line
    } else {
      match stroke_log.parse_line(line) {
        :stroke(notation) => notation
        :no_stroke => continue
        :damaged => fail Problem.damaged(line_number)
      }
    }

    for word in written.replace("/", " ").words() {
      stroke = Stroke.parse(word)
        else fail if valid is none { Problem.not_utf8 } else { :not_a_stroke(line_number, word) }
      strokes.push(stroke)
    }
  }

  if valid is none { fail Problem.not_utf8 }
  strokes
}
