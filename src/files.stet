// Reads the stenographer's files.
import io
import ./dictionary { Dictionary, Library }
import ./stroke { NotAStroke, Stroke, parse_strokes }

// Says which file was at fault and why, in words for the user.
pub data FileProblem { message: Text }

pub fn file_name(path: Path) -> Text {
  shown = path.display()
  (whole, name) = shown.cut_last('/')
  name else whole
}

pub fn read_strokes(path: Path) -> List<Stroke> {
  strokes = parse_strokes(io.read_text(path)) catch e {
    message = match e {
      io.Error(problem) => problem.unquoted()
      NotAStroke(bad) => "{path.display()}: line {bad.line_number}: {bad.text} isn't a stroke"
    }

    fail FileProblem { message }
  }

  if strokes.is_empty() {
    fail FileProblem { message: "{path.display()}: it has no strokes" }
  }

  strokes
}

pub fn read_library(paths: [Path]) -> Library {
  var dictionaries = List<Frozen<Dictionary>>()
  for path in paths {
    source = io.read(path) catch e { fail FileProblem { message: e.unquoted() } }
    dictionaries.push(Frozen.of(parse_dictionary(path, source)))
  }

  Library { dictionaries }
}

fn parse_dictionary(path: Path, source: [u8]) -> Dictionary {
  Dictionary.parse(file_name(path), source) catch e {
    fail FileProblem { message: "{path.display()}: it isn't a JSON dictionary: {e}" }
  }
}
