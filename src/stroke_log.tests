// Writes logs as Plover does, cuts and joins them, and compares what's read with what was written.
import ./stroke { outline_notation, parse_strokes }

// A stroke is whole once the " : " after it has been written.
table Record | opening: Str                | rest: Str                               | stroke: Str? {
  cat        | `Stroke(KAT : `             | `['K-', 'A-', '-T'])`                   | "KAT"
  number     | `Stroke(20 : `              | `['2-', '0-'])`                         | "20"
  correction | `*Stroke(* : `              | `['*'])`                                | "*"
  word       | `Translation(('KAT',) : `   | `"cat")`                                | none
  undone     | `*Translation(('A',) : `    | `None)`                                 | none
  lookalike  | `Translation(('S',) : `     | `"Stroke(A : ")`                        | none
  quotation  | `Translation(('T', 'S') : ` | `"\") Translation(Stroke(A : ['A-'])")` | none
}

const date = "2027-01-07 09:30:00,123 "

fn Record.line(self, dated: Str) -> Text { "{dated}{@opening}{@rest}" }

// The log has only the first `kept` bytes of the record's line, and then `ending`.
data Written { record: Record, kept: Int, ending: Text }

// Whether the log is refused, or gives just the strokes that are whole in it.
fn is_refused_or_exact(records: [Written], dated: Str) -> Bool {
  var log = "", whole = List<Text>()
  for Written { record, kept, ending } in records {
    log.add(record.line(dated).first_bytes(kept) + ending)
    if record.stroke is some(stroke) and kept >= dated.size + record.opening.size {
      whole.push(stroke)
    }
  }

  read = parse_strokes(log) catch _ { return true }
  outline_notation(read) == whole.join("/")
}

fn intact(record: Record, ending: Str = "\n") -> Written {
  Written { record, kept: record.line(date).size, ending }
}

test "wherever a log is cut, and whatever is written next, it's refused or read exactly" {
  set_time_limit(120s)
  record = each(Record.all)
  dated = each(date, "")
  for kept in 0..=record.line(dated).size {
    cut = [intact(:cat), Written { record, kept, ending: "" }]
    expect is_refused_or_exact(cut, dated)
    for next in Record.all { expect is_refused_or_exact(cut + [intact(next)], dated) }
  }
}

table Ending | text: Str {
  joined     | ""
  lf         | "\n"
  crlf       | "\r\n"
  cr         | "\r"
  blank_line | "\n \n"
}

test "a log that was cut and joined many times is refused or read exactly" (
  lines: List<(Record, u8?, Ending)>,
) {
  var records: List<Written> = [intact(:cat)]
  for (record, cut, ending) in lines {
    size = record.line(date).size
    kept = if cut is some(at) { Int(at) % size } else { size }
    records.push(Written { record, kept, ending: ending.text })
    expect is_refused_or_exact(records, date)
  }
}

test "a log of whole lines is never refused" (lines: List<(Record, Ending)>) {
  dated = each(date, "")
  ended = lines.filter(((_, ending)) => ending is not :joined)
  log = ended.map(((record, ending)) => record.line(dated) + ending.text).join("")
  expect outline_notation(parse_strokes(log))
    == ended.filter_map(((record, _)) => record.stroke).join("/")
}

test "plain strokes that are joined to a log aren't dropped" {
  plain = each("KAT", "A KAT", "KAT/A ", "TP-PL", "20 HROG") + each("", "\n")
  expect parse_strokes(plain + each(Record.all).line(date)) fails _
}
