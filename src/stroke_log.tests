// Writes logs as Plover does, cuts and joins them, and compares what's read with what was written.
import server/scenarios { run_command }
import ./main
import ./stroke { outline_notation }
import ./stroke_file { parse_strokes }

// A stroke is whole once the " : " after it has been written.
table Record | opening: Str                | rest: Str                               | stroke: Str? {
  a          | `Stroke(A : `               | `['A-'])`                               | "A"
  log        | `Stroke(HROG : `            | `['H-', 'R-', 'O-', '-G'])`             | "HROG"
  cat        | `Stroke(KAT : `             | `['K-', 'A-', '-T'])`                   | "KAT"
  number     | `Stroke(20 : `              | `['2-', '0-'])`                         | "20"
  correction | `*Stroke(* : `              | `['*'])`                                | "*"
  word       | `Translation(('KAT',) : `   | `"cat")`                                | none
  undone     | `*Translation(('A',) : `    | `None)`                                 | none
  lookalike  | `Translation(('S',) : `     | `"Stroke(A : ")`                        | none
  quotation  | `Translation(('T', 'S') : ` | `"\") Translation(Stroke(A : ['A-'])")` | none
}

const date = "2027-01-07 09:30:00,123 "

fn Record.line(self, dated: Str = date) -> Text { "{dated}{@opening}{@rest}" }

test "Plover's log is read without its translations" {
  log = """
    2027-01-07 09:30:00,123 Stroke(KAT : ['K-', 'A-', '-T'])
    2027-01-07 09:30:00,124 Translation(('KAT',) : "Stroke(A : ")
    2027-01-07 09:30:01,000 *Stroke(* : ['*'])
    2027-01-07 09:30:01,001 *Translation(('KAT',) : "cat")
    """
  expect outline_notation(parse_strokes(log)) == "KAT/*"
}

test "a log's whole strokes are read, however its lines end" {
  lines: List<Text> = [
    Record.a.line(),
    Record.cat.line(),
    each("", " \t", Record.lookalike.line()),
    Record.log.line().trim_suffix(each("", ` 'R-', 'O-', '-G'])`)),
  ]

  log = lines.join(each("\n", "\r\n", "\r").repeat(each(1, 2)))
  expect outline_notation(parse_strokes(log)) == "A/KAT/HROG"
}

// Starts the program on the log, and expects it to exit with 1 and this message.
fn expect_refused(log: [u8], message: Str) {
  files = [("day.strokes", log), ("main.json", `{}`.bytes)]
  scenarios.run(main.main, autostart: false, files: files, () => {
    ended = run_command("day.strokes -d main.json")
    expect ended.exit_code == 1 and ended.stderr.contains(message)
  })
}

// A translation's line, up to the quotation mark before its text.
const cut_translation = Record.word.line().trim_suffix(`cat")`)

test "a damaged log is refused at its first damaged line" with scenarios {
  third = each(cut_translation + Record.log.line(), "20", "HROG", "Stroke(K")
  lines: List<Text> = [Record.a.line(), Record.cat.line(), third, "20"]
  log = lines.first_items(each(3, 4)).join(each("\n", "\r\n", "\r"))
  expect_refused(log, "steno: day.strokes: line 3: the log is damaged")
}

test "a log with two strokes on a line is refused" with scenarios {
  log = "{Record.a.line()}\n{Record.cat.line()}{Record.log.line()}\n"
  expect_refused(log, "steno: day.strokes: line 2: the log is damaged")
}

test "a log that resumed in the middle of a letter is refused with its line" with scenarios {
  log = concat([Record.a.line(), "\n", cut_translation, "ß".bytes[..1], Record.log.line()])
  expect_refused(log, "steno: day.strokes: line 2: the log is damaged")
}

test "a log that ends in the middle of a letter is refused as not UTF-8" with scenarios {
  expect_refused(concat([cut_translation, "ß".bytes[..1]]), "UTF-8")
}

// The log has only the first `kept` bytes of the record's line, and then `ending`.
data Written { record: Record, kept: Int, ending: Text }

// Whether the log is refused, or gives just the strokes that are whole in it.
fn is_refused_or_exact(records: [Written], dated: Str) -> Bool {
  var log = "", whole = List<Text>()
  for Written { record, kept, ending } in records {
    log.add(record.line(dated).first_bytes(kept) + ending)
    if record.stroke is some(stroke) and kept >= dated.size + record.opening.size {
      whole.push(stroke)
    }
  }

  read = parse_strokes(log) catch _ { return true }
  outline_notation(read) == whole.join("/")
}

fn intact(record: Record, ending: Str = "\n") -> Written {
  Written { record, kept: record.line().size, ending }
}

test "wherever a log is cut, and whatever is written next, it's refused or read exactly" {
  set_time_limit(120s)
  record = each(Record.all)
  dated = each(date, "")
  for kept in 0..=record.line(dated).size {
    cut = [intact(:cat), Written { record, kept, ending: "" }]
    expect is_refused_or_exact(cut, dated)
    for next in Record.all { expect is_refused_or_exact(cut + [intact(next)], dated) }
  }
}

table Ending | text: Str {
  joined     | ""
  lf         | "\n"
  crlf       | "\r\n"
  cr         | "\r"
  blank_line | "\n \n"
}

test "a log that was cut and joined many times is refused or read exactly" (
  lines: List<(Record, u8?, Ending)>,
) {
  var records: List<Written> = [intact(:cat)]
  for (record, cut, ending) in lines {
    size = record.line().size
    kept = if cut is some(at) { Int(at) % size } else { size }
    records.push(Written { record, kept, ending: ending.text })
    expect is_refused_or_exact(records, date)
  }
}

test "a log of whole lines is never refused" (lines: List<(Record, Ending)>) {
  dated = each(date, "")
  ended = lines.filter(((_, ending)) => ending is not :joined)
  log = ended.map(((record, ending)) => record.line(dated) + ending.text).join("")
  expect outline_notation(parse_strokes(log))
    == ended.filter_map(((record, _)) => record.stroke).join("/")
}

test "plain strokes that are joined to a log aren't dropped" {
  plain = each("KAT", "A KAT", "KAT/A ", "TP-PL", "20 HROG") + each("", "\n")
  expect parse_strokes(plain + each(Record.all).line()) fails _
}
