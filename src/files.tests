// What a save does with files that it can't read again, or that change just before it writes.
import file_details
import system { FakeDisk }
import ./helpers { library_of, strokes }
import ./transcript { Transcript }
import ./trial { Proposal }

fn edit_with_log(contents: [u8]?) -> Text {
  known = library_of([`"KAT": "cat"`])
  trial = Trial.run(Proposal.parse(0, "HROG", "log"), Transcript.new(known, strokes("KAT")))
  edited("user.json", contents, known, trial).utf8_lossy()
}

expect edit_with_log(`{"KAT": "cat"}`.bytes) == `{"KAT": "cat","HROG": "log"}`

test "a dictionary that was just changed or removed isn't written over" {
  changed = each(`{}`, `{"KAT": "kitten"}`, `{"KAT": "cat", "A": "a"}`)
  expect edit_with_log(changed.bytes) fails FileProblem {
    message: "user.json: it was just changed",
  }

  expect edit_with_log(none) fails FileProblem { message: "user.json: it was just removed" }
}

const original = `{"KAT": "cat"}`

// Saves an entry in one of these dictionaries, which all held `original` when they were first read.
fn save_log(paths: [Path], chosen: Size) -> SaveResult {
  known = library_of(List.filled(paths.size, `"KAT": "cat"`))
  trial = Trial.run(Proposal.parse(chosen, "HROG", "log"), Transcript.new(known, strokes("KAT")))
  save(paths, known, trial)
}

table Kind       | is_ordinary: Bool {
  file           | true
  link_to_file   | true
  pipe           | false
  link_to_pipe   | false
  link_to_device | false
}

fn make(path: Path, kind: Kind) {
  match kind {
    :file => io.save(path, original)
    :link_to_file => {
      io.save("{path}.real", original)
      file_details.make_symlink("{path}.real", path)
    }
    :pipe => file_details.make_pipe(path, 0o600)
    :link_to_pipe => {
      file_details.make_pipe("{path}.real", 0o600)
      file_details.make_symlink("{path}.real", path)
    }
    :link_to_device => file_details.make_symlink("/dev/null", path)
  }
}

test "a save goes ahead just when every dictionary is an ordinary file, and else names one"
    with Fs, Disk, FileInfo, FileControl = FakeDisk.new() {
  paths: List<Path> = ["first", "second", "third"]
  odd = each(0..3)
  kind = each(Kind.all)
  chosen = each(0..3)
  for rank, path in paths {
    make(path, if rank == odd { kind } else { :file })
  }

  before = copy Fs.files
  result = save_log(paths, chosen)
  if kind.is_ordinary {
    expect result is :saved and io.read_text(paths[chosen]).contains("HROG")
  } else {
    expect result is :failed(reason)
      and reason.starts_with("{paths[odd].display()}: it isn't an ordinary file")
    expect Fs.files == before
  }
}

// How the file spells a key, and how a message names it.
table Key    | spelled: Str     | named: Str {
  usual      | `"KAT"`          | `"KAT"`
  unusual    | `"#S-T"`         | `"#S-T"`
  correction | `"*"`            | `"*"`
  not_steno  | `"café au lait"` | `"café au lait"`
  empty      | `""`             | `""`
  escaped    | `"KAT\/\u0041"`  | `"KAT\/\u0041" (KAT/A)`
}

table Value | written: Str    | is_text: Bool {
  word      | `"cat"`         | true
  quotation | `"\"A\": 5 \\"` | true
  nothing   | `""`            | true
  number    | "5"             | false
  null      | "null"          | false
  truth     | "true"          | false
  list      | `["log"]`       | false
  object    | `{"a": "b"}`    | false
}

test "a dictionary is refused just if a translation isn't text, and the first such is named" (
  members: List<(Key, Value)>,
) {
  source = "\{" + members.map(((key, value)) => "{key.spelled}: {value.written}").join(",\n") + "}"
  (key, _) = members.first_where(((_, value)) => not value.is_text) else {
    expect parse_dictionary("user.json", source) succeeds
    return
  }

  expect parse_dictionary("user.json", source) fails FileProblem {
    message: "user.json: it isn't a JSON dictionary: the translation of {key.named} isn't text",
  }
}
