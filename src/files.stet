// Reads the stenographer's files, and saves her new entries.
import io
import ./dictionary { Dictionary, Library }
import ./entry_edit
import ./stroke { Stroke }
import ./stroke_file { parse_strokes }
import ./trial { SaveResult, Trial }

// How long a save waits for another copy of the program to finish its own.
const save_wait = 5s

// Says which file was at fault and why, in words for the user.
pub data FileProblem { message: Text }

pub fn file_name(path: Path) -> Text {
  shown = path.display()
  (whole, name) = shown.cut_last('/')
  name else whole
}

pub fn read_strokes(path: Path) -> List<Stroke> {
  source = io.read(path) catch e { fail FileProblem { message: e.unquoted() } }
  strokes = parse_strokes(source) catch problem {
    message = match problem {
      :not_utf8 => io.error(path, :not_utf8).unquoted()
      :not_a_stroke(number, word) => "{path.display()}: line {number}: {word} isn't a stroke"
      :damaged(number) =>
        "{path.display()}: line {number}: the log is damaged: this line isn't one record"
    }

    fail FileProblem { message }
  }

  if strokes.is_empty() {
    fail FileProblem { message: "{path.display()}: it has no strokes" }
  }

  strokes
}

spec fn was_read_from(path: Path, dictionary: Dictionary) -> Bool {
  any parse_dictionary(_, source) returned parsed {
    identical(parsed, dictionary)
      and any io.read(from) returned bytes { from == path and bytes == source }
  }
}

pub fn read_library(paths: [Path]) -> Library {
  // Every file is read, and has the priority that it was listed with.
  claim if succeeds {
    result.dictionaries.size == paths.size
      and every rank, path in paths { was_read_from(path, result.dictionaries[rank].value) }
  }

  var dictionaries = List<Frozen<Dictionary>>()
  for rank, path in paths {
    invariant dictionaries.size == rank

    source = read_once(path, paths[..rank]) catch io.Error(e) {
      fail FileProblem { message: e.unquoted() }
    }

    dictionaries.push(Frozen.of(parse_dictionary(path, source)))
  }

  Library { dictionaries }
}

// With one file at two priorities, a preview would put the entry at only one of them.
fn read_once(path: Path, earlier: [Path]) -> List<u8> {
  for other in earlier {
    if io.is_same_file(path, other) {
      fail FileProblem { message: "{path.display()}: it's named twice" }
    }
  }

  io.read(path)
}

fn parse_dictionary(path: Path, source: [u8]) -> Dictionary {
  Dictionary.parse(file_name(path), source) catch e {
    fail FileProblem { message: "{path.display()}: it isn't a JSON dictionary: {e}" }
  }
}

// Reading a pipe or a device again may give other bytes, or wait for ever. Reading a folder, or
// what's missing, just fails.
spec fn was_safe_to_read(path: Path) -> Bool {
  any io.stat(seen) returned found {
    seen == path and if found is some(stat) { stat.kind is :file | :folder }
  }
}

fn check_can_read_again(paths: [Path]) {
  claim if succeeds {
    every path in paths { was_safe_to_read(path) }
  }

  for path in paths {
    found = io.stat(path) catch e { fail FileProblem { message: e.unquoted() } }
    if found is some(stat) and stat.kind is not (:file | :folder) {
      reason = "it isn't an ordinary file and can't be read again, so nothing was saved"
      fail FileProblem { message: "{path.display()}: {reason}" }
    }
  }
}

// Saves the trial's entry, unless the files no longer hold the entries that it was previewed with,
// which are those of `known`. Her steno software may well be adding to them meanwhile.
pub fn save(paths: [Path], known: Library, trial: Trial) -> SaveResult {
  claim before io.update(_, _, _, _) {
    any Library.has_same_entries(read, compared) returned true {
      identical(compared, known)
        and any read_library(from) returned found { from == paths and identical(found, read) }
    }
  }

  claim if result is :saved { io.update returned _ }
  claim before io.read(path, _) { was_safe_to_read(path) }

  // It writes nothing but the dictionary that was chosen, and that only once.
  claim before io.update(written, _, _, _) { written == paths[trial.proposal.dictionary] }
  claim io.update.calls.size <= 1
  claim never uses files except [files.read, io.update]

  check_can_read_again(paths) catch problem { return :failed(problem.message) }
  on_disk = read_library(paths) catch problem { return :failed(problem.message) }
  if not on_disk.has_same_entries(known) { return :out_of_date(on_disk) }

  path = paths[trial.proposal.dictionary]
  io.update(path, wait: save_wait, f: source => {
    // What's written is what `edited` checked.
    claim if succeeds {
      any edited(_, given, base, tried) returned checked {
        checked == result and given == source and identical(base, known) and identical(tried, trial)
      }
    }

    edited(path, source, known, trial)
  }) catch e {
    return match e {
      // This is a failing disk's reason, and the only one that can come after the file is replaced.
      io.Error(problem) if problem.reason is :other => :in_doubt(problem.unquoted())
      io.Error(problem) => :failed(problem.unquoted())
      FileProblem(problem) => :failed(problem.message)
    }
  }

  :saved
}

fn edited(path: Path, contents: [u8]?, known: Library, trial: Trial) -> List<u8> {
  // These hold because they're checked below, on every save.
  spec rank = trial.proposal.dictionary
  claim if succeeds {
    contents is some(source)
      and Dictionary.parse(file_name(path), source).entries == known.dictionaries[rank].entries
      and Dictionary.parse(file_name(path), result).entries
        == trial.transcript.library.dictionaries[rank].entries
  }

  proposal = trial.proposal
  source = contents else fail FileProblem { message: "{path.display()}: it was just removed" }
  if parse_dictionary(path, source).entries != known.dictionaries[proposal.dictionary].entries {
    fail FileProblem { message: "{path.display()}: it was just changed" }
  }

  // A dictionary is years of work, so it's read back before it replaces the old one.
  new_source = entry_edit.with_entry(source, proposal.outline, proposal.translation)
  if parse_dictionary(path, new_source).entries
      != trial.transcript.library.dictionaries[proposal.dictionary].entries {
    panic("the edited dictionary isn't the one that was previewed")
  }

  new_source
}
