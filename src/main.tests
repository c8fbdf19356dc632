// These tests run the real main on a fake terminal. Time is simulated, so waiting takes no time.
import sockets { FakeSignals }
import system { FakeDisk, FakeEnv, FakeLog, FakeStdin, FakeStdout }
import unix { FakeTerminal }

fn disk() -> FakeDisk {
  var fake = FakeDisk.new()
  fake.files["day.strokes"] = copy "KAT HROG".bytes
  fake.files["user.json"] = copy `{"KAT": "kitten"}`.bytes
  fake.files["main.json"] = copy `{"KAT": "cat"}`.bytes
  fake
}

const arguments: List<Text> = ["day.strokes", "-d", "user.json", "-d", "main.json"]

with Env = FakeEnv { vars: Map(), arguments },
  Fs, Disk, FileInfo, FileControl = disk(),
  Log = FakeLog.new(),
  Signals = FakeSignals.new(),
  Stdin = FakeStdin { input: [], stays_open: true },
  Stdout, Console = FakeStdout.new(),
  Terminal = FakeTerminal.new()

test "q quits, and the terminal is put back" {
  // If the q were lost, the program would rightly keep running.
  run_as_written()
  Stdin.after(1s, " ")
  Stdin.after(2s, "q")
  expect main() == 0 and Terminal.mode is :normal
  expect Stdout.out.contains("Kitten")
}

test "q doesn't quit from the list of keys, the details or a preview" {
  run_as_written()
  Fs.files["day.strokes"] = copy "A KAT".bytes
  typed: List<Text> = ["?", "q", "d", "q", "aan\r", "q", "\x1b", "\x1b", "q"]
  for index, keys in typed { Stdin.after(1s * (index + 1), keys) }
  started = Clock.monotonic()
  expect main() == 0 and Clock.monotonic() - started >= 1s * typed.size
  expect Stdout.out.contains("Trying")
}

test "Ctrl-C isn't a success" {
  run_as_written()
  Stdin.after(1s, "\x03")
  expect main() == 130
}

test "the terminal is put back after SIGTERM" {
  run_as_written()  // If the signal were lost, the program would rightly keep running.
  Signals.after(1s, :term)
  _ = main()
  expect Terminal.mode is :normal and Signals.exit_signal == :term
}

test "it says so if there's no terminal" {
  Terminal.attached = false
  expect main() == 1 and Log.lines.any(line => line.contains("can't use the terminal"))
}

fn is_refused(message: Str) -> Bool {
  Terminal.attached = false  // Otherwise, files that were wrongly taken would leave it running.
  main() == 1 and Log.lines.any(line => line.contains(message))
}

test "a word that isn't a stroke is refused with its line" {
  Fs.files["day.strokes"] = copy "KAT\nHROG dog".bytes
  expect is_refused("steno: day.strokes: line 2: dog isn't a stroke")
}

test "a file with no strokes is refused" {
  Fs.files["day.strokes"] = []
  expect is_refused("steno: day.strokes: it has no strokes")
}

test "a damaged dictionary is refused by name" {
  Fs.files["main.json"] = copy `{"KAT": 1}`.bytes
  expect is_refused("steno: main.json: it isn't a JSON dictionary")
}

test "the first entry whose translation isn't text is named" {
  value = each("5", "null", "true", `["log"]`, `{"a": "b"}`, "[".repeat(200) + "]".repeat(200))
  Fs.files["main.json"] = concat([`{"KAT": "cat", "HROG": `, value, `, "A": null}`])
  expect is_refused(
    `steno: main.json: it isn't a JSON dictionary: the translation of "HROG" isn't text`
  )
  expect not Log.lines.any(line => line.contains("*") or line.contains(`"A"`))
}

test "a missing dictionary is refused by name" {
  _ = Fs.files.swap_remove("user.json")
  expect is_refused("steno: user.json: no such file")
}

test "a dictionary has to be named" {
  Env.arguments = ["day.strokes"]
  expect main() == 2
}

test "a dictionary can't be named twice" {
  Env.arguments = ["day.strokes", "-d", "user.json", "-d", "./user.json"]
  expect is_refused("it's named twice")
}

test "a file of strokes that isn't UTF-8 is refused as that" {
  Fs.files["day.strokes"] = concat(["KAT ", "ß".bytes[..1]])
  expect is_refused("UTF-8")
}
