// Types into the built program, PROGRAM, on a terminal of its own, and checks what it draws.
// It has a long day's strokes and a dictionary of a professional's size.
import exec
import io
import net
import settings
import tasks
import extra/tui

const sentence_count = 25_000  // of 8 strokes each
const filler_count = 200_000

// Plays the program's output on `screen`, which is a terminal emulator, until that shows `text`.
fn wait_for(terminal: net.Conn, edit screen: tui.Pane, text: Str) {
  while not screen.frame(0).text().contains(text) {
    output = tasks.limit_waits(30s, () => terminal.next()) catch _ { none }
    _ = screen.push(output else panic("it didn't show {text}, but {screen.frame(0).text()}"))
  }
}

// The fillers are different outlines of 18 strokes, which spell their numbers in binary. The text
// is left open, so that the caller can add to it.
fn dictionary_start() -> Text {
  var source = "\{\n"
  for number in 0..filler_count {
    outline = List.filled_by(18, bit => if (number >> bit) & 1 == 1 { "S" } else { "K" }).join("/")
    source.add("\"{outline}\": \"word{number}\",\n")
  }

  source + `"PHEU": "my", "KAT": "cat", "A": "a", "HROG": "log", "TP-PL": "{.}", "KAT/A/HROG": `
}

fn main() {
  start = dictionary_start()
  io.save("main.json", start + `"catalog"}`)
  io.save("day.strokes", "PHEU KAT TKOG * A HROG TPHRE TP-PL\n".repeat(sentence_count))

  program = settings.program("PROGRAM") else panic("PROGRAM isn't set")
  options = exec.Start {
    input: :terminal,
    output: :terminal,
    rows: 24,
    columns: 80,
    input_permit: exec.any_input(),
  }

  command = exec.any_command(program.words() + ["day.strokes", "-d", "main.json"])
  :started(child) = exec.start(command, options) else panic("it didn't start")
  terminal = Exec.stream(child, :input) else panic("it has no terminal")

  var screen = tui.Pane.new(80, 24, 0)
  for (keys, expected) in [
    ("", "stroke 1 of 200,000"),
    ("     ", "My catalog"),
    ("U", "Untranslated: 25,000 of 25,000"),
    ("/catalog\r", `"catalog": 1 of 25,000`),
    ("acat a log\r", "This passage and 24,999 others would change"),
    ("\x1b[F", "Strokes 199994 to 199998"),
    ("s", "My cat a log"),
  ] {
    terminal.add(keys.bytes)
    wait_for(terminal, edit screen, expected)
  }

  // Read to the end, since it can't end while the terminal's buffer is full.
  terminal.add("q".bytes)
  while tasks.limit_waits(30s, () => terminal.next()) is not none {}
  if not exec.wait_for_end(child) is :exited(0) { panic("it didn't end cleanly") }
  if io.read_text("main.json") != start + `"cat a log"}` { panic("it didn't save just the entry") }
}
