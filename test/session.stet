// Runs the built program, PROGRAM, on a terminal of its own, for the scripts beside this file.
import exec
import io
import settings
import tasks
import extra/tui

// `screen` is a terminal emulator, which plays the program's output.
pub type Session { child: exec.Child, screen: tui.Pane }

pub fn Session.start(arguments: [Text]) -> Session {
  program = settings.program("PROGRAM") else panic("PROGRAM isn't set")
  options = exec.Start {
    input: :terminal,
    output: :terminal,
    rows: 24,
    columns: 80,
    input_permit: exec.any_input(),
  }

  command = exec.any_command(program.words() + arguments)
  :started(child) = exec.start(command, options) else panic("it didn't start")
  Session { child, screen: tui.Pane.new(80, 24, 0) }
}

// Types the keys, and waits for the screen to show the text, on one row or wrapped.
pub fn Session.press(edit self, keys: Str, text: Str, limit: Duration = 30s) {
  terminal = Exec.stream(@child, :input) else panic("it has no terminal")
  terminal.add(keys.bytes)
  while not @screen.frame(0).text().words().list().join(" ").contains(text) {
    output = tasks.limit_waits(limit, () => terminal.next()) catch _ { none }
    _ = @screen.push(output else panic("it didn't show {text}, but {@screen.frame(0).text()}"))
  }
}

pub fn Session.quit(self) {
  terminal = Exec.stream(@child, :input) else panic("it has no terminal")

  // Read to the end, since it can't end while the terminal's buffer is full.
  terminal.add("q".bytes)
  while tasks.limit_waits(30s, () => terminal.next()) is not none {}
  if not exec.wait_for_end(@child) is :exited(0) { panic("it didn't end cleanly") }
}

// Runs the program on a long day's 200,000 strokes, with `dictionary` in main.json. Each step has
// some keys to type, and the text to wait for.
pub fn replay(dictionary: Str, strokes: Str, steps: [(Str, Str)], options: [Text] = []) {
  io.save("main.json", dictionary)
  io.save("day.strokes", strokes)
  var program = Session.start(["day.strokes", "-d", "main.json"] + options)
  program.press("", "stroke 1 of 200,000")
  for (keys, expected) in steps { program.press(keys, expected) }
  program.quit()
}
