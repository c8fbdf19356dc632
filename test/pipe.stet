// Gives the built program a dictionary that's a real named pipe, which can be read only once.
import file_details
import io
import tasks
import ./session { Session }

fn main() {
  io.save("day.strokes", "KAT KRAEUT")
  io.save("user.json", `{}`)
  file_details.make_pipe("piped", 0o600)

  var program = Session.start(["day.strokes", "-d", "user.json", "-d", "piped"])
  tasks.limit_waits(30s, () => io.save_or_print("piped", add => add(`{"KAT": "cat"}`)))
  program.press("", "stroke 1 of 2")
  program.press(" ", "Cat KRAEUT")
  program.press("acrate\r", "new Cat crate")

  refusal = "piped: it isn't an ordinary file and can't be read again, so nothing was saved"
  program.press("s", refusal, limit: 1s)
  if io.read_text("user.json") != `{}` { panic("it changed the other dictionary") }

  // The preview is still open, so Esc leads back to the form, and then to the replay.
  program.press("\x1b", "Try an entry")
  program.press("\x1b", "q quit")
  program.quit()
}
