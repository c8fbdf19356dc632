// Saves entries through the real main, on a simulated machine.
import extra/tui
import server/scenarios {
  HostProcess, becomes_true, main_host, power_loss, read_file, remove_file, set_disk_fault,
  start_command, wait, write_file,
}
import ./main
import ./screens { shows }

const original = `{"KAT": "cat"}`
const with_log = `{"KAT": "cat","HROG": "log"}`

fn with_files(scene: fn()) {
  files = [("day.strokes", "KAT HROG A"), ("user.json", original), ("main.json", `{}`)]
  scenarios.run(main.main, autostart: false, files: files.map(x => (x.0, x.1.bytes)), scene)
}

fn screen(program: HostProcess) -> Text {
  var pane = tui.Pane.new(80, 24, 0)
  _ = pane.push(program.terminal_output().bytes)
  pane.frame(0).text()
}

// Types the keys, and waits for the screen to show the text.
fn press(program: HostProcess, keys: Str, expected: Str) {
  program.type_text(keys)
  expect becomes_true(10s, () => screen(program).contains(expected))
}

// Starts the program, and previews an entry for the stroke with this number.
fn previewing(number: Int, translation: Str) -> HostProcess {
  program = start_command("day.strokes -d user.json -d main.json", has_terminal: true)
  press(program, "", "stroke 1 of 3")
  press(program, "g{number}\ra{translation}\r", "Only this passage")
  program
}

test "nothing is written until s, and then only the entry" with scenarios {
  with_files(() => {
    program = previewing(2, "log")
    expect read_file("user.json") == original
    press(program, "s", "Saved HROG")
    press(program, " aa\rs", "Saved A")
    power_loss()
    expect read_file("user.json") == `{"KAT": "cat","HROG": "log","A": "a"}`
    expect read_file("main.json") == `{}`
  })
}

test "an entry goes into the dictionary that was chosen, and so does the next" with scenarios {
  with_files(() => {
    program = previewing(2, "log")
    press(program, "\x1b", "Try an entry")
    press(program, "\t\x1b[B\r", "in 2 main.json")
    press(program, "s", "Saved HROG in 2 main.json")
    press(program, " aa\rs", "Saved A in 2 main.json")
    expect read_file("main.json") == "\{\n\"HROG\": \"log\",\n\"A\": \"a\"\n}"
    expect read_file("user.json") == original
  })
}

test "after a save, a fresh start gives the transcript that was previewed" with scenarios {
  with_files(() => {
    program = previewing(1, `say "é\"{^\n^}`)
    expect screen(program).contains(`new Say "é\"↵HROG A`)
    press(program, "s", "Saved KAT")
    again = start_command("day.strokes -d user.json -d main.json", has_terminal: true)
    press(again, "", "stroke 1 of 3")
    press(again, "adog\r", `now Say "é\"↵HROG A`)
  })
}

test "an edit to the file that changes no entry is kept by a save" with scenarios {
  with_files(() => {
    program = previewing(2, "log")
    write_file("user.json", `{"my note": "keep", "KA-T" : "cat"}`)
    press(program, "s", "Saved HROG")
    expect read_file("user.json") == `{"my note": "keep", "KA-T" : "cat", "HROG": "log"}`
  })
}

test "a change to any dictionary since the preview needs a new preview" with scenarios {
  with_files(() => {
    program = previewing(2, "log")
    write_file("main.json", `{"HROG/A": "loggia"}`)
    press(program, "s", "has changed on disk")
    expect read_file("user.json") == original
    press(program, "\r", "No passage would change")
    press(program, "st", "Cat loggia")
    expect read_file("user.json") == with_log
  })
}

test "a save, or a change on disk, leaves folding on or off as it was" with scenarios {
  (option, before, after) = each(("", "Cats", "logs"), (" --no-fold", "KATS", "HROGS"))
  with_files(() => {
    write_file("day.strokes", "KATS HROG HROGS")
    write_file("main.json", `{"-S": "{^s}"}`)
    program = start_command("day.strokes -d user.json -d main.json{option}", has_terminal: true)
    press(program, "t", "{before} HROG HROGS")
    press(program, " alog\r", "new {before} log {after}")
    write_file("main.json", `{"-S": "{^s}", "A": "a"}`)
    press(program, "s", "has changed on disk")
    press(program, "\r", "now {before} HROG HROGS")
    press(program, "s", "Saved HROG")
    expect screen(program).contains("{before} log {after}")
  })
}

test "a dictionary that was damaged or removed meanwhile is left that way" with scenarios {
  damaged = each(`{"KAT": `, none)
  with_files(() => {
    program = previewing(2, "log")
    if damaged is some(text) { write_file("user.json", text) } else { remove_file("user.json") }
    press(program, "s", "Couldn't save: user.json")
    expect read_file("user.json") == damaged
  })
}

test "a save that meets a full disk can be tried again" with scenarios {
  with_files(() => {
    program = previewing(2, "log")
    set_disk_fault(:full)
    press(program, "s", "Couldn't save")
    expect read_file("user.json") == original
    set_disk_fault(:ok)
    press(program, "s", "Saved HROG")
    expect read_file("user.json") == with_log
  })
}

test "a disk that fails once the file is replaced isn't said to have saved nothing" with scenarios {
  with_files(() => {
    program = previewing(2, "log")
    main_host().edit_disk(disk => { disk.syncs_before_failure = 1 })
    press(program, "s", "may or may not have been saved")
    expect read_file("user.json") == with_log
  })
}

// A save makes fewer calls to the disk than this.
const max_disk_calls = 50

test "whichever call to the disk fails, the screen tells the truth, and she can still save"
    with scenarios {
  passing = each(0..=max_disk_calls)
  with_files(() => {
    program = previewing(2, "log")
    main_host().edit_disk(disk => { disk.failing_calls = [passing] })
    program.type_text("s")
    wait(1s)
    main_host().edit_disk(disk => { disk.failing_calls = [] })
    said = screen(program)
    if passing == max_disk_calls or said.contains("Saved HROG") {
      expect said.contains("Saved HROG")
    } else if read_file("user.json") == original {
      expect shows(said, "the system reported an error")
      press(program, "s", "Saved HROG")
    } else {
      expect not said.contains("Couldn't save") and shows(said, "the system reported an error")
      press(program, "s", "has changed on disk")
      press(program, "\rs", "Saved HROG")
    }

    power_loss()
    expect read_file("user.json") == with_log and read_file("main.json") == `{}`
  })
}

test "a power cut during a save leaves the old dictionary or the new one" with scenarios {
  delay = each(0..20)
  with_files(() => {
    program = previewing(2, "log")
    set_disk_fault(:slow(10ms), optional: delay == 0)
    program.type_text("s")
    wait(10ms * delay)
    was_confirmed = screen(program).contains("Saved")
    power_loss()
    expect read_file("user.json") == with_log
      or (read_file("user.json") == original and not was_confirmed)
  })
}

test "of two copies that save at once, one is refused and neither loses an entry" with scenarios {
  delay = each(0..10)
  with_files(() => {
    first = previewing(2, "log")
    second = previewing(3, "a")
    set_disk_fault(:slow(10ms))
    first.type_text("s")
    wait(10ms * delay)
    second.type_text("s")
    wait(10s)
    is_first_saved = screen(first).contains("Saved")
    expect screen(second).contains("Saved") != is_first_saved
    expect read_file("user.json")
      == if is_first_saved { with_log } else { `{"KAT": "cat","A": "a"}` }
  })
}
