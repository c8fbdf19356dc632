import ./helpers { common }
import ./screens {
  Screen, down, end, home, left, page_down, page_up, right, sample_screen, screen_of,
}
import ./worlds { World, Worlds }

test "the arrows step through the strokes, and stop at each end" {
  var screen = sample_screen()
  expect screen.press(left).contains("stroke 1 of 99")
  expect screen.press(right).contains("Practice dictate ")
  expect screen.press(down).contains("Practice dictation ")
  expect screen.press(end + right).contains("stroke 99 of 99")
}

test "Home goes to the first stroke, and PgDn and PgUp go a page of strokes" {
  var screen = screen_of([common], "A KAT ".repeat(600))
  _ = screen.at_stroke(1100)
  for (key, number) in [(home, 1), (page_down, 9), (page_down, 17), (page_up, 9)] {
    expect screen.press(key).contains("stroke {number} of 1,200")
  }
}

test "entries that aren't steno are pointed out until the first key" {
  var screen = screen_of([`"cat": "x", "dog": "y"`], "KAT")
  expect screen.press("").contains(`not used: 2 entries, such as "cat" in 1.json`)
  expect not screen.press(right).contains("not used")
}

test "a translation can't send commands to the terminal" {
  var screen = screen_of([`"KAT": "a\u001b[2Jb"`], "KAT")
  expect not screen.press("").contains("\x1b")
}

test "any keys work on any strokes, at any size" (
  worlds: Worlds,
  columns: u8,
  rows: u8,
  choices: List<u8>,
) {
  world = worlds.each_one()
  state = World { ..world, presses: world.presses + [none] }.app()
  var screen = Screen.new(state, Int(columns), Int(rows) / 4)
  for choice in choices.first_items(40) {
    events = screen.session.active_events()
    screen.session.send_event(events[choice % events.size])
    _ = screen.render()
    expect screen.state.at < screen.state.stroke_count()
  }
}
