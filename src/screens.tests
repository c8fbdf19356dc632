// Drives the view with no terminal. Every save succeeds, and writes nothing.
import extra/term_ui as ui
import extra/tui { Frame }
import ./app { App, Form }
import ./dictionary { Dictionary, Library }
import ./helpers { library_of, strokes }
import ./view

pub const sample_strokes: [u8] = embed "../sample/practice.strokes"
pub const sample_personal: [u8] = embed "../sample/personal.json"
pub const sample_main: [u8] = embed "../sample/main.json"

pub const right = "\x1b[C"
pub const left = "\x1b[D"
pub const down = "\x1b[B"
pub const page_up = "\x1b[5~"
pub const page_down = "\x1b[6~"
pub const home = "\x1b[H"
pub const end = "\x1b[F"
pub const escape = "\x1b"
pub const clear_field = "\x15"
pub const back_tab = "\x1b[Z"

pub data Screen { state: App, session: ui.Session }

pub fn Screen.new(take state: App, columns: Int = 80, rows: Int = 24) -> Screen {
  var screen = Screen { state, session: ui.Session.new((columns, rows)) }
  _ = screen.render()
  screen
}

// The screen at the first of these strokes. Each source is the inside of a dictionary.
pub fn screen_of(sources: [Str], pressed: Str, folds: Bool = true, columns: Int = 80) -> Screen {
  Screen.new(App.new("a", library_of(sources), strokes(pressed), folds), columns)
}

pub fn sample_library() -> Library {
  personal = Frozen.of(Dictionary.parse("personal.json", sample_personal))
  main = Frozen.of(Dictionary.parse("main.json", sample_main))
  Library { dictionaries: [personal, main] }
}

// The screen at the first stroke of the files in sample/.
pub fn sample_screen(columns: Int = 80) -> Screen {
  pressed = strokes(sample_strokes.utf8_lossy())
  Screen.new(App.new("practice.strokes", sample_library(), pressed), columns)
}

pub fn Screen.render(edit self) -> Frame {
  edit state = @state
  @session.render((edit provider) => with ui.View = edit provider {
    view.show(edit state, (_, _) => :saved)
  })
}

// Returns the text on the screen afterward.
pub fn Screen.press(edit self, keys: Str) -> Text {
  @session.send_keys(keys)
  @render().text()
}

// Presses the key until the screen stops changing, and returns each screen on the way.
pub fn Screen.scrolled(edit self, key: Str) -> List<Text> {
  var screens: List<Text> = [@render().text()]
  loop {
    next = @press(key)
    if screens.last() == next { return screens }
    screens.push(next)
  }
}

// Returns the text on the screen at this stroke, counted from 1.
pub fn Screen.at_stroke(edit self, number: Int) -> Text {
  @state.go_to(number - 1)
  @render().text()
}

// Every screen of the details of the stroke with this number.
pub fn Screen.details_at(edit self, number: Int) -> Text {
  _ = @press("g{number}\rd")
  text = @scrolled(page_down).join(" ")
  _ = @press(escape)
  text
}

// Previews an entry without typing it into the form.
pub fn Screen.preview(edit self, outline: Str, translation: Str, dictionary: Size = 0) {
  @state.form = Form { outline, translation, dictionary }
  @state.try_entry()
}

// Returns what's highlighted in the transcript, which is to the right of the strokes.
pub fn Screen.marked_text(edit self) -> Text {
  var marked = ""
  for row in @render().runs() {
    var borders = 0
    for part in row {
      borders += part.text.count("│")
      if borders > 1 and part.style.reverse { marked.add(part.text) }
    }
  }

  marked
}

// Whether the screen has these words in a row, with any spaces between them.
pub fn shows(screen: Str, words: Str) -> Bool { screen.words().list().join(" ").contains(words) }

// The rows of the pane whose title starts with these words, without the empty ones at its end.
pub fn pane_rows(screen: Str, title: Str) -> List<Text> {
  rows = screen.lines()
  top = rows.find_where(row => row.contains("╭ {title}")) else panic("there's no {title} pane")
  panes_before = rows[top].cut_text("╭ {title}").0.count("╭")
  var found = List<Text>()
  for row in rows[top + 1..] {
    if not row.starts_with("│") { break }
    cell = row.split_text("│").get(2 * panes_before + 1) else panic("{title} has no border")
    found.push(cell.trim())
  }

  while found.last() == "" { _ = found.pop() }
  found
}

// The rows of a preview that are inside its panel of passages.
pub fn passage_rows(screen: Str) -> List<Str> { screen.lines().filter(row => row.starts_with("│")) }
