// Compares what the panes show as coming back with the transcript that a correction leaves.
import json
import unicode
import ./helpers { library_of, strokes }
import ./replay { text_of }
import ./typist { Meaning }

// Whichever of these a stroke matches, it may withdraw what the strokes before it wrote.
const outlines: List<Text> = ["S", "T", "K", "-G", "S/T", "T/K", "K/S", "K/K", "S/T/K"]
const presses: List<Text> = ["S", "T", "K", "S", "T", "K", "S-G", "P", "*"]

// The meanings that make or change a word, and a few that end one.
const meanings: List<Meaning> = [
  :tie,
  :carry,
  :two_words,
  :name,
  :ing,
  :ed,
  :plural,
  :prefix,
  :hyphen,
  :letter,
  :full_stop,
  :now_capital,
  :now_small,
  :now_all_capitals,
  :no_space,
  :nothing,
]

data Drawn { is_defined: Bool, parts: [u8; 2], ends_in_suffix: Bool }

fn Drawn.translation(self) -> Text {
  text = @parts.map(pick => Text(meanings[pick % meanings.size].translation)).join(" ")
  if @ends_in_suffix { text + `{^ing}` } else { text }
}

// The state at a correction that follows each of the picked strokes in turn.
fn corrections(entries: [Drawn; 9], picks: [u8; 12]) -> List<App> {
  var members = List<Text>()
  for at, entry in entries {
    if at < 4 or entry.is_defined {
      members.push("{json.quote(outlines[at])}: {json.quote(entry.translation())}")
    }
  }

  library = library_of([members.join(",")])
  pressed = picks.map(pick => presses[pick % presses.size])
  List.filled_by(pressed.size, last => {
    var state = App.new("a", library, strokes(pressed[..=last].join(" ") + " *"))
    state.go_to(last + 1)
    state
  })
}

// The parts of a line that are drawn as added to the transcript.
fn coming_back(shown: Line) -> List<Text> {
  shown.filter(part => part.style == styles.added).map(part => part.text)
}

test "the Suffix pane names a word as the transcript has it, and the one that lost the suffix" (
  entries: [Drawn; 9],
  picks: [u8; 12],
) {
  for state in corrections(entries, picks) {
    words = text_of(state.finished.value).words().map(word => Text(word))
    lines = suffixes(state)
    for word in lines.flat_map(shown => coming_back(shown)) { expect words.has(word) }

    // A final suffix was on the last word. If earlier strokes began that word, it's still there.
    replay = state.replay.value
    :canceled(id) = replay.steps[state.at].effect else continue
    :entry(entry) = replay.phrases[id].reading else continue
    if not entry.translation.ends_with(`{^ing}`) { continue }
    count = text_of(replay.page_before(state.at)).words().count()
    follows = replay.phrases[id].follows
    if text_of(replay.spans(follows, replay.phrase_count(follows))).words().count() == count {
      expect coming_back(lines[lines.size - 1]) == [words[count - 1]]
    }
  }
}

test "what the Withdrawn pane shows as coming back is what the transcript has" (
  entries: [Drawn; 9],
  picks: [u8; 12],
) {
  for state in corrections(entries, picks) {
    page = text_of(state.finished.value)
    for shown in withdrawals(state) {
      [text] = coming_back(shown) else continue
      if shown[0].text == "case " {
        words = unicode.split_where(page, char => not unicode.is_letter(char) and char != '-')
        expect words.any(word => word.trim_start_chars("-") == text)
      } else {
        // It lists each translation's text, or its commands if it has none.
        written = text.split_text(" · ").filter(part => not part.contains("\{")).join("")
        expect page.replace(" ", "").ends_with(written.replace(" ", ""))
      }
    }
  }
}
