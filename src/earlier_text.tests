import ./helpers { common, library_of, strokes }
import ./typist
import ./worlds { Worlds }

// What the phrases up to this one have on the page.
fn text_through(page: [Span], last: Size?) -> Text {
  text_of(page.filter(span => last is some(id) and span.phrase <= id))
}

test "a phrase recases just when the text that it follows reads differently" (worlds: Worlds) {
  replay = worlds.each_one().replay()
  for id, phrase in replay.phrases.first_items(40) {
    before = text_of(replay.spans(phrase.follows, phrase.depth))
    after = text_through(replay.page_before(phrase.at + 1), phrase.follows)
    expect recases(replay, id) == not before.starts_with(after)
  }
}

// Some of these have letters that change size with their case, and one is longer than a Tail.
const odd_entries = `
  "S": "İe", "T": "ışık", "K": "straße", "P": "{&ɐ}", "W": "{&i}", "H": "{&e}", "R": "{^/^}",
  "O": "{^honorificabilitudinitatibus-honorificabilitudinitatibus-honorificabilitudinitatibus}"
  `

const odd_presses: List<Text> = [
  "S", "T", "K", "P", "W", "H", "R", "O", "RE", "H-PB", "-G", "AES", "TP-PL", "KPA", "KA*P", "KA*P",
  "HRO*ER", "HRO*ER", "*UP", "*UP",
]

test "a command changes just the last word's case, and one correction undoes it" (picks: [u8; 32]) {
  library = library_of([odd_entries, common])
  pressed = picks.map(pick => odd_presses[pick % odd_presses.size])
  replay = Replay.new(library, strokes(pressed.join(" ")))
  for at, press in pressed {
    before = text_of(replay.page_before(at))
    after = text_of(replay.page_before(at + 1))
    if press is not ("KA*P" | "HRO*ER" | "*UP") {
      // No change is lost later, though a suffix may drop two letters.
      expect after.starts_with(before.first_chars(before.char_count() - 2))
      continue
    }

    words = (Text(typist.cut_at_last_word(before).1), Text(typist.cut_at_last_word(after).1))
    expect recases(replay, at) == (after != before)
    expect word_recased_by(replay, at) == if after != before { some(words) } else { none }
    expect unicode.upper(after.replace("İ", "I")) == unicode.upper(before.replace("İ", "I"))
    expect after == typist.with_last_word_in(before, match press {
      "KA*P" => :capital
      "HRO*ER" => :lower
      else => :upper
    })

    corrected = Replay.new(library, strokes(pressed[..=at].join(" ") + " *"))
    expect corrected.finished_page() == replay.page_before(at)
  }
}
