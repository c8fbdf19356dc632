import ./helpers { basic, library_of, strokes }
import ./stroke { outline_notation }
import ./typist { Meaning, Piece }
import ./worlds { Key, World }

// The text after each stroke.
fn history(sources: [Str], pressed: Str) -> List<Text> {
  replay = Replay.new(library_of(sources), strokes(pressed))
  List.filled_by(replay.steps.size, at => text_of(replay.page_before(at + 1)))
}

test "a longer match withdraws the words before it" {
  expect history([basic], "-T KAT A HROG -S")
    == ["The", "The cat", "The cat a", "The catalog", "The catalogs"]
}

test "length comes before priority, and priority settles a tie" {
  expect history([`"HROG": "lodge", "A/HROG": "along"`, basic], "HROG KAT A HROG").last()
    == "Lodge catalog"
  expect history([`"KAT/A/HROG": "catalogue"`, basic], "KAT A HROG").last() == "Catalogue"
}

test "a run doesn't start in the middle of an earlier match" {
  entries = `"KAT/A": "cater", "A/HROG/-S": "analogs", "HROG": "log", "-S": "{^s}"`
  expect history([entries], "KAT A HROG -S").last() == "Cater logs"
}

test "corrections bring back withdrawn words, one stroke at a time" {
  expect history([basic], "KAT A HROG * * * * KAT")
    == ["Cat", "Cat a", "Catalog", "Cat a", "Cat", "", "", "Cat"]
}

test "a correction brings back spelling, spacing and a pending capital" {
  expect history([basic], "KAER -D *") == ["Carry", "Carried", "Carry"]
  expect history([basic], "A RE KAT * HROG").last() == "A relog"
  expect history([basic], "A TP-PL KAT * HROG").last() == "A. Log"
  expect history([basic], "A TP-PL * HROG").last() == "A log"
}

test "a run can match across a correction" {
  expect history([basic], "KAT A -T * HROG").last() == "Catalog"
}

test "a stroke with no translation stays, unless a longer match takes it in" {
  expect history([basic], "A TPHRE -D").last() == "A TPHREed"
  expect history([`"TPHRE/KAT": "flea"`], "TPHRE KAT *") == ["TPHRE", "Flea", "TPHRE"]
  expect history([], "KAT 1-9") == ["KAT", "KAT 1-9"]
}

test "a suffix can respell letters that several strokes wrote" {
  spelled = `"T*": "{&t}", "*EU": "{&i}", "*E": "{&e}", "KPA": "{^}", "-G": "{^ing}"`
  expect history([spelled], "T* *EU *E KPA -G *") == ["T", "Ti", "Tie", "Tie", "Tying", "Tie"]
}

// The model knows nothing of undoing. It drops the canceled strokes, and starts again from the top.
data ModelPhrase { notation: Text, entry: Entry? }

fn model_entry(world: World, notation: Str) -> Entry? {
  for rank, is_personal in [true, false] {
    found = world.definitions.last_where(definition => {
      definition.is_personal == is_personal and definition.notation() == notation
    })

    if found is some(definition) {
      return Entry { dictionary: rank, translation: definition.meaning.translation }
    }
  }

  none
}

fn model_phrases(world: World, presses: [Key?]) -> List<ModelPhrase> {
  var kept = List<Key>(), phrases = List<ModelPhrase>()
  for press in presses {
    if press is some(key) { kept.push(key) } else { _ = kept.pop() }
  }

  for key in kept {
    phrases.push(ModelPhrase { notation: key.notation, entry: none })
    for start in 0..phrases.size {
      notation = phrases[start..].map(phrase => phrase.notation).join("/")
      entry = model_entry(world, notation) else continue
      phrases.truncate(start)
      phrases.push(ModelPhrase { notation, entry })
      break
    }
  }

  phrases
}

fn model_page(phrases: [ModelPhrase]) -> (Text, Pending) {
  typist.type_pieces(phrases.map(phrase => {
    entry = phrase.entry else return Piece { text: phrase.notation, role: :raw }
    meaning = Meaning.all.first_where(known => known.translation == entry.translation)
    (meaning else panic("no world has {entry.translation}")).piece()
  }))
}

test "after every stroke, the page and its entries are a plain model's" (world: World) {
  replay = Replay.new(world.library(), world.strokes())
  for count in 0..=min(world.presses.size, 40) {
    expected = model_phrases(world, world.presses[..count])
    page = replay.page_before(count)
    expect (text_of(page), replay.pending_after(replay.last_before(count))) == model_page(expected)
    expect expected == page.map(span => {
      phrase = replay.phrases[span.phrase]
      ModelPhrase { notation: outline_notation(phrase.outline), entry: phrase.entry }
    })
  }
}

test "no later stroke alters a stroke that has no translation" (world: World) {
  replay = Replay.new(world.library(), world.strokes())
  for span in replay.finished_page() {
    phrase = replay.phrases[span.phrase]
    if phrase.entry is none { expect span.text.trim() == outline_notation(phrase.outline) }
  }
}

test "the end of a page is the same however much of it is asked for" (world: World, count: u8) {
  replay = Replay.new(world.library(), world.strokes())
  expect replay.spans(replay.last_before(replay.steps.size), Size(count))
    == replay.finished_page().last_items(count)
}
