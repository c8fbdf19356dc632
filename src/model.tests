// A plain model of a replay, which calls none of the program's code.
//
// It knows nothing of undoing. It drops the canceled strokes, and starts again from the top.
import ./dictionary { Entry }
import ./replay { Reading }
import ./typing { Pending }
import ./typist { Meaning, Piece }
import ./worlds { Key, World }

pub data Press { at: Size, key: Key }

// `first` and `last` are the positions of its strokes.
pub data Phrase { notation: Text, reading: Reading, first: Size, last: Size }

// Those of the first `count` strokes that no correction among them cancels.
pub fn standing(world: World, count: Size) -> List<Press> {
  var kept = List<Press>()
  for at, press in world.presses[..count] {
    if press is some(key) { kept.push(Press { at, key }) } else { _ = kept.pop() }
  }

  kept
}

// Each dictionary's entry for the outline, in order of priority.
pub fn entries(world: World, notation: Str) -> List<Entry> {
  var found = List<Entry>()
  for rank, is_personal in [true, false] {
    last = world.definitions.last_where(definition => {
      definition.is_personal == is_personal and definition.notation() == notation
    })

    if last is some(definition) {
      found.push(Entry { dictionary: rank, translation: definition.meaning.translation })
    }
  }

  found
}

// The phrases on the page after the first `count` strokes.
pub fn page(world: World, count: Size) -> List<Phrase> {
  var phrases = List<Phrase>()
  for press in standing(world, count) {
    phrases.push(Phrase {
      notation: press.key.notation,
      reading: :unmatched,
      first: press.at,
      last: press.at,
    })

    for start in 0..phrases.size {
      notation = phrases[start..].map(phrase => phrase.notation).join("/")
      entry = entries(world, notation).first() else continue
      first = phrases[start].first
      phrases.truncate(start)
      phrases.push(Phrase { notation, reading: :entry(entry), first, last: press.at })
      break
    }
  }

  phrases
}

// What's typed for a stroke that no entry matches.
pub fn unmatched(notation: Str) -> Piece {
  match Key.all.first_where(key => key.notation == notation)?.digits {
    some(digits) => Piece { text: digits, role: :glue }
    none => Piece { text: notation, role: :raw }
  }
}

// Returns their text, and what's pending after it.
pub fn typed(phrases: [Phrase]) -> (Text, Pending) {
  typist.type_pieces(phrases.map(phrase => {
    :entry(entry) = phrase.reading else return unmatched(phrase.notation)
    meaning = Meaning.all.first_where(known => known.translation == entry.translation)
    (meaning else panic("no world has {entry.translation}")).piece()
  }))
}
