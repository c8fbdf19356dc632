// A plain model of a replay, which calls none of the program's code.
//
// It knows nothing of undoing. It drops the canceled strokes, and starts again from the top.
import ./dictionary { Entry }
import ./folding { Fold, Suffix }
import ./replay { Reading }
import ./stroke { SuffixKey }
import ./typing { Pending }
import ./typist { Meaning, Piece }
import ./worlds { World }

pub data Press { at: Size, notation: Text }

// `first` and `last` are the positions of its strokes.
pub data Phrase { notation: Text, reading: Reading, first: Size, last: Size }

// Those of the first `count` strokes that no correction among them cancels.
pub fn standing(world: World, count: Size) -> List<Press> {
  var kept = List<Press>()
  for at, press in world.presses[..count] {
    if press is some(notation) { kept.push(Press { at, notation }) } else { _ = kept.pop() }
  }

  kept
}

// Each dictionary's entry for the outline, in order of priority.
pub fn entries(world: World, notation: Str) -> List<Entry> {
  var found = List<Entry>()
  for rank, is_personal in [true, false] {
    last = world.definitions.last_where(definition => {
      definition.is_personal == is_personal and definition.notation == notation
    })

    if last is some(definition) {
      found.push(Entry { dictionary: rank, translation: definition.meaning.translation })
    }
  }

  found
}

const suffix_keys: List<(SuffixKey, Text)> = [(:z, "Z"), (:d, "D"), (:s, "S"), (:g, "G")]

// The stem, and both entries, of each fold that the run could be read as, in order of their keys.
// In every world, a stroke's right-hand keys come after a hyphen or a star.
pub fn folds(world: World, notation: Str) -> List<(Text, Fold)> {
  if not world.folds { return [] }
  stroke = notation.split('/').last() else ""
  earlier = notation.trim_suffix(stroke)
  middle = stroke.find('-') else stroke.find('*') else return []
  suffix_keys.filter_map(((key, letter)) => {
    if not stroke[middle..].contains(letter) { return none }
    rest = (stroke[..middle] + stroke[middle..].replace(letter, "")).trim_suffix("-")
    if rest == "" or rest == "*" { return none }
    suffix = Suffix { key, entry: try entries(world, "-{letter}").first() }
    (earlier + rest, Fold { stem: try entries(world, earlier + rest).first(), suffix })
  })
}

// Where the last phrase starts once it has been looked up, and how it's read.
fn last_reading(world: World, phrases: [Phrase]) -> (Size, Reading) {
  runs = List.filled_by(phrases.size, start => {
    phrases[start..].map(phrase => phrase.notation).join("/")
  })

  for start, run in runs {
    if entries(world, run).first() is some(entry) { return (start, :entry(entry)) }
  }

  for start, run in runs {
    if folds(world, run).first() is some((_, fold)) { return (start, :fold(fold)) }
  }

  (phrases.size - 1, :unmatched)
}

// The phrases on the page after the first `count` strokes.
pub fn page(world: World, count: Size) -> List<Phrase> {
  var phrases = List<Phrase>()
  for press in standing(world, count) {
    last = press.at
    phrases.push(Phrase { notation: press.notation, reading: :unmatched, first: last, last })
    (start, reading) = last_reading(world, phrases)
    taken = phrases.split_off(start)
    notation = taken.map(phrase => phrase.notation).join("/")
    phrases.push(Phrase { notation, reading, first: taken[0].first, last })
  }

  phrases
}

// What's typed for a stroke that no entry matches. The worlds have just one number stroke.
pub fn unmatched(notation: Str) -> Piece {
  if notation == "1-9" { return Piece { text: "19", role: :glue } }
  Piece { text: notation, role: :raw }
}

fn piece(entry: Entry) -> Piece {
  meaning = Meaning.all.first_where(known => known.translation == entry.translation)
  (meaning else panic("no world has {entry.translation}")).piece()
}

fn pieces_of(phrases: [Phrase]) -> List<Piece> {
  var pieces = List<Piece>()
  for phrase in phrases {
    match phrase.reading {
      :entry(entry) => pieces.push(piece(entry))
      :fold(fold) => pieces.extend([piece(fold.stem), piece(fold.suffix.entry)])
      :unmatched => pieces.push(unmatched(phrase.notation))
    }
  }

  pieces
}

// Returns their text, and what's pending after it.
pub fn typed(phrases: [Phrase]) -> (Text, Pending) { typist.type_pieces(pieces_of(phrases)) }

// The phrases whose text the one at `index` acts on. `texts` is what each has on the finished page.
pub fn acted_on(phrases: [Phrase], texts: [Text], index: Size) -> List<Int> {
  with_text = List.filled_by(phrases.size, at => at).filter(at => not texts[at].is_empty())
  own = pieces_of(phrases[index..=index])
  command = own.find_where(piece => typist.case_for_last_word(piece.role) is not none) else {
    if own.any(piece => not piece.text.is_empty()) { return [] }
    return with_text.filter(at => at > index).first_items(1)
  }

  page = typist.type_pieces(pieces_of(phrases[..index]) + own[..command]).0
  (before, word) = typist.cut_at_last_word(page)
  if word.is_empty() { return [] }
  with_text.filter(at => at < index and typed(phrases[..=at]).0.size > before.size)
}
