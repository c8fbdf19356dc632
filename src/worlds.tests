// Small generated dictionaries and strokes. With so few keys, runs overlap and tie all the time.
import json
import ./app { App }
import ./dictionary { Library }
import ./helpers { library_of, strokes }
import ./replay { Replay }
import ./stroke { Stroke }
import ./transcript { Transcript }
import ./typist { Meaning }

pub data Definition { is_personal: Bool, notation: Text, meaning: Meaning }

// The position in `World.library` of the dictionary that has it.
pub fn Definition.dictionary(self) -> Size {
  if @is_personal { 0 } else { 1 }
}

// A press of none is a correction.
pub data World { definitions: List<Definition>, presses: List<Text?>, folds: Bool = true }

// The personal dictionary comes first.
pub fn World.library(self) -> Library { library_of([@members(true), @members(false)]) }

fn World.members(self, is_personal: Bool) -> Text {
  @definitions
    .filter(each_one => each_one.is_personal == is_personal)
    .map(own => "{json.quote(own.notation)}: {json.quote(own.meaning.translation)}")
    .join(",")
}

pub fn World.strokes(self) -> List<Stroke> {
  strokes(@presses.map(press => press else "*").join(" "))
}

pub fn World.replay(self) -> Replay { Replay.new(@library(), @strokes(), @folds) }

pub fn World.transcript(self) -> Transcript { Transcript.new(@library(), @strokes(), @folds) }

pub fn World.app(self) -> App { App.new("a", @library(), @strokes(), @folds) }

// Its first strokes, after one that isn't a correction.
pub fn World.short(self) -> World {
  World { ..self, presses: [some("S")] + @presses.first_items(15) }
}

table Key | notation: Str {
  s       | "S"
  t       | "T"
  k       | "K"
  number  | "1-9"
}

data Run { first: Key, more: (Key?, Key?) }

fn Run.notation(self) -> Text {
  [some(@first), @more.0, @more.1].filter_map(key => key?.notation).join("/")
}

data Drawn<Outline> { is_personal: Bool, outline: Outline, meaning: Meaning }

fn Drawn.written(self, notation: Str) -> Definition {
  Definition { is_personal: @is_personal, notation, meaning: @meaning }
}

data Plain { definitions: List<Drawn<Run>>, added: Drawn<Run>, presses: List<Key?> }

// With suffix keys there are too many runs for chance to match, so these are picked to compete.
const folding_outlines: List<Text> = [
  "-Z", "-D", "-S", "-G", "S", "T", "S-Z", "S-D", "S-S", "S-G", "1-9", "*", "S/T", "T/S", "S/S",
  "T/S-Z", "T/S-D", "S/S-Z", "S/S-D", "S/S-DZ", "S-Z/T", "S-Z/S-Z", "T/1-9", "T/*", "S/T/S",
  "T/S/S",
]

type Pick = Int where 0 <= it < folding_outlines.size

table Chord | notation: Str {
  s_gs      | "S-GS"
  t_z       | "T-Z"
  dz        | "-DZ"
  number_z  | "1-9Z"
  star_z    | "*Z"
}

// The strokes that most folds need are drawn more often than the other chords.
type Press = s | t | s_z | s_dz | chord(Chord) | correction

fn Press.notation(self) -> Text? {
  match self {
    :s => "S"
    :t => "T"
    :s_z => "S-Z"
    :s_dz => "S-DZ"
    :chord(chord) => Text(chord.notation)
    :correction => none
  }
}

data Stock { is_defined: Bool, is_personal: Bool, meaning: Meaning }

// A generated list is often short, so `stock` has a place for each of those outlines.
data Folding {
  stock: [Stock; 26],
  more: List<Drawn<Pick>>,
  added: Drawn<Pick>,
  presses: [Press; 24],
}

// A test's parameter. It has a world with no suffix keys, and one that's full of them.
pub type Worlds { plain: Plain, folding: Folding }

pub fn Worlds.without_suffix_keys(self) -> World {
  World {
    definitions: @plain.definitions.map(drawn => drawn.written(drawn.outline.notation())),
    presses: @plain.presses.map(press => press.map(key => Text(key.notation))),
  }
}

fn Worlds.with_suffix_keys(self) -> World {
  var definitions = @folding.more.map(drawn => drawn.written(folding_outlines[drawn.outline]))
  for index, stock in @folding.stock {
    if not stock.is_defined { continue }
    notation = folding_outlines[index]
    definitions.push(Definition {
      is_personal: stock.is_personal,
      notation,
      meaning: stock.meaning,
    })
  }

  World { definitions, presses: @folding.presses.map(press => press.notation()) }
}

// Swaps the rarer meanings for the commands that change the last word's case, so that those meet.
fn Definition.often_recasing(self) -> Definition {
  meaning: Meaning = match @meaning {
    :question | :exclamation | :unknown => :now_capital
    :colon | :semicolon | :nothing => :now_small
    :comma | :close_quote | :forget => :now_all_capitals
    else => @meaning
  }

  Definition { ..self, meaning }
}

type Kind = plain | folded | not_folded | recasing

// The test runs with each world in turn, and an entry to try in it.
pub fn Worlds.each_with_entry(self) -> (World, Definition) {
  added = @folding.added.written(folding_outlines[@folding.added.outline])
  match each(Kind.all) {
    :plain => (@without_suffix_keys(), @plain.added.written(@plain.added.outline.notation()))
    :folded => (@with_suffix_keys(), added)
    :not_folded => (World { ..@with_suffix_keys(), folds: false }, added)
    :recasing => {
      world = @with_suffix_keys()
      definitions = world.definitions.map(definition => definition.often_recasing())
      (World { ..world, definitions }, added.often_recasing())
    }
  }
}

pub fn Worlds.each_one(self) -> World { @each_with_entry().0 }
