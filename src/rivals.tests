import ./helpers { basic, library_of, outline, strokes }
import ./model
import ./worlds { World, Worlds }

// The rivals for the last stroke.
fn verdicts(sources: [Str], pressed: Str) -> List<(Text, Verdict)> {
  library = library_of(sources)
  replay = Replay.new(library, strokes(pressed))
  rivals_of(replay.phrases[replay.phrases.size - 1], replay, library)
    .map(rival => (rival.entry.translation, rival.verdict))
}

test "each loser is told why it lost" {
  expect verdicts([`"KAT/A/HROG": "catalogue", "A/HROG": "analog"`, basic], "KAT A -T * HROG")
    == [("catalogue", :wins), ("catalog", :outranked), ("analog", :shorter), ("log", :shorter)]
}

test "a longer entry that would split an earlier match is listed" {
  expect verdicts([`"HROG/-S": "logs"`, basic], "KAT A HROG -S")
    == [(`{^s}`, :wins), ("logs", :splits(2))]
}

expect verdicts([basic], "KAT TPHRE").is_empty()

test "the one winner is the entry that wrote the text, and no loser should have won" (
  worlds: Worlds,
) {
  world = worlds.without_suffix_keys()
  library = world.library()
  replay = world.replay()
  for phrase in replay.phrases {
    rivals = rivals_of(phrase, replay, library)
    expect rivals.count(rival => rival.verdict is :wins)
      == if phrase.reading is :unmatched { 0 } else { 1 }
    for rival in rivals {
      expect match rival.verdict {
        :wins => rival.outline == phrase.outline and phrase.reading == :entry(rival.entry)
        :outranked => rival.outline == phrase.outline
          and phrase.reading is :entry(won)
          and won.dictionary < rival.entry.dictionary
        :splits(_) => rival.outline.size > phrase.outline.size
        :shorter => rival.outline.size < phrase.outline.size
      }
    }
  }
}

// Tries every dictionary on every run of standing strokes that ends with stroke `at`.
fn model_rivals(world: World, replay: Replay, at: Size) -> List<Rival> {
  presses = model.standing(world, at + 1)
  earlier = model.page(world, at)
  winner = model.page(world, at + 1).last() else panic("the stroke wrote nothing")
  var rivals = List<Rival>()
  for start, first in presses {
    notation = presses[start..].map(press => press.notation).join("/")
    for entry in model.entries(world, notation) {
      verdict: Verdict = if first.at > winner.first {
        :shorter
      } else if first.at == winner.first {
        if winner.reading == :entry(entry) { :wins } else { :outranked }
      } else {
        split = earlier.find_where(phrase => phrase.first < first.at <= phrase.last)
        :splits(replay.page_before(at)[split else panic("{notation} should have won")].phrase)
      }

      rivals.insert(if verdict is :wins { 0 } else { rivals.size }, Rival {
        outline: outline(notation),
        entry,
        verdict,
      })
    }
  }

  rivals
}

test "every entry that matches is listed once, in order, with the model's verdict" (
  worlds: Worlds,
) {
  world = worlds.without_suffix_keys()
  library = world.library()
  replay = world.replay()
  for phrase in replay.phrases.first_items(40) {
    expect rivals_of(phrase, replay, library) == model_rivals(world, replay, phrase.at)
  }
}

test "a longer entry is listed however far back it starts" {
  expect verdicts([`"A/HROG/-T/KAT/-S": "far"`, basic], "KAT A HROG -T A * KAT -S")
    == [(`{^s}`, :wins), ("far", :splits(2))]
}
