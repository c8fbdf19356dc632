import ./helpers { basic, library_of, strokes }
import ./worlds { World }

// The rivals for the last stroke.
fn verdicts(sources: [Str], pressed: Str) -> List<(Text, Verdict)> {
  library = library_of(sources)
  replay = Replay.new(library, strokes(pressed))
  rivals_of(replay.phrases[replay.phrases.size - 1], replay, library)
    .map(rival => (rival.entry.translation, rival.verdict))
}

test "each loser is told why it lost" {
  expect verdicts([`"KAT/A/HROG": "catalogue", "A/HROG": "analog"`, basic], "KAT A -T * HROG")
    == [("catalogue", :wins), ("catalog", :outranked), ("analog", :shorter), ("log", :shorter)]
}

test "a longer entry that would split an earlier match is listed" {
  expect verdicts([`"HROG/-S": "logs"`, basic], "KAT A HROG -S")
    == [(`{^s}`, :wins), ("logs", :splits(2))]
}

expect verdicts([basic], "KAT TPHRE").is_empty()

test "the one winner is the entry that wrote the text, and no loser should have won" (
  world: World,
) {
  library = world.library()
  replay = Replay.new(library, world.strokes())
  for phrase in replay.phrases {
    rivals = rivals_of(phrase, replay, library)
    expect rivals.count(rival => rival.verdict is :wins) == if phrase.entry is none { 0 } else { 1 }
    for rival in rivals {
      expect match rival.verdict {
        :wins => rival.outline == phrase.outline and phrase.entry == rival.entry
        :outranked => rival.outline == phrase.outline
          and phrase.entry is some(won)
          and won.dictionary < rival.entry.dictionary
        :splits(_) => rival.outline.size > phrase.outline.size
        :shorter => rival.outline.size < phrase.outline.size
      }
    }
  }
}
