import ./helpers { common, library_of, outline, strokes }
import ./model
import ./stroke { Stroke }
import ./typing
import ./worlds { World, Worlds }

// The rivals for the last stroke.
fn verdicts(sources: [Str], pressed: Str) -> List<(Text, Verdict)> {
  transcript = Transcript.new(library_of(sources), strokes(pressed))
  phrases = transcript.replay.phrases
  rivals_of(phrases[phrases.size - 1], transcript)
    .map(rival => (rival.entry.translation, rival.verdict))
}

test "each loser is told why it lost" {
  expect verdicts([`"KAT/A/HROG": "catalogue", "A/HROG": "analog"`, common], "KAT A -T * HROG")
    == [("catalogue", :wins), ("catalog", :outranked), ("analog", :shorter), ("log", :shorter)]
}

test "a longer entry that would split an earlier match is listed" {
  expect verdicts([`"HROG/-S": "logs"`, common], "KAT A HROG -S")
    == [(`{^s}`, :wins), ("logs", :splits(2))]
}

expect verdicts([common], "KAT TPHRE").is_empty()

test "a fold's two entries win, and those that they outranked are listed" {
  expect verdicts([`"-S": "is"`, common, `"KAT": "kitten"`], "KATS")
    == [("cat", :wins_as_stem), ("is", :wins_as_key), ("kitten", :outranked), (`{^s}`, :outranked)]
}

test "each fold that lost is told why" {
  expect verdicts([common], "PWAPBD") == [("band", :wins), ("ban", :not_as_written)]
  expect verdicts([common], "KAT A HROGS").last() == ("log", :shorter)
  expect verdicts([`"PHAEUZ": "maze"`, `"PHAEUD": "maid",` + common], "PHAEUDZ")
    == [("maid", :wins_as_stem), (`{^s}`, :wins_as_key), ("maze", :later_key)]
  expect verdicts([`"HROG/KEUL": "x"`, common], "KAT A HROG KEULS") == [("x", :splits(2))]
}

test "an entry that's shorter than the fold that won lost by splitting a phrase" {
  entries = `"KAT/A": "cater", "A/HROGS": "analogs"`
  expect verdicts([entries, common], "KAT A HROGS")[2] == ("analogs", :splits(1))
}

test "the one winner is the entry that wrote the text, and no loser should have won" (
  worlds: Worlds,
) {
  world = worlds.without_suffix_keys()
  transcript = world.transcript()
  replay = transcript.replay.value
  for phrase in replay.phrases {
    rivals = rivals_of(phrase, transcript)
    expect rivals.count(rival => rival.verdict is :wins)
      == if phrase.reading is :unmatched { 0 } else { 1 }
    for rival in rivals {
      expect match rival.verdict {
        :wins => rival.outline == phrase.outline and phrase.reading == :entry(rival.entry)
        :outranked => rival.outline == phrase.outline
          and phrase.reading is :entry(won)
          and won.dictionary < rival.entry.dictionary
        :splits(_) => rival.outline.size > phrase.outline.size
        :shorter => rival.outline.size < phrase.outline.size
        :wins_as_stem | :wins_as_key | :not_as_written | :later_key => false
      }
    }
  }
}

// The keys of each stroke, as the paper tape has them.
fn tape(strokes: [Stroke]) -> List<Text> { strokes.map(stroke => stroke.tape_row()) }

test "the two entries that are blamed for a fold wrote it, and have just the keys pressed" (
  worlds: Worlds,
) {
  world = worlds.each_one()
  transcript = world.transcript()
  replay = transcript.replay.value
  for phrase in replay.phrases.filter(phrase => phrase.reading is :fold(_)) {
    winners = rivals_of(phrase, transcript).filter(rival => rival.verdict.is_win())
    [stem, key] = winners else panic("there are {winners.size} winners")
    before = replay.pending_after(phrase.follows)
    expect phrase.output == typing.type_fold(before, stem.entry.translation, key.entry.translation)

    var keys = tape(stem.outline)
    [key_row] = tape(key.outline) else panic("the key isn't one stroke")
    rest = keys.pop() else panic("there's no stem")
    column = key_row.bytes.skip(0, " ")
    expect key_row.trim().size == 1 and rest[column] == ' '
    expect keys + [rest[..column] + key_row.trim() + rest[column + 1..]] == tape(phrase.outline)
  }
}

// Tries every dictionary on every run of standing strokes that ends with stroke `at`.
fn model_rivals(world: World, replay: Replay, at: Size) -> List<Rival> {
  presses = model.standing(world, at + 1)
  earlier = model.page(world, at)
  winner = model.page(world, at + 1).last() else panic("the stroke wrote nothing")
  var winners = List<Rival>(), entries = List<Rival>(), folds = List<Rival>()
  if winner.reading is :fold(_) {
    (stem, fold) = model.folds(world, winner.notation)[0]
    key = "-{fold.suffix.key.name.upper_ascii()}"
    for (notation, win) in [(stem, Verdict.wins_as_stem), (key, Verdict.wins_as_key)] {
      for rank, entry in model.entries(world, notation) {
        rival = Rival { outline: outline(notation), entry, verdict: win }
        if rank == 0 {
          winners.push(rival)
        } else {
          entries.push(Rival { ..rival, verdict: :outranked })
        }
      }
    }
  }

  for start, first in presses {
    notation = presses[start..].map(press => press.notation).join("/")
    splits = earlier
      .find_where(phrase => phrase.first < first.at <= phrase.last)
      .map(index => Verdict.splits(replay.page_before(at)[index].phrase))

    for entry in model.entries(world, notation) {
      verdict: Verdict = if winner.reading is not :entry(_) or first.at < winner.first {
        splits else panic("{notation} should have won")
      } else if first.at > winner.first {
        :shorter
      } else {
        if winner.reading == :entry(entry) { :wins } else { :outranked }
      }

      rival = Rival { outline: outline(notation), entry, verdict }
      if verdict is :wins { winners.push(rival) } else { entries.push(rival) }
    }

    for rank, (stem, fold) in model.folds(world, notation) {
      verdict: Verdict = match splits {
        _ if winner.reading is :entry(_) => :not_as_written
        some(split) => split
        none if first.at > winner.first => :shorter
        none if rank > 0 => :later_key
        none => continue
      }

      folds.push(Rival { outline: outline(stem), entry: fold.stem, suffix: fold.suffix, verdict })
    }
  }

  winners + entries.sorted_by(rival => -rival.outline.size) + folds
}

test "every entry and fold that matches is listed once, in order, with the model's verdict" (
  worlds: Worlds,
) {
  world = worlds.each_one()
  transcript = world.transcript()
  replay = transcript.replay.value
  for phrase in replay.phrases.first_items(40) {
    expect rivals_of(phrase, transcript) == model_rivals(world, replay, phrase.at)
  }
}

test "a longer entry is listed however far back it starts" {
  expect verdicts([`"A/HROG/-T/KAT/-S": "far"`, common], "KAT A HROG -T A * KAT -S")
    == [(`{^s}`, :wins), ("far", :splits(2))]
}
