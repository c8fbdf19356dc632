import ./earlier_text
import ./helpers { as_modeled, common, library_of, strokes }
import ./model
import ./stroke { outline_notation }
import ./worlds { World, Worlds }

// The text after each stroke.
fn history(sources: [Str], pressed: Str) -> List<Text> {
  replay = Replay.new(library_of(sources), strokes(pressed))
  List.filled_by(replay.steps.size, at => text_of(replay.page_before(at + 1)))
}

test "a longer match withdraws the words before it" {
  expect history([common], "-T KAT A HROG -S")
    == ["The", "The cat", "The cat a", "The catalog", "The catalogs"]
}

test "length comes before priority, and priority settles a tie" {
  expect history([`"HROG": "lodge", "A/HROG": "along"`, common], "HROG KAT A HROG").last()
    == "Lodge catalog"
  expect history([`"KAT/A/HROG": "catalogue"`, common], "KAT A HROG").last() == "Catalogue"
}

test "a run doesn't start in the middle of an earlier match" {
  entries = `"KAT/A": "cater", "A/HROG/-S": "analogs", "HROG": "log", "-S": "{^s}"`
  expect history([entries], "KAT A HROG -S").last() == "Cater logs"
}

test "corrections bring back withdrawn words, one stroke at a time" {
  expect history([common], "KAT A HROG * * * * KAT")
    == ["Cat", "Cat a", "Catalog", "Cat a", "Cat", "", "", "Cat"]
}

test "a correction brings back spelling, spacing and a pending capital" {
  expect history([common], "KAER -D *") == ["Carry", "Carried", "Carry"]
  expect history([common], "A RE KAT * HROG").last() == "A relog"
  expect history([common], "A TP-PL KAT * HROG").last() == "A. Log"
  expect history([common], "A TP-PL * HROG").last() == "A log"
}

test "a run can match across a correction" {
  expect history([common], "KAT A -T * HROG").last() == "Catalog"
}

test "a stroke with no translation stays, unless a longer match takes it in" {
  expect history([common], "A TPHRE -D").last() == "A TPHREed"
  expect history([`"TPHRE/KAT": "flea"`], "TPHRE KAT *") == ["TPHRE", "Flea", "TPHRE"]
  expect history([], "KAT 1*9") == ["KAT", "KAT 1*9"]
}

test "a number stroke with no entry is written as its digits" {
  expect history([], "KAT 1-9") == ["KAT", "KAT 19"]
  expect history([common], "RAOPL 1 2 0 5").last() == "Room 1205"
  expect history([common], "RAOPL A* #S-T -S").last() == "Room a19s"
  expect history([common], "50 -7 KAT").last() == "507 cat"
  expect history([common], "RAOPL 1 12K 1*9 2").last() == "Room 1 12K 1*9 2"
}

test "an entry wins over a number, and a correction lets the next digit join on again" {
  expect history([`"1/2": "half"`, common], "RAOPL 5 1 2 * 0")
    == ["Room", "Room 5", "Room 51", "Room 5 half", "Room 51", "Room 510"]
  expect history([`"#T": "two"`, common], "1 2 0").last() == "1 two 0"
  expect history([common], "RAOPL 1 * A*").last() == "Room a"
}

test "a suffix can respell letters that several strokes wrote" {
  spelled = `"T*": "{&t}", "*EU": "{&i}", "*E": "{&e}", "KPA": "{}", "-G": "{^ing}"`
  expect history([spelled], "T* *EU *E KPA -G *") == ["T", "Ti", "Tie", "Tie", "Tying", "Tie"]
}

test "\{^} between a word and a suffix stops the respelling" {
  expect history([common], "HROB EUFT").last() == "Lobbist"
  expect history([common], "HROB TK-LS EUFT -S").last() == "Lobbyists"
  expect history([`"EUFT": "{^}{^ist}"`, common], "HROB EUFT").last() == "Lobbyist"
  expect history([common], "KAT TK-LS STOP -D").last() == "Catstopped"
}

test "a correction brings back whether the next suffix respells" {
  expect history([common], "PHAEUBG TK-LS -G * -D") == ["Make", "Make", "Makeing", "Make", "Makeed"]
  expect history([common], "PHAEUBG TK-LS * -G").last() == "Making"
}

test "a suffix key is read out of the stroke that it's folded into" {
  expect history([common], "KATS WAUBGD HOEPG KAERD KAGT").last()
    == "Cats walked hoping carried catting"
}

test "an entry that matches as written beats any fold" {
  expect history([common], "PWAPBD") == ["Band"]
  expect history([`"HROGS": "logs",` + common], "KAT A HROGS").last() == "Cat a logs"
  expect history([`"A/KATS": "cattery",` + common], "A KATS").last() == "Cattery"
}

test "a fold's stem can take in earlier strokes, and one correction cancels it all" {
  expect history([common], "KAT A HROGS *") == ["Cat", "Cat a", "Catalogs", "Cat a"]
  expect history([common], "A KPA KATS * HOEPG").last() == "A Hoping"
}

test "of several folds, the longest stem wins and then the first key, whatever their priority" {
  maze = `"PHAEUZ": "maze"`
  maid = `"PHAEUD": "maid",` + common
  expect history([maze, maid], "PHAEUDZ") == ["Maids"]
  expect history([maze, maid.replace(`"-Z": "{^s}",`, "")], "PHAEUDZ") == ["Mazed"]
  expect history([maze, `"A/PHAEUZ": "amaze",` + maid], "A PHAEUDZ").last() == "Amazed"
}

test "a fold takes out one right-hand key, and needs an entry for the rest" {
  expect history([`"KAT/*": "kitten",` + common], "KAT KATSD SKAT 1-S *S").last()
    == "Cat KATSD SKAT 1-S *S"
  expect history([`"1": "one",` + common], "1-S") == ["Ones"]
}

test "later strokes see a fold as it was written" {
  entries = `"KATS/KEUL": "Catskill", "KAT/TPEURB": "catfish", "TPEURB": "fish",` + common
  expect history([entries], "KATS KEUL *") == ["Cats", "Catskill", "Cats"]
  expect history([entries], "KATS KEULZ").last() == "Catskills"
  expect history([entries], "KATS TPEURB").last() == "Cats fish"
}

test "neither a fold nor a later entry starts in the middle of a translation" {
  expect history([`"HROG/KEUL": "x",` + common], "KAT A HROG KEULS").last() == "Catalog KEULS"
  expect history([`"HROG/KATS": "x",` + common], "KAT A HROG KATS").last() == "Catalog cats"
  expect history([`"HROGS/KEUL": "x",` + common], "KAT A HROGS KEUL").last() == "Catalogs KEUL"
}

test "a fold's two translations are typed whatever they hold" {
  expect history([`"-S": "is"`, common], "A KPA KATS").last() == "A Cat is"
  expect history([`"HOEP": "hope{^}"`, common], "HOEPG") == ["Hopeing"]
  expect history([common], "HOEP -GS *") == ["Hope", "Hopings", "Hope"]
}

test "with folding off, a stroke that would fold is left as it is" {
  replay = Replay.new(library_of([common]), strokes("KATS WAUBGD HOEPG KAERD KAGT"), folds: false)
  expect text_of(replay.finished_page()) == "KATS WAUBGD HOEPG KAERD KAGT"
}

// The finished text, with these entries as well as the common ones.
fn reads(pressed: Str, more: Str = "") -> Text { history([more, common], pressed).last() else "" }

test "a command changes the case of the last word, however many strokes wrote it" {
  expect reads("A KAT KA*P A PHARBG HRO*ER HROG *UP") == "A Cat a mark LOG"
  expect reads("A RE HOEP -G KA*P") == "A Rehoping"
  expect reads("A KAT H-PB HROG AES *UP") == "A CAT-LOG'S"
  expect reads("A TPHORBG KA*P") == "A new York" and reads("KAT HRO*ER") == "cat"
  expect reads("A {"A* ".repeat(200)}KA*P") == "A A{"a".repeat(199)}"
  expect reads("RE 1 A* *UP") == "RE1A"
}

test "a command does nothing if there's no last word, or it's in that case already" {
  expect reads("HRO*ER KAT") == "Cat" and reads("A KAT TP-PL *UP HROG") == "A cat. Log"
  expect reads("A PHARBG KA*P") == "A Mark"
}

test "what was pending before a change of case stays pending" {
  expect reads("A KAT KPA *UP HROG") == "A CAT Log" and reads("A RE KA*P HROG") == "A Relog"
  expect reads("A A* *UP A*") == "A Aa"
  expect reads("A HOEP TK-LS KA*P -G") == "A Hopeing"
}

test "a suffix attaches to the changed word by the usual rules" {
  expect reads("A HOEP KA*P -G") == "A Hoping" and reads("A KAT *UP -S") == "A CATs"
  expect reads("A HOEP *UP -G") == "A HOPEing"
  expect reads("A S HRO*ER -G", `"S": "İce"`) == "A icing"
  expect reads("A S HRO*ER -G", `"S": "İe"`) == "A ying"
  expect reads("A S", `"S": "{&t}{&i}{*<}{&e}{^ing}"`) == "A Tying"
}

test "a change of case goes with its command, at a correction or a longer match" {
  expect history([common], "A KAT *UP HRO*ER * *")[2..] == ["A CAT", "A cAT", "A CAT", "A cat"]
  expect history([`"KA*P/HROG": "backlog"`, common], "A KAT KA*P HROG *")[2..]
    == ["A Cat", "A cat backlog", "A Cat"]
}

test "a change of case can be anywhere in a translation or a fold" {
  expect reads("A HROG STRAOET", `"STRAOET": "{*-|}Street"`) == "A Log Street"
  expect reads("A KAT S", `"S": "{^s}{*<}and{*-|}log"`) == "A CATS And log"
  expect reads("A KATS KA*P") == "A Cats" and reads("A KATZ", `"-Z": "{*<}"`) == "A CAT"
  expect reads("A HOEP KA*PG") == "A Hoping"
}

test "other commands for the last word stand as they're written" {
  command = each(`{*!}`, `{:retro_case:cap_first_word}`)
  expect reads("A KAT A*FPS", `"A*FPS": "` + command + `"`) == "A cat {command}"
}

test "a change of case leaves an untranslated stroke as it was written, but not what's attached" {
  expect reads("A TPHRE HRO*ER") == "A TPHRE" and reads("A TPHRE -G HRO*ER") == "A TPHREing"
  expect reads("A RE TPHRE KA*P") == "A ReTPHRE" and reads("A TPHRE -G *UP") == "A TPHREING"
  expect reads("RE TPHRE HRO*ER") == "reTPHRE"
}

test "a word whose case was changed still belongs to the strokes that wrote it" {
  replay = Replay.new(library_of([`"S": "ışık"`, common]), strokes("A RE S -S *UP HROG"))
  expect replay.finished_page().map(span => span.text) == ["A", " RE", "IŞIK", "S", "", " log"]
}

fn Replay.modeled(self, spans: [Span]) -> List<model.Phrase> {
  spans.map(span => {
    phrase = @phrases[span.phrase]
    model.Phrase {
      notation: outline_notation(phrase.outline),
      reading: phrase.reading,
      first: earlier_text.first_stroke_of(self, span.phrase),
      last: phrase.at,
    }
  })
}

test "after every stroke, the page and its entries are a plain model's" (worlds: Worlds) {
  world = worlds.each_one()
  replay = world.replay()
  for count in 0..=min(world.presses.size, 40) {
    expected = model.page(world, count)
    page = replay.page_before(count)
    pending = replay.pending_after(replay.last_before(count))
    expect (text_of(page), as_modeled(pending)) == model.typed(expected)
    expect replay.modeled(page) == expected
  }
}

// The model follows the program's way of matching, from each stroke backward. This goes the other
// way, as a reader would.
test "read from the left, each phrase is the longest run that has an entry" (worlds: Worlds) {
  world = worlds.without_suffix_keys()
  short = World { ..world, presses: world.presses.first_items(40) }
  keys = model.standing(short, short.presses.size).map(press => press.notation)
  var expected = List<Text>(), start = 0
  while start < keys.size {
    var end = keys.size
    while end > start + 1 and model.entries(short, keys[start..end].join("/")).is_empty() {
      end -= 1
    }

    expected.push(keys[start..end].join("/"))
    start = end
  }

  replay = short.replay()
  expect replay.modeled(replay.finished_page()).map(phrase => phrase.notation) == expected
}

test "what a stroke withdraws is what the model's page loses" (worlds: Worlds) {
  world = worlds.each_one()
  replay = world.replay()
  for at, step in replay.steps.first_items(40) {
    :wrote(id) = step.effect else continue
    after = model.page(world, at + 1)
    expect replay.modeled(earlier_text.withdrawn_by(replay, id))
      == model.page(world, at).filter(phrase => not after.has(phrase))
  }
}

test "a stroke is canceled by the correction at which it stops standing" (worlds: Worlds) {
  world = worlds.each_one()
  var expected = Map<Size, Size>()
  for at in 0..world.presses.size {
    after = model.standing(world, at + 1)
    for press in model.standing(world, at) {
      if not after.has(press) { expected[press.at] = at }
    }
  }

  expect world.replay().canceled_by == expected
}

test "no later stroke alters a stroke that no entry matches" (worlds: Worlds) {
  world = worlds.each_one()
  replay = world.replay()
  for span in replay.finished_page() {
    phrase = replay.phrases[span.phrase]
    if phrase.reading is :unmatched {
      expect span.text.trim() == model.unmatched(outline_notation(phrase.outline)).text
    }
  }
}

test "the end of a page is the same however much of it is asked for" (worlds: Worlds, count: u8) {
  world = worlds.each_one()
  replay = world.replay()
  expect replay.spans(replay.last_before(replay.steps.size), Size(count))
    == replay.finished_page().last_items(count)
}
