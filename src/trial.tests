import ./helpers { common, library_of, outline, strokes }
import ./replay { text_of }
import ./worlds { World, Worlds }

// Each passage that an entry for the last dictionary would change, as it is and as it would be.
fn changes(sources: [Str], pressed: Str, notation: Str, translation: Str) -> List<(Text, Text)> {
  current = Transcript.new(library_of(sources), strokes(pressed))
  trial = Trial.run(Proposal.parse(sources.size - 1, notation, translation), current)
  before = current.finished.value
  trial.passages.map(
    passage => (
      text_of(before[passage.start.before..passage.end.before]),
      text_of(trial.transcript.finished.value[passage.start.after..passage.end.after]),
    )
  )
}

test "every use of the outline is listed" {
  expect changes([common], "KAT A HROG -T KAT A HROG", "KAT/A/HROG", "cat a log")
    == [("Catalog", "Cat a log"), (" catalog", " cat a log")]
}

test "a passage takes in the capitals and the suffixes that the entry affects" {
  expect changes([common], "A TP-PL KAT -T", "TP-PL", `{,}`) == [(". Cat", ", cat")]
  expect changes([common], "A TPHRE -D -T", "TPHRE", "flurry") == [(" TPHREed", " flurried")]
}

test "a match that the entry would break up is listed" {
  expect changes([common], "A -T KAT A HROG", "-T/KAT", "thicket")
    == [(" the catalog", " thicket a log")]
}

test "an entry changes a passage by giving a fold its stem or its key, or by displacing it" {
  pressed = "KRAEUT A WAUBGD A KRAEUTS"
  expect changes([common], pressed, "KRAEUT", "crate")
    == [("KRAEUT", "Crate"), (" KRAEUTS", " crates")]
  expect changes([common], pressed, "-D", "had") == [(" walked", " walk had")]
  expect changes([`"A": "a", "KAT": "cat"`], "A KATZ", "-Z", `{^s}`) == [(" KATZ", " cats")]
  expect changes([common], pressed, "WAUBGD", "strolled") == [(" walked", " strolled")]
  expect changes([common], "KAT A HROGS", "HROGS", "logs") == [("Catalogs", "Cat a logs")]
}

test "an entry changes a passage by changing an earlier word's case, or by no longer doing so" {
  pressed = "A KAT KA*P A HROG KA*P"
  expect changes([common], pressed, "KA*P", `{*<}`) == [(" Cat", " CAT"), (" Log", " LOG")]
  expect changes([common], pressed, "KA*P/A", "the") == [(" Cat a", " cat the")]
  expect changes([common], "A RE HOEP -G *UP", "HOEP", "stop") == [("HOPING", "STOPPING")]
}

test "an entry that changes no finished text lists nothing" {
  expect changes([`"KAT": "Kat"`, common], "A KAT", "KAT", "kitten").is_empty()
  expect changes([common], "A KAT * -T", "KAT", "kitten").is_empty()
  expect changes([common], "A KAT", "A/KAT", "a cat").is_empty()
  expect changes([common], "A KAER -D", "KAER", "carri").is_empty()
  expect changes([common], "RAOPL 1 2 0", "2", "2").is_empty()
}

test "a long run of changes is listed in readable pieces" {
  expect changes([common], "KAT ".repeat(30), "KAT", "dog").size == 3
}

test "what's typed is tidied or refused" {
  expect Proposal.parse(0, " kat a/hrog ", ` one\ntwo `)
    == Proposal { dictionary: 0, outline: outline("KAT/A/HROG"), translation: "one\ntwo" }
  expect Proposal.parse(0, each("", "cat", "KAT//A"), "x") fails :not_steno
  expect Proposal.parse(0, "KAT/*", "x") fails :has_correction
  expect Proposal.parse(0, "KAT", " ") fails :no_translation
}

test "making just the listed changes gives the text that the new entry gives" (worlds: Worlds) {
  (world, added) = worlds.each_with_entry()
  current = world.transcript()
  proposal = Proposal {
    dictionary: added.dictionary(),
    outline: outline(added.notation),
    translation: added.meaning.translation,
  }

  trial = Trial.run(proposal, current)

  before = current.finished.value
  var patched = "", done = 0
  for passage in trial.passages {
    new_text = text_of(trial.transcript.finished.value[passage.start.after..passage.end.after])
    expect new_text != text_of(before[passage.start.before..passage.end.before])
    patched.add(text_of(before[done..passage.start.before]) + new_text)
    done = passage.end.before
  }

  later = World { ..world, definitions: world.definitions + [added] }
  expect patched + text_of(before[done..]) == text_of(later.replay().finished_page())
}
