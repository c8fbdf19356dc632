import ./helpers { as_modeled }
import ./typist { Meaning, Piece }

data Page { typed: Text = "", changes: List<Change> = [], pending: Pending = at_start }

fn Page.add(edit self, output: Output) {
  @typed.truncate(@typed.size - output.erased)
  for edit change in @changes { change.end = min(change.end, @typed.size) }
  @typed.add(output.text)
  @changes.extend(output.changes)
  @pending = output.pending
}

fn Page.text(self) -> Text { casing.recased(@typed, 0, @changes) }

// Types translations that are separated by semicolons.
fn typed(translations: Str) -> Text {
  var page = Page {}
  for translation in translations.split(';') {
    output = type_translation(page.pending, translation)
    expect output.erased <= page.pending.letters.size
    page.add(output)
    expect page.typed.size == page.pending.tail.size and page.typed.ends_with(page.pending.letters)
    expect page.text().ends_with(page.pending.tail.text)
  }

  page.text()
}

test "words are spaced, and sentences begin with capitals" {
  expect typed(`yes;{,};it is;{.};élan;{?}`) == "Yes, it is. Élan?"
  expect typed(`ask;Mr.{-|};smith;{>};The;{<};fbi`) == "Ask Mr. Smith the FBI"
}

test "a pending capital waits through commands that write nothing" {
  expect typed(`a;{-|};{^};;b`) == "AB"
  expect typed(`no;{.};{~|"^};why;{?};{^~|"};so`) == `No. "Why?" So`
  expect typed(`no;{.};{};more`) == "No. more"
}

test "prefixes, infixes and suffixes attach" {
  expect typed(`{un^};zip;{^ed};well;{^-^};made`) == "Unzipped well-made"
  expect typed(`we;hope;{^ful};{^ly};carry{^ed}`) == "We hopefully carried"
  expect typed(`a;duty;{^ful};{^ness};{^s}`) == "A dutifulnesses"
  expect typed(`one;{^\n^}{-|};two`.replace(`\n`, "\n")) == "One\nTwo"
}

expect typed(`make;{^}ing`) == "Makeing"

test "a suffix is attached as it is after \{^}, whichever translation has that" {
  expect typed("lobby{each(`;{^};`, `{^};`, `;{^}`, `{^}`, `;{^^};`)}\{^ist}") == "Lobbyist"
  expect typed(`stop;{^};{^ed};box;{^};{>};{^s}`) == "Stoped boxs"
}

test "a further suffix respells the whole result" {
  expect typed(`make;{^};{^able};{^ly}`) == "Makeably"
  expect typed(`car;{^};{^ry};{^ed};be;{^};{^gin};{^ing}`) == "Carried beginning"
}

test "a suffix still respells unless \{^} is pending after its word" {
  expect typed(`cat;{^};stop;{^ed}`) == "Catstopped"
  expect typed(each(`{^}make;{^ing}`, `{make^};{^ing}`, `make;{^~|^};{^ing}`, `make;{^};{};{^ing}`))
    == "Making"
}

test "Plover's attach command is written as it stands, and a colon is still a prefix" {
  expect typed(`cat;{:attach:re^};do`) == `Cat {:attach:re^} do`
  expect typed(`cat;{:^};do`) == "Cat :do" and typed(`cat;{:};do`) == "Cat: do"
}

test "a suffix loses no letter of a ligature that was put in capitals" {
  expect typed(`a;ﬁ;{*<};{^e};{^ing}`) == "A FIeing"
}

test "glue attaches only to glue" {
  expect typed(`room;{&b};12;3;now;{&o};{-|}{&k}`) == "Room b123 now oK"
}

test "an attachment says what was respelled, and why" {
  output = type_translation(type_translation(Pending {}, "carry").pending, `{^ed}`)
  expect output.erased == 1 and output.text == "ied"
  expect output.attachments == [
    Attachment { token: "carry", suffix: "ed", result: "carried", rule: :y_to_i, token_start: 1 },
  ]
}

test "the target is the word that the first command for the last word acts on, to any effect" {
  before = type_translation(at_start, "a Cat").pending
  expect type_translation(before, each(`{*-|}`, `{*<}log{*>}`, `{^s}{*<}`)).target == 2
  expect type_fold(before, `{^s}`, `{*<}`).target == 2
  expect type_translation(type_raw(before, "TPHRE").pending, `{*>}`).target == 6
  expect type_translation(before, `{.}{*<}`).target == 6
  expect type_translation(before, `{<}log`).target is none
}

test "a raw stroke takes no case, and leaves nothing to respell" {
  output = type_raw(type_translation(at_start, `the{>}`).pending, "TPHRE")
  expect output is Output { erased: 0, text: " TPHRE", attachments: [], .. }
  expect as_modeled(output.pending)
    == Pending { tail: Tail { size: 9, token_start: 4, text: "TPHRE" } }
}

test "a number is typed exactly as an entry's digits are" (meanings: List<Meaning>, number: u32) {
  var pending = at_start
  for meaning in [Meaning.nothing] + meanings {
    pending = type_translation(pending, meaning.translation).pending
    expect type_number(pending, "0{number}") == type_translation(pending, "0{number}")
  }
}

const fragments: List<Text> = [
  ";",
  ";",
  "make",
  "tie",
  "é",
  " ",
  "7",
  `{^ing}`,
  `{^e}`,
  `{^s}`,
  `{^y^}`,
  `{^}`,
  `{&e}`,
  `{&}`,
  `{-|}`,
  `{<}`,
  `{*-|}`,
  `{*>}`,
  `{*<}`,
  `{.}`,
  `{}`,
  `{~|}`,
  `{^~|ed}`,
  `{`,
  `}`,
  `\`,
]

test "whatever is typed, a suffix erases only the pending letters" (picks: List<u8>) {
  _ = typed(picks.map(pick => fragments[pick % fragments.size]).join(""))
}

test "any text can be typed" (text: Text) { _ = typed(text) }

// A meaning of none stands for an untranslated stroke. With `is_packed`, the others go into as few
// translations as will keep their words apart.
fn check_against_model(meanings: [Meaning?], is_packed: Bool) {
  var translations = List<Text?>()
  for meaning in meanings {
    next = meaning.map(known => Text(known.translation))
    if is_packed
        and next is some(more)
        and translations.last() is some(some(last))
        and (last.ends_with("}") or more.starts_with("\{")) {
      translations[translations.size - 1] = last + more
    } else {
      translations.push(next)
    }
  }

  var page = Page {}, attachments = List<Attachment>()
  for translation in translations {
    output = match translation {
      some(text) => type_translation(page.pending, text)
      none => type_raw(page.pending, "TPHRE")
    }

    page.add(output)
    attachments.extend(output.attachments)
  }

  pieces = meanings.map(meaning => meaning?.piece() else Piece { text: "TPHRE", role: :raw })
  expect (page.text(), as_modeled(page.pending)) == typist.type_pieces(pieces)

  // Each suffix is shown with the page's last token, as it was before and after.
  suffixes = List.filled_by(pieces.size, at => at).filter(at => pieces[at].role is :suffix)
  expect attachments.size == suffixes.size
  for index, at in suffixes {
    expect is_last_token(attachments[index].token, pieces[..at])
    expect is_last_token(attachments[index].result, pieces[..=at])
  }
}

// Of a very long token, just the end will do.
fn is_last_token(shown: Str, pieces: [Piece]) -> Bool {
  token = typist.last_token(typist.type_pieces(pieces).0)
  token.ends_with(shown) and shown.ends_with(token.last_bytes(48))
}

test "any three commands after a word are typed as a plain model types them" {
  choices: List<Meaning?> = Meaning.all.map(meaning => some(meaning)) + [none]
  is_packed = each(false, true)
  for first in choices {
    for second in choices {
      for third in choices { check_against_model([:tie, first, second, third], is_packed) }
    }
  }
}

test "any run of commands is typed as a plain model types it" (
  meanings: List<Meaning?>,
  is_packed: Bool,
) {
  set_time_limit(120s)
  check_against_model(meanings, is_packed)
}

test "a fold erases from the page only what its stem didn't write" {
  before = type_translation(at_start, `{&t}{&i}`).pending
  expect type_fold(before, "hope", `{^ing}`) is Output { erased: 0, text: " hoping", .. }
  expect type_fold(before, `{&e}`, `{^ing}`) is Output { erased: 1, text: "ying", .. }
}

test "a command doesn't run on from a fold's stem into its suffix" {
  expect type_fold(at_start, `a{^`, `ing}`).text == `A {^ ing}`
}

test "any stem and suffix, after any command, are typed as a plain model types the two" {
  earlier = each(Meaning.all)
  var start = Page {}
  start.add(type_fold(at_start, "tie", earlier.translation))
  for stem in Meaning.all {
    for suffix in Meaning.all {
      var page = copy start
      page.add(type_fold(start.pending, stem.translation, suffix.translation))
      expect (page.text(), as_modeled(page.pending))
        == typist.type_pieces([Meaning.tie, earlier, stem, suffix].map(meaning => meaning.piece()))
    }
  }
}
