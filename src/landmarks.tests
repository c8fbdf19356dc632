import ./helpers { basic, endings, library_of, names, strokes }

fn replayed(pressed: Str) -> Replay { Replay.new(library_of([basic]), strokes(pressed)) }

test "a canceled stroke isn't counted as untranslated" {
  replay = replayed("TPHRE KAT TKOG * TKOG")
  expect untranslated(replay, replay.finished_page()) == [0, 4]
}

expect rewrites(replayed("* KAT A HROG -S KAER -D *")) == [3, 6, 7]

test "a fold is a rewrite only if it withdraws or respells what an earlier stroke wrote" {
  replay = Replay.new(library_of([endings]), strokes("KAERD KAT A HROGS KAER -DZ KAT -DZ HOEPG"))
  expect rewrites(replay) == [3, 5]
}

fn with_names(pressed: Str) -> Replay {
  more = `"-Z": "{*<}", "S": "{*-|}{*>}", "T": "{^s}{*<}", "K": "{*<}{*>}"`
  Replay.new(library_of([more, names]), strokes(pressed))
}

test "a command is a rewrite if it changes the case of what an earlier stroke wrote" {
  expect rewrites(with_names("A KAT KA*P A PHARBG HRO*ER HROG *UP")) == [2, 5, 7]
  expect rewrites(with_names("A PHARBG *UP *UP -S *UP")) == [2, 5]
  expect rewrites(with_names(each("A KAT T", "A KAT K", "A KAT KA*PS"))) == [2]
}

test "a command that changes nothing, or only its own stroke's text, isn't a rewrite" {
  pressed = each(
    "HRO*ER KAT",
    "A KAT TP-PL *UP HROG",
    "A PHARBG KA*P",
    "A KATZ",
    "A KAT S",
    "A T",
    "1 KA*P",
    "TPHRE HRO*ER *UP",
  )
  expect rewrites(with_names(pressed)).is_empty()
}

test "a search goes to the stroke that wrote a word, and not to one that changed its case" {
  replay = with_names("A KAT HROG *UP")
  expect occurrences(replay, replay.finished_page(), "log") == [2]
}

test "a fold that was withdrawn or canceled isn't counted" {
  library = library_of([`"KATS/KEUL": "Catskill"`, endings])
  replay = Replay.new(library, strokes("KATS KEUL KATS KEUL * HOEPG * KATS KEULZ PWAPBD"))
  expect folds(replay, replay.finished_page()) == [2, 8]
}

test "text is found across strokes, in any case" {
  replay = replayed("KAT KAER -D KAT A HROG")
  page = replay.finished_page()
  expect occurrences(replay, page, "CAT") == [0, 5] and occurrences(replay, page, "a") == [0, 1, 5]
  expect occurrences(replay, page, " carried cat") == [1]
  expect occurrences(replay, page, each("", " ", "carry")).is_empty()
}

test "the next landmark goes round at the ends" {
  expect next([2, 5], 2, :forward) == 1 and next([2, 5], 5, :forward) == 0
  expect next([2, 5], 5, :backward) == 0 and next([2, 5], 2, :backward) == 1
  expect next([], 2, :forward) is none
}
