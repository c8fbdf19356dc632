import ./helpers { basic, endings, library_of, strokes }

fn replayed(pressed: Str) -> Replay { Replay.new(library_of([basic]), strokes(pressed)) }

test "a canceled stroke isn't counted as untranslated" {
  replay = replayed("TPHRE KAT TKOG * TKOG")
  expect untranslated(replay, replay.finished_page()) == [0, 4]
}

expect rewrites(replayed("* KAT A HROG -S KAER -D *")) == [3, 6, 7]

test "a fold is a rewrite only if it withdraws or respells what an earlier stroke wrote" {
  replay = Replay.new(library_of([endings]), strokes("KAERD KAT A HROGS KAER -DZ KAT -DZ HOEPG"))
  expect rewrites(replay) == [3, 5]
}

test "a fold that was withdrawn or canceled isn't counted" {
  library = library_of([`"KATS/KEUL": "Catskill"`, endings])
  replay = Replay.new(library, strokes("KATS KEUL KATS KEUL * HOEPG * KATS KEULZ PWAPBD"))
  expect folds(replay, replay.finished_page()) == [2, 8]
}

test "text is found across strokes, in any case" {
  replay = replayed("KAT KAER -D KAT A HROG")
  page = replay.finished_page()
  expect occurrences(replay, page, "CAT") == [0, 5] and occurrences(replay, page, "a") == [0, 1, 5]
  expect occurrences(replay, page, " carried cat") == [1]
  expect occurrences(replay, page, each("", " ", "carry")).is_empty()
}

test "the next landmark goes round at the ends" {
  expect next([2, 5], 2, :forward) == 1 and next([2, 5], 5, :forward) == 0
  expect next([2, 5], 5, :backward) == 0 and next([2, 5], 2, :backward) == 1
  expect next([], 2, :forward) is none
}
