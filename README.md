# Steno Strokes Replayed

This program helps a stenographer find out why a transcript came out wrong, and put it right.

She writes by pressing several keys at once, and each such press is a **stroke**, such as `KAT`. Her
dictionaries turn strokes into text. Each **entry** in them has an **outline**, which is a run of
one or more strokes, and its **translation**. The longest run that has an entry wins. So `KAT A`
reads "cat a", but if `HROG` comes next, the entry for `KAT/A/HROG` withdraws both words and writes
"catalog".

The program replays her strokes one at a time, on the whole terminal. At each stroke it shows the
transcript as it stood, the entries that competed, the words that were withdrawn, the suffix that
attached and what's pending for the next word. She can try a new entry, see every passage that it
would change, and then save it. It follows Plover, the open steno engine, since a replay is only
useful if it makes the mistakes that her own software made.

## Running it
These commands build the program, and run it on a copy of the sample:

    stet build
    cp -r sample tmp/
    tmp/main tmp/sample/practice.strokes -d tmp/sample/personal.json -d tmp/sample/main.json

Name the file of strokes, and give `-d` for each dictionary, with the highest priority first. The
screen fits 80 by 24, and a wider terminal shows the strokes as a steno machine's paper tape.

The sample has four kinds of mistake to find. Press `t` to read the finished transcript, and then:

- Type `/catalog` and Enter. The strokes for "cat a log" were withdrawn for a longer match. Press
  `a`, type `cat a log` and press Enter to see that this entry would spoil another passage. Press
  Esc twice to leave it.
- Type `/mark` and Enter. "Left a Mark" comes from personal.json, which outranks main.json.
- Press `u` to reach KRAEUT, which has no entry. Press `a`, type `crate`, and press Enter and `s`.
- Press `f` to reach "my doing". No dictionary has TKOG, so it was read as a fold of TKO, "do", and
  -G. Press `a`, type `dog`, and press Enter and `s`.

| Key | What it does |
|-|-|
| → ↓ Space, ← ↑ | go to the next stroke, or the one before |
| PgDn PgUp, End Home, `g` | go a page of strokes, to an end, or to a stroke by its number |
| `t` | show the transcript so far, or the finished one |
| `d` | show the stroke's entries, withdrawn words and suffixes in full, where a pane cuts them off |
| `/`, `n` `N` | find text in the finished transcript, and go to its next or previous place |
| `u` `U`, `f` `F`, `r` `R` | go to the next or previous untranslated stroke, fold, or rewrite |
| `a` | try an entry. Enter previews it, and then `s` saves it |
| Tab | scroll the competing entries, or a long summary above a preview |
| `?`, `q` | list the keys, or quit |

## Files
A **file of strokes** has them in English steno order, as in `KAT`, `TP-PL` or `1-9`, with spaces,
slashes or line breaks between them.

Plover's strokes.log works too. A file with any line of that log is a **log**, and each of its lines
has to be blank or hold one record, of a stroke or a translation. A crash can leave a line with two
records, or with none. The program then names the file and the first such line, and exits with 1. A
line ends with LF, CRLF or a lone CR. A stroke that was cut short still counts if it got as far as
the space after its colon, as in `Stroke(HROG : ['H-',`.

A **dictionary** is in Plover's JSON, as in `{"KAT/A/HROG": "catalog"}`. A save changes or adds one
entry, and keeps the rest of the file byte for byte.

## How strokes become text
A lone `*` is the **correction** stroke, which cancels the stroke before it.

A stroke that no entry matches is tried as a **fold**, which is a stem and one of the suffix keys
`-Z`, `-D`, `-S` and `-G`, each with an entry of its own. So `WAUBGD` reads "walked", from `WAUBG`
and `-D`. Of several folds, the longest stem wins, and then the first key in that order, whichever
dictionaries they're in. A fold's row is marked ƒ, and the competing entries also list the folds
that lost. If your software doesn't fold, give `--no-fold`.

A stroke of digits alone is written as a **number** if no entry matches it, so `1 2 0 5` reads
"1205", and `1-9` reads "19". Any other stroke that's left is **untranslated**, and shows as steno.

A translation can hold these commands:

| Command | Meaning |
|-|-|
| `{^ing}` `{re^}` `{^-^}` `{^}` | a suffix, a prefix, both at once, or just no space |
| `{.}` `{?}` `{!}` `{,}` `{:}` `{;}` | punctuation. The first three ask for a capital |
| `{-\|}` `{>}` `{<}` | what comes next has a capital, a small letter, or all capitals |
| `{*-\|}` `{*>}` `{*<}` | the last word now starts with a capital or a small letter, or is all capitals |
| `{~\|"^}` | text that passes a pending capital on |
| `{&a}` | fingerspelling, which joins other fingerspelling and digits |
| `{}` | forget what's pending |

A suffix respells its word by the rules of English, so "carry" and `{^ed}` make "carried". With
`{^}` between the two, the suffix is attached as it is.

The **last word** is the one that ends the transcript, however many strokes wrote it. It starts with
a letter or a digit, and runs on through prefixes, suffixes, fingerspelling, apostrophes and
hyphens. After a period there's none, and its three commands do nothing. When one changes an earlier
stroke's word, the Withdrawn pane shows it before and after, and `r` stops there. An untranslated
stroke keeps its capitals.

## Limits
- The spelling rules have no word list, and they misspell some words, such as "lobbist", "paniced"
  and "equippage". To get round that, put `{^}` before the suffix, or add an entry for the whole
  word.
- `{<}` covers only the next text, and not the rest of its word. Before `{re^}` and `log`, it gives
  "RElog".
- Two hyphens are part of a word, even if they stand for a dash. So `{*-|}` turns "cat--log" into
  "Cat--log".
- Paper tape isn't a file of strokes. Each group of keys in a row would be read as a stroke of its
  own. Strokes can't come from standard input, either.
- You can replay and preview with a dictionary that's a pipe, as from the shell's `<(…)`. To save,
  every dictionary has to be an ordinary file, or a link to one. A save can miss a pipe or a device
  that takes a file's place just after it has checked.
- A save follows a symbolic link, but a hard link's other name keeps the old entries.
- Copies of this program take turns to save. Other steno software doesn't, so a change that it makes
  in the instant before the file is replaced can be lost. If it keeps the dictionary in memory, have
  it read the file again after you save here, or its own next save may drop your entry.
- If the disk itself fails during a save, the file is the old one or the new one, and you're told
  that the entry may or may not have been saved.

## What's proved
These hold for any strokes and dictionaries, once they've been read. They're about what the program
works out, and stop short of the screen. They don't rule out a crash or a hang.

### The replay
- After each stroke, every stroke that hasn't been canceled is in the transcript, once and in order.
- A stroke takes the longest run that has an entry, among the runs that begin where a translation
  in the transcript begins. The first dictionary that has that run supplies the entry.
- A stroke is folded just when no such run has an entry, some fold has both of its entries, and
  folding is on. The longest stem wins, and then the first key. Each of the two entries is the first
  dictionary's that has it, and the stem and the key have exactly the keys that were pressed.
- A fold types just what its two translations would type one after the other.
- After a correction, the text, its spacing and what's pending are exactly as they were before the
  stroke that it cancels. That includes all of a fold, the case of the last word, whether the next
  digit joins on, and whether the next suffix respells.
- A stroke that matches no entry and isn't folded is written as a number or as steno, and no later
  suffix or command alters it.
- The entry that's recorded for some text is the one that typed it. The transcript is what the
  entries typed, one after another, apart from letters that a suffix drops and changes of case.
- Once `{*-|}`, `{*>}` or `{*<}` has been recognized, it adds no text, and leaves what's pending. In
  a translation whose text is all ASCII, it changes nothing but case.

### A preview
- It compares today's finished transcript with the one that the same strokes give when the chosen
  dictionary has the new entry, and no other entry differs.
- The two read the same outside the listed passages. Each passage reads differently, and takes in
  no translation that keeps both its strokes and its text.
- Whatever keys are pressed, the replay and any preview are those of the dictionaries that the
  program holds at the time, with folding on or off as it was at the start.

### A save
- Nothing else writes a file, and it writes only the chosen dictionary.
- It first reads all the dictionaries again, and writes only if each still has just the entries that
  it was given to compare them with, outranked ones too.
- Before it reads a dictionary again, it checks that it isn't a pipe or a device.
- It reports success only if the write succeeded.
- It writes nothing that hasn't passed two checks, which are made on every save. The file still has
  the entries that you previewed with, and the new file reads back as just those and your entry.

## What's only tested
### Files and strokes
- A log is refused or gives exactly its whole strokes, when each kind of record is cut at every byte
  and another is joined on, and on generated logs with many cuts. The rest of reading the files
  rests mainly on examples.
- Tests check which strokes are numbers, that the digits or the steno spell a stroke's keys, and
  that the suffix keys are `-Z`, `-D`, `-S` and `-G`, in that order. They also check that
  `--no-fold` turns folding off.

### Typing
- How a translation is read and typed is only tested. That covers recognizing its commands, and its
  spacing, capitals and spelling. Most of the spelling rules rest on examples.
- It's only tested that `{*-|}`, `{*>}` and `{*<}` change the last word and no other, that they give
  it the right case, and what they do to text that isn't ASCII, such as "café".
- On generated strokes and dictionaries, a plain model that shares no code with the program gives
  the same spacing, capitals, numbers, suffixes, folds, changes of case, withdrawn words and
  competing entries, with the reason that each entry or fold lost.

### The screen
- On generated strokes and dictionaries, the transcript that's drawn is compared with the model's. A
  preview has to draw every listed passage, and call the same ones "this passage" as the model does.
  After a correction, a word that a pane shows as coming back is compared with the transcript. What
  else the panes show rests mainly on examples.
- At 80 by 24, a preview's passages and a stroke's details can be read in full, however long the
  entries are.
- A search finds words that stand together in generated transcripts, in any case and spacing, and
  every letter that has a case, after each change of case.

### Saving, and large files
- It's only tested that `s` gives the save the preview that's shown and the dictionaries that it
  used, and that the screen then says how the save went.
- A save keeps every other byte of generated dictionaries. It's tried with a full disk, each call to
  the disk failing in turn, power cuts, pipes, links and two copies at once.
- The built program is run on 200,000 strokes with 200,000 entries, on 100,000 folds, on 100,000
  changes of case, on a log of 200,000 strokes, and with a named pipe.
