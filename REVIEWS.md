# Reviews

## 2027-01-07, after `{*-|}`, `{*>}` and `{*<}` were added
Two small bugs, both in what the program says. I found no wrong transcript, lost entry or panic.

### What I tried
All of it was on the built program, in a terminal.
- The three commands with prefixes, suffixes, fingerspelling, numbers, untranslated strokes, longer
  matches, corrections, previews and letters such as ß, İ and ǆ.
- Stepping through 60 random dictionaries of odd letters and commands, 1,200 strokes each, looking
  only for a panic.
- Saving to files with a byte-order mark, CRLF, escapes, repeated outlines or no entries; to one that
  was changed, cut short or removed after the preview; through links; with a pipe; and from two copies.
- Plover's log, a file of nothing but corrections, keys sent in a burst, and screens from 1 by 1 to
  250 by 70.
- Up to 200,000 strokes, 100,000 commands on one word, and an outline of 100 strokes. Nothing took
  more than about two seconds.

### Bugs
The entries are those of TICKET.md's cases, and those named here.

1. **After a correction, the Suffix pane can show the wrong word as coming back.** `d` shows the same.
   Under "… is taken off", it should show the word that the correction restores, as it does for a
   plain suffix, or no word, as it does for a fold. The transcript is right each time (rules 2 and 11),
   so the screen contradicts itself about what a correction did. Press End in each of these:

   | Entries | Strokes | Transcript | The Suffix pane shows |
   |-|-|-|-|
   | `KAER` care, `TPUL` `{^ful}`, `TPUL/HREU` `{^fully}` | `A KAER TPUL HREU *` | A careful | "fully is taken off", **care** |
   | `-Z` `{*<}{^s}` | `A KAT -Z *` | A cat | "s is taken off", **CAT** |
   | `KA*P/-G` `{^ing}` | `A HOEP KA*P -G *` | A Hope | "ing is taken off", **hope** |
   | `HOEPG` `hope{^ing}` | `A HOEPG *` | A | "ing is taken off", **hope** |

2. **A dictionary with one bad translation is refused with the wrong entry named.** Start with a
   dictionary that has `"HROG": 5`, and no entry for `*`. It's rightly refused, but the message is
   `it isn't a JSON dictionary: "*": must be a string`. With `"HROG": null` it ends `"*": is needed`.
   It should name HROG or its place in the file, or at least no other entry. To a stenographer, `"*"`
   is the correction stroke, so this sends her to the wrong place in a large file.

### For the owner to decide
These follow README.md or NOTES.md, or aren't settled by them, but could mislead a user.
- **A dash typed as two hyphens joins two words.** With `TKARB` as `{^--^}`, `A KAT TKARB HROG KA*P`
  reads "A Cat--log", and not "A cat--Log". NOTES.md says that hyphens are part of a word and dashes
  aren't.
- **Saving through a hard link splits the file.** It says "Saved", but only the name that was given
  has the entry. Steno software that reads the other name doesn't get it. Symbolic links work, and
  README.md and NOTES.md just say "a link".
- **Everyday words are misspelled,** and not only rare ones like README.md's. `{^up}`, `{^out}` and
  `{^over}` give "settup", "makup", "cuttout" and "carriover", and `{^s}` and `{^ly}` give "gos",
  "quizes" and "truely". If her own software spells these properly, the replay shows mistakes that she
  never made.
- **A preview of a command says "but not this one" on the command's own stroke.** In the ticket's case
  7, at stroke 3, the title is "2 passages would change, but not this one", though that stroke's word
  is the first of them.
- **A search can miss a word whose case was changed.** After `{*<}` turns "straße" into "STRASSE", a
  search for "straße" finds nothing. One for "cat log" also misses those words across a blank line.
- **Untranslated strokes** (NOTES.md's open question). `A TPHRE HRO*ER` reads "A TPHRE", as it says.
  But a prefix doesn't change if the stroke has a `*`: `A RE TPHRE *UP` reads "A RETPHRE", and
  `A RE TPHR*E *UP` reads "A reTPHR*E".

## 2027-01-07, a second review of the same code
One small bug, in reading a damaged log. I found no lost entry, panic or slow case. The two bugs above
are still open.

### What I tried
All of it was on the built program, in a terminal.
- 235 random dictionaries of words and commands, with 24 strokes each. At each stroke I compared the
  transcript with the Withdrawn and Suffix panes, with `r`, and with what a correction should restore.
  Then I compared a preview with the saved file and with the transcript after a restart.
- Saves that permissions refuse: a read-only file, a read-only folder and a file made unreadable. Each
  is refused truly. A save keeps the file's mode and extended attributes, and takes a name of 255
  bytes or one that isn't UTF-8.
- Logs that are cut short or run together, paper tape, JSON that isn't a dictionary, and options in
  any order.
- Tabs, CRLF, control codes, wide letters and right-to-left text in translations.
- The entry form: pasting, editing after a preview, choosing a dictionary, and one that changes on
  disk. Also Ctrl-Z and `fg`, Ctrl-C, SIGTERM, and README.md's tour of the sample.
- A preview of 50,000 passages, a search with 100,000 hits, and a translation of 1,500 words.

### Bugs
1. **A Plover log that was cut short can lose a stroke, or gain one, with no warning.** A crash or a
   full disk can leave a log so. The entries are `A` a, `KAT` cat and `HROG` log. Here logging
   resumed after the third line was cut:

       2027-01-07 09:30:00,123 Stroke(A : ['A-'])
       2027-01-07 09:30:01,123 Stroke(KAT : ['K-', 'A-', '-T'])
       2027-01-07 09:30:01,124 Translation(('KAT',) : "2027-01-07 09:35:00,123 Stroke(HROG : ['H-', 'R-', 'O-', '-G'])

   It should read "A cat log", or be refused with the line's number, as a log that ends in `Stroke(K`
   is. HROG is whole in the file, and nothing canceled it. The program shows 2 strokes and "A cat".
   - HROG is also lost if it follows KAT's stroke on the same line, as when two logs are joined and
     the first has no final line break. A log with only CR between its lines gives just one stroke.
   - If the third line is cut to `20`, the start of its date, the transcript is "A cat 20", with a
     number stroke that she never pressed. It should be "A cat", or be refused, as `202` is.

### For the owner to decide
These follow README.md or NOTES.md, or aren't settled by them, but could mislead a user.
- **`{<}` stops partway through a word.** With `KPAL` as `{<}`, `A KPAL RE HROG` reads "A RElog", and
  `A KPAL KAT -S` reads "A CATs". Yet it covers both words of `new york`. As I remember it, Plover
  carries the capitals through the word, but I couldn't check that here.
- **A line break uses up the capital after a period.** With `R-R` as `{^\n^}`, `A KAT TP-PL R-R HROG`
  starts its second line with "log". NOTES.md says that any text does so.
- **Paper tape is misread, and not refused.** A row such as `   K    A          T`, which is how a
  wide terminal shows KAT, is read as three strokes, and gives "K a T".
- **Strokes can't be piped in.** With a pipe as standard input and `/dev/stdin` as the strokes, it
  stops with "can't use the terminal: the path or the operation is invalid", which doesn't say why.
- **A search doesn't take a tab for a space,** though they look alike in the transcript. With `Q.\t`
  before "A cat", a search for "Q. A cat" finds nothing.
- **A suffix and its longer form are spelled differently.** `{^ist}` and `{^ize}` give "biologist" and
  "memorize", but `{^ists}` and `{^ized}` give "biologyists" and "memoryized".
