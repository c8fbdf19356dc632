# Notes

## Rules that must always hold
1. The longest run of my strokes that has an entry wins. If several of my dictionaries have that
   run, the one that I listed first wins. Of two runs that overlap, the one that starts first wins.
   A stroke is folded only if no entry matches it as written. A fold then counts as a run, so a
   later entry can't start inside it.
2. One correction gives me back exactly what stood before the stroke it cancels, even if that was a
   fold or a change of case: the text, the spacing, the pending capital, whether the next digit
   joins on and whether the next suffix respells. A word that a pane shows as coming back is the
   word that my transcript then has.
3. Every stroke that no entry matches, as written or as a fold, shows in my transcript: a number
   stroke as all of its digits, and any other as I wrote it.
4. The entries that are blamed for some text are the ones that wrote it. A fold's two entries
   together have exactly the keys that I pressed.
5. `{*-|}`, `{*>}` and `{*<}` change only the case of letters, and only in the last word.
6. Before I save an entry, I'm shown every passage that it would change, through folds too.
7. Saving writes the entry that I previewed, and never loses or alters another. A save that can't be
   made changes no file, says truly why, and leaves the program answering my keys.
8. A log is either refused, or gives exactly the strokes that are whole in it, in order, wherever
   it was cut or joined.
9. A search finds any words that stand together in my finished transcript, whatever their case and
   spacing.

## Other rules

### Files
- The program doesn't start, and exits with 1, if a file can't be read, a word in the strokes isn't
  a stroke, there are no strokes, a dictionary is damaged, or a dictionary is named twice.
- If a dictionary has translations that aren't text, the message names the first one's key as the
  file spells it, and again without its escapes if it has any.
- If a dictionary has an outline twice, in any spelling, the later entry counts.
- A dictionary's keys that aren't steno are pointed out at the start, and never matched.
- In a log, a record's name between a translation's quotes is only text, unless it follows a date or
  the quotes aren't closed at the end of the line. Then it's a second record. Plain strokes before a
  record on its line are refused too, unless they could be what's left of a date, such as `20`. The
  keys in a stroke's brackets aren't read.

### Matching
- Corrections in a row go further back, to the first stroke. One with nothing to cancel does
  nothing. A dictionary's entry for a lone `*` is never used.
- A longer match may take in a number or an untranslated stroke. If it withdraws a command, that
  command's change of case goes too.
- A number stroke has the number bar, at least one key that's a digit, and no other keys, however
  the file spells it. `#S-T` is one, and `12K`, `1*9` and `#` aren't.
- A fold's stem is the rest of the stroke, alone or after whole translations from the end of the
  transcript. The rest can't be nothing or a lone `*`, and a number with no entry isn't a stem.
- Later strokes, and `a`, see a fold's strokes as they were written, with the key.

### Typing
- A transcript begins with a capital.
- Any text uses up a pending capital, even a comma, a line break or an untranslated stroke, unless
  it's written with `~|`.
- A number is typed exactly as if an entry had given its digits.
- Prefixes and suffixes attach to an untranslated stroke, and their case can still be changed, as in
  "ReTPHRE" and "TPHREED".
- The last word can be of any length, and can end in an apostrophe or a hyphen. It runs on through
  accents and curly apostrophes, and not through dashes.
- `{*-|}`, `{*>}` and `{*<}` change letters as `{-|}`, `{>}` and `{<}` do, so ß in all capitals is
  SS. A later suffix attaches to the changed word.
- A command that README.md doesn't list, such as `{#Return}`, `{*!}` or `=undo`, is written into the
  transcript as it stands, though its case is changed like any other text's. So is any that begins
  with a colon and then a letter, even if it ends in `^`, as `{:attach:re^}` does. `\{` and `\}` are
  plain braces.
- A word of several syllables doubles its last consonant only if it has one of some common endings,
  such as "begin" or "refer". A word that ends in a capital is never respelled, nor is one that
  would lose half of a ligature such as ﬁ. Punctuation after a suffix's letters, as in `{^s'}`,
  doesn't change how it's spelled.
- `{^}` stops a respelling whichever translation has it, and a further suffix respells the whole
  result. `{^^}` is the same as `{^}`, and `{}` forgets it. A prefix's `^`, or `{^~|^}`, stops no
  respelling.
- A suffix respells a word as if any prefix, or anything joined on before it by `{^}`, weren't
  there. Fingerspelled letters count as one word.

### The panes
- The panes say when a stroke was written as a number, and blame no dictionary for it. They also say
  when `{^}` kept a suffix from respelling.
- A fold that lost is listed after the entries, with the first of these reasons that's true: an
  entry matched as written, it would split an earlier translation, its stem is shorter, or its key
  comes later. With `--no-fold`, none is listed.
- When a correction or a longer match undoes a change of case, the Withdrawn pane shows the whole
  word before and after.
- After a correction, the Suffix pane shows the word that lost the suffix, from one space to the
  next. For a fold, it names none, and says "with the whole fold". If the canceled entry wrote all
  of the word, it says "with the whole entry", unless the same word comes back from what that entry
  withdrew.

### Jumps and searches
- Jumps go round at the ends. `u`, `f`, a search and a preview cover the finished transcript, and
  not text that was withdrawn or canceled on the way.
- Numbers and folds count as translated. `r` stops at a fold only if it withdraws or respells what
  an earlier stroke wrote, and at a command only if its stroke leaves an earlier stroke's letters in
  another case.
- A word whose case was changed belongs to the strokes that wrote it. A search goes to them, and a
  preview lists it under their numbers.
- In a search, any run of spaces, tabs and line breaks counts as one space, in the transcript and in
  what's typed. Letters match if a change of case could link them, so ß is ss, and ı and İ are i.

### Previews and saves
- A new entry needs some text, and `\n` in it is a line break. It goes into the first dictionary,
  or the one that was last chosen.
- A preview calls a passage "this passage" if the current stroke lies between its first and last, or
  if it holds text that the stroke's entry acts on. Several can be so, and the title's "others"
  counts only the rest.
- An entry with `{*-|}`, `{*>}` or `{*<}` acts on all of the last word, even to no effect. Any other
  entry that writes no text acts on the next text, which may be a line break. The entry is today's,
  or the longer match that took the stroke in. A correction or a canceled stroke acts on nothing.
- If any dictionary is a pipe or a device, `s` says so at once, names it, and leaves the preview
  open. `s` can also be pressed again after a disk has failed.
- If any dictionary's entries have changed on disk, they're all read again, and the entry has to be
  previewed again.
