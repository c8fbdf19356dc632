# Notes

## Open questions
SPEC.md names no file formats and no steno system. The program follows Plover, the open steno
engine, since a replay is only useful if it makes the mistakes that her own software made.

- **May a longer run start in the middle of an earlier match?** Here it may not, as in Plover. With
  entries for `A/B` and `B/C/D`, the strokes `A B C D` keep `A/B`. The entry for `B/C/D` is shown
  among the competing entries, with the reason that it lost. SPEC.md's "the longest matching run
  wins" could also mean that `B/C/D` wins, and that `A` is translated again by itself.
- **Should a suffix key be folded into a stroke?** Plover reads `WAUBGD` as `WAUBG` and `-D` when it
  has no entry. SPEC.md says that a stroke with no translation stays visible, so here it does.
- **Should a number with no entry be written as digits?** Here `1-9` is an untranslated stroke, and
  stays as it is. The other way is to write `19`, joined to the digits beside it.
- **Should suffixes be spelled from a word list?** Rules alone write "lobbist", "paniced", "truely"
  and "emited", so the replay can show a mistake that her own software didn't make. A list would
  have to ship with the program, or be named like a dictionary.
- **Should `{^}` between a word and a suffix stop the respelling?** Here it doesn't, so `make`, `{^}`
  and `{^ing}` give "making". The other way gives "makeing", and lets her turn a rule off.

## Rules that must always hold
1. The longest run of my strokes that has an entry wins. If several of my dictionaries have that
   run, the one that I listed first wins. Of two runs that overlap, the one that starts first wins.
2. A correction gives me back exactly the text, the spacing and the pending capital that I had
   before the stroke it cancels.
3. A stroke with no translation stays in my transcript, as I wrote it.
4. The entry that's blamed for a word is the one that wrote it.
5. Before I save an entry, I'm shown every passage that it would change.
6. Saving writes the entry that I previewed, and never loses or alters another.

## Other rules
- Corrections in a row go further back, to the first stroke. One with nothing to cancel does
  nothing. A dictionary's entry for a lone `*` is never used, and no other stroke is a correction.
- A transcript begins with a capital.
- An untranslated stroke uses up a pending capital, and prefixes and suffixes attach to it. A longer
  match may take it in.
- A command that README.md doesn't list, such as `{#Return}`, `{*-|}` or `=undo`, is written into
  the transcript as it stands. `\{` and `\}` are plain braces.
- Suffixes follow English spelling rules, with no word list. A word of several syllables doubles its
  last consonant only if it has one of some common endings, such as "begin" or "refer". Where that's
  wrong, an entry for the whole word mends it. A word that ends in a capital is never respelled.
  Punctuation after a suffix's letters, as in `{^s'}`, doesn't change how it's spelled.
- A suffix respells a word as if any prefix, or anything else joined on by `{^}`, weren't there.
  Fingerspelled letters count as one word.
- Any text uses up a pending capital, even a comma, unless it's written with `~|`.
- If a dictionary has an outline twice, in any spelling, the later entry counts.
- A dictionary's keys that aren't steno are pointed out at the start, never matched, and kept in the
  file.
- The program doesn't start, and exits with 1, if a file can't be read, a word in the strokes isn't
  a stroke, there are no strokes, or a dictionary is damaged or named twice.
- A preview and a search cover the finished transcript, and not text that was withdrawn or canceled
  on the way. A search ignores case, and jumps go round at the ends.
- A preview calls a passage "this passage" if the current stroke lies between its first and last.
- A new entry needs some text, and `\n` in it is a line break. It goes into the first dictionary,
  or the one that was last chosen.
- Saving changes or adds that one entry, and keeps the rest of the file byte for byte.
- If any dictionary's entries have changed on disk, nothing is saved. They're all read again, and
  the entry has to be previewed again.
