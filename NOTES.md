# Notes

## Rules that must always hold
1. The longest run of my strokes that has an entry wins. If several of my dictionaries have that
   run, the one that I listed first wins. Of two runs that overlap, the one that starts first wins.
   A fold counts as a run, so a later entry can't start inside it.
2. A correction gives me back exactly what stood before the stroke it cancels: the text, the
   spacing, the pending capital, whether the next digit joins on and whether the next suffix
   respells.
3. Every stroke that no entry matches, as written or as a fold, shows in my transcript: a number
   stroke as all of its digits, and any other as I wrote it.
4. The entry that's blamed for a word is the one that wrote it.
5. Before I save an entry, I'm shown every passage that it would change, through folds too.
6. Saving writes the entry that I previewed, and never loses or alters another.
7. A save that can't be made changes no file, says truly why, and leaves the program answering my
   keys.
8. A stroke is folded only if no entry matches it as written. The two entries that are blamed for a
   fold wrote its text, and together they have exactly the keys that I pressed.
9. One correction cancels a whole fold, and gives me back exactly what stood before it.
10. `{*-|}`, `{*>}` and `{*<}` change only the case of letters, and only in the last word.
11. One correction gives me back the word exactly as it stood before such a command's stroke.
12. A log is either refused, or gives exactly the strokes that are whole in it, in order, wherever
    it was cut or joined.
13. A word that a pane shows as coming back is the word that my transcript then has.
14. A search finds any words that stand together in my finished transcript, whatever their case and
    spacing.

## Other rules
- SPEC.md names no file formats and no steno system. The program follows Plover, the open steno
  engine, since a replay is only useful if it makes the mistakes that her own software made.
- A stroke that no entry matches as written, alone or at the end of a longer run, is tried as a
  fold. An entry that would split an earlier translation doesn't match, so it doesn't stop a fold.
- A fold takes one of `-Z`, `-D`, `-S` and `-G` out of the stroke. It needs an entry for that key
  alone, and one for the stem, which is the rest of the stroke, alone or after whole translations
  from the end of the page. Each comes from the first dictionary that has it. The rest can't be
  nothing or a lone `*`, and a number with no entry isn't a stem.
- Of several folds, the stem with the most strokes wins, and then the first key in that order,
  whichever dictionaries they're in.
- A fold types the stem's translation and then the key's, as if each were a translation of its own.
  Later strokes, and `a`, see its strokes as they were written, with the key.
- A fold counts as translated. `r` stops at one only if it withdraws or respells what an earlier
  stroke wrote. `f` and `F` pass over one that was later withdrawn or canceled.
- After a correction that cancels a fold, the suffix pane says that the suffix went with the whole
  fold, and names no word as coming back.
- After any other correction, the suffix pane shows the word that lost the suffix as the transcript
  then has it, from one space to the next. If the canceled entry wrote all of that word, the pane
  says "with the whole entry" and names none, unless the same word comes back from what it withdrew.
- A fold that lost is listed after the entries, with the first of these reasons that's true: an
  entry matched as written, it would split an earlier translation, its stem is shorter, or its key
  comes later.
- With `--no-fold`, nothing is folded in the replay, in a preview or after a save, and no fold is
  listed among the competing entries.
- Corrections in a row go further back, to the first stroke. One with nothing to cancel does
  nothing. A dictionary's entry for a lone `*` is never used, and no other stroke is a correction.
- A transcript begins with a capital.
- An untranslated stroke uses up a pending capital, and prefixes and suffixes attach to it. A longer
  match may take it in.
- A number stroke has the number bar, at least one key that's a digit, and no other keys, however
  the file spells it. `#S-T` is one, and `12K`, `1*9` and `#` aren't.
- A number stroke that no entry matches is typed exactly as if an entry had given its digits, in
  steno order and with no hyphen. A longer match may take it in. It counts as translated, and the
  panes say that it was written as a number, and blame no dictionary.
- The last word, for `{*-|}`, `{*>}` and `{*<}`, is all the letters, digits, accents, apostrophes
  and hyphens that end the transcript, from the first letter or digit among them. It can be of any
  length, and can end in an apostrophe or a hyphen. Curly apostrophes count, and dashes don't.
- Those commands change letters as `{-|}`, `{>}` and `{<}` do, so ß in all capitals is SS. They add
  no text, and whatever is pending stays pending. A later suffix attaches to the changed word. If a
  longer match withdraws a command, its change goes too.
- An untranslated stroke keeps its capitals, so `A TPHRE HRO*ER` reads "A TPHRE". What's attached to
  it still changes, as in "ReTPHRE" and "TPHREED".
- A word whose case was changed still belongs to the strokes that wrote it. A search goes to them,
  and a preview lists it under their numbers.
- `r` stops at such a command only if its stroke leaves an earlier stroke's letters in another case.
  The Withdrawn pane then shows the whole word before and after, as it does when a correction or a
  longer match undoes the change.
- A command that README.md doesn't list, such as `{#Return}`, `{*!}` or `=undo`, is written into the
  transcript as it stands, though its case is changed like any other text's. So is any that begins
  with a colon and then a letter, even if it ends in `^`, as `{:attach:re^}` does. `\{` and `\}` are
  plain braces.
- Suffixes follow English spelling rules, with no word list. A word of several syllables doubles its
  last consonant only if it has one of some common endings, such as "begin" or "refer". A word that
  ends in a capital is never respelled, nor is one that would lose half of a ligature such as ﬁ.
  Punctuation after a suffix's letters, as in `{^s'}`, doesn't change how it's spelled.
- After a word and then `{^}`, in the same translation or not, a suffix is attached as it is, and
  its pane says so. A further suffix respells the whole result. `{^^}` is the same as `{^}`, and
  `{}` forgets it, like anything else that's pending. A prefix's `^`, or `{^~|^}`, stops no
  respelling.
- A suffix respells a word as if any prefix, or anything joined on before it by `{^}`, weren't
  there. Fingerspelled letters count as one word.
- Any text uses up a pending capital, even a comma, unless it's written with `~|`.
- If a dictionary has an outline twice, in any spelling, the later entry counts.
- A dictionary's keys that aren't steno are pointed out at the start, never matched, and kept in the
  file.
- The program doesn't start, and exits with 1, if a file can't be read, a word in the strokes isn't
  a stroke, there are no strokes, a log or a dictionary is damaged, or a dictionary is named twice.
- If a dictionary has translations that aren't text, the message names the first one's key as the
  file spells it, and again without its escapes if it has any.
- In a log, a record's name between a translation's quotes is only text, unless it follows a date or
  the quotes aren't closed at the end of the line. Then it's a second record. Plain strokes before a
  record on its line are refused too, unless they could be what's left of a date, such as `20`. The
  keys in a stroke's brackets aren't read.
- A preview and a search cover the finished transcript, and not text that was withdrawn or canceled
  on the way. Jumps go round at the ends.
- In a search, any run of spaces, tabs and line breaks counts as one space, in the transcript and in
  what's typed. Letters match if a change of case could link them, so ß is ss, and ı and İ are i.
- A preview calls a passage "this passage" if the current stroke lies between its first and last.
- A passage is also "this passage" if it holds any of the word that the stroke's `{*-|}`, `{*>}` or
  `{*<}` acts on, even to no effect. For any other entry that writes no text, it's the one with the
  next text, which may be a line break. The entry is today's, or the longer match that took the
  stroke in. A correction or a canceled stroke acts on nothing.
- Several passages can be "this passage", and the title's "others" counts only the rest.
- A new entry needs some text, and `\n` in it is a line break. It goes into the first dictionary,
  or the one that was last chosen.
- Saving changes or adds that one entry, and keeps the rest of the file byte for byte.
- A dictionary that's a pipe or a device can be replayed and previewed, but then nothing is saved,
  in any dictionary. `s` says so at once, names it, and leaves the preview open. A symbolic link
  counts as what it leads to.
- If the disk itself fails during the write, the file may already have been replaced. `s` then says
  that the entry may or may not have been saved, and can be pressed again.
- If any dictionary's entries have changed on disk, nothing is saved. They're all read again, and
  the entry has to be previewed again.
