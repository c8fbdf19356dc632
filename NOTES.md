# Notes

## Open questions
SPEC.md names no file formats and no steno system. The program follows Plover, the open steno
engine, since a replay is only useful if it makes the mistakes that her own software made.

- **May a longer run start in the middle of an earlier match?** Here it may not, as in Plover. With
  entries for `A/B` and `B/C/D`, the strokes `A B C D` keep `A/B`. The entry for `B/C/D` is shown
  among the competing entries, with the reason that it lost.
- **Should a suffix key be folded into a stroke?** Plover reads `WAUBGD` as `WAUBG` and `-D` when it
  has no entry. SPEC.md says that a stroke with no translation stays visible, so here it does.

## Rules that must always hold
1. The longest run of my strokes that has an entry wins. If several of my dictionaries have that
   run, the one that I listed first wins.
2. A correction gives me back exactly the text, the spacing and the pending capital that I had
   before the stroke it cancels.
3. A stroke with no translation stays in my transcript, as I wrote it.
4. The entry that's blamed for a word is the one that wrote it.
5. Before I save an entry, I'm shown every passage that it would change.
6. Saving writes the entry that I previewed, and never loses or alters another.
