# Notes

## Open questions
SPEC.md is a brief, so these were decided here. The press may want other answers.
- **How are pages marked?** By form feeds, and each volume's pages count from 1. Printed page
  numbers that differ from those, as after front matter, can't be given.
- **Which words are "included"?** All of them, apart from those on the editor's list of exclusions.
- **Is a word that's hyphenated at a line's end one word?** No. It can't be told from a compound, so
  every hyphen separates words, and the editor has to rejoin broken words first.
- **What has to fit in memory?** `--memory` bounds the occurrences that are held at once. The
  vocabulary is held beside them, since counting needs all of it.

## Rules that must always hold
1. Every occurrence of an included word is listed once, with its true volume, page and line, and
   nothing else is listed.
2. Each occurrence is under its own headword, by the editor's table of spellings.
3. Each list is in reading order.
4. Each list exactly fills the space that was counted for it.
5. No load is larger than the memory allowed. A word too frequent for one is streamed by itself.
6. The concordance is the same whatever the memory allowed.
7. A run that fails never passes for a finished one, and never harms the editor's files.
