# Notes

## Open questions
- **Is a volume's "last word" its last in the file, even if the map leaves that out?** It's read so.
  A last page with only a running head can therefore clash with another, and so can an empty page
  that comes before a skipped index. `skip` on those pages mends it.

## Rules that must always hold
1. Every occurrence of an included word is listed once, with its true volume, page and line, and
   nothing else is listed. With a map, that's every one on a counted line, with its printed volume,
   page and line.
2. Each occurrence is under its own headword, by the editor's table of spellings.
3. Each list is in reading order: the volumes as they were named and the pages as in the file,
   whatever their labels and numbers.
4. Each list exactly fills the space that was counted for it, with a map or without.
5. The loads that are held at once are no larger than the memory allowed. A word too frequent for one
   is streamed by itself.
6. The concordance is the same whatever the memory allowed, and on any number of cores, with a map or
   without.
7. A run that fails never passes for a finished one, and never harms the editor's files.
8. The concordance is never written into one of the files that it's made from.
9. Changing an apostrophe's style, or adding an invisible joiner anywhere between two characters,
   never changes the concordance.
10. A run that exits with 0 has listed every included word, and with `--out` has had no write or
    sync of that file fail.
11. No two lines of the edition ever get the same reference.
12. Memory doesn't grow with the number of lines on a page, whatever the map's `head` and `foot`.

## Other rules
- Every word that isn't on the editor's list of exclusions is included.
- Only form feeds mark pages. Each volume's pages count from 1, unless the map numbers them.
- Every hyphen separates words, even at a line's end, so the editor has to rejoin broken words first.
- A word is a run of letters and digits in any script, with their accents. Private-use characters
  count as letters. A script that's written without spaces isn't divided into words.
- The apostrophes are ', ‘, ’ and ʼ (U+02BC). One inside a word belongs to it, and is printed as '.
  At either end, or next to another, it doesn't, so "'tis" is listed under "tis". The ʻokina
  (U+02BB) is a letter.
- The invisible joiners are U+00AD (the soft hyphen), U+034F, U+200C, U+200D and U+2060. Volumes, the
  table, the exclusions and the map are read as if those had been deleted, wherever they stand and
  however many there are.
- Case, the style of an apostrophe, invisible joiners, ligatures, the long s and the way an accent
  was typed make no difference to a spelling. Accents do. Headwords are printed in lower case.
- No language's own case is assumed, so Turkish İ and I aren't the capitals of i and ı. A variation
  selector makes another spelling. The editor's table can join such words, one at a time.
- Unicode's other compatibility forms are spelled out too, so "yᵉ" is under "ye" and "Ⅳ" under "iv".
  A few give a headword with a space or a dot in it, as ﷺ and ŀ do. The letter ŉ is read as 'n, so
  by itself it's under "n".
- σ and ς are different spellings, which keeps ὅσ’ apart from ὅς. A capital or lunate sigma (Σ, Ϲ, ϲ)
  is read as ς at the end of a word, and as σ elsewhere.
- Headwords are ordered by the code points of their letters, ignoring accents and apostrophes except
  to break a tie, in which the bare word comes first. So digits come before a, and æ and þ after z.
- For that order, the accents are the marks of Latin, Greek (with its iota subscript), Cyrillic,
  Coptic, Hebrew, Arabic and Syriac, and any that scripts share, such as the voicing marks of kana.
  Other marks, such as Devanagari's vowel signs, count as letters.
- Only a line feed ends a line, and a page's first line begins right after its form feed. Without a
  map, blank lines count. Empty pages and volumes keep their numbers.
- With a map, even an empty one, only lines that have a word are counted, in every volume, from 1
  after the head. An excluded word is still a word. What's left out adds to no count, and a headword
  that's found only there isn't listed.
- The map's keywords are in lower case, and a comma isn't spacing there. Its first bad line is
  refused, with its number, before any volume is read.
- A map is refused if two pages that aren't skipped would get the same label and number, or if a
  roman page would pass mmmcmxcix. Pages after a volume's last word don't count for either, so both
  are found only once every volume has been read.
- Labels are compared as they're printed, so `IIa` isn't `IIA`, and a volume that's labelled `2`
  shares its label with an unlabelled second volume. Pages `v` and `5` are different pages.
- A page's number may count on past nine digits.
- A word that occurs twice on a line has that reference twice.
- The table may give a headword several lines. It's refused if it puts a spelling under two
  headwords, or a headword under another. A headword that never occurs isn't listed.
- Each item of the table and the exclusions has to be one word, or the file is refused.
- Excluding any spelling of a word excludes its headword, with all of its spellings.
- Text that isn't UTF-8 is refused, with the file's own page and line, before anything is printed,
  even where the map leaves it out. If several volumes are bad or unreadable, the first is the one
  that's reported. But an input that can't even be compared with `--out` is reported before any is
  read.
- `--out` can't be one of the inputs, under any name. Without `--out`, nor can standard output, if
  it's an ordinary file. Either is refused with 2, before any input is read. The map is an input too.
- Standard error isn't compared with the inputs. So `concord a >> a 2>&1` is refused, but the refusal
  itself is added to the volume.
- An option that's given twice is refused, so there's one table, one list of exclusions and one map.
- `--memory` bounds only the occurrences that are held at once. The vocabulary is held beside them,
  and so are each core's buffers and cache, which take about 2 MB. A streamed list passes through
  256K, even if `--memory` is less. The map is held too, and the vocabulary has the words that it
  leaves out.
- `--memory` is at least 8 bytes, and its units are powers of 1,024. While occurrences are being
  distributed, each load gets room for at least one, even if that's more than `--memory` in all.
- An edition is refused if its largest volume, page and line numbers need more than 63 bits together.
  Those are the volume's place among the others and the file's own page, whatever the map calls them.
