# Notes

## Open questions
None.

## Rules that must always hold
1. Every occurrence of an included word is listed once, with its true volume, page and line, and
   nothing else is listed. With a map, that's every one on a counted line, with its printed volume,
   page and line.
2. Each occurrence is under its own headword, by the editor's table of spellings.
3. Each list is in reading order: the volumes as they were named and the pages as in the file,
   whatever their labels and numbers.
4. Each list exactly fills the space that was counted for it, with a map or without.
5. The loads that are held at once are no larger than the memory allowed. A word too frequent for one
   is streamed by itself.
6. The concordance is the same whatever the memory allowed, and on any number of cores, with a map or
   without.
7. A run that fails never passes for a finished one, and never harms the editor's files.
8. The concordance is never written into one of the files that it's made from.
9. Changing an apostrophe's style, or adding an invisible joiner anywhere between two characters,
   never changes the concordance.
10. A run that exits with 0 has listed every included word, and with `--out` has had no write or
    sync of that file fail.
11. No two lines of the edition ever get the same reference.
12. Memory doesn't grow with the number of lines on a page, whatever the map's `head` and `foot`.
13. With `--join`, a broken word is listed once, whole, at the line where it begins, unless it's
    excluded. Its parts aren't listed by themselves.
14. Without `--join`, nothing is joined, and joining costs no time or memory.
15. A table is either refused, or files under a headword only the spellings that stand whole between
    its commas.
16. A volume that's seen to change while it's read never gives a mixture of two texts.
17. No headword has a space in it.

## Other rules
- Every word that isn't on the editor's list of exclusions is included.
- Only form feeds mark pages. Each volume's pages count from 1, unless the map numbers them.
- Without `--join`, every hyphen separates words, even at a line's end.
- With `--join`, a word is broken if `-` or U+2010 comes right after it and ends its line or page,
  and the volume's next line of text begins with a word. Only spaces, tabs, carriage returns, blank
  lines and page breaks may come between the hyphen and that word. A digit from 0 to 9 on either side
  of the break keeps the parts apart. The table and the exclusions see only the whole word.
- With a map, the next line of text is the next that the map doesn't leave out. So if a word really
  does go on into a head, a foot or a skipped page, or come out of one, its counted part is listed by
  itself, or joined to the next counted line.
- A line that has no word and isn't blank keeps the parts apart, but a map passes over it on a skipped
  page, or if its page's `head` is above 0 and no counted line comes before it there, or if its page's
  `foot` is above 0 and no counted line comes after it there. So on a page with no counted line, either
  setting is enough, even if the page has no word at all.
- An apostrophe on either side of a break isn't in a word, so it keeps the parts apart. A soft hyphen
  is an invisible joiner, so it never rejoins a word, even at a line's end.
- `--join` changes no line's number, and no map's refusal. A line that has only a later part of a word
  still has a word.
- A word is a run of letters and digits in any script, with their accents. Private-use characters
  count as letters. A script that's written without spaces isn't divided into words.
- The apostrophes are ', ‘, ’ and ʼ (U+02BC). One inside a word belongs to it, and is printed as '.
  At either end, or next to another, it doesn't, so "'tis" is listed under "tis". The ʻokina
  (U+02BB) is a letter.
- The invisible joiners are U+00AD (the soft hyphen), U+034F, U+200C, U+200D and U+2060. Volumes, the
  table, the exclusions and the map are read as if those had been deleted, wherever they stand and
  however many there are.
- Case, the style of an apostrophe, invisible joiners, a printer's ligatures such as ﬁ, the long s and
  the way an accent was typed make no difference to a spelling. Accents do, and ß, æ and œ are letters
  of their own, so "Straße" and "STRASSE" are two headwords. Headwords are printed in lower case.
- No language's own case is assumed, so Turkish İ and I aren't the capitals of i and ı. A variation
  selector makes another spelling. The editor's table can join such words, one at a time.
- Unicode's other compatibility forms are spelled out too, so "yᵉ" is under "ye" and "Ⅳ" under "iv".
  The letter ŀ gives a headword with a dot in it, and ŉ is read as 'n, so by itself it's under "n".
  A letter that would be spelled out with a space, as ﷺ and ͺ would, stays as it's written, in the
  table and the exclusions too, and is ordered by its own code point.
- σ and ς are different spellings, which keeps ὅσ’ apart from ὅς. A capital or lunate sigma (Σ, Ϲ, ϲ)
  is read as ς at the end of a word, and as σ elsewhere.
- Headwords are ordered by the code points of their letters, ignoring accents and apostrophes except
  to break a tie, in which the bare word comes first. So digits come before a, and æ and þ after z.
  But ß is ordered as ss, and ς as σ.
- For that order, the accents are the marks of Latin, Greek (with its iota subscript), Cyrillic,
  Coptic, Hebrew, Arabic and Syriac, and any that scripts share, such as the voicing marks of kana.
  Other marks, such as Devanagari's vowel signs, count as letters.
- Only a line feed ends a line, and a page's first line begins right after its form feed. Without a
  map, blank lines count. Empty pages and volumes keep their numbers.
- An input that has a carriage return and no line feed is refused at its line 1, even if it has form
  feeds or only one line. If it also has a zero byte or isn't UTF-8, that's what's reported.
- With a map, even an empty one, only lines that have a word are counted, in every volume, from 1
  after the head. An excluded word is still a word. What's left out adds to no count, and a headword
  that's found only there isn't listed.
- The map's keywords are in lower case, and a comma isn't spacing there. Its first bad line is
  refused, with its number, before any volume is read.
- A map is refused if two pages that aren't skipped would get the same label and number, or if a
  roman page would pass mmmcmxcix. Pages after a volume's last word don't count for either, so both
  are found only once every volume has been read.
- A volume's last word is its last in the file, even if it's excluded or the map leaves it out. So a
  last page with only a running head can clash with another. `skip` on that page mends it.
- Labels are compared as they're printed, so `IIa` isn't `IIA`, and a volume that's labelled `2`
  shares its label with an unlabelled second volume. Pages `v` and `5` are different pages.
- A page's number may count on past nine digits.
- A word that occurs twice on a line has that reference twice.
- The table may give a headword several lines. It's refused if it puts a spelling under two
  headwords, or a headword under another. A headword that never occurs isn't listed.
- Each item of the table and the exclusions has to be one word, or the file is refused. An item may
  have spacing around it, or be empty. A table's line that has several words before its colon is
  refused as having no headword.
- Excluding any spelling of a word excludes its headword, with all of its spellings.
- Text that isn't UTF-8, or has a zero byte, is refused with its line and a volume's own page, before
  anything is printed, even in a comment or where the map leaves it out. If several volumes are bad or
  unreadable, the first is the one that's reported. But an input that can't even be compared with
  `--out` is reported before any is read.
- A volume that's only added to or touched while it's read is refused too, and a change is reported
  ahead of any mistake in that volume's text. A table, a list of exclusions or a map that keeps
  changing each time it's read again is refused with 3.
- `--out` can't be one of the inputs, under any name. Without `--out`, nor can standard output, if
  it's an ordinary file. Either is refused with 2, before any input is read. The map is an input too.
- Standard error isn't compared with the inputs. So `concord a >> a 2>&1` is refused, but the refusal
  itself is added to the volume.
- An option with a value is refused if it's given twice, so there's one table, one list of exclusions
  and one map. A second `--join` changes nothing.
- `--memory` bounds only the occurrences that are held at once. The vocabulary is held beside them,
  and so are each core's buffers and cache, which take about 2 MB. A streamed list passes through
  256K, even if `--memory` is less. The map is held too, and the vocabulary has the words that it
  leaves out. With `--join`, it has the parts of broken words.
- `--memory` is at least 8 bytes, and its units are powers of 1,024. While occurrences are being
  distributed, each load gets room for at least one, even if that's more than `--memory` in all.
- An edition is refused if its largest volume, page and line numbers need more than 63 bits together.
  Those are the volume's place among the others and the file's own page, whatever the map calls them.
- A change to an input is noticed by its size and its time of modification, before and after it's
  read. So these aren't noticed, and may give a mixture of two texts:
  - a change that keeps the size, and leaves the time as it was or puts it back. A write through a
    memory mapping may do that, and so may one within a tick of the disk's clock after the last (a few
    milliseconds, or 2 s on FAT). A network disk may be late to show another machine's change.
  - a save that began before the file was opened, and is stalled or still in one long write until it
    has been read.
  - any change to a device, or to what's feeding a pipe.
- Each volume is judged by itself, in its turn. One that's saved before then gives its new text. One
  that's saved afterward, or replaced by renaming while it's read, gives its old.
- The table, the exclusions or the map is read again if it's seen to change, unless it still begins
  with what was read. So one that's still being written may be read short.
- Standard output is known by /dev/stdout, so on a system that lacks that name, only `--out` is
  compared with the inputs.
- The map's numbers have at most nine digits and no leading zero, and its roman numerals are in their
  usual form.
- A word may be broken more than once.
