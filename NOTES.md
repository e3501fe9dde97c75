# Notes

## Open questions
None.

## Rules that must always hold
1. Every occurrence of a word that isn't excluded is listed once, with its true volume, page and line,
   and nothing else is listed. With a map, that's every one on a counted line, as the book prints it.
   With `--join`, a broken word is listed whole, at the line where it begins, and its parts aren't.
2. Each occurrence is under its own headword. A table is either refused, or files under a headword
   only the spellings that stand whole between its commas. No headword has a space in it.
3. Each list is in reading order: the volumes as they were named and the pages as in the file,
   whatever their labels and numbers.
4. No two lines of the edition ever get the same reference.
5. Each list exactly fills the space that was counted for it.
6. The loads that are held at once are no larger than the memory allowed, and a word too frequent for
   one is streamed by itself. Memory doesn't grow with the number of lines on a page.
7. The concordance is the same whatever the memory allowed, and on any number of cores.
8. Changing an apostrophe's style, or adding an invisible joiner anywhere between two characters,
   never changes the concordance.
9. A run that exits with 0 has listed every included word, and with `--out` has had no write or sync
   of that file fail.
10. No run harms the editor's files, even if it fails. The concordance is never written into one of
    the files that it's made from.
11. A volume that's seen to change while it's read never gives a mixture of two texts.

## Other rules
### Words
- Private-use characters count as letters. A script that's written without spaces isn't divided into
  words.
- The apostrophes are ', ‘, ’ and ʼ (U+02BC), and are printed as '. One at either end of a word, or
  next to another, isn't part of it, so "'tis" is listed under "tis". The ʻokina (U+02BB) is a letter.
- The invisible joiners are U+00AD (the soft hyphen), U+034F, U+200C, U+200D and U+2060. Every input is
  read as if those had been deleted.
- Any other punctuation divides a word, as in `רמב״ם`, `col·lecció` and `don´t`. So do the invisible
  U+180E, U+200B, U+200E and U+FEFF.
- A word that occurs twice on a line has that reference twice.

### Spellings and their order
- Case, a printer's ligatures such as ﬁ, the long s and the way an accent was typed make no difference
  to a spelling. Accents, variation selectors and Arabic tatweels do, and æ is a letter of its own.
- No language's own case is assumed, so Turkish İ and I aren't the capitals of i and ı.
- Unicode's other compatibility forms are spelled out, so "yᵉ" is under "ye" and "Ⅳ" under "iv".
  The letter ŀ gives a headword with a dot in it, and ŉ is read as 'n, so by itself it's under "n".
  A letter that would be spelled out with a space, as ﷺ and ͺ would, stays as it's written, in the
  table and the exclusions too, and is ordered by its own code point.
- σ and ς are different spellings, which keeps ὅσ’ apart from ὅς. A capital or lunate sigma (Σ, Ϲ, ϲ)
  is read as ς at the end of a word, and as σ elsewhere. So ὅϲ’ and ὍΣ’ are under ὅς, and the table
  can't part them.
- Headwords are ordered by the code points of their letters, ignoring accents and apostrophes except
  to break a tie, in which the bare word comes first. So digits come before a, and æ and þ after z.
  But ß is ordered as ss, and ς as σ.
- For that order, the accents are the marks of Latin, Greek (with its iota subscript), Cyrillic,
  Coptic, Hebrew, Arabic and Syriac, and any that scripts share, such as the voicing marks of kana.
  Other marks, such as Devanagari's vowel signs, count as letters.

### The table and the exclusions
- The table may give a headword several lines. It's refused if it puts a spelling under two
  headwords, or a headword under another. A headword that never occurs isn't listed.
- Either file is refused if an item isn't one word, but an item may have spacing around it, or be
  empty. A table's line that has several words before its colon is refused as having no headword.

### Lines, pages and the map
- A page's first line begins right after its form feed. Without a map, blank lines count. Empty pages
  and volumes keep their numbers.
- With a map, a line whose words are all excluded is still counted. A headword that's found only in
  what the map leaves out isn't listed.
- The map's keywords are in lower case, and a comma isn't spacing there. Its roman numerals are in
  their usual form. Its numbers have at most nine digits and no leading zero, though a page's number
  may count on past that. Its first bad line is refused, with its number, before any volume is read.
- A map is refused if a roman page would pass mmmcmxcix. Skipped pages and those after a volume's last
  word don't count for that, or for a clash, so both are found only once every volume has been read.
  A volume's last word is its last in the file, even if it's excluded or the map leaves it out.
- Labels are compared as they're printed, so `IIa` isn't `IIA`, and a volume that's labelled `2`
  shares its label with an unlabelled second volume. Pages `v` and `5` are different pages.

### Broken words
- A word may be broken more than once. An apostrophe on either side of a break keeps the parts apart.
- A line that has only a later part of a word still has a word, for its number and for a clash.
- A line that has no word and isn't blank keeps the parts apart, but a map passes over it on a skipped
  page, or if its page's `head` is above 0 and no counted line comes before it there, or if its page's
  `foot` is above 0 and no counted line comes after it there. So on a page with no counted line, either
  setting is enough, even if the page has no word at all.
- No word that a map leaves out is ever a part. So if a word really does go on into a head, a foot or
  a skipped page, or come out of one, its counted part is listed by itself, or joined to the next
  counted line.

### Refusals
- Text that isn't UTF-8, or has a zero byte, is refused with its line and a volume's own page, before
  anything is printed, even in a comment or where the map leaves it out.
- An input that has a carriage return and no line feed is refused at its line 1, even if it has form
  feeds or only one line. If it also has a zero byte or isn't UTF-8, that's what's reported.
- If several volumes are bad or unreadable, the first is the one that's reported. But an input that
  can't even be compared with `--out` is reported before any is read.
- An edition is refused if its largest volume, page and line numbers need more than 63 bits together.
  Those are the volume's place among the others and the file's own page, whatever the map calls them.
- An option with a value is refused if it's given twice. A second `--join` changes nothing.

### The output
- `--out` is compared with the volumes, the table, the exclusions and the map, under any name, before
  any is read. Without `--out`, so is standard output, if it's an ordinary file and the system has
  /dev/stdout. Standard error isn't compared.
- A run that's killed, or exits with 102, may leave a hidden draft beside `--out` until the next run.

### Saving an input during a run
- A volume that's only added to or touched while it's read is refused too, and a change is reported
  ahead of any mistake in that volume's text.
- Each volume is judged by itself, in its turn. One that's saved before then gives its new text. One
  that's saved afterward, or replaced by renaming while it's read, gives its old.
- The table, the exclusions or the map is read again if it's seen to change, unless it still begins
  with what was read. So one that's still being written may be read short. One that keeps changing is
  refused with 3.
- A change is noticed by the file's size and its time of modification, before and after it's read. So
  these aren't noticed, and may give a mixture of two texts:
  - a change that keeps the size, and leaves the time as it was or puts it back. A write through a
    memory mapping may do that, and so may one within a tick of the disk's clock after the last (a few
    milliseconds, or 2 s on FAT). A network disk may be late to show another machine's change.
  - a save that began before the file was opened, and is stalled or still in one long write until it
    has been read.
  - any change to a device, or to what's feeding a pipe.

### Memory
- `--memory` is at least 8 bytes, and its units are powers of 1,024.
- It bounds only the occurrences that are held at once. Beside them are each core's buffers and cache,
  of about 2 MB, the map and the vocabulary. That has the words that the map leaves out too, and with
  `--join` the parts of broken words.
- Even if `--memory` is less, a streamed list passes through 256K, and each load gets room for at
  least one occurrence while they're being distributed.
