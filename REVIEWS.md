# Reviews

## 2027-01-07, at b58f859 (after `--join`)

### Bug: a two-word spelling in the table silently misfiles both words
    printf 'my love\nI my selfe come\n' > a
    printf 'myself: myselfe, my selfe\n' > t
    concord a -s t

- **The right answer** is to refuse line 1 of the table, with 1, as it does `today: to-day`. NOTES.md
  says that each item of the table "has to be one word, or the file is refused". README.md and `--help`
  separate the table's items with commas, and only the exclusions are said to allow spaces.
- **The program** exits with 0, and prints `myself (3): 1.1.1 1.1.2 1.1.2`. Every `my` in the edition
  is now under `myself`, and `my` has no entry. `today: to day` does the same to every `to` and `day`.
  Such spellings are common in old texts.
- One test, in src/editorial.tests, has the line `love: luv loue`, so spaces may have been allowed on
  purpose. Nothing tells the editor so.

### For the owner to decide
Each of these was seen, and could hurt a user. None breaks a written rule.

Gaps that README.md or NOTES.md names:
1. `concord a > a` loses the volume, and `concord a >> a 2>&1` adds the refusal to it.
2. `--join` can list a word that nobody wrote, with no warning. Without a map,
   `con-\n\fTHE TITLE\ncordance` gives `conthe`. With page 2 skipped, `con-\n\fcordance\n\fChapter`
   gives `conchapter`. As with `selflove`, `pre-\nand post-war` gives `preand`.
3. `--join` leaves `con` and `cordance` apart if a rule over the footnotes comes between them, or if
   the line ends with a soft hyphen (U+00AD).
4. Turkish `Işık` and `ışık` are two headwords, and so is a character with and without a variation
   selector.
5. A last page with only a running head can clash with another page, and the map is then refused.

Others:

6. UTF-16 with no byte-order mark passes for UTF-8 if its text is all ASCII. `love` is listed as `e`,
   `l`, `o` and `v`, and the exit code is 0.
7. A file whose lines end only with carriage returns is one line. So a volume's words are all on line
   1, and a list of exclusions that begins with a comment excludes nothing.
8. A pipe that ends early, as `<(zcat damaged.gz)` does, passes for a short volume, with exit code 0.

### What was tried, and found right
- 46,000 drawn editions, against a model written for this review: with and without `--join` and maps,
  with tables and exclusions, on one to seven cores, and from `-m 8` up. They had odd characters and
  near misses at the edges of the 16K windows, and words and gaps longer than a window.
- The 620 MB bench edition with broken words, which gave the same bytes from 1M to 1G, on 1 to 255
  cores, printed or saved, to a reader that stalled for 70 s, and saved by two runs at once.
- Every Unicode character on both sides of a break, 100,000 volumes, 5 million headwords, a word in 5
  million parts, 30 million pages and a table of a million lines. None panicked or took over 3 s.
- Signals, `nohup`, limits on file size and open files, and a full or closed output. No failed run
  exited with 0 or changed the old `--out`. SIGKILL and SIGQUIT leave a hidden draft until the next run.
- Links, pipes for every input, the same volume twice, and its own output as a volume. A volume that's
  cut short while it's read is refused, and one that's replaced is read as it was.

## 2027-01-07, at 8d04db1 (a second look, with the same code)

### Bug: a volume that's saved over during a run gives words that nobody wrote
    yes love | head -40000000 > a
    { echo O; cat a; } > new
    concord a -o out & sleep 0.05; kill -STOP $!; cp new a; kill -CONT $!; wait $!
    cut -d: -f1 out

- **The right answer** is the concordance of the old text or of the new, or else a refusal with 3, as
  for a volume that's cut short. Both texts have `love` 40,000,000 times. By rules 1 and 10 of
  NOTES.md, a run that exits with 0 lists every occurrence, and nothing else.
- **The program** exits with 0, with no warning, and saves a mixture of the two: `lov (1)`,
  `love (39999998)` and `lovove (1)`. The made-up words vary from run to run.
- It takes unlucky timing. With 60 of the bench edition's 2 MB volumes saved over while the run was
  paused, as by Ctrl-Z, 8 runs of 10 exited with 0 and had such words. Without a pause, those runs
  were all refused, as was `cp new a`. But a writer that doesn't empty the file first needs no pause:
  `cat new 1<> a` gave made-up words in 5 runs of 5.

### For the owner to decide
Each of these was seen. They're numbered on from the first review's.

Gaps that follow from rules in README.md or NOTES.md:

9. An editor's brackets divide a word, so `lo[u]e` is listed as `lo`, `u` and `e`. So do the marks in
   Hebrew `רמב״ם` and Catalan `col·lecció`, the accent in `don´t`, and the invisible U+180E, U+200B,
   U+200E and U+FEFF. The table can't mend these, since each of its items has to be one word.
10. A footnote's raised letter joins its word, so `loveᵃ` is under `lovea`, and missing from `love`.
    Arabic that's stretched with tatweels is another headword too.
11. Elided `ὅϲ’` and `ὍΣ’` are listed under `ὅς`, which is another word. The table can't part them.
12. With a map, a lost line of verse that's printed as `. . . . .` isn't counted, so the rest of its
    page is numbered one too low.
13. `--join` doesn't join at a Fraktur hyphen (`⸗`), at the `¬` of scanned text, or across a no-break
    space.

Others:

14. A map's line for a page that the volume doesn't have, such as `page 9 as 1` with three pages, is
    ignored with no warning. So a mistyped page number can leave the references wrong, with exit 0.
15. NOTES.md says that case and ligatures make no difference, but `Straße` and `STRASSE` are two
    headwords, as are `cœur` and `coeur`. It says that the order is by code points, but `maße` is
    between `masse` and `mast`. The tests show that ß is meant to behave so. No document says it.
16. README.md says that scratch files need 9 bytes a word, not 6, with a tiny `--memory`. They do with
    the default too, once the edition is large: 5.4 bytes at 3.7 GB of text, but 9 at 6.2 GB.
17. If a thread can't be started, the run ends with 102, which README.md doesn't list. The old `--out`
    is kept, but a hidden draft may be left beside it.

### What was tried, and found right
- About 8,000 texts with bad UTF-8 at the edges of blocks and windows, and in long words. Each was
  refused with its true page and line, also with `--join` and a map.
- 150 drawn tables, lists of exclusions and volumes in many scripts, with accents typed both ways,
  against Python's spellings. One sigma differed, before `ʕ`, with Python on an older Unicode.
- The limits: a word that occurs over 2³² times, a line numbered past 2³², and references of just 63
  bits and of 64, which are refused. An edition of 12 GB took 47 s and 37 MB.
- The time for Greek, Cyrillic, Devanagari, Gothic and Chinese text, a million accents on one letter,
  and 500,000 words with the same long start. None took over 2 s.
- 192 runs under strace, set to fail a real system call such as a read, write, sync or rename. Not all
  reached that call, and 43 failed. None hung, exited with 0 and a wrong answer, or failed and changed
  the old `--out`.
- The same bytes without AVX-512 (under valgrind), after a pause of 70 s, from a pipe that gave a byte
  at a time, and to a terminal, a socket or a non-blocking pipe. A pipe may stall for 130 s.
- Odd file names, `..` after a link, folders outside /tmp, odd values of `--memory` and `$TMPDIR`, and
  malformed numbers in the map.
