# Reviews

## 2027-01-07, at b58f859 (after `--join`)

### Bug: a two-word spelling in the table silently misfiles both words
    printf 'my love\nI my selfe come\n' > a
    printf 'myself: myselfe, my selfe\n' > t
    concord a -s t

- **The right answer** is to refuse line 1 of the table, with 1, as it does `today: to-day`. NOTES.md
  says that each item of the table "has to be one word, or the file is refused". README.md and `--help`
  separate the table's items with commas, and only the exclusions are said to allow spaces.
- **The program** exits with 0, and prints `myself (3): 1.1.1 1.1.2 1.1.2`. Every `my` in the edition
  is now under `myself`, and `my` has no entry. `today: to day` does the same to every `to` and `day`.
  Such spellings are common in old texts.
- One test, in src/editorial.tests, has the line `love: luv loue`, so spaces may have been allowed on
  purpose. Nothing tells the editor so.

### For the owner to decide
Each of these was seen, and could hurt a user. None breaks a written rule.

Gaps that README.md or NOTES.md names:
1. `concord a > a` loses the volume, and `concord a >> a 2>&1` adds the refusal to it.
2. `--join` can list a word that nobody wrote, with no warning. Without a map,
   `con-\n\fTHE TITLE\ncordance` gives `conthe`. With page 2 skipped, `con-\n\fcordance\n\fChapter`
   gives `conchapter`. As with `selflove`, `pre-\nand post-war` gives `preand`.
3. `--join` leaves `con` and `cordance` apart if a rule over the footnotes comes between them, or if
   the line ends with a soft hyphen (U+00AD).
4. Turkish `Işık` and `ışık` are two headwords, and so is a character with and without a variation
   selector.
5. A last page with only a running head can clash with another page, and the map is then refused.

Others:

6. UTF-16 with no byte-order mark passes for UTF-8 if its text is all ASCII. `love` is listed as `e`,
   `l`, `o` and `v`, and the exit code is 0.
7. A file whose lines end only with carriage returns is one line. So a volume's words are all on line
   1, and a list of exclusions that begins with a comment excludes nothing.
8. A pipe that ends early, as `<(zcat damaged.gz)` does, passes for a short volume, with exit code 0.

### What was tried, and found right
- 46,000 drawn editions, against a model written for this review: with and without `--join` and maps,
  with tables and exclusions, on one to seven cores, and from `-m 8` up. They had odd characters and
  near misses at the edges of the 16K windows, and words and gaps longer than a window.
- The 620 MB bench edition with broken words, which gave the same bytes from 1M to 1G, on 1 to 255
  cores, printed or saved, to a reader that stalled for 70 s, and saved by two runs at once.
- Every Unicode character on both sides of a break, 100,000 volumes, 5 million headwords, a word in 5
  million parts, 30 million pages and a table of a million lines. None panicked or took over 3 s.
- Signals, `nohup`, limits on file size and open files, and a full or closed output. No failed run
  exited with 0 or changed the old `--out`. SIGKILL and SIGQUIT leave a hidden draft until the next run.
- Links, pipes for every input, the same volume twice, and its own output as a volume. A volume that's
  cut short while it's read is refused, and one that's replaced is read as it was.
