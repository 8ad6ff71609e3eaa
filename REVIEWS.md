# Reviews

## 2027-01-08, at 9ca53b1: no bug found

### What I tried, all on the built program
- 10,000 random merges, in chains of four, against a separate Python model: `same`, `different` and
  `keep`, saved decisions, releases, carried folders, full ranges, and codes in paths. The 7,342 that
  were accepted matched byte for byte in every file but report.txt, of which I compared the
  `replaced by` lines. The rest were rightly refused, and a conflict named the right line.
- 150 reviews of mixed sizes against a plain model, and 500 documents of odd characters through `show`
  and `build`.
- Odd file names (Shift JIS with a backslash byte, 255 bytes, newlines), and decisions with a BOM, CRLF,
  full-width spaces, in UTF-16, cut short or from a pipe.
- A document cut at every length, offices reached through links and `..`, an output inside an office,
  a full standard output, a kill in mid-merge, and two merges into one folder.
- 100,000 documents (5 s), one of 3 million records (2 s), 300 offices, and all 137,468 codes.

### For the owner to decide
Each of these is allowed by README.md, NOTES.md or a ticket, but could hurt. I saw each one. A, B and C
stand for marks: tokyo's, osaka's and kobe's E000.

1. **A branch's decisions.txt is ignored without a word, even its `different` lines.** Merge
   `osaka kobe -o west` with `different B C`, and then `tokyo west -o all` with `same B C`. The two shapes
   get one code, and the `different` isn't in all/decisions.txt. With west as the head, that `same` would
   be refused. A branch's `same` is forgotten too, so releasing its held folder brings a replaced drawing
   back under a new code. Passing `--decisions west/decisions.txt` avoids both. Should a merge read that
   file, or warn of it?
2. **A mistyped `keep` leaves the slip in customers' names, with no warning.** With `same B C`, and
   `keep C` with its last digit wrong, the clean C is replaced by B. The ticket says that an unused `keep`
   has no effect. Should the summary list the unused ones?
3. **A `keep` can't mend the head office's drawing, and one that comes too late blocks a release.**
   `same A B` with `keep B` is refused, as NOTES.md's open question says. Also, merge all three with
   `same B C` into m1, while kobe has a document held. `merge m1 -o m2` with `keep C` is accepted, changes
   nothing and saves the line. `merge m2 m2/held/kobe` is then refused until that line is taken out.
4. **Whatever follows `undecided` or `//` on a line is skipped, even a decision.** So
   `undecided A Bkeep C`, from adding to a file with no last newline, drops the `keep` silently. A file
   with CR alone for its line ends is dropped whole, if it starts with either. Should an `undecided` line
   have to have just two marks?
5. **Large bitmaps of many sizes are slow to review.** 4,000 random shapes of 200 to 255 dots a side take
   160 s, against 17 s if all are 255 by 255. 2,000 of 96 to 128 take 11 s, against 1 s. The folder is saved
   first, and custom characters are seldom so large, so I don't count it as a bug.

Two of README.md's times were longer on this machine's four cores: 1.5 s for 2,000 shapes of 44 to 64
dots, where it says under one, and 250 s for all the codes at 24 by 24, where it says about 90.
