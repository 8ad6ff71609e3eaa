# Reviews

## 2027-01-08, at 9ca53b1: no bug found

### What I tried, all on the built program
- 10,000 random merges, in chains of four, against a separate Python model: `same`, `different` and
  `keep`, saved decisions, releases, carried folders, full ranges, and codes in paths. The 7,342 that
  were accepted matched byte for byte in every file but report.txt, of which I compared the
  `replaced by` lines. The rest were rightly refused, and a conflict named the right line.
- 150 reviews of mixed sizes against a plain model, and 500 documents of odd characters through `show`
  and `build`.
- Odd file names (Shift JIS with a backslash byte, 255 bytes, newlines), and decisions with a BOM, CRLF,
  full-width spaces, in UTF-16, cut short or from a pipe.
- A document cut at every length, offices reached through links and `..`, an output inside an office,
  a full standard output, a kill in mid-merge, and two merges into one folder.
- 100,000 documents (5 s), one of 3 million records (2 s), 300 offices, and all 137,468 codes.

### For the owner to decide
Each of these is allowed by README.md, NOTES.md or a ticket, but could hurt. I saw each one. A, B and C
stand for marks: tokyo's, osaka's and kobe's E000.

1. **A branch's decisions.txt is ignored without a word, even its `different` lines.** Merge
   `osaka kobe -o west` with `different B C`, and then `tokyo west -o all` with `same B C`. The two shapes
   get one code, and the `different` isn't in all/decisions.txt. With west as the head, that `same` would
   be refused. A branch's `same` is forgotten too, so releasing its held folder brings a replaced drawing
   back under a new code. Passing `--decisions west/decisions.txt` avoids both. Should a merge read that
   file, or warn of it?
2. **A mistyped `keep` leaves the slip in customers' names, with no warning.** With `same B C`, and
   `keep C` with its last digit wrong, the clean C is replaced by B. The ticket says that an unused `keep`
   has no effect. Should the summary list the unused ones?
3. **A `keep` can't mend the head office's drawing, and one that comes too late blocks a release.**
   `same A B` with `keep B` is refused, as NOTES.md's open question says. Also, merge all three with
   `same B C` into m1, while kobe has a document held. `merge m1 -o m2` with `keep C` is accepted, changes
   nothing and saves the line. `merge m2 m2/held/kobe` is then refused until that line is taken out.
4. **Whatever follows `undecided` or `//` on a line is skipped, even a decision.** So
   `undecided A Bkeep C`, from adding to a file with no last newline, drops the `keep` silently. A file
   with CR alone for its line ends is dropped whole, if it starts with either. Should an `undecided` line
   have to have just two marks?
5. **Large bitmaps of many sizes are slow to review.** 4,000 random shapes of 200 to 255 dots a side take
   160 s, against 17 s if all are 255 by 255. 2,000 of 96 to 128 take 11 s, against 1 s. The folder is saved
   first, and custom characters are seldom so large, so I don't count it as a bug.

Two of README.md's times were longer on this machine's four cores: 1.5 s for 2,000 shapes of 44 to 64
dots, where it says under one, and 250 s for all the codes at 24 by 24, where it says about 90.

## 2027-01-08, at 3a1c245: two narrow bugs, each of which puts a wrong shape in a name

### Bugs, worst first
1. **README.md's advice for a held office that has the new folder's name can give one customer another's
   character.** Let M be the name of `merged`, from README.md's example without its documents.
   - kobe has a copy of merged/characters.gjc, and draws E004 よし on it: E002's bitmap, with one more
     dot. Its letter.gjd is `{E004}田 {E005}`, and E005 has no shape.
   - merged/documents/note.gjd is `{E004}橋`, and E004 has no shape there. Both documents name M.
   - Run `gaiji merge kobe -o kobe-alone`, as README.md says to for a copy. Then run
     `gaiji merge merged kobe-alone -o m2 --decisions same.txt`, with `same b6ff4dba876f d015d68f8bf8`
     for the two よし. That adds no shape, so m2 is named M. It holds the note for E004 in held/M, and
     the letter for E005 in held/M-2.
   - Releasing either is refused: `two offices are named M`. So do as README.md says for that refusal:
     draw the missing E004 たか and E005 in m2/characters.gjc, move the held documents into m2/documents,
     and run `gaiji merge m2 -o m3`.

   The letter should begin with よし, which is E002, by rule 1 of NOTES.md. It comes out as `{E004}田`,
   which is now たか, with exit 0 and no warning. README.md does say, further down, never to move documents
   between copies that have each had shapes drawn. But it gives this advice with no such condition, and
   m2's summary doesn't show that held/M-2 has a shape that m2 lacks.
2. **An office that's replaced during a merge has its new documents rewritten with its old shapes.** Give
   tokyo 20,000 documents. Give osaka and new the name osaka, a different bitmap each at E000, and a
   document each that uses it. Start `gaiji merge tokyo osaka -o m`, and when .partial-tree-of-m appears,
   run `mv osaka old; mv new osaka`, as when a branch's fresh copy arrives.

   By rule 1, m should have the old document with the old shape, or the new with the new, or the merge
   should be refused. It has the new document with the old shape, with exit 0 and no warning. This needs a
   code's shape to change in the seconds that a merge takes, but nothing tells a user to keep the offices still.

### What else I tried, all on the built program, and found right
- Every Unicode character through `show`, `build` and a merge. Variation selectors, half-width kana and
  rare kanji as names and readings. Paths that are renumbered to 10FE00-10FEFF, and then merged again.
- 5,000 character files and 20,000 documents that were altered, and given good checksums. None panicked.
- Hidden files, names that differ only in case or normalization, folders 1,500 deep, one office inside
  another, odd names after `-o`, and repeated or misplaced options.
- 16 file descriptors, a write that fails partway, INT, TERM and HUP while saving and reviewing, and a
  standard output that's closed, non-blocking or unread for 200 s. A document that's renamed in mid-merge
  refuses it.
- 50,000 folders (4 s), 50,000 held documents, 3,000 held folders, a record of 120 MB, a stray file of
  2.5 GB, 60,000 ranges, 300,000 chained decisions, and 6,400 shapes of 8 to 48 dots a side (10 s).

### For the owner to decide
1. **Offices that take up the merged characters, and draw nothing, can't be merged again.** Give kobe a
   copy of merged/characters.gjc and a new document. `merge merged kobe` is refused for their one name, and
   merging kobe by itself first leaves that name as it was. Only moving documents by hand is left.
2. **Some things are left out of the new folder with exit 0 and no word:** a document that's added during
   the merge, one that lies in held/osaka/ beside an empty documents folder, and a customer's empty folder.
   Documents also lose their modification times. Each matters once the old folders are deleted.
3. **Blank slots flood `review`.** A head office with 1,880 codes of 24 by 24 dots, 1,580 of them still
   blank, gives 1,247,410 pairs: 2.5 GB in 30 s, which come before any real pair. A merge leaves them out.
   `same` with the blank's mark twice hides them, but a user wouldn't guess that.
4. **A comment on a `code` line becomes readings.** `code E000 たか // 高橋様 check` builds with four
   readings, and a merge keeps all readings. After a decision, such a comment is refused.
5. **An office whose documents or characters.gjc is a link to outside its folder is refused,** with advice
   to edit package.stet, which a user can't follow. README.md and NOTES.md don't give that rule.
