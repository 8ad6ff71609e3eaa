# Notes

## What must always hold
A comment above a claim gives its rule's number, so `grep -n "Rule 3" src/*.stet` finds the third's.

1. **A name keeps its shape.** Every name in a rewritten document, or in its path, looks just as it
   did in the office that wrote it, except where `same` decisions join its old shape to its new one.
   Each such replacement is reported, and its old bitmap is saved.
2. **Different shapes stay apart.** Two characters share a code only if their bitmaps are identical,
   dot for dot, or `same` decisions join them. Shapes that were decided `different`, in any merged
   office's decisions.txt or by `--decisions`, never share one.
3. **The head office is untouched.** A code in its file keeps its shape, and its records don't change,
   whatever is decided.
4. **An unknown code gets no substitute.** A document that uses a code with no known shape is held
   back, whatever is decided.
5. **Nothing is lost.** That goes for characters and for documents. Each document of an office that's
   merged, including any that it held, is in the new folder exactly once: rewritten, or unchanged
   beside the characters that it came with. That holds whatever the offices are named.
6. **Damage is noticed.** A damaged file is never taken for a good one.
7. **A merge is all or nothing.** It leaves the offices' files alone, and its result appears whole or
   not at all.
8. **An edit spares the other bitmaps.** `show`, an edit and `build` leave every bitmap that wasn't
   edited as it was.
9. **Exit code 0 means that nothing is held.** A merge exits with 0 only if the new folder holds
   nothing back.
10. **Every `keep` takes effect.** If an office that's merged has a `keep`'s shape, its whole group
    comes out with that shape, or the merge is refused. A `keep` joins no marks, and settles no pair.

## Other rules

### Characters
- A name or a reading is one word of standard, printable characters. A name has no slash or
  backslash, and doesn't start with a dot.
- A blank bitmap is a known shape like any other.
- New shapes take their codes in the order of the branches on the command line, and then of their
  files. The branches' ranges aren't carried over.
- Readings never decide whether characters merge.
- If the head office has one shape at two codes, a branch that has that shape at one of those codes
  keeps the code, and its readings go there. A branch's other duplicates become one code.
- The merged characters are named by a fingerprint of their codes and shapes, and every rewritten
  document takes that name. So none is rewritten twice, and no unknown code picks up a shape in a
  later merge.
- `build` replaces its output, unless that's its source.

### Held documents
- A document is held back whole, and for one reason: it's damaged or isn't a document, or else it names
  other characters than its office's, or else it has unknown codes. Those are listed once each, the
  path's first.
- Every office's documents, the head office's too, are checked against that office's own characters. A
  branch never borrows a shape that the head office has drawn for the missing code.
- A name in a path that isn't valid UTF-8 has no codes, and stays as it is.
- A held document keeps its old path. The summary writes that path's codes like `{E000}`, and escapes its
  control characters, and any bytes that aren't UTF-8, as `\x{8d}`.

### Carried folders
- The summary gives each carried folder a line like `held/osaka: 1 document carried over`, and then each
  document's reason. Once nothing is missing, that's `it's ready to be released`.
- A held folder with no documents left is dropped.
- If held/osaka is taken, a carried folder becomes held/osaka-2, held/osaka-3 and so on. Those still have
  osaka's name inside, so they're released one merge at a time, unless that's a merged name.
- A carried folder's own held/ is carried too. A plain file in held/ is ignored.
- A merge's own held folders are named first. Carried ones follow in the order of the command line,
  and then of their old folders' names, by bytes. Those that a carried folder held come last.
- A carried folder isn't in codes.tsv or the review. A shape that only it has is in no office, so its
  `keep` has no effect until that folder is released.

### Offices that share a name
- Each one's documents are read with its own characters, whether or not it has drawn more shapes since.
  A held folder that's released may share the name too.
- The first on the command line goes by the name, and the others by NAME-2, NAME-3 and so on. That applies
  in the summary, the review, refusals, codes.tsv, documents/, held/ and replaced/. The name inside a held
  or replaced file stays as it was.
- An office's number skips only the other offices' names. So a later merge's NAME-2 shares
  documents/NAME-2 with an earlier one's, though it may be another branch.

### What refuses a merge
- The merged folder has to be new, and outside every office's. Only its owner can read it, since it
  has customers' names.
- One folder can't be given twice, by whatever path.
- These refuse a merge, whether they're in an office or in a carried folder, even one with no documents
  left:
  - a characters.gjc that's missing or damaged, or has changed or gone by the end of the merge
  - a documents folder that's missing, or has a link, a pipe, an unreadable file or a name like
    `.partial-tree-of-x` in it
  - lying inside the documents folder of another, since its documents would be saved twice
  - a link in held/ that leads nowhere, or leads out of held/ and isn't itself on the command line
- A merge is refused if two documents, or a document and a folder, would be saved at one path, or if
  renumbering makes a name too long for the disk. The refusal names the file.

### Reviews and decisions
- A merge leaves pairs of the head office's own characters out of its review, and `review` prints
  them all. Pairs that differ in the fewest dots come first.
- To compare bitmaps of different sizes, a review stretches the smaller.
- Two bitmaps that have one mark stay apart, and are reviewed as a pair, while no decision names it.
- `review` reads only the decisions that its command line names.
- For the first wrong line, the files of decisions count in the order that they're read.
- A decisions.txt that's a folder, or a link that leads nowhere or out of the office, can't be read.
- A mark in capitals, or a comment after a decision or an undecided pair, is refused. A comment's own
  line needn't be UTF-8.
- `same` with one mark twice is a decision that joins nothing. `different` with one mark twice is refused.
