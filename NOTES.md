# Notes

## Open questions
- **Should an office's number also skip the folders that the head's documents/ already has?** Here it
  skips only the other offices' names. So a later merge's NAME-2 shares documents/NAME-2 with an
  earlier one's, though it may be another branch. No shape changes, but two documents at one path
  refuse that merge.

## What must always hold
1. Every name in a rewritten document, or in its path, looks just as it did in the office that
   wrote it, except where `same` decisions join its old shape to its new one. Each such replacement
   is reported, and its old bitmap is saved.
2. Two characters share a code only if their bitmaps are identical, dot for dot, or `same` decisions
   join them. Shapes that were decided `different`, in any merged office's decisions.txt or by
   `--decisions`, never share one.
3. A code in the head office's file keeps its shape, and its records don't change, whatever is decided.
4. A document that uses a code with no known shape is held back, and never given a substitute,
   whatever is decided.
5. No character and no document is lost. Each document of an office that's merged, including any that
   it held, is in the new folder exactly once: rewritten, or unchanged beside the characters that it
   came with. That holds whatever the offices are named.
6. A damaged file is never taken for a good one.
7. A merge leaves the offices' files alone, and its result appears whole or not at all.
8. `show`, an edit and `build` leave every bitmap that wasn't edited as it was.
9. A merge exits with 0 only if the new folder holds nothing back.
10. If an office that's merged has a `keep`'s shape, its whole group comes out with that shape, or
    the merge is refused. A `keep` joins no marks, and settles no pair.

## Other rules
- A document is a whole file, so one unknown code holds back all of its records.
- A branch never borrows the head office's shape. Its document is held back even if the head office
  has drawn the missing code.
- The standard set is all of Unicode but its private use areas.
- A refusal calls an office that shares a merged name by its number too, as NAME-2.
- An office that lies inside the documents folder of another, merged or carried, refuses the merge,
  since its documents would be saved twice.
- A name like `.partial-tree-of-x` among the documents refuses the merge.
- A new shape gets the lowest free code in the head office's ranges, in the order of the branches on
  the command line, and then of their files. The branches' ranges aren't carried over.
- If the free codes run out, the whole merge is refused.
- Characters that merge keep all their readings. Readings never decide whether they merge.
- Bitmaps of different sizes are never identical. The review stretches the smaller to compare them.
- A blank bitmap is a known shape like any other.
- If the head office has one shape at two codes, both stay. A branch that has that shape at one of
  those codes keeps the code, and its readings go there. Its other duplicates become one code.
- The head office's documents are checked, and held back, just as a branch's are.
- The merged characters are named by a fingerprint of their codes and shapes, and every rewritten
  document takes that name. A document that names other characters than its office's is held back.
  So none is rewritten twice, and no unknown code picks up a shape in a later merge. Between offices
  that share a name, only a document's folder says whose it is.
- A file among the documents that's damaged, or isn't a document, is held back too.
- A document has one reason: damage, or else another office's characters, or else its unknown codes.
  Those are listed once each, the path's first.
- The report escapes a file name's control characters, and any bytes that aren't UTF-8, as `\x{8d}`.
- The whole merge is refused if a character file is damaged, a documents folder is missing or has a
  link, a pipe or an unreadable file in it, or two documents, or a document and a folder, would be
  saved at one path.
- Whatever refuses a merge in an office's folder does so in a carried one, but its name may repeat.
  A link in held/ refuses it if it leads nowhere, or leads out of held/ and isn't itself on the
  command line. A plain file in held/ is ignored.
- A merge's own held folders are named first. Carried ones follow in the order of the command line,
  and then of their old folders' names, by bytes. They aren't in codes.tsv or the review.
- A carried folder's own held/ is carried too, after all the others.
- A held folder with no documents folder at all refuses the merge, as an office would. So do damaged
  characters beside an empty documents folder.
- A characters.gjc that's gone at the end of a merge refuses it, as one that has changed does. That
  goes for a held folder with no documents left, too.
- If renumbering makes a name too long for the disk, the merge is refused, and names the file.
- The merged folder has to be new, and outside every office's. Only its owner can read it, since it
  has customers' names.
- A merge leaves pairs of the head office's own characters out of its review, and `review` prints
  them all. Pairs that differ in the fewest dots come first.
- A refusal names the first line at which the decisions so far are wrong, in any of the ways. The
  files count in the order that they're read.
- A `keep` never replaces the head office's drawing, whichever office it comes from, so that merge is
  refused. That includes a saved `keep` whose shape first arrives in a later merge.
- A decisions.txt that's a folder, or a link that leads nowhere or out of the office, can't be read.
- A mark in capitals, or a comment after a decision or an undecided pair, is refused. A comment's own
  line needn't be UTF-8.
- `same` with one mark twice is a decision that joins nothing. `different` with one mark twice is refused.
- Two bitmaps that have one mark stay apart, and are reviewed as a pair, while no decision names it.
- If `--decisions` is given more than once, all of those files are read, in order.
- A `keep` whose mark fits two different bitmaps is refused, in a review too, as any decision is.
- A shape that only a carried folder has is in no office, so its `keep` has no effect until that
  folder is released.
- A later merge doesn't carry replaced/ over. It tells of one merge, as report.txt and codes.tsv do.
- `review` reads only the decisions that its command line names.
- `build` replaces its output, unless that's its source.
- A name or a reading is one word of standard, printable characters. A name has no slash or
  backslash, and doesn't start with a dot.
