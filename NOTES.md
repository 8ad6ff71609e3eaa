# Notes

## Open questions
- **Is a document a file, or one record of a file?** Here it's a file, so one unknown code holds
  back all of that file's records.
- **May a branch's document use a code that only the head office has drawn?** Here it may not.
  Nothing shows that the branch meant the head office's shape, so the document is held back.
- **What is the company's standard set?** Here it's all of Unicode but its private use areas.
- **Should a reviewer be able to merge two shapes that differ?** The spec only asks to print them,
  so there's no such option. README.md says how to do it by redrawing one.
- **May a branch have the head office's name?** Here it may not. So if a merge adds no shape to an
  earlier one's, and holds back one of that head office's documents, its held folder can't be merged
  as a branch. Nor can branches that were given a merged file and drew more shapes on it. README.md
  has a way around each. The alternative is to tell offices apart by their folders, but then a
  document in the wrong folder would silently take that office's shapes.
- **Should a merge carry over what an earlier one held back?** Here it doesn't. With a merged folder
  as the head, it exits with 0 and doesn't mention that folder's held documents, so they're lost if
  someone then deletes it. The alternative is to copy and report them until they're released.
- **Should a private code in a file's name be renumbered?** Here only records are. So a file that's
  named for a customer keeps its old code, which may now be another shape. The alternatives are to
  rename the file, or to hold it back.
- **Should a name like `.partial-tree-of-x` among the documents stop the merge?** Here it does. That's
  what a killed merge leaves behind, and the file library won't save it. The alternatives are to
  skip it, or to hold it back under another name.

## What must always hold
1. Every name in a rewritten document looks just as it did in the office that wrote it.
2. Two characters share a code only if their bitmaps are identical, dot for dot.
3. A code in the head office's file keeps its shape.
4. A document that uses a code with no known shape is held back, and never given a substitute.
5. No character and no document is lost: each document is either rewritten or held back unchanged.
6. A damaged file is never taken for a good one.
7. A merge leaves the offices' files alone, and its result appears whole or not at all.
8. `show`, an edit and `build` leave every bitmap that wasn't edited as it was.

## Other rules
- A new shape gets the lowest free code in the head office's ranges, in the order of the branches on
  the command line, and then of their files. The branches' ranges aren't carried over.
- If the free codes run out, the whole merge is refused.
- Characters that merge keep all their readings. Readings never decide whether they merge.
- Bitmaps of different sizes are never identical. The review stretches the smaller to compare them.
- A blank bitmap is a known shape like any other.
- If the head office has one shape at two codes, both stay. A branch that has that shape at one of
  those codes keeps the code, and its readings go there. Its other duplicates become one code.
- The head office's documents are checked, and held back, just as a branch's are.
- The merged characters are named by a fingerprint of their codes and shapes, and every rewritten
  document takes that name. A document that names other characters than its office's is held back.
  So none is rewritten twice, and no unknown code picks up a shape in a later merge.
- A file among the documents that's damaged, or isn't a document, is held back too.
- The report escapes a file name's control characters, and any bytes that aren't UTF-8, as `\x{8d}`.
- The whole merge is refused if a character file is damaged, two offices have one name, a documents
  folder is missing or has a link, a pipe or an unreadable file in it, or two documents, or a document
  and a folder, would be saved at one path.
- The merged folder has to be new, and outside every office's. Only its owner can read it, since it
  has customers' names.
- A merge leaves pairs of the head office's own characters out of its review, and `review` prints
  them all. Pairs that differ in the fewest dots come first.
- `build` replaces its output, unless that's its source.
- A name or a reading is one word of standard, printable characters. A name has no slash or
  backslash, and doesn't start with a dot.
