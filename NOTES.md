# Notes

## Open questions
- **Is a document a file, or one record of a file?** Here it's a file, so one unknown code holds
  back all of that file's records.
- **May a branch's document use a code that only the head office has drawn?** Here it may not.
  Nothing shows that the branch meant the head office's shape, so the document is held back.
- **What is the company's standard set?** Here it's all of Unicode but its private use areas.
- **Should a reviewer be able to merge two shapes that differ?** The spec only asks to print them,
  so there's no such option.

## What must always hold
1. Every name in a rewritten document looks just as it did in the office that wrote it.
2. Two characters share a code only if their bitmaps are identical, dot for dot.
3. A code in the head office's file keeps its shape.
4. A document that uses a code with no known shape is held back, and never given a substitute.
5. No character and no document is lost: each document is either rewritten or held back unchanged.
6. A damaged file is never taken for a good one.
7. A merge leaves the offices' files alone, and its result appears whole or not at all.
