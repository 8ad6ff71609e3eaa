# gaiji

Merges branch offices' custom Japanese characters (*gaiji*) into the head office's, and rewrites
their documents so that every customer's name keeps its shape. Characters merge only if their
bitmaps are identical, and shapes that are merely alike are printed side by side for review. A
document that uses a code with no known shape is held back.

`stet build` writes the program to tmp/main. Put it on your PATH as `gaiji`.

    gaiji build SOURCE -o FILE             make a character file or a document from its text
    gaiji show FILE                        print either as text that build can read
    gaiji merge HEAD BRANCH... -o FOLDER   merge offices' folders into a new one
    gaiji review FILE                      print a character file's similar shapes

It exits with 0 if all was done, 1 if a merge held documents back or carried any over, 2 if the
command was refused or failed, and 3 if a merge was saved but couldn't be printed.

## An example

An office is a folder that has the file characters.gjc and the folder documents.

    mkdir -p tokyo/documents osaka/documents
    gaiji build example/tokyo.txt -o tokyo/characters.gjc
    gaiji build example/osaka.txt -o osaka/characters.gjc
    gaiji build example/account.txt -o osaka/documents/account.gjd
    gaiji build example/letter.txt -o osaka/documents/letter.gjd
    gaiji merge tokyo osaka -o merged
    gaiji show merged/documents/osaka/account.gjd

The merge prints this:

    merged-0d93b93450c3: 4 characters
    tokyo: 2 characters, 0 renumbered; 0 documents rewritten, 0 held back
    osaka: 3 characters, 3 renumbered; 1 document rewritten, 1 held back
      held back letter.gjd: no shape is known for E0A0

    1 pair of similar shapes to review
    The third picture lays one over the other: + is ink in both, and L or R in just one.

    6 dots differ
      left:  E001 つち, tokyo's E001
      right: E003 つち ど, osaka's E002
      ................  ................  ................
      .......#........  .......#...#....  .......+...R....
      .......#........  .......#....#...  .......+....R...
      .......#........  .......#.....#..  .......+.....R..
      .......#........  .......#........  .......+........
      .......#........  .......#........  .......+........
      ..###########...  ..###########...  ..+++++++++++...
      .......#........  .......#........  .......+........
      .......#........  .......#........  .......+........
      .......#...#....  .......#........  .......+...L....
      .......#....#...  .......#........  .......+....L...
      .......#.....#..  .......#........  .......+.....L..
      .......#........  .......#........  .......+........
      .......#........  .......#........  .......+........
      ###############.  ###############.  +++++++++++++++.
      ................  ................  ................

| In the new folder | What it is |
|-|-|
| characters.gjc | The merged characters |
| documents/ | The head office's documents, with each branch's in a folder of its name |
| held/OFFICE/ | The documents that were held back or carried over, unchanged, with that office's characters |
| codes.tsv | Each office's old and new codes |
| report.txt | The summary, with the reason that each document was held back |

A private code in the name of a file or a folder below documents/ counts as one in a record does: it's
renumbered, or holds the document back. A held document keeps its old path, whose codes the summary
writes like `{E000}`. A name that isn't valid UTF-8 has no codes, and stays as it is.

The new folder is an office too, so use it as the head of any later merge. To release held
documents, draw the missing shapes in their characters.gjc (`show`, edit, `build`), and merge again:

    gaiji merge merged merged/held/osaka -o merged-again

That command is refused if the held office has the new folder's own name, which happens when a merge
adds no shape to an earlier merge's. Then draw the shapes in the new folder's characters.gjc instead,
move the held documents into its documents folder, and merge that.

A held folder that you don't name is carried over, unchanged, even if its shapes have been drawn. So
`gaiji merge merged -o again` exits with 1, and its summary ends like this:

    held/osaka: 1 document carried over
      held back letter.gjd: no shape is known for E0A0

Once nothing is missing, the reason is `it's ready to be released`. If held/osaka is taken, the folder
becomes held/osaka-2, held/osaka-3 and so on. Those still have osaka's name inside, so release them
one merge at a time. A held folder with no documents left is dropped.

Offices that have each drawn more shapes on a copy of a merged file share its name too, though their
new codes differ. Never move documents between those. Merge each by itself first, as in
`gaiji merge kobe -o kobe-alone`, which names it for its own shapes, and then merge the results.

**Reviewing.** Two shapes are similar if at most 20% of their inked dots are in only one of them,
allowing for a slide of one dot. A dot that's inked in both counts twice. `--within PERCENT` changes
the limit for `merge` or `review`. Similar shapes always keep separate codes. If you decide that two
are one character, copy one bitmap over the other in the branch's file, and redo the merge.

## The text that `build` reads

Codes are Unicode's private ones: E000-F8FF, F0000-FFFFD and 100000-10FFFD. A character file's text
has its name, the ranges that the office may use, and then each code with any readings and its
bitmap, of up to 255 by 255 dots. Blank lines, and lines that start with `//`, are skipped, but can't
come between a bitmap's rows.

    characters osaka
    range E000-E0FF

    code E000 つち ど
    ..#..
    .###.
    ..#.#
    #####

A document's text names the characters that it uses, and every line after that is a record. Braces
hold a character's number, so a brace itself is `{7B}`.

    document osaka
    {E000}井 一郎 様

## The binary files

A *varint* is unsigned LEB128, and other numbers are big-endian. A *text* is its length in bytes as
a varint, and then UTF-8. A *list* is its count as a varint, and then its items.

| Part | Layout |
|-|-|
| Character file | `GJC1`, the name as a text, a list of ranges, a list of characters, a checksum |
| Document | `GJD1`, its characters' name as a text, a list of records as texts, a checksum |
| Range | The first code and the last, in 4 bytes each |
| Character | The code in 4 bytes, the width and height in 1 each, the dots, a list of readings as texts |
| Dots | A bit each, row by row from the highest bit. Only the last byte is padded, with zeros |
| Checksum | The CRC-32 of all that comes before it, in 4 bytes |

## What's proved, and what's tested

These are proved for every input on which the work finishes.

**Merging characters**

- It succeeds exactly when the head office's ranges have a free code for each new shape, and the
  new shapes take the lowest of those codes.
- It keeps the head office's ranges, and each of its codes with its shape and readings.
- It includes every branch's shapes, and each character's readings are at the code that it's given.
- It adds only shapes that a branch drew, and no second code for a shape that's already there.
- Two bitmaps count as identical exactly when they have the same size and the same dots.

Only tested: which of the new shapes gets which code, that no other readings are added, the order
of readings, the counts in a refusal, and making the merged name.

**Documents**

- Each file that's listed in an office's documents folder is saved once, among that office's
  rewritten or held documents.
- It's rewritten exactly when it can be read as a document, names its office's characters, and that
  office has a shape for every private code in its records and its path. Otherwise it keeps its path,
  and the bytes that are saved are those that were read.
- The bytes of a rewritten one read back as a document with as many records. Drawn with the merged
  characters that are saved beside it, each has the standard characters and the custom shapes that
  it had in its own office, in the same order. The head office's records don't change at all.
- Each name in a rewritten one's path looks as it did too, or keeps its bytes if it isn't UTF-8.
- Each held folder that's found for carrying over has each of its listed documents saved once, with
  the same bytes and the same path below documents/.
- A merge exits with 0 only if it saved no file under held/.

The proof starts at the bytes that were read, and stops at the path and the bytes that are handed
over to be written. Only tested: when saving is refused, opening the right folder, listing all of
its files, writing them, finding the held folders and giving each its own name, and saving the right
characters beside held or carried documents. That includes a merged folder being whole or missing
after a kill, a power cut or a failing disk, and two merges at once. Offices that are drawn at random
are also taken through chains of merges, with releases and both kinds of redrawing above.

**Files and their text**

- Documents and character files decode to what was encoded. If one byte of either is changed, it's
  refused.
- `show` draws every bitmap dot for dot, at every size up to 255 by 255. If an edited text builds a
  character file, each code whose `code` line and rows were left as `show` printed them has the
  bitmap that it had. The line right below those rows, if there is one, has to be empty, or an
  unindented comment, `code` line or `range` line. Anything may come after that.

Only tested: that such a text does build, keeps its name, ranges and readings, and gains no other
codes; that rows with no `code` line are refused; a document's text; reading, printing and saving in
`show` and `build`; and other kinds of damage, such as a file that's cut short. So is that the files
have the layouts above, which separate Python scripts check for a large merge and for bitmaps of
every width and height.

**The rest** is only tested: which codes count as private, the reports, codes.tsv, the other exit
codes, that a merge which holds nothing back does exit with 0, and finding and printing similar shapes.

Checked at run time: the program can change only the path after `-o`, by way of a temporary file
or folder beside it.

On four cores, merging 7,000 shapes of 24 by 24 dots takes under a second, and so does merging 2,000
that have 44 to 64 dots a side. Using all 137,468 private codes takes about 90 seconds, since the
review compares every pair. Each document is held in memory while it's rewritten.
