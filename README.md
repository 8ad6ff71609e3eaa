# gaiji

Some Japanese names are written with characters that no standard set has. Each office of a brokerage
has drawn its own (*gaiji*) and given them private codes, so one code now means different shapes in
different offices. This program merges the branches' characters into the head office's, and rewrites
their documents so that every customer's name keeps its shape.

One stroke can tell two names apart. So characters merge only if their bitmaps are identical, or if a
reviewer has decided that they're the same. Shapes that are merely alike are printed side by side for
review. The head office's codes never change. A document that uses a code with no known shape is held
back, and is never given a substitute.

Run `stet build` to write the program to tmp/main, and put that on your PATH as `gaiji`.

    gaiji build SOURCE -o FILE             make a character file or a document from its text
    gaiji show FILE                        print either as text that build can read
    gaiji merge HEAD BRANCH... -o FOLDER   merge offices' folders into a new one
    gaiji review FILE                      print a character file's similar shapes

`merge` and `review` also take `--within PERCENT` and `--decisions FILE`.

The program exits with 0 if all was done, 1 if a merge held documents back or carried any over, 2 if the
command was refused or failed, and 3 if a merge was saved but couldn't be printed.

## A merge from start to end

Run these commands in an empty folder that has a copy of example/. Tokyo is the head office, and Osaka
is a branch.

**1. Make the offices.** An office is a folder that has the file characters.gjc and the folder documents.
Both kinds of file are binary, and `build` makes them from text. Braces hold a private code.

```console
$ mkdir -p tokyo/documents osaka/documents
$ gaiji build example/tokyo.txt -o tokyo/characters.gjc
$ gaiji build example/osaka.txt -o osaka/characters.gjc
$ gaiji build example/account.txt -o osaka/documents/account.gjd
$ gaiji build example/letter.txt -o osaka/documents/letter.gjd
$ gaiji show osaka/documents/account.gjd
document osaka
口座 1001
{E001}橋 太郎
{E000}田 花子
```

**2. Make a trial merge.** It prints a summary, and then each pair of similar shapes. It exits with 1,
because the letter uses a code that Osaka never drew.

```console
$ gaiji merge tokyo osaka -o trial > review.txt
$ echo $?
1
$ cat review.txt
merged-0d93b93450c3: 4 characters
tokyo: 2 characters, 0 renumbered; 0 documents rewritten, 0 held back
osaka: 3 characters, 3 renumbered; 1 document rewritten, 1 held back
  held back letter.gjd: no shape is known for E0A0

1 pair of similar shapes to review
The third picture lays one over the other: + is ink in both, and L or R in just one.

6 dots differ
  left:  E001 つち, tokyo's E001
  right: E003 つち ど, osaka's E002
  undecided 34e0a5131bbe 705e5eb8db4c
  ................  ................  ................
  .......#........  .......#...#....  .......+...R....
  .......#........  .......#....#...  .......+....R...
  .......#........  .......#.....#..  .......+.....R..
  .......#........  .......#........  .......+........
  .......#........  .......#........  .......+........
  ..###########...  ..###########...  ..+++++++++++...
  .......#........  .......#........  .......+........
  .......#........  .......#........  .......+........
  .......#...#....  .......#........  .......+...L....
  .......#....#...  .......#........  .......+....L...
  .......#.....#..  .......#........  .......+.....L..
  .......#........  .......#........  .......+........
  .......#........  .......#........  .......+........
  ###############.  ###############.  +++++++++++++++.
  ................  ................  ................
```

**3. Decide about each pair.** Copy the `undecided` lines into a file, and change each `undecided` to
`same` or `different`. Here, say that the two drawings of 土 are the same.

```console
$ grep '^  undecided' review.txt | sed 's/undecided/same/' > seen.txt
$ cat seen.txt
  same 34e0a5131bbe 705e5eb8db4c
```

**4. Merge by those decisions.** Start from the offices' folders again, since both shapes already have
codes in the trial. Osaka's 土 is now replaced by Tokyo's, and the summary says how often that code occurs
in the records and paths of Osaka's rewritten documents.

```console
$ gaiji merge tokyo osaka -o merged --decisions seen.txt
merged-3e51d72c4feb: 3 characters
tokyo: 2 characters, 0 renumbered; 0 documents rewritten, 0 held back
osaka: 3 characters, 3 renumbered; 1 document rewritten, 1 held back
  E002 replaced by E001: 0 uses
  held back letter.gjd: no shape is known for E0A0

0 pairs of similar shapes to review
$ gaiji show merged/documents/osaka/account.gjd
document merged-3e51d72c4feb
口座 1001
{E000}橋 太郎
{E002}田 花子
```

The account has new codes for the same shapes. Its 高 was identical to Tokyo's, so it took Tokyo's E000.
Its 吉 was new, so it took the first free code, E002.

**5. Release the held letter.** It's in merged/held/osaka, with Osaka's own characters. Draw the missing
shape there, and then merge that folder as a branch of the merged one. This merge holds nothing back, so
it exits with 0.

```console
$ gaiji show merged/held/osaka/characters.gjc > drawn.txt
$ printf 'code E0A0 なべ\n#.#\n.#.\n###\n' >> drawn.txt
$ gaiji build drawn.txt -o merged/held/osaka/characters.gjc
$ gaiji merge merged merged/held/osaka -o final
merged-86e1fb1abcb4: 4 characters
merged-3e51d72c4feb: 3 characters, 0 renumbered; 1 document rewritten, 0 held back
osaka: 4 characters, 4 renumbered; 1 document rewritten, 0 held back
  E002 replaced by E001: 1 use

0 pairs of similar shapes to review
$ echo $?
0
$ gaiji show final/documents/osaka/letter.gjd
document merged-86e1fb1abcb4
{E001}井 一郎 様
渡{E003} 次郎 様
```

## The new folder, and later merges

| In the new folder | What it is |
|-|-|
| characters.gjc | The merged characters |
| documents/ | The head office's documents, with each branch's in a folder of its name |
| held/OFFICE/ | The documents that were held back or carried over, unchanged, with that office's characters |
| codes.tsv | Each office's old and new codes |
| report.txt | The summary, with each replaced character, and why each document was held back |
| decisions.txt | Each decision that was read, once, if there were any |
| replaced/OFFICE.gjc | That office's replaced characters as they were, if it had any |

The new folder is an office too, so use it as the head of any later merge. A held folder that you don't
name on that command line is *carried over* unchanged, even if its shapes have been drawn.

A private code in the name of a file or a folder below documents/ counts as one in a record does. It's
renumbered, or else it holds the document back.

Two offices can't have the same name, unless it's a merged one, which is `merged-` and 12 hex digits.
Offices that take up the merged characters share that name, and you can merge them like any others.
NOTES.md has the finer rules about names, held folders and refusals.

Take care over two things:

- **Leave the offices alone during a merge.** If the characters.gjc of one that's merged or carried over
  has changed by the time that all documents are read, the merge is refused, and names that file. Other
  changes, such as a document that's added, may go unnoticed.
- **Never move a document from one office to another,** even if they have one name. Its codes may mean
  other shapes there, and a merge can't tell.

## Reviewing and deciding

Two shapes are similar if at most 20% of their inked dots are in only one of them,
allowing for a slide of one dot. A dot that's inked in both counts twice. `--within PERCENT` changes
the limit for `merge` or `review`. Similar shapes keep separate codes until you decide otherwise.

A pair's `undecided` line has its two shapes' *marks*. A mark is the first 12 lowercase hex digits of
the SHA-256 of a shape's width, height and dots, as a character file stores them.

A file of decisions has lines of `same` or `different` with two marks, and `keep` with one. Extra white
space, blank lines, lines that start with `//`, and lines that have just `undecided` and two marks are
skipped. A line ends with LF, CRLF or a lone CR.

Marks that `same` joins, directly or through others, form a group, even by way of a mark that no office
has. A group keeps the head office's shape, or else its first in the order of the branches and of their
files. Its other shapes are replaced, as if the branch had drawn the kept one. Held folders keep their
own bitmaps. A review leaves out a pair within one group, or whose groups have a `different` between them.

To choose which branch's drawing a group keeps, add a line with that one mark, anywhere among the decisions:

    same ba9876543210 0123456789ab
    keep 0123456789ab

A `keep` joins no marks, and settles no pair in a review. It has no effect on a merge in which no office
has its shape, but is still saved in decisions.txt. It can't replace a shape of the head office's.

A merge reads the decisions.txt of each office on its command line that has one, in that order, and
then each `--decisions` file in turn. A carried folder's isn't read. So later merges and releases that
name a merged folder, as the head or as a branch, go by the same decisions. They don't carry its
replaced/ over, so keep that for the old bitmaps. If a saved `keep`'s shape first arrives when the merged
head already has another of its group, that merge is refused. Then take the `keep` out of each
decisions.txt that has it, or merge again from all the offices' folders.

A command is refused if its decisions can't be read. It's also refused, naming the first line by which
they're wrong, if:

- a line has any other form
- a `different` has both marks in one group
- two different marks of one group each have a `keep`, whether or not any office has those shapes
- a decision's mark fits two different bitmaps among those being merged or reviewed
- in a merge, one group has two different shapes of the head office's
- in a merge, an office has a `keep`'s shape, and the head office has another shape of that group

## The text that `build` reads

Codes are Unicode's private ones: E000-F8FF, F0000-FFFFD and 100000-10FFFD. Every other character
is standard, and means the same in every office.

A character file's text has its name, the ranges that the office may use, and then each code with any
readings and its bitmap, of up to 255 by 255 dots. Blank lines, and lines that start with `//`, are
skipped, but can't come between a bitmap's rows. A comment needs its own line, so a `code` line with `//`
anywhere in it is refused. A file that already has `//` in a reading is still shown and merged, but take
that out of `show`'s text before you build it.

    characters osaka
    range E000-E0FF

    code E000 つち ど
    ..#..
    .###.
    ..#.#
    #####

A document's text names the characters that it uses, and every line after that is a record. Braces
hold a character's number, so a brace itself is `{7B}`.

    document osaka
    {E000}井 一郎 様

## The binary files

A *varint* is unsigned LEB128, and other numbers are big-endian. A *text* is its length in bytes as
a varint, and then UTF-8. A *list* is its count as a varint, and then its items.

| Part | Layout |
|-|-|
| Character file | `GJC1`, the name as a text, a list of ranges, a list of characters, a checksum |
| Document | `GJD1`, its characters' name as a text, a list of records as texts, a checksum |
| Range | The first code and the last, in 4 bytes each |
| Character | The code in 4 bytes, the width and height in 1 each, the dots, a list of readings as texts |
| Dots | A bit each, row by row from the highest bit. Only the last byte is padded, with zeros |
| Checksum | The CRC-32 of all that comes before it, in 4 bytes |

## Limits and speed

- An office is refused if its documents folder or its characters.gjc is a link out of its folder. The
  message suggests editing package.stet, but just put the real folder or file there instead.
- A merge doesn't copy empty folders or modification times, nor stray files that lie outside documents/.
  It says nothing of them, so look before you delete the old folders.
- Many blank bitmaps flood `review`, since it prints every pair of them. To hide them, add a `same` with
  the blank's mark twice, which is what their `undecided` lines have.
- A mistyped `keep` has no effect, and nothing says so. Check the summary's `replaced by` lines.
- Large bitmaps of many sizes are slow to review. 2,000 that have 96 to 128 dots a side take about 7
  seconds, and under one second if they're all 128 by 128.
- Each document is held in memory while it's rewritten.

These times were measured on four cores, and a busy machine may take half as long again. Merging 7,000
shapes of 24 by 24 dots takes about half a second, and 20,000 decisions add less than a tenth of a second
to that. Merging 2,000 shapes that have 44 to 64 dots a side takes about a second. Using all 137,468
private codes at 24 by 24 takes three to four minutes, since the review compares every pair.

## What's proved

The compiler proves these for every input on which the work finishes. A rule's number is its number in
NOTES.md, and the comments above its claims in src/ give the same number.

**Decisions.** These cover the decisions that a command has read.

- Well-formed decisions are accepted exactly when they have none of the five conflicts that
  "Reviewing and deciding" lists.
- Before a merge, each branch is *redrawn* with the kept shapes. That changes a shape only into one that
  `same` decisions join to it, and changes no code or reading (rules 1 and 2). The head office isn't
  redrawn (rule 3).
- If any office in the merge has a `keep`'s shape, every office's characters in that group have that
  shape once the branches are redrawn (rule 10). Held folders keep their own bitmaps.
- Shapes that were decided `different`, or whose groups were, never get the same code (rule 2).
- If any of an office's characters are replaced, just those are saved as they were, with its name and
  ranges, in replaced/OFFICE.gjc (rule 1).

**Merging characters.** These are about the branches once they're redrawn.

- The characters are merged exactly when the head office's ranges have a free code for each new shape,
  and the new shapes take the lowest of those codes. Otherwise the whole merge is refused.
- The result keeps the head office's ranges, and each of its codes with its shape and readings (rule 3).
- It includes every branch's shapes, and each character's readings are at the code that it's given
  (rule 5).
- It adds only shapes that a branch drew, and no second code for a shape that's already there.
- Two bitmaps count as identical exactly when they have the same size and the same dots (rule 2).

**Documents.** These proofs start at the bytes that were read, and stop at the path and the bytes that are
handed over to be written.

- Each file that's listed in an office's documents folder is saved once, among that office's
  rewritten or held documents (rule 5).
- It's rewritten exactly when it can be read as a document, names its office's characters, and that
  office has a shape for every private code in its records and its path. Otherwise it keeps its path,
  and the bytes that are saved are those that were read (rule 4).
- The bytes of a rewritten one read back as a document with as many records. Drawn with the merged
  characters that are saved beside it, each has the standard characters and the custom shapes that
  it had in its own office, in the same order, except where `same` decisions join an old shape to its
  new one (rule 1). The head office's records don't change at all (rule 3).
- The same goes for each name in a rewritten one's path. One that isn't UTF-8 keeps its bytes.
- Each held folder that's found for carrying over has each of its listed documents saved once, with
  the same bytes and the same path below documents/ (rule 5).
- No two offices on the command line go by one name in the new folder.
- A merge succeeds only if, after its last document was read, each merged or carried office's
  characters.gjc was read again, and had the bytes that the merge had kept of it.
- A merge exits with 0 only if it saved no file under held/ (rule 9).

**Files and their text.**

- Documents and character files decode to what was encoded. If one byte of either is changed, it's
  refused (rule 6).
- `show` draws every bitmap dot for dot, at every size up to 255 by 255.
- If you edit `show`'s text and it builds, a character keeps its bitmap so long as you left its `code`
  line and rows alone (rule 8). Any line right below those rows has to be empty, or an unindented
  comment, `code` line or `range` line.

One more rule is checked as the program runs. It can change only the path after `-o`, by way of a
temporary file or folder beside it.

## What's only tested

Everything else is only tested. These are the parts that matter most.

- **Finding and reading the offices.** Tests show that every office on the command line is merged, with
  its own characters and all of its files, and that the bytes kept of a characters.gjc are those that its
  shapes were read from. They also check which name each office goes by, and that a name which can't be
  shared, or a folder that's given twice, is refused.
- **Reading decisions.** Tests show that every office's decisions.txt and each `--decisions` file is read,
  that each line is taken for the decision that it states, and that none is skipped wrongly. They check
  each shape's mark, the line that a refusal names, and the decisions.txt that's saved.
- **The choices that a merge makes.** Tests show that a group's shapes do get one code, and which shape it
  keeps when no `keep` applies. They check which new shape gets which code, the merged name, the order of
  readings, and that no other readings are added.
- **Carrying over.** Tests show that the held folders are found, that each gets its own name, and that the
  right characters are saved beside their documents.
- **Saving.** Tests show when saving is refused, and that the files are written. They show that a merged
  folder is whole or missing after a kill, a power cut, a failing disk or two merges at once (rule 7).
- **What's printed.** Tests check the summary with its reasons and its `replaced by` counts, codes.tsv,
  the counts in a refusal, and which refusal comes first. They check which similar pairs a review finds,
  leaves out and prints. They also check the exit codes, including that a merge which holds nothing back
  does exit with 0.
- **`show` and `build`.** Tests show that `show`'s text does build if no reading has `//`, and that it
  keeps its name, ranges and readings and gains no other codes. They show that rows with no `code` line,
  and comments on a `code` line, are refused. They check a document's text, and how both commands read,
  print and save.
- **The files.** Tests check which codes count as private, and that other kinds of damage are refused, such
  as a file that's cut short. Separate Python scripts check the binary layouts, for a large merge and for
  bitmaps of every width and height.

The tests also take random offices through chains of merges, in which missing shapes are drawn and held
documents are released. One replaces an office at each of a merge's file operations.

## Finding your way in the code

Start with `merge` in src/main.stet, which calls these steps in order.

| Module in src/ | What it does |
|-|-|
| offices, office_folder | They open the offices, and settle what each one goes by. |
| decision_files, decisions | They read the decisions, group the marks and find any conflict. |
| redrawing, replacing | They give each branch the shapes that its groups keep. |
| merging | It merges the characters. |
| saving, saving_offices, carrying | They write the new folder, whose paths are in layout. |
| rewriting, holding | They rewrite a document, or say why it's held back. |
| reports, review, similarity | They print the summary, and find and print similar shapes. |

A module's own tests are beside it. src/rules/ has the tests of whole merges and reviews, with a file for
each group of rules, and src/testing/ has their fixtures and slow models. The scripts in test/ run the
built program, and one of them runs the example above. To check everything, run `stet prove --thorough`
and then `stet test --thorough --scripts`.
