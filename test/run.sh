#!/bin/sh
# Tests the output and exit codes of the built program, $PROGRAM. It runs in an empty folder.
set -eu

# Runs a command, saves what it prints in the files out and err, and checks its exit code.
expect_exit() {
  expected_code=$1
  shift
  code=0
  "$@" > out 2> err || code=$?
  if [ "$code" != "$expected_code" ]; then
    echo "$*: expected exit code $expected_code, but got $code: $(cat err)"
    exit 1
  fi
}

expect_text() {
  grep -qF -- "$2" "$1" || { echo "expected '$2' in $1, but got: $(cat "$1")"; exit 1; }
}

printf 'characters osaka\nrange E000-E0FF\n\ncode E000 たか\n#.\n.#\n' > source.txt
expect_exit 0 "$PROGRAM" build source.txt -o built
expect_exit 0 "$PROGRAM" show built
diff source.txt out

# This is the example in README.md.
example=$(dirname "$0")/../example
mkdir -p tokyo/documents osaka/documents
"$PROGRAM" build "$example/tokyo.txt" -o tokyo/characters.gjc
"$PROGRAM" build "$example/osaka.txt" -o osaka/characters.gjc
"$PROGRAM" build "$example/account.txt" -o osaka/documents/account.gjd
"$PROGRAM" build "$example/letter.txt" -o osaka/documents/letter.gjd
expect_exit 1 "$PROGRAM" merge tokyo osaka -o merged
expect_text out 'held back letter.gjd: no shape is known for E0A0'
expect_text out '6 dots differ'
cp out review.txt
expect_exit 0 "$PROGRAM" show merged/documents/osaka/account.gjd
expect_text out '{E000}橋 太郎'
expect_text out '{E002}田 花子'
cmp osaka/documents/letter.gjd merged/held/osaka/documents/letter.gjd

# This is README.md's round of deciding.
grep undecided review.txt | sed s/undecided/same/ > seen.txt
expect_exit 1 "$PROGRAM" merge tokyo osaka -o decided --decisions seen.txt
expect_text out '  E002 replaced by E001: 0 uses'
expect_text out '0 pairs of similar shapes'
expect_exit 0 "$PROGRAM" show decided/replaced/osaka.gjc
expect_text out 'code E002 つち ど'

# An office's decisions.txt that can't be read isn't taken for a missing one.
for make in 'ln -s nowhere' 'ln -s ../seen.txt' mkdir; do
  for office in tokyo osaka; do
    $make $office/decisions.txt
    expect_exit 2 "$PROGRAM" merge tokyo osaka -o refused
    expect_text err "gaiji: $office/decisions.txt: "
    test ! -e refused
    rm -r $office/decisions.txt
  done
done

# A later merge carries the held folder over, unless it's named, by whatever path.
expect_exit 1 "$PROGRAM" merge merged -o again
diff -r merged/held again/held
"$PROGRAM" show again/held/osaka/characters.gjc > drawn.txt
printf 'code E0A0\n#\n' >> drawn.txt
"$PROGRAM" build drawn.txt -o again/held/osaka/characters.gjc
ln -s again/held/osaka alias
for path in alias "$PWD/again/held/osaka" again/held/osaka/documents/..; do
  expect_exit 0 "$PROGRAM" merge again "$path" -o released
  test ! -e released/held
  test -e released/documents/osaka/letter.gjd
  rm -r released
done

# Offices may share a merged name, but one folder isn't merged twice, by whatever path.
cp -R again twin
expect_exit 1 "$PROGRAM" merge again twin -o both
ln -s twin twin-alias
for path in twin-alias "$PWD/twin" twin/documents/..; do
  expect_exit 2 "$PROGRAM" merge again twin "$path" -o refused
  expect_text err 'its documents are also among those of twin'
  test ! -e refused
done

# A link in held/ that can't be followed may stand for documents, so it isn't passed over.
for target in nowhere ../../merged/held/osaka; do
  ln -s "$target" again/held/odd
  expect_exit 2 "$PROGRAM" merge again -o refused
  expect_text err 'again/held/odd: '
  rm again/held/odd
done

# One that's on the command line is an office like any other.
mv again/held/osaka moved
ln -s ../../moved again/held/osaka
expect_exit 0 "$PROGRAM" merge again again/held/osaka -o released

# An office is swapped for a fresh copy in mid-merge. Decisions are read after the characters and
# before the documents, so a pipe of them holds the merge at that point.
cp -R osaka swapped
cp -R osaka fresh
printf 'characters osaka\nrange E000-E0FF\ncode E000\n#\n' > fresh.txt
"$PROGRAM" build fresh.txt -o fresh/characters.gjc
mkfifo pause
timeout 60 sh -c 'exec > pause; mv swapped stale; mv fresh swapped' &
expect_exit 2 "$PROGRAM" merge tokyo swapped -o refused --decisions pause
wait
expect_text err 'gaiji: swapped/characters.gjc: it changed during the merge'
test ! -e refused
test ! -e .partial-tree-of-refused

# Losing the output doesn't pass for a merge that was refused.
if [ -w /dev/full ]; then
  expect_exit 3 sh -c '"$PROGRAM" merge tokyo osaka -o unprinted > /dev/full'
  cmp merged/report.txt unprinted/report.txt
fi

# A link or a pipe among the documents is neither read nor passed over.
for make in 'ln -s account.gjd' mkfifo; do
  for office in osaka merged/held/osaka; do
    $make $office/documents/odd
    expect_exit 2 "$PROGRAM" merge tokyo "${office%%/*}" -o refused
    expect_text err "gaiji: $office/documents/odd: "
    test ! -e refused
    rm $office/documents/odd
  done
done

expect_exit 2 "$PROGRAM" show missing
expect_text err 'no such file or folder'

expect_exit 0 "$PROGRAM" --help
expect_text out usage
