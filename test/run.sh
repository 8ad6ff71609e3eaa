#!/bin/sh
# Tests what only the built program, $PROGRAM, can show: links, pipes and a full standard output.
# Each test is a function, and starts in a folder of its own that has the offices tokyo and osaka.
set -eu
example=$(cd "$(dirname "$0")/../example" && pwd)

# ## Helpers

# Runs a command, saves what it prints in the files out and err, and checks its exit code.
expect_exit() {
  expected_code=$1
  shift
  code=0
  "$@" > out 2> err || code=$?
  if [ "$code" != "$expected_code" ]; then
    echo "$*: expected exit code $expected_code, but got $code: $(cat err)"
    exit 1
  fi
}

expect_text() {
  grep -qF -- "$2" "$1" || { echo "expected '$2' in $1, but got: $(cat "$1")"; exit 1; }
}

# Takes a part of the message, and then the merge's arguments.
expect_refusal() {
  message=$1
  shift
  expect_exit 2 "$PROGRAM" merge "$@" -o refused
  expect_text err "$message"
  test ! -e refused
  test ! -e .partial-tree-of-refused
}

build_offices() {
  mkdir -p tokyo/documents osaka/documents
  "$PROGRAM" build "$example/tokyo.txt" -o tokyo/characters.gjc
  "$PROGRAM" build "$example/osaka.txt" -o osaka/characters.gjc
  "$PROGRAM" build "$example/account.txt" -o osaka/documents/account.gjd
  "$PROGRAM" build "$example/letter.txt" -o osaka/documents/letter.gjd
}

# Makes the folder merged, which holds back osaka's letter.
merge_offices() {
  expect_exit 1 "$PROGRAM" merge tokyo osaka -o merged
}

# Draws the shape that the letter in merged/held/osaka lacks.
draw_missing_shape() {
  "$PROGRAM" show merged/held/osaka/characters.gjc > drawn.txt
  printf 'code E0A0\n#\n' >> drawn.txt
  "$PROGRAM" build drawn.txt -o merged/held/osaka/characters.gjc
}

# ## Tests

test_show_prints_what_was_built() {
  printf 'characters osaka\nrange E000-E0FF\n\ncode E000 たか\n#.\n.#\n' > source.txt
  expect_exit 0 "$PROGRAM" build source.txt -o built
  expect_exit 0 "$PROGRAM" show built
  diff source.txt out
}

test_show_refuses_a_missing_file() {
  expect_exit 2 "$PROGRAM" show missing
  expect_text err 'no such file or folder'
}

test_help_is_printed() {
  expect_exit 0 "$PROGRAM" --help
  expect_text out usage
}

test_a_merge_rewrites_one_document_and_holds_the_other() {
  merge_offices
  expect_text out 'held back letter.gjd: no shape is known for E0A0'
  expect_text out '6 dots differ'
  expect_exit 0 "$PROGRAM" show merged/documents/osaka/account.gjd
  expect_text out '{E000}橋 太郎'
  expect_text out '{E002}田 花子'
  cmp osaka/documents/letter.gjd merged/held/osaka/documents/letter.gjd
}

test_a_review_can_be_edited_into_decisions() {
  merge_offices
  grep undecided out | sed s/undecided/same/ > seen.txt
  expect_exit 1 "$PROGRAM" merge tokyo osaka -o decided --decisions seen.txt
  expect_text out '  E002 replaced by E001: 0 uses'
  expect_text out '0 pairs of similar shapes'
  expect_exit 0 "$PROGRAM" show decided/replaced/osaka.gjc
  expect_text out 'code E002 つち ど'
}

test_unreadable_decisions_are_not_taken_for_missing_ones() {
  echo 'same 34e0a5131bbe 705e5eb8db4c' > seen.txt
  for make in 'ln -s nowhere' 'ln -s ../seen.txt' mkdir; do
    for office in tokyo osaka; do
      $make $office/decisions.txt
      expect_refusal "gaiji: $office/decisions.txt: " tokyo osaka
      rm -r $office/decisions.txt
    done
  done
}

test_a_link_out_of_an_office_is_refused() {
  for name in documents characters.gjc; do
    mv osaka/$name outside
    ln -s ../outside osaka/$name
    expect_refusal "gaiji: osaka/$name: access is denied" tokyo osaka
    rm osaka/$name
    mv outside osaka/$name
  done
}

test_a_link_or_a_pipe_among_documents_is_neither_read_nor_passed_over() {
  merge_offices
  for make in 'ln -s account.gjd' mkfifo; do
    for office in osaka merged/held/osaka; do
      $make $office/documents/odd
      expect_refusal "gaiji: $office/documents/odd: " tokyo "${office%%/*}"
      rm $office/documents/odd
    done
  done
}

test_a_held_folder_is_carried_over() {
  merge_offices
  expect_exit 1 "$PROGRAM" merge merged -o again
  diff -r merged/held again/held
}

test_a_held_folder_is_released_by_whatever_path() {
  merge_offices
  draw_missing_shape
  ln -s merged/held/osaka alias
  for path in alias "$PWD/merged/held/osaka" merged/held/osaka/documents/..; do
    expect_exit 0 "$PROGRAM" merge merged "$path" -o released
    test ! -e released/held
    test -e released/documents/osaka/letter.gjd
    rm -r released
  done
}

# Such a link may stand for documents, so it isn't passed over.
test_a_link_in_held_that_cannot_be_followed_is_refused() {
  merge_offices
  cp -R merged other
  for target in nowhere ../../other/held/osaka; do
    ln -s "$target" merged/held/odd
    expect_refusal 'merged/held/odd: ' merged
    rm merged/held/odd
  done
}

test_a_link_in_held_that_is_on_the_command_line_is_an_office() {
  merge_offices
  draw_missing_shape
  mv merged/held/osaka moved
  ln -s ../../moved merged/held/osaka
  expect_exit 0 "$PROGRAM" merge merged merged/held/osaka -o released
}

test_a_merged_name_is_shared_but_no_folder_is_merged_twice() {
  merge_offices
  cp -R merged twin
  expect_exit 1 "$PROGRAM" merge merged twin -o both
  ln -s twin alias
  for path in alias "$PWD/twin" twin/documents/..; do
    expect_refusal 'its documents are also among those of twin' merged twin "$path"
  done
}

# Decisions are read after the characters and before the documents, so a pipe of them holds the merge
# at that point.
test_an_office_that_is_swapped_in_mid_merge_is_refused() {
  cp -R osaka fresh
  printf 'characters osaka\nrange E000-E0FF\ncode E000\n#\n' > fresh.txt
  "$PROGRAM" build fresh.txt -o fresh/characters.gjc
  mkfifo pause
  timeout 60 sh -c 'exec > pause; mv osaka stale; mv fresh osaka' &
  expect_refusal 'gaiji: osaka/characters.gjc: it changed during the merge' tokyo osaka --decisions pause
  wait
}

test_lost_output_does_not_pass_for_a_refusal() {
  [ -w /dev/full ] || return 0
  merge_offices
  expect_exit 3 sh -c '"$PROGRAM" merge tokyo osaka -o unprinted > /dev/full'
  cmp merged/report.txt unprinted/report.txt
}

# Runs every function above whose name starts with test_. The last name printed is the one that failed.
tests=$(sed -n 's/^\(test_[a-z_]*\)() {$/\1/p' "$0")
for each_test in $tests; do
  echo "$each_test"
  mkdir "$each_test"
  (cd "$each_test"; build_offices; "$each_test")
done
