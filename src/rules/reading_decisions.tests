// Which files of decisions a command reads and saves, and which line a refusal names.
import server/scenarios { read_file, remove_file, run_command, write_file }
import ../decision_text
import ../decisions { Decision }
import ../main { with_tool }
import ../samples
import ../testing/fixtures {
  absent_mark, daka, daka_mark, kichi, kichi_mark, kou, kou_mark, letter, saki, solid_mark,
  solid_taka, taka, taka_mark, tsuchi, with_reviewed_offices, with_three_drawings, yoshi,
  yoshi_mark,
}
import ../testing/machine {
  bytes_at, edit_characters, expect_refusal, expect_summary, files_below, refused, set_in, shown,
}
import ../testing/office_writer { TestOffice }
import ../testing/random_offices { Drawings, FewDecisions, decisions_text, office_names }

// ## Which files count

test "a merge reads every office's decisions, and then the command line's" with scenarios {
  with_reviewed_offices(() => {
    TestOffice("osaka", [kichi, kou], [("order.gjd", "口座 1005\n\{100000}田 花子")]).write()
    remove_file("osaka/documents/letter.gjd")
    remove_file("osaka/documents/\u{100001}田.gjd")
    TestOffice(
      "kobe",
      [daka, yoshi, solid_taka],
      [("order.gjd", "口座 1012\n\{100001}川 \{100000}子")],
    ).write()
    write_file("tokyo/decisions.txt", "same {yoshi_mark} {kichi_mark}\n")
    write_file("kobe/decisions.txt", "same {taka_mark} {solid_mark}\n")
    write_file(
      "seen.txt",
      """
        same {taka_mark} {kou_mark}
        different {kou_mark} {daka_mark}
        different {solid_mark} {daka_mark}

        """,
    )
    expect_summary("tokyo osaka kobe --decisions seen.txt", "merged", 0, """
      merged-bf0da21c5445: 3 characters
      tokyo: 1 character, 0 renumbered; 1 document rewritten, 0 held back
      osaka: 2 characters, 2 renumbered; 1 document rewritten, 0 held back
        100001 replaced by 100000: 0 uses
      kobe: 3 characters, 2 renumbered; 1 document rewritten, 0 held back
        100001 replaced by 100001: 1 use
        100002 replaced by 100000: 0 uses
      """)
    expect bytes_at("merged/decisions.txt")
      == bytes_at("tokyo/decisions.txt") + bytes_at("kobe/decisions.txt") + bytes_at("seen.txt")
  })
}

test "a second --decisions doesn't drop the first" with scenarios {
  with_reviewed_offices(() => {
    write_file("first.txt", "different {taka_mark} {kou_mark}")
    expect_refusal(
      "tokyo osaka -o out --decisions first.txt --decisions seen.txt",
      "seen.txt: line 1: {taka_mark} and {kou_mark} were decided different, but `same` decisions join them",
    )
  })
}

test "a later merge goes by the saved decisions, even those that weren't used" with scenarios {
  with_reviewed_offices(() => {
    _ = run_command("merge tokyo osaka -o merged --decisions seen.txt")
    expect_summary("merged kobe", "again", 1, """
      merged-22580a23422f: 2 characters
      merged-22580a23422f: 2 characters, 0 renumbered; 2 documents rewritten, 0 held back
      kobe: 1 character, 0 renumbered; 1 document rewritten, 0 held back
        100000 replaced by 100000: 1 use
      held/osaka: 1 document carried over
        held back letter.gjd: no shape is known for 100003
      """)

    edit_characters("again/held/osaka", text => "{text}code 100003 {saki}")
    expect run_command("merge again again/held/osaka -o last --decisions seen.txt").exit_code == 0
    expect shown("last/documents/osaka/letter.gjd") == "口座 1040\n\{100000}\{100002} 花子\n"
    expect read_file("last/decisions.txt") == read_file("seen.txt")
  })
}

test "each `keep` is saved once in its place, used or not" with scenarios {
  with_three_drawings(() => {
    (first, second) = ("same {kou_mark} {taka_mark}\n", "same {kou_mark} {kou_mark}\n")
    write_file("tokyo/decisions.txt", " keep\t {absent_mark} \n{first}")
    write_file("seen.txt", "keep {kou_mark}\nkeep {absent_mark}\n{second}keep {kou_mark}")
    expect run_command("merge tokyo osaka kobe -o merged --decisions seen.txt").exit_code == 0
    expect read_file("merged/decisions.txt")
      == "keep {absent_mark}\n{first}keep {kou_mark}\n{second}"
  })
}

// The last office is a held folder that's released. Another is carried, and its file isn't read.
test "no office's decision is dropped, and its different shapes never share a code" (
  drawn: [Drawings; 3],
  written: [FewDecisions; 4],
) with scenarios {
  with_tool(() => {
    folders: List<Text> = ["tokyo", "osaka", "tokyo/held/札幌"]
    for index, folder in folders {
      TestOffice { set: samples.set_of(office_names[index], drawn[index]), files: [] }.write(
        at: folder
      )
    }

    TestOffice("kobe", [], [letter]).write(at: "osaka/held/kobe")
    write_file("osaka/held/kobe/decisions.txt", "malformed")
    sets = folders.map(folder => set_in(folder))
    var list = List<Decision>(), first_wrong: Text? = none
    for index, path in folders.map(folder => "{folder}/decisions.txt") + ["seen.txt"] {
      own = samples.decided(written[index])
      if not own.is_empty() or path == "seen.txt" { write_file(path, decisions_text(own)) }
      for at, decision in own {
        list.push(decision)
        if first_wrong is none and samples.refuses_merge(list, sets) {
          first_wrong = "gaiji: {path}: line {at + 1}: "
        }
      }
    }

    printed = run_command("merge {folders.join(" ")} -o out --decisions seen.txt")
    if first_wrong is some(place) {
      expect printed.exit_code == 2 and printed.stderr.starts_with(place)
      expect files_below("out").is_empty()
      return
    }

    expect printed.exit_code == 1
    expect (read_file("out/decisions.txt") else "") == decision_text.print(list)

    // codes.tsv has a row for each of these, in order.
    all_marks = sets.flat_map(set => samples.marks_in(set))
    rows =
      bytes_at("out/codes.tsv").utf8_lossy().lines().map(row => Text(row.split('\t').list()[2]))
    for left, left_mark in all_marks {
      for right, right_mark in all_marks {
        if list.has(:different(left_mark, right_mark)) { expect rows[left + 1] != rows[right + 1] }
      }
    }
  })
}

// ## Files and lines that are wrong

test "a review is refused if its decisions can't be read, or conflict" with scenarios {
  with_tool(() => {
    TestOffice("tokyo", [taka, solid_taka]).write()
    command = "review tokyo/characters.gjc --decisions seen.txt"
    expect run_command(command) == refused("seen.txt: no such file or folder")

    write_file("seen.txt", concat(["// ", [0x8D, 0x82], "\nsame {taka_mark} {solid_mark}", [0x8D]]))
    expect run_command(command) == refused(
      "seen.txt: line 2: expected `same` or `different`, and then two marks of 12 lowercase hex digits"
    )

    write_file("seen.txt", "different {taka_mark} {kou_mark}\nsame {kou_mark} {taka_mark}\nodd")
    expect run_command(command) == refused(
      "seen.txt: line 2: {taka_mark} and {kou_mark} were decided different, but `same` decisions join them"
    )
  })
}

test "a refusal names whichever file of decisions goes wrong first" with scenarios {
  with_reviewed_offices(() => {
    write_file("tokyo/decisions.txt", "\n\n\ndifferent {taka_mark} {solid_mark}")
    expect_refusal(
      "tokyo -o out --decisions seen.txt",
      "seen.txt: line 2: {taka_mark} and {solid_mark} were decided different, but `same` decisions join them",
    )

    write_file("tokyo/decisions.txt", "\n\n\ndifferent {kou_mark} {kou_mark}")
    expect_refusal(
      "tokyo -o out --decisions missing",
      "tokyo/decisions.txt: line 4: {kou_mark} and {kou_mark} were decided different, but `same` decisions join them",
    )
  })
}

test "a lone CR ends a line, and a decision that's joined to an undecided pair is refused"
    with scenarios {
  with_tool(() => {
    TestOffice("tokyo", [tsuchi], [("account.gjd", "口座 1010\n\{100000}井")]).write()
    TestOffice("osaka", [yoshi], [("order.gjd", "口座 1022\n\{100000}田")]).write()
    TestOffice("kobe", [kichi], [("letter.gjd", "口座 1003\n\{100000}川")]).write()
    same = "same {yoshi_mark} {kichi_mark}"
    (undecided, keep) = ("  undecided {taka_mark} {kou_mark}", "keep {kichi_mark}")
    write_file("seen.txt", "// first pass\r{same}\r{undecided}\r{keep}\r")
    expect_summary("tokyo osaka kobe --decisions seen.txt", "merged", 0, """
      merged-081ac7deaaeb: 2 characters
      tokyo: 1 character, 0 renumbered; 1 document rewritten, 0 held back
      osaka: 1 character, 1 renumbered; 1 document rewritten, 0 held back
        100000 replaced by 100001: 1 use
      kobe: 1 character, 1 renumbered; 1 document rewritten, 0 held back
      """)

    write_file("joined.txt", "// first pass\r\n\r{same}\n{undecided}{keep}\n")
    expect_refusal(
      "tokyo osaka kobe -o other --decisions joined.txt",
      "joined.txt: line 4: expected `undecided`, and then two marks of 12 lowercase hex digits",
    )
  })
}

test "a `keep` with two marks is refused" with scenarios {
  with_three_drawings(() => {
    write_file("seen.txt", "same {kou_mark} {taka_mark}\nkeep {kou_mark} {taka_mark}\n")
    expect_refusal(
      "tokyo osaka kobe -o merged --decisions seen.txt",
      "seen.txt: line 2: expected `keep`, and then one mark of 12 lowercase hex digits",
    )
  })
}
