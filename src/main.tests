// These tests run the real main on a simulated machine.
import server/scenarios {
  CommandResult, check_all_or_nothing, read_file, read_file_bytes, remove_file, run_command,
  write_file,
}
import ./decision_text
import ./decisions { Decision }
import ./samples { SampleDecision, SampleShape }
import ./testing/decisions_model { expect_as_if_redrawn }
import ./testing/fixtures {
  absent_mark, daka, daka_mark, kichi, kichi_mark, kou, kou_mark, letter, saki, solid_mark,
  solid_taka, taka, taka_mark, tsuchi, twin, with_offices, with_reviewed_offices,
  with_three_drawings, yoshi, yoshi_mark,
}
import ./testing/machine {
  bytes_at, edit_characters, expect_refusal, expect_summary, files_below, refused, set_in, shown,
}
import ./testing/merge_model { expect_merge }
import ./testing/office_writer { TestOffice }
import ./testing/random_offices {
  Drawings, FewDecisions, SampleDecisions, SampleOffice, decisions_text, office_names,
}

const characters_source = "characters osaka\nrange E000-E0FF\n\ncode E000 たか\n#.\n.#\n"
const document_source = "document osaka\n\{E000}橋 太郎\n\n口座 1234\n"

pub fn with_tool(scene: fn()) { scenarios.run(main, autostart: false, scene: scene) }

// Returns the file that `build` makes of this text.
pub fn built(source: Str) -> List<u8> { file_from(source) }

test "show prints what build was given" with scenarios {
  source = each(characters_source, document_source)
  with_tool(() => {
    write_file("in.txt", source)
    expect run_command("build in.txt -o out") == CommandResult {}
    expect run_command("show out") == CommandResult { stdout: source }
  })
}

test "build saves nothing from a source with a mistake" with scenarios {
  with_tool(() => {
    write_file("in.txt", "characters osaka\ncode E000\n#")
    expect run_command("build in.txt -o out")
      == refused("in.txt: line 2: the code E000 isn't in any range")
    expect read_file_bytes("out") is none
  })
}

test "build refuses a comment on a `code` line" with scenarios {
  with_tool(() => {
    top = "characters osaka\nrange E000-E0FF\n\n// for 高橋様\n"
    write_file("osaka.txt", "{top}code E000 たか // 高橋様 check\n.##.\n####\n.##.\n#..#\n")
    expect run_command("build osaka.txt -o osaka.gjc")
      == refused("osaka.txt: line 5: a `code` line can't have `//`: a comment needs its own line")
    expect read_file_bytes("osaka.gjc") is none
  })
}

test "a file that has a comment among its readings is still shown and merged" with scenarios {
  with_offices(() => {
    var set = set_in("osaka")
    set.add_readings('\u{E000}', ["//", "高橋様", "a//b"])
    write_file("osaka/characters.gjc", character_file.encode(set))
    expect shown("osaka/characters.gjc").contains("\ncode E000 よし // 高橋様 a//b\n")

    _ = expect_merge(["tokyo", "osaka"], "out")
    expect shown("out/characters.gjc").contains("\ncode E001 よし // 高橋様 a//b\n")
  })
}

test "build doesn't replace its source" with scenarios {
  with_tool(() => {
    write_file("in.txt", characters_source)
    expect run_command("build in.txt -o ./in.txt") == refused("the output would replace its source")
    expect read_file("in.txt") == characters_source
  })
}

test "whatever fails, build leaves the old file or the new one" with scenarios {
  with_tool(() => {
    write_file("in.txt", characters_source)
    write_file("out", "old")
    check_all_or_nothing("build in.txt -o out")
  })
}

test "show says why it can't read a file" with scenarios {
  with_tool(() => {
    write_file("text", characters_source)
    write_file("short", built(document_source)[..20])
    expect run_command("show missing") == refused("missing: no such file or folder")
    expect run_command("show text") == refused("text: it's neither a character file nor a document")
    expect run_command("show short") == refused("short: it's damaged: its checksum is wrong")
  })
}

// ## A reviewer's decisions

test "a review is refused if its decisions can't be read, or conflict" with scenarios {
  with_tool(() => {
    TestOffice("tokyo", [taka, solid_taka]).write()
    command = "review tokyo/characters.gjc --decisions seen.txt"
    expect run_command(command) == refused("seen.txt: no such file or folder")

    write_file("seen.txt", concat(["// ", [0x8D, 0x82], "\nsame {taka_mark} {solid_mark}", [0x8D]]))
    expect run_command(command) == refused(
      "seen.txt: line 2: expected `same` or `different`, and then two marks of 12 lowercase hex digits"
    )

    write_file("seen.txt", "different {taka_mark} {kou_mark}\nsame {kou_mark} {taka_mark}\nodd")
    expect run_command(command) == refused(
      "seen.txt: line 2: {taka_mark} and {kou_mark} were decided different, but `same` decisions join them"
    )
  })
}

test "a replaced shape is reported and saved, and a held folder keeps its own" with scenarios {
  with_reviewed_offices(() => {
    edit_characters("osaka", text => text.replace("-100027", "-100016"))
    expect_summary("tokyo osaka --decisions seen.txt", "merged", 1, """
      merged-22580a23422f: 2 characters
      tokyo: 1 character, 0 renumbered; 1 document rewritten, 0 held back
      osaka: 2 characters, 2 renumbered; 1 document rewritten, 1 held back
        100001 replaced by 100000: 3 uses
        held back letter.gjd: no shape is known for 100003
      """)
    expect run_command("show merged/documents/osaka/\u{100000}田.gjd").stdout
      == "document merged-22580a23422f\n口座 1002\n\{100000}田 \{100001}\{100000}\n"
    expect files_below("merged/replaced") == ["osaka.gjc"]
    expect run_command("show merged/replaced/osaka.gjc").stdout
      == "characters osaka\nrange 100000-100016\n\ncode 100001 {kou}\n"
    expect set_in("merged/held/osaka") == set_in("osaka")
  })
}

test "a folder's name counts as a use for each document in it, unless it isn't UTF-8"
    with scenarios {
  with_reviewed_offices(() => {
    odd = system.decode_file_name(concat(["\u{100000}", [0x8D]]))
    TestOffice("kobe", [solid_taka], [("\u{100000}/a", ""), ("\u{100000}/{odd}", "")]).write()
    remove_file("kobe/documents/order.gjd")
    expect run_command("merge tokyo kobe -o out --decisions seen.txt").stdout
      .contains("\n  100000 replaced by 100000: 2 uses\n")
  })
}

test "a replaced shape takes no room, and may bring two documents to one path" with scenarios {
  with_reviewed_offices(() => {
    edit_characters("tokyo", text => text.replace("-100027", "-100000"))
    TestOffice("kobe", [solid_taka, kou], [("\u{100000}", "")]).write()
    expect run_command("merge tokyo kobe -o first --decisions seen.txt").exit_code == 0

    write_file("kobe/documents/\u{100001}", built("document kobe"))
    expect_refusal(
      "tokyo kobe -o second --decisions seen.txt",
      "two documents would be saved as documents/kobe/\u{100000}",
    )
  })
}

test "a merge is refused by the line that joins two of the head office's shapes" with scenarios {
  with_reviewed_offices(() => {
    TestOffice("tokyo", [taka, solid_taka]).write()
    write_file(
      "seen.txt",
      """
        same {taka_mark} {kou_mark}
        same {solid_mark} {kou_mark}
        different {taka_mark} {yoshi_mark}
        """,
    )
    expect_refusal(
      "tokyo osaka -o merged --decisions seen.txt",
      "seen.txt: line 2: the head office's 100000 and 100001 would be in one group",
    )
  })
}

test "a merge is refused by the line that joins two shapes that are different" with scenarios {
  with_reviewed_offices(() => {
    write_file(
      "seen.txt",
      """
        // first pass
        different {taka_mark} {solid_mark}
        same {taka_mark} {kou_mark}
        same {kou_mark} {solid_mark}
        different {taka_mark} {yoshi_mark}
        """,
    )
    expect_refusal(
      "tokyo osaka kobe -o merged --decisions seen.txt",
      "seen.txt: line 4: {taka_mark} and {solid_mark} were decided different, but `same` decisions join them",
    )
  })
}

test "two bitmaps with one mark never merge, and a carried folder's doesn't count" with scenarios {
  with_tool(() => {
    TestOffice("tokyo", [twin(0)]).write()
    TestOffice("osaka", [twin(1)], [("a", "\{100000}")]).write(at: "tokyo/held/osaka")
    expect expect_merge(["tokyo", "tokyo/held/osaka"], "first").is_empty()

    write_file("seen.txt", "different {taka_mark} {samples.twins_mark}")
    expect run_command("merge tokyo -o second --decisions seen.txt").exit_code == 1
    expect_refusal(
      "tokyo tokyo/held/osaka -o third --decisions seen.txt",
      "seen.txt: line 1: {samples.twins_mark} fits two different bitmaps, tokyo's 100000 and osaka's 100000",
    )
  })
}

test "a later merge goes by the saved decisions, even those that weren't used" with scenarios {
  with_reviewed_offices(() => {
    _ = run_command("merge tokyo osaka -o merged --decisions seen.txt")
    expect_summary("merged kobe", "again", 1, """
      merged-22580a23422f: 2 characters
      merged-22580a23422f: 2 characters, 0 renumbered; 2 documents rewritten, 0 held back
      kobe: 1 character, 0 renumbered; 1 document rewritten, 0 held back
        100000 replaced by 100000: 1 use
      held/osaka: 1 document carried over
        held back letter.gjd: no shape is known for 100003
      """)

    edit_characters("again/held/osaka", text => "{text}code 100003 {saki}")
    expect run_command("merge again again/held/osaka -o last --decisions seen.txt").exit_code == 0
    expect shown("last/documents/osaka/letter.gjd") == "口座 1040\n\{100000}\{100002} 花子\n"
    expect read_file("last/decisions.txt") == read_file("seen.txt")
  })
}

test "a merge reads every office's decisions, and then the command line's" with scenarios {
  with_reviewed_offices(() => {
    TestOffice("osaka", [kichi, kou], [("order.gjd", "口座 1005\n\{100000}田 花子")]).write()
    remove_file("osaka/documents/letter.gjd")
    remove_file("osaka/documents/\u{100001}田.gjd")
    TestOffice(
      "kobe",
      [daka, yoshi, solid_taka],
      [("order.gjd", "口座 1012\n\{100001}川 \{100000}子")],
    ).write()
    write_file("tokyo/decisions.txt", "same {yoshi_mark} {kichi_mark}\n")
    write_file("kobe/decisions.txt", "same {taka_mark} {solid_mark}\n")
    write_file(
      "seen.txt",
      """
        same {taka_mark} {kou_mark}
        different {kou_mark} {daka_mark}
        different {solid_mark} {daka_mark}

        """,
    )
    expect_summary("tokyo osaka kobe --decisions seen.txt", "merged", 0, """
      merged-bf0da21c5445: 3 characters
      tokyo: 1 character, 0 renumbered; 1 document rewritten, 0 held back
      osaka: 2 characters, 2 renumbered; 1 document rewritten, 0 held back
        100001 replaced by 100000: 0 uses
      kobe: 3 characters, 2 renumbered; 1 document rewritten, 0 held back
        100001 replaced by 100001: 1 use
        100002 replaced by 100000: 0 uses
      """)
    expect bytes_at("merged/decisions.txt")
      == bytes_at("tokyo/decisions.txt") + bytes_at("kobe/decisions.txt") + bytes_at("seen.txt")
  })
}

test "shapes that a branch decided different can't be joined" with scenarios {
  with_tool(() => {
    TestOffice("tokyo", [tsuchi], [("account.gjd", "口座 1010\n\{100000}井")]).write()
    paper = ("order.gjd", "口座 1003\n\{100000}田 \{100001}川")
    TestOffice("merged-6759e55a2a31", [yoshi, kichi], [paper]).write(at: "west")
    write_file("west/decisions.txt", "different {yoshi_mark} {kichi_mark}\n")
    write_file("seen.txt", "// second pass\nsame {kichi_mark} {yoshi_mark}\n")
    expect_refusal(
      "tokyo west -o all --decisions seen.txt",
      "seen.txt: line 2: {yoshi_mark} and {kichi_mark} were decided different, but `same` decisions join them",
    )
  })
}

test "a refusal names whichever file of decisions goes wrong first" with scenarios {
  with_reviewed_offices(() => {
    write_file("tokyo/decisions.txt", "\n\n\ndifferent {taka_mark} {solid_mark}")
    expect_refusal(
      "tokyo -o out --decisions seen.txt",
      "seen.txt: line 2: {taka_mark} and {solid_mark} were decided different, but `same` decisions join them",
    )

    write_file("tokyo/decisions.txt", "\n\n\ndifferent {kou_mark} {kou_mark}")
    expect_refusal(
      "tokyo -o out --decisions missing",
      "tokyo/decisions.txt: line 4: {kou_mark} and {kou_mark} were decided different, but `same` decisions join them",
    )
  })
}

test "a lone CR ends a line, and a decision that's joined to an undecided pair is refused"
    with scenarios {
  with_tool(() => {
    TestOffice("tokyo", [tsuchi], [("account.gjd", "口座 1010\n\{100000}井")]).write()
    TestOffice("osaka", [yoshi], [("order.gjd", "口座 1022\n\{100000}田")]).write()
    TestOffice("kobe", [kichi], [("letter.gjd", "口座 1003\n\{100000}川")]).write()
    same = "same {yoshi_mark} {kichi_mark}"
    (undecided, keep) = ("  undecided {taka_mark} {kou_mark}", "keep {kichi_mark}")
    write_file("seen.txt", "// first pass\r{same}\r{undecided}\r{keep}\r")
    expect_summary("tokyo osaka kobe --decisions seen.txt", "merged", 0, """
      merged-081ac7deaaeb: 2 characters
      tokyo: 1 character, 0 renumbered; 1 document rewritten, 0 held back
      osaka: 1 character, 1 renumbered; 1 document rewritten, 0 held back
        100000 replaced by 100001: 1 use
      kobe: 1 character, 1 renumbered; 1 document rewritten, 0 held back
      """)

    write_file("joined.txt", "// first pass\r\n\r{same}\n{undecided}{keep}\n")
    expect_refusal(
      "tokyo osaka kobe -o other --decisions joined.txt",
      "joined.txt: line 4: expected `undecided`, and then two marks of 12 lowercase hex digits",
    )
  })
}

test "a second --decisions doesn't drop the first" with scenarios {
  with_reviewed_offices(() => {
    write_file("first.txt", "different {taka_mark} {kou_mark}")
    expect_refusal(
      "tokyo osaka -o out --decisions first.txt --decisions seen.txt",
      "seen.txt: line 1: {taka_mark} and {kou_mark} were decided different, but `same` decisions join them",
    )
  })
}

// ## Choosing the shape that a group keeps

test "a `keep` with two marks is refused" with scenarios {
  with_three_drawings(() => {
    write_file("seen.txt", "same {kou_mark} {taka_mark}\nkeep {kou_mark} {taka_mark}\n")
    expect_refusal(
      "tokyo osaka kobe -o merged --decisions seen.txt",
      "seen.txt: line 2: expected `keep`, and then one mark of 12 lowercase hex digits",
    )
  })
}

test "two `keep`s in one group are refused, though no office has their shapes" with scenarios {
  with_three_drawings(() => {
    write_file("seen.txt", "keep {yoshi_mark}\nsame {yoshi_mark} {absent_mark}\nkeep {absent_mark}")
    message = "seen.txt: line 3: {yoshi_mark} and {absent_mark} can't both be kept, since `same` decisions join them"
    expect_refusal("tokyo osaka -o merged --decisions seen.txt", message)
    expect run_command("review tokyo/characters.gjc --decisions seen.txt") == refused(message)
  })
}

test "each `keep` is saved once in its place, used or not" with scenarios {
  with_three_drawings(() => {
    (first, second) = ("same {kou_mark} {taka_mark}\n", "same {kou_mark} {kou_mark}\n")
    write_file("tokyo/decisions.txt", " keep\t {absent_mark} \n{first}")
    write_file("seen.txt", "keep {kou_mark}\nkeep {absent_mark}\n{second}keep {kou_mark}")
    expect run_command("merge tokyo osaka kobe -o merged --decisions seen.txt").exit_code == 0
    expect read_file("merged/decisions.txt")
      == "keep {absent_mark}\n{first}keep {kou_mark}\n{second}"
  })
}

const kept_summary = """
  merged-8280bac73fd2: 3 characters
  tokyo: 1 character, 0 renumbered; 1 document rewritten, 0 held back
  osaka: 2 characters, 2 renumbered; 1 document rewritten, 0 held back
    100000 replaced by 100001: 3 uses
  kobe: 2 characters, 0 renumbered; 1 document rewritten, 0 held back
  """

test "a group keeps a later branch's shape, and a later merge remembers the `keep`" with scenarios {
  with_three_drawings(() => {
    write_file(
      "seen.txt",
      "same {kou_mark} {taka_mark}\nsame {daka_mark} {kou_mark}\nkeep {taka_mark}\n",
    )
    expect_summary("tokyo osaka kobe --decisions seen.txt", "merged", 0, kept_summary)
    expect shown("merged/characters.gjc")
      == "range 100000-10000F\n\ncode 100000 {saki}\n\ncode 100001 こう {taka}\n\ncode 100002 {tsuchi}\n"
    expect shown("merged/documents/osaka/\u{100001}田.gjd")
      == "口座 1004\n\{100001}田 \{100002}\{100001}\n"
    expect files_below("merged/replaced") == ["osaka.gjc"]
    expect shown("merged/replaced/osaka.gjc") == "range 100000-100027\n\ncode 100000 {kou}\n"

    write_file(
      "more.txt",
      "// second thoughts\nkeep {absent_mark}\nsame {absent_mark} {daka_mark}\n",
    )
    expect_refusal(
      "merged nara -o again --decisions more.txt",
      "more.txt: line 3: {taka_mark} and {absent_mark} can't both be kept, since `same` decisions join them",
    )
  })
}

test "a `keep` may come before the decisions that make its group" with scenarios {
  with_three_drawings(() => {
    write_file("tokyo/decisions.txt", "  keep   {taka_mark}\n")
    write_file(
      "seen.txt",
      """
        same {kou_mark} {absent_mark}
        same {daka_mark} {taka_mark}
        keep {taka_mark}
        same {absent_mark} {daka_mark}
        """,
    )
    expect_summary("tokyo osaka kobe nara --decisions seen.txt", "merged", 0, """
      {kept_summary}
      nara: 1 character, 1 renumbered; 1 document rewritten, 0 held back
        100000 replaced by 100001: 1 use
      """)
  })
}

test "a `keep` has no effect until an office has its shape" with scenarios {
  with_three_drawings(() => {
    write_file(
      "seen.txt",
      "same {kou_mark} {taka_mark}\nsame {daka_mark} {taka_mark}\nkeep {taka_mark}\n",
    )
    expect_summary("tokyo osaka nara --decisions seen.txt", "merged", 0, """
      merged-11c7f75c8e1b: 3 characters
      tokyo: 1 character, 0 renumbered; 1 document rewritten, 0 held back
      osaka: 2 characters, 2 renumbered; 1 document rewritten, 0 held back
      nara: 1 character, 1 renumbered; 1 document rewritten, 0 held back
        100000 replaced by 100001: 1 use
      """)
    expect run_command("merge merged -o again").exit_code == 0
    expect set_in("again") == set_in("merged")

    // By now osaka's drawing is the head office's.
    expect_refusal(
      "merged kobe -o last",
      "merged/decisions.txt: line 3: keeping {taka_mark}, kobe's 100001, would change the head office's 100001",
    )
  })
}

test "a `keep` may name the head office's shape, but never replaces it" with scenarios {
  with_three_drawings(() => {
    joining = "same {kou_mark} {absent_mark}\nsame {absent_mark} {taka_mark}\n"
    write_file("seen.txt", "keep {taka_mark}\n{joining}keep {kou_mark}")
    expect_refusal(
      "osaka kobe -o out --decisions seen.txt",
      "seen.txt: line 3: keeping {taka_mark}, kobe's 100001, would change the head office's 100000",
    )

    write_file("seen.txt", "keep {taka_mark}\n{joining}")
    expect run_command("merge kobe osaka -o out --decisions seen.txt").exit_code == 0
    expect files_below("out/replaced") == ["osaka.gjc"]
  })
}

test "a `keep` of a held folder's shape counts only when that's released" with scenarios {
  with_three_drawings(() => {
    TestOffice("kobe", [taka], [("a", "\{100000}")]).write(at: "osaka/held/kobe")
    write_file("osaka/decisions.txt", "same {kou_mark} {taka_mark}\nkeep {taka_mark}")
    expect run_command("merge osaka -o first").exit_code == 1
    expect set_in("first").characters == set_in("osaka").characters
    expect_refusal(
      "osaka osaka/held/kobe -o second",
      "osaka/decisions.txt: line 2: keeping {taka_mark}, kobe's 100000, would change the head office's 100000",
    )
  })
}

// ## Decisions that are drawn at random

test "a merge by decisions comes out as if the branches had drawn the kept shapes" (
  drawn: [SampleOffice; 3],
  wishes: SampleDecisions,
  cuts: [u8; 3],
) with scenarios {
  expect_as_if_redrawn(drawn, wishes, cuts)
}

// Random decisions seldom make a group in which a `keep` matters, so this starts with one.
test "so does a merge that keeps any one of the branches' new shapes" (
  drawn: [SampleOffice; 3],
  wishes: SampleDecisions,
  cuts: [u8; 3],
  choice: u8,
) with scenarios {
  own = samples.marks_in(samples.set_of("tokyo", drawn[0].drawings))
  new = SampleShape.all.filter(shape => not own.has(samples.mark(shape)))
  joining = new.map(shape => SampleDecision.same(shape, none))
  keep = SampleDecision.keep(new.get(choice % (new.size + 1)))
  expect_as_if_redrawn(drawn, joining + [keep] + wishes, cuts)
}

// The last office is a held folder that's released. Another is carried, and its file isn't read.
test "no office's decision is dropped, and its different shapes never share a code" (
  drawn: [Drawings; 3],
  written: [FewDecisions; 4],
) with scenarios {
  with_tool(() => {
    folders: List<Text> = ["tokyo", "osaka", "tokyo/held/札幌"]
    for index, folder in folders {
      TestOffice { set: samples.set_of(office_names[index], drawn[index]), files: [] }.write(
        at: folder
      )
    }

    TestOffice("kobe", [], [letter]).write(at: "osaka/held/kobe")
    write_file("osaka/held/kobe/decisions.txt", "malformed")
    sets = folders.map(folder => set_in(folder))
    var list = List<Decision>(), first_wrong: Text? = none
    for index, path in folders.map(folder => "{folder}/decisions.txt") + ["seen.txt"] {
      own = samples.decided(written[index])
      if not own.is_empty() or path == "seen.txt" { write_file(path, decisions_text(own)) }
      for at, decision in own {
        list.push(decision)
        if first_wrong is none and samples.refuses_merge(list, sets) {
          first_wrong = "gaiji: {path}: line {at + 1}: "
        }
      }
    }

    printed = run_command("merge {folders.join(" ")} -o out --decisions seen.txt")
    if first_wrong is some(place) {
      expect printed.exit_code == 2 and printed.stderr.starts_with(place)
      expect files_below("out").is_empty()
      return
    }

    expect printed.exit_code == 1
    expect (read_file("out/decisions.txt") else "") == decision_text.print(list)

    // codes.tsv has a row for each of these, in order.
    all_marks = sets.flat_map(set => samples.marks_in(set))
    rows =
      bytes_at("out/codes.tsv").utf8_lossy().lines().map(row => Text(row.split('\t').list()[2]))
    for left, left_mark in all_marks {
      for right, right_mark in all_marks {
        if list.has(:different(left_mark, right_mark)) { expect rows[left + 1] != rows[right + 1] }
      }
    }
  })
}
