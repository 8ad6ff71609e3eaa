// These tests run the real main on a simulated machine.
import server/scenarios {
  CommandResult, check_all_or_nothing, read_file, read_file_bytes, run_command, write_file,
}
import ./samples { SampleDecision, SampleShape }
import ./testing/decisions_model { expect_as_if_redrawn }
import ./testing/fixtures {
  absent_mark, daka_mark, kou, kou_mark, saki, taka, taka_mark, tsuchi, with_offices,
  with_three_drawings, yoshi_mark,
}
import ./testing/machine { expect_refusal, expect_summary, files_below, refused, set_in, shown }
import ./testing/merge_model { expect_merge }
import ./testing/office_writer { TestOffice }
import ./testing/random_offices { SampleDecisions, SampleOffice }

const characters_source = "characters osaka\nrange E000-E0FF\n\ncode E000 たか\n#.\n.#\n"
const document_source = "document osaka\n\{E000}橋 太郎\n\n口座 1234\n"

pub fn with_tool(scene: fn()) { scenarios.run(main, autostart: false, scene: scene) }

// Returns the file that `build` makes of this text.
pub fn built(source: Str) -> List<u8> { file_from(source) }

test "show prints what build was given" with scenarios {
  source = each(characters_source, document_source)
  with_tool(() => {
    write_file("in.txt", source)
    expect run_command("build in.txt -o out") == CommandResult {}
    expect run_command("show out") == CommandResult { stdout: source }
  })
}

test "build saves nothing from a source with a mistake" with scenarios {
  with_tool(() => {
    write_file("in.txt", "characters osaka\ncode E000\n#")
    expect run_command("build in.txt -o out")
      == refused("in.txt: line 2: the code E000 isn't in any range")
    expect read_file_bytes("out") is none
  })
}

test "build refuses a comment on a `code` line" with scenarios {
  with_tool(() => {
    top = "characters osaka\nrange E000-E0FF\n\n// for 高橋様\n"
    write_file("osaka.txt", "{top}code E000 たか // 高橋様 check\n.##.\n####\n.##.\n#..#\n")
    expect run_command("build osaka.txt -o osaka.gjc")
      == refused("osaka.txt: line 5: a `code` line can't have `//`: a comment needs its own line")
    expect read_file_bytes("osaka.gjc") is none
  })
}

test "a file that has a comment among its readings is still shown and merged" with scenarios {
  with_offices(() => {
    var set = set_in("osaka")
    set.add_readings('\u{E000}', ["//", "高橋様", "a//b"])
    write_file("osaka/characters.gjc", character_file.encode(set))
    expect shown("osaka/characters.gjc").contains("\ncode E000 よし // 高橋様 a//b\n")

    _ = expect_merge(["tokyo", "osaka"], "out")
    expect shown("out/characters.gjc").contains("\ncode E001 よし // 高橋様 a//b\n")
  })
}

test "build doesn't replace its source" with scenarios {
  with_tool(() => {
    write_file("in.txt", characters_source)
    expect run_command("build in.txt -o ./in.txt") == refused("the output would replace its source")
    expect read_file("in.txt") == characters_source
  })
}

test "whatever fails, build leaves the old file or the new one" with scenarios {
  with_tool(() => {
    write_file("in.txt", characters_source)
    write_file("out", "old")
    check_all_or_nothing("build in.txt -o out")
  })
}

test "show says why it can't read a file" with scenarios {
  with_tool(() => {
    write_file("text", characters_source)
    write_file("short", built(document_source)[..20])
    expect run_command("show missing") == refused("missing: no such file or folder")
    expect run_command("show text") == refused("text: it's neither a character file nor a document")
    expect run_command("show short") == refused("short: it's damaged: its checksum is wrong")
  })
}

// ## Choosing the shape that a group keeps

test "two `keep`s in one group are refused, though no office has their shapes" with scenarios {
  with_three_drawings(() => {
    write_file("seen.txt", "keep {yoshi_mark}\nsame {yoshi_mark} {absent_mark}\nkeep {absent_mark}")
    message = "seen.txt: line 3: {yoshi_mark} and {absent_mark} can't both be kept, since `same` decisions join them"
    expect_refusal("tokyo osaka -o merged --decisions seen.txt", message)
    expect run_command("review tokyo/characters.gjc --decisions seen.txt") == refused(message)
  })
}

const kept_summary = """
  merged-8280bac73fd2: 3 characters
  tokyo: 1 character, 0 renumbered; 1 document rewritten, 0 held back
  osaka: 2 characters, 2 renumbered; 1 document rewritten, 0 held back
    100000 replaced by 100001: 3 uses
  kobe: 2 characters, 0 renumbered; 1 document rewritten, 0 held back
  """

test "a group keeps a later branch's shape, and a later merge remembers the `keep`" with scenarios {
  with_three_drawings(() => {
    write_file(
      "seen.txt",
      "same {kou_mark} {taka_mark}\nsame {daka_mark} {kou_mark}\nkeep {taka_mark}\n",
    )
    expect_summary("tokyo osaka kobe --decisions seen.txt", "merged", 0, kept_summary)
    expect shown("merged/characters.gjc")
      == "range 100000-10000F\n\ncode 100000 {saki}\n\ncode 100001 こう {taka}\n\ncode 100002 {tsuchi}\n"
    expect shown("merged/documents/osaka/\u{100001}田.gjd")
      == "口座 1004\n\{100001}田 \{100002}\{100001}\n"
    expect files_below("merged/replaced") == ["osaka.gjc"]
    expect shown("merged/replaced/osaka.gjc") == "range 100000-100027\n\ncode 100000 {kou}\n"

    write_file(
      "more.txt",
      "// second thoughts\nkeep {absent_mark}\nsame {absent_mark} {daka_mark}\n",
    )
    expect_refusal(
      "merged nara -o again --decisions more.txt",
      "more.txt: line 3: {taka_mark} and {absent_mark} can't both be kept, since `same` decisions join them",
    )
  })
}

test "a `keep` may come before the decisions that make its group" with scenarios {
  with_three_drawings(() => {
    write_file("tokyo/decisions.txt", "  keep   {taka_mark}\n")
    write_file(
      "seen.txt",
      """
        same {kou_mark} {absent_mark}
        same {daka_mark} {taka_mark}
        keep {taka_mark}
        same {absent_mark} {daka_mark}
        """,
    )
    expect_summary("tokyo osaka kobe nara --decisions seen.txt", "merged", 0, """
      {kept_summary}
      nara: 1 character, 1 renumbered; 1 document rewritten, 0 held back
        100000 replaced by 100001: 1 use
      """)
  })
}

test "a `keep` has no effect until an office has its shape" with scenarios {
  with_three_drawings(() => {
    write_file(
      "seen.txt",
      "same {kou_mark} {taka_mark}\nsame {daka_mark} {taka_mark}\nkeep {taka_mark}\n",
    )
    expect_summary("tokyo osaka nara --decisions seen.txt", "merged", 0, """
      merged-11c7f75c8e1b: 3 characters
      tokyo: 1 character, 0 renumbered; 1 document rewritten, 0 held back
      osaka: 2 characters, 2 renumbered; 1 document rewritten, 0 held back
      nara: 1 character, 1 renumbered; 1 document rewritten, 0 held back
        100000 replaced by 100001: 1 use
      """)
    expect run_command("merge merged -o again").exit_code == 0
    expect set_in("again") == set_in("merged")

    // By now osaka's drawing is the head office's.
    expect_refusal(
      "merged kobe -o last",
      "merged/decisions.txt: line 3: keeping {taka_mark}, kobe's 100001, would change the head office's 100001",
    )
  })
}

test "a `keep` may name the head office's shape, but never replaces it" with scenarios {
  with_three_drawings(() => {
    joining = "same {kou_mark} {absent_mark}\nsame {absent_mark} {taka_mark}\n"
    write_file("seen.txt", "keep {taka_mark}\n{joining}keep {kou_mark}")
    expect_refusal(
      "osaka kobe -o out --decisions seen.txt",
      "seen.txt: line 3: keeping {taka_mark}, kobe's 100001, would change the head office's 100000",
    )

    write_file("seen.txt", "keep {taka_mark}\n{joining}")
    expect run_command("merge kobe osaka -o out --decisions seen.txt").exit_code == 0
    expect files_below("out/replaced") == ["osaka.gjc"]
  })
}

test "a `keep` of a held folder's shape counts only when that's released" with scenarios {
  with_three_drawings(() => {
    TestOffice("kobe", [taka], [("a", "\{100000}")]).write(at: "osaka/held/kobe")
    write_file("osaka/decisions.txt", "same {kou_mark} {taka_mark}\nkeep {taka_mark}")
    expect run_command("merge osaka -o first").exit_code == 1
    expect set_in("first").characters == set_in("osaka").characters
    expect_refusal(
      "osaka osaka/held/kobe -o second",
      "osaka/decisions.txt: line 2: keeping {taka_mark}, kobe's 100000, would change the head office's 100000",
    )
  })
}

// ## Decisions that are drawn at random

// Random decisions seldom make a group in which a `keep` matters, so this starts with one.
test "so does a merge that keeps any one of the branches' new shapes" (
  drawn: [SampleOffice; 3],
  wishes: SampleDecisions,
  cuts: [u8; 3],
  choice: u8,
) with scenarios {
  own = samples.marks_in(samples.set_of("tokyo", drawn[0].drawings))
  new = SampleShape.all.filter(shape => not own.has(samples.mark(shape)))
  joining = new.map(shape => SampleDecision.same(shape, none))
  keep = SampleDecision.keep(new.get(choice % (new.size + 1)))
  expect_as_if_redrawn(drawn, joining + [keep] + wishes, cuts)
}
