// `same` decisions give a group one shape, and shapes that are different never share a code.
import system
import server/scenarios { remove_file, run_command, write_file }
import ../main { built, with_tool }
import ../samples
import ../testing/decisions_model { expect_as_if_redrawn }
import ../testing/fixtures {
  kichi, kichi_mark, kou, kou_mark, letter, solid_mark, solid_taka, taka, taka_mark, tsuchi, twin,
  with_reviewed_offices, yoshi, yoshi_mark,
}
import ../testing/machine { edit_characters, expect_refusal, expect_summary, files_below, set_in }
import ../testing/merge_model { expect_merge }
import ../testing/office_writer { TestOffice }
import ../testing/random_offices { SampleDecisions, SampleOffice }

// ## Replacing shapes

test "a replaced shape is reported and saved, and a held folder keeps its own" with scenarios {
  with_reviewed_offices(() => {
    edit_characters("osaka", text => text.replace("-100027", "-100016"))
    expect_summary("tokyo osaka --decisions seen.txt", "merged", 1, """
      merged-22580a23422f: 2 characters
      tokyo: 1 character, 0 renumbered; 1 document rewritten, 0 held back
      osaka: 2 characters, 2 renumbered; 1 document rewritten, 1 held back
        100001 replaced by 100000: 3 uses
        held back letter.gjd: no shape is known for 100003
      """)
    expect run_command("show merged/documents/osaka/\u{100000}田.gjd").stdout
      == "document merged-22580a23422f\n口座 1002\n\{100000}田 \{100001}\{100000}\n"
    expect files_below("merged/replaced") == ["osaka.gjc"]
    expect run_command("show merged/replaced/osaka.gjc").stdout
      == "characters osaka\nrange 100000-100016\n\ncode 100001 {kou}\n"
    expect set_in("merged/held/osaka") == set_in("osaka")
  })
}

test "a folder's name counts as a use for each document in it, unless it isn't UTF-8"
    with scenarios {
  with_reviewed_offices(() => {
    odd = system.decode_file_name(concat(["\u{100000}", [0x8D]]))
    TestOffice("kobe", [solid_taka], [("\u{100000}/a", ""), ("\u{100000}/{odd}", "")]).write()
    remove_file("kobe/documents/order.gjd")
    expect run_command("merge tokyo kobe -o out --decisions seen.txt").stdout
      .contains("\n  100000 replaced by 100000: 2 uses\n")
  })
}

test "a replaced shape takes no room, and may bring two documents to one path" with scenarios {
  with_reviewed_offices(() => {
    edit_characters("tokyo", text => text.replace("-100027", "-100000"))
    TestOffice("kobe", [solid_taka, kou], [("\u{100000}", "")]).write()
    expect run_command("merge tokyo kobe -o first --decisions seen.txt").exit_code == 0

    write_file("kobe/documents/\u{100001}", built("document kobe"))
    expect_refusal(
      "tokyo kobe -o second --decisions seen.txt",
      "two documents would be saved as documents/kobe/\u{100000}",
    )
  })
}

test "a merge by decisions comes out as if the branches had drawn the kept shapes" (
  drawn: [SampleOffice; 3],
  wishes: SampleDecisions,
  cuts: [u8; 3],
) with scenarios {
  expect_as_if_redrawn(drawn, wishes, cuts)
}

// ## Shapes that stay apart

test "a merge is refused by the line that joins two of the head office's shapes" with scenarios {
  with_reviewed_offices(() => {
    TestOffice("tokyo", [taka, solid_taka]).write()
    write_file(
      "seen.txt",
      """
        same {taka_mark} {kou_mark}
        same {solid_mark} {kou_mark}
        different {taka_mark} {yoshi_mark}
        """,
    )
    expect_refusal(
      "tokyo osaka -o merged --decisions seen.txt",
      "seen.txt: line 2: the head office's 100000 and 100001 would be in one group",
    )
  })
}

test "a merge is refused by the line that joins two shapes that are different" with scenarios {
  with_reviewed_offices(() => {
    write_file(
      "seen.txt",
      """
        // first pass
        different {taka_mark} {solid_mark}
        same {taka_mark} {kou_mark}
        same {kou_mark} {solid_mark}
        different {taka_mark} {yoshi_mark}
        """,
    )
    expect_refusal(
      "tokyo osaka kobe -o merged --decisions seen.txt",
      "seen.txt: line 4: {taka_mark} and {solid_mark} were decided different, but `same` decisions join them",
    )
  })
}

test "shapes that a branch decided different can't be joined" with scenarios {
  with_tool(() => {
    TestOffice("tokyo", [tsuchi], [("account.gjd", "口座 1010\n\{100000}井")]).write()
    paper = ("order.gjd", "口座 1003\n\{100000}田 \{100001}川")
    TestOffice("merged-6759e55a2a31", [yoshi, kichi], [paper]).write(at: "west")
    write_file("west/decisions.txt", "different {yoshi_mark} {kichi_mark}\n")
    write_file("seen.txt", "// second pass\nsame {kichi_mark} {yoshi_mark}\n")
    expect_refusal(
      "tokyo west -o all --decisions seen.txt",
      "seen.txt: line 2: {yoshi_mark} and {kichi_mark} were decided different, but `same` decisions join them",
    )
  })
}

test "two bitmaps with one mark never merge, and a carried folder's doesn't count" with scenarios {
  with_tool(() => {
    TestOffice("tokyo", [twin(0)]).write()
    TestOffice("osaka", [twin(1)], [("a", "\{100000}")]).write(at: "tokyo/held/osaka")
    expect expect_merge(["tokyo", "tokyo/held/osaka"], "first").is_empty()

    write_file("seen.txt", "different {taka_mark} {samples.twins_mark}")
    expect run_command("merge tokyo -o second --decisions seen.txt").exit_code == 1
    expect_refusal(
      "tokyo tokyo/held/osaka -o third --decisions seen.txt",
      "seen.txt: line 1: {samples.twins_mark} fits two different bitmaps, tokyo's 100000 and osaka's 100000",
    )
  })
}
