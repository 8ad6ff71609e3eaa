// A rewritten document, and its path, look just as they did in the office that wrote it.
import system
import server/scenarios { CommandResult, read_file, read_file_bytes, run_command, write_file }
import ../character_file
import ../main { built, with_tool }
import ../samples { Drawing }
import ../testing/fixtures { taka, with_offices, yoshi }
import ../testing/machine {
  bytes_at, edit_characters, expect_refusal, expect_summary, files_below, nothing_to_review, set_in,
  shown,
}
import ../testing/merge_model { expect_merge }
import ../testing/office_writer { TestOffice }
import ../testing/random_offices { SampleOffice, named_offices, office_names }

test "a merge rewrites what it can, and holds back the rest unchanged" with scenarios {
  with_offices(() => {
    osaka_characters = bytes_at("osaka/characters.gjc")
    summary = """
      merged-89fb4f9e5f3f: 2 characters
      tokyo: 1 character, 0 renumbered; 1 document rewritten, 1 held back
        held back b: no shape is known for E001
      osaka: 2 characters, 2 renumbered; 1 document rewritten, 1 held back
        held back b: no shape is known for E002

      """
    expect run_command("merge tokyo osaka -o out")
      == CommandResult { exit_code: 1, stdout: summary + nothing_to_review }
    expect files_below("out") == [
      "characters.gjc", "codes.tsv", "documents/a", "documents/osaka/2026/a",
      "held/osaka/characters.gjc", "held/osaka/documents/b",
      "held/tokyo/characters.gjc", "held/tokyo/documents/b", "report.txt",
    ]
    expect read_file("out/report.txt") == summary
    expect read_file("out/codes.tsv")
      == "office\told\tnew\ntokyo\tE000\tE000\nosaka\tE000\tE001\nosaka\tE001\tE000\n"
    expect shown("out/characters.gjc")
      == "range E000-E003\n\ncode E000 たか こう\n##\n##\n\ncode E001 よし\n#.\n..\n"
    expect shown("out/documents/a") == "\{E000}橋\n"
    expect shown("out/documents/osaka/2026/a") == "\{E001}田\n\{E000}橋\n"
    expect read_file_bytes("out/held/osaka/documents/b") == read_file_bytes("osaka/documents/b")
    expect read_file_bytes("out/held/osaka/characters.gjc") == osaka_characters
  })
}

test "a document is merged however deep it lies" with scenarios {
  path = each("d/".repeat(130), "{"顧客".repeat(40)}/".repeat(18)) + "a"
  with_offices(() => {
    write_file("osaka/documents/{path}", built("document osaka\n\{E000}田"))
    _ = expect_merge(["tokyo", "osaka"], "out")
  })
}

test "copying one bitmap over another, and merging again, gives the two one code" (
  drawn: [SampleOffice; 3],
  kept: Drawing,
  replaced: Drawing,
) with scenarios {
  with_tool(() => {
    for office in named_offices(drawn) { office.write() }
    (head, branch) = (
      samples.set_of("tokyo", [kept] + drawn[0].drawings),
      samples.set_of("osaka", [replaced] + drawn[1].drawings),
    )
    write_file("tokyo/characters.gjc", character_file.encode(head))
    write_file("osaka/characters.gjc", character_file.encode(branch))
    _ = expect_merge(office_names.map(name => Text(name)), "first")

    // The one that's replaced is the first in its file.
    rows_of = "\n{replaced.shape.picture.replace("/", "\n")}\n"
    edit_characters("osaka", text => {
      (above, below) = text.cut_text(rows_of)
      "{above}\n{kept.shape.picture.replace("/", "\n")}\n{below else ""}"
    })

    expect set_in("osaka")
      == samples.set_of("osaka", [Drawing { ..replaced, shape: kept.shape }] + drawn[1].drawings)
    _ = expect_merge(office_names.map(name => Text(name)), "second")
    expect set_in("second").characters
        .count((_, character) => character.shape == samples.shape(kept.shape.picture))
      == head.characters.count(
        (_, character) => character.shape == samples.shape(kept.shape.picture)
      )
  })
}

// ## Private codes in paths

test "a path is renumbered, or its document held back, as a record's would be" with scenarios {
  with_tool(() => {
    TestOffice(
      "tokyo",
      [taka],
      [
        ("\u{100000}橋.gjd", "口座 1005\n\{100000}橋 太郎"),
        ("\u{100001}本.gjd", "口座 1002\n解約"),
      ],
    ).write()
    TestOffice(
      "osaka",
      [yoshi, taka],
      [
        ("\u{100001}橋/\u{100000}田.gjd", "口座 1005\n\{100000}田 花子"),
        ("\u{100003}川.gjd", "口座 1005\n\{100002}山 \{100003}川"),
      ],
    ).write()
    expect_summary("tokyo osaka", "merged", 1, """
      merged-22580a23422f: 2 characters
      tokyo: 1 character, 0 renumbered; 1 document rewritten, 1 held back
        held back \{100001}本.gjd: no shape is known for 100001
      osaka: 2 characters, 2 renumbered; 1 document rewritten, 1 held back
        held back \{100003}川.gjd: no shape is known for 100003, 100002
      """)
    expect run_command("show merged/documents/osaka/\u{100000}橋/\u{100001}田.gjd")
      == CommandResult { stdout: "document merged-22580a23422f\n口座 1005\n\{100001}田 花子\n" }
  })
}

test "two documents that are renumbered onto one path refuse the merge" with scenarios {
  with_tool(() => {
    TestOffice("tokyo", [taka]).write()
    TestOffice("osaka", [taka, taka], [("\u{100000}/a", ""), ("\u{100001}/b", "")]).write()
    _ = expect_merge(["tokyo", "osaka"], "first")
    expect files_below("first/documents/osaka") == ["\u{100000}/a", "\u{100000}/b"]

    write_file("osaka/documents/\u{100001}/a", built("document osaka"))
    expect_refusal(
      "tokyo osaka -o out",
      "two documents would be saved as documents/osaka/\u{100000}/a",
    )
  })
}

test "a name that isn't UTF-8 has no codes, and the names beside it still do" with scenarios {
  with_tool(() => {
    // A listing spells the byte 8D as 10FE8D, which is also the code that osaka's shape gets.
    odd = system.decode_file_name(concat(["\u{100000}\u{100001}", [0x8D]]))
    new_name = system.decode_file_name("\u{10FE8D}")
    TestOffice("tokyo", range: "10FE8D-10FE8D").write()
    TestOffice("osaka", [yoshi], [("\u{100000}/{odd}/\u{100000}", "")]).write()
    expect expect_merge(["tokyo", "osaka"], "first").is_empty()
    expect expect_merge(["first"], "second").is_empty()
    expect files_below("second/documents") == ["osaka/{new_name}/{odd}/{new_name}"]
  })
}
