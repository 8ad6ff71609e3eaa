// A document that can't be rewritten is held back unchanged, until a later merge releases it.
import system
import server/scenarios { read_file, read_file_bytes, run_command, write_file }
import ../characters
import ../main { built, with_tool }
import ../samples { SampleCode, SampleShape }
import ../testing/fixtures { letter, saki, taka, tsuchi, with_earlier_merge, with_offices, yoshi }
import ../testing/machine {
  bytes_at, edit_characters, entry_text, expect_summary, files_below, nothing_to_review, set_in,
  shown,
}
import ../testing/merge_model { expect_merge, looks_of }
import ../testing/office_writer { Paper, TestOffice }
import ../testing/random_offices { SampleOffice, named_offices, office_names }

// ## Why a document is held back

test "the head office's unknown code never takes the shape that a merge gave it" with scenarios {
  with_offices(() => {
    _ = run_command("merge tokyo osaka -o first")
    write_file("first/documents/b", built("document tokyo\n\{E001}藤"))
    expect run_command("merge first -o second").stdout.ends_with(
      """
        1 held back
          held back b: it was written with the characters of tokyo
        held/osaka: 1 document carried over
          held back b: no shape is known for E002
        held/tokyo: 1 document carried over
          held back b: no shape is known for E001

        """
        + nothing_to_review
    )
    expect read_file_bytes("second/documents/b") is none
  })
}

test "a file that's damaged, or isn't a document, is held back" with scenarios {
  with_offices(() => {
    write_file("osaka/documents/b", built("document osaka\n\{E000}田")[..15])
    write_file("osaka/documents/c\n", "")
    expect run_command("merge tokyo osaka -o out").stdout.ends_with(
      """
        1 document rewritten, 2 held back
          held back b: it's damaged: its checksum is wrong
          held back c\\x0a: it isn't a document

        """
        + nothing_to_review
    )
    expect read_file("out/held/osaka/documents/c\n") == ""
  })
}

test "each held file has its own reason, and the office's other documents are merged"
    with scenarios {
  with_tool(() => {
    // Both offices have taka's bitmap twice, with other readings.
    rows = taka.trim_prefix("たか")
    TestOffice("tokyo", [taka], [("account.gjd", "口座 1010\n\{100002}橋")], "100000-10001F")
      .write()
    edit_characters("tokyo", text => "{text}code 100002 こう{rows}")
    order: Paper = ("order.gjd", "口座 1003\n\{100000}田 \{100001}橋 \{100002}木")
    TestOffice("osaka", [yoshi, "だか{rows}", "たかし{rows}"], [order], "100000-10001D").write()
    write_file(
      "osaka/documents/changed.gjd",
      bytes_at("osaka/documents/order.gjd").replace("田", "山"),
    )
    write_file("osaka/documents/memo.txt", "至急")
    write_file("osaka/documents/moved.gjd", built("document tokyo\n口座 1007\n\{100000}橋"))
    expect_summary("tokyo osaka", "merged", 1, """
      merged-bdc80c7e07fb: 3 characters
      tokyo: 2 characters, 0 renumbered; 1 document rewritten, 0 held back
      osaka: 3 characters, 2 renumbered; 1 document rewritten, 3 held back
        held back changed.gjd: it's damaged: its checksum is wrong
        held back memo.txt: it isn't a document
        held back moved.gjd: it was written with the characters of tokyo
      """)
    expect shown("merged/characters.gjc")
      == "range 100000-10001F\n\ncode 100000 たか だか{rows}\n\ncode 100002 こう たかし{rows}\n\ncode 100001 {yoshi}\n"
  })
}

test "a path's unknown code comes after the other reasons, and is still given when it's carried"
    with scenarios {
  with_tool(() => {
    TestOffice("osaka", [], [("\u{E001}/\u{E000}\u{E001}", "\{E002}\{E000}")]).write()
    write_file("osaka/documents/a\u{E000}", built("document osaka")[..12])
    write_file("osaka/documents/b\u{E000}", built("document kobe"))
    reasons = """

        held back a\{E000}: it's damaged: its checksum is wrong
        held back b\{E000}: it was written with the characters of kobe
        held back \{E001}/\{E000}\{E001}: no shape is known for E001, E000, E002

      """
    expect run_command("merge osaka -o first").stdout.contains(" 3 held back{reasons}")
    expect run_command("merge first -o second").stdout
      .contains(" 3 documents carried over{reasons}")
  })
}

test "the report tells apart held files whose names are in Shift JIS" with scenarios {
  with_offices(() => {
    // These are 高橋 and 佐藤.
    write_file("osaka/documents/{system.decode_file_name([0x8D, 0x82, 0x8B, 0xB4])}", "")
    write_file("osaka/documents/{system.decode_file_name([0x8D, 0xB2, 0x93, 0xA1])}", "")
    printed = run_command("merge tokyo osaka -o out").stdout
    expect printed.contains(`held back \x{8d}\x{82}\x{8b}\x{b4}: it isn't a document`)
    expect printed.contains(`held back \x{8d}\x{b2}\x{93}\x{a1}: it isn't a document`)
    expect printed.strip_suffix(nothing_to_review) == read_file("out/report.txt")
  })
}

// ## Releasing it

test "a held document is merged later, once its shape is drawn" with scenarios {
  with_offices(() => {
    _ = run_command("merge tokyo osaka -o first")
    edit_characters("first/held/osaka", text => text + "code E002\n.#\n..")
    expect run_command("merge first first/held/osaka -o second").exit_code == 1
    expect files_below("second/held") == ["tokyo/characters.gjc", "tokyo/documents/b"]
    expect shown("second/documents/osaka/2026/a") == "\{E001}田\n\{E000}橋\n"
    expect shown("second/documents/osaka/b") == "\{E001}田\n\{E002}辺\n"
  })
}

test "a held folder is released only when it's named, even if its shapes are drawn" with scenarios {
  with_earlier_merge(() => {
    TestOffice("osaka", [yoshi, saki], [letter]).write(at: "merged/held/osaka")
    TestOffice("kobe", [tsuchi], [("order.gjd", "口座 1006\n\{100000}井 一郎")])
      .write(at: "merged/held/kobe")
    expect_summary("merged ./merged/held/kobe/", "again", 1, """
      merged-ef235bf24bff: 3 characters
      merged-22580a23422f: 2 characters, 0 renumbered; 1 document rewritten, 0 held back
      kobe: 1 character, 1 renumbered; 1 document rewritten, 0 held back
      held/osaka: 1 document carried over
        held back letter.gjd: it's ready to be released
      """)
    expect_summary("again again/held/osaka", "last", 0, """
      merged-bbb213f67300: 4 characters
      merged-ef235bf24bff: 3 characters, 0 renumbered; 2 documents rewritten, 0 held back
      osaka: 2 characters, 2 renumbered; 1 document rewritten, 0 held back
      """)
  })
}

test "every document comes through a merge, the drawing of missing shapes and a second merge" (
  drawn: [SampleOffice; 3],
  missing_shapes: [[SampleShape; 5]; 3],
  left_undrawn: SampleCode?,
) with scenarios {
  with_tool(() => {
    for office in named_offices(drawn) { office.write() }
    held = expect_merge(office_names.map(name => Text(name)), "first")

    // These are the characters that each office meant, with those that it hadn't drawn.
    var meant = office_names.map(name => set_in(name))
    for index, edit set in meant {
      folder = "first/held/{set.name}"
      if not held.has(folder) { continue }

      var added = ""
      for sample in SampleCode.all {
        if set.characters.has(sample.code) or sample == left_undrawn { continue }
        shape = samples.shape(missing_shapes[index][Int(sample)].picture)
        set.add(sample.code, characters.Character { shape, readings: [] })
        added.add(entry_text(sample.code, shape))
      }

      edit_characters(folder, text => text + added)
      expect set_in(folder) == set
    }

    _ = expect_merge(["first"] + held, "second")

    var wanted = List<List<Text>?>(), still_held = List<List<u8>>()
    for set in meant {
      for name in files_below("{set.name}/documents") {
        path = "{set.name}/documents/{name}"
        if looks_of("{set.name}/documents", name, set) is some(looks) {
          // The head office's held documents are released as a branch's are, into a folder of its
          // name.
          is_at_top =
            set.name == "tokyo" and looks_of("tokyo/documents", name, set_in("tokyo")) is not none
          wanted.push(if is_at_top { looks } else { ["{set.name}"] + looks })
        } else {
          still_held.push(bytes_at(path))
        }
      }
    }

    found = files_below("second/documents")
      .map(name => looks_of("second/documents", name, set_in("second")))
    expect found.size == wanted.size and wanted.all(records => found.has(records))
    expect files_below("second/held")
        .filter(name => name.contains("/documents/"))
        .map(name => bytes_at("second/held/{name}"))
        .sorted()
      == still_held.sorted()
  })
}
