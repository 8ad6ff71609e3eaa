// What refuses a merge in the offices' folders, or in the new one.
import server/scenarios { remove_file, write_file }
import ../main { built, with_tool }
import ../testing/fixtures {
  shared_name, taka, tsuchi, with_copies, with_earlier_merge, with_offices, yoshi,
}
import ../testing/machine { bytes_at, expect_refusal }
import ../testing/office_writer { TestOffice }

test "a merge that's refused changes nothing" with scenarios {
  with_offices(() => {
    expect_refusal("tokyo kobe -o out", "kobe/characters.gjc: no such file or folder")
    expect_refusal("tokyo osaka osaka -o out", "two offices are named osaka")
    expect_refusal("tokyo osaka -o osaka/out", "osaka/out: it's inside the folder of osaka")

    write_file("used/file", "")
    expect_refusal("tokyo osaka -o used", "used: it already exists")

    write_file("kobe/characters.gjc", built("characters kobe"))
    expect_refusal("tokyo kobe -o out", "kobe/documents: no such file or folder")
    expect_refusal(
      "kobe osaka -o out",
      "the branches have 2 new shapes, but the head office's ranges have 0 free codes",
    )

    write_file("tokyo/documents/osaka/2026/a", built("document tokyo"))
    expect_refusal("tokyo osaka -o out", "two documents would be saved as documents/osaka/2026/a")

    write_file("tokyo/documents/.partial-tree-of-x", built("document tokyo"))
    expect_refusal(
      "tokyo -o out",
      "documents/.partial-tree-of-x: the path or the operation is invalid",
    )

    write_file("osaka/characters.gjc", bytes_at("osaka/characters.gjc")[..30])
    expect_refusal(
      "tokyo osaka -o out",
      "osaka/characters.gjc: it's damaged: its checksum is wrong",
    )
  })
}

test "what refuses a merge in an office's folder does so in a held one" with scenarios {
  with_earlier_merge(() => {
    write_file("merged/held/osaka/characters.gjc", "GJC1 damaged")
    expect_refusal(
      "merged -o again",
      "merged/held/osaka/characters.gjc: it's damaged: its checksum is wrong",
    )

    remove_file("merged/held/osaka/characters.gjc")
    expect_refusal("merged -o again", "merged/held/osaka/characters.gjc: no such file or folder")

    TestOffice("osaka", [], [(".partial-tree-of-x", "")]).write(at: "merged/held/osaka")
    expect_refusal(
      "merged -o again",
      "held/osaka/documents/.partial-tree-of-x: the path or the operation is invalid",
    )

    write_file("merged/held/kobe/characters.gjc", built("characters kobe"))
    expect_refusal("merged -o again", "merged/held/kobe/documents: no such file or folder")
  })
}

test "one folder isn't merged twice, by whatever path" with scenarios {
  again = each("kobe", "./kobe/", "nara/../kobe")
  with_copies(() => {
    expect_refusal(
      "merged kobe nara {again} -o twice",
      "{again}: its documents are also among those of kobe",
    )
  })
}

test "an office among another's documents isn't merged as part of both" with scenarios {
  inner = "{each("merged", "merged/held/osaka")}/documents/2026/kobe"
  with_copies(() => {
    TestOffice("osaka").write(at: "merged/held/osaka")
    TestOffice(each(shared_name, "kobe"), [yoshi], [("order.gjd", "\{100000}田")]).write(at: inner)
    expect_refusal(
      "{each("merged {inner}", "{inner} merged")} -o twice",
      "{inner}: its documents are also among those of {inner.cut_text("/documents").0}",
    )
  })
}

// ## Which refusal comes first

test "a lack of free codes is refused before a name that's shared" with scenarios {
  with_tool(() => {
    TestOffice("tokyo32", [taka], [("account.gjd", "\{100000}橋")], "100000-100001")
      .write(at: "tokyo")
    TestOffice("osaka", [yoshi], [("order.gjd", "\{100000}田")]).write()
    TestOffice("osaka", [tsuchi, taka], [("letter.gjd", "\{100000}井")]).write(at: "sakai")
    expect_refusal(
      "tokyo osaka sakai -o merged",
      "the branches have 2 new shapes, but the head office's ranges have 1 free code",
    )
  })
}

// This merge starts with every fault, and has one mended after each refusal.
test "a merge with many faults is refused for them in a fixed order" with scenarios {
  with_tool(() => {
    inner = "tokyo/documents/kobe"
    TestOffice("tokyo", [taka], range: "100000-100000").write()
    TestOffice("osaka", [yoshi], [(".partial-tree-of-x", "")]).write()
    TestOffice("osaka").write(at: inner)
    TestOffice("nara").write(at: "osaka/held/nara")
    write_file("osaka/held/nara/characters.gjc", "")
    write_file("osaka/decisions.txt", "keep")
    write_file("used/file", "")
    all = "tokyo osaka {inner}"

    expect_refusal(
      "{all} lost -o osaka/out --decisions lost",
      "lost/characters.gjc: no such file or folder",
    )
    expect_refusal(
      "{all} -o osaka/out --decisions lost",
      "osaka/decisions.txt: line 1: expected `keep`, and then one mark of 12 lowercase hex digits",
    )

    remove_file("osaka/decisions.txt")
    expect_refusal("{all} -o osaka/out --decisions lost", "lost: no such file or folder")
    expect_refusal(
      "{all} -o osaka/out",
      "the branches have 1 new shape, but the head office's ranges have 0 free codes",
    )

    TestOffice("tokyo", [taka]).write()
    expect_refusal("{all} -o osaka/out", "two offices are named osaka")

    TestOffice("kobe").write(at: inner)
    expect_refusal("{all} -o osaka/out", "osaka/out: it's inside the folder of osaka")
    expect_refusal("{all} -o used", "osaka/held/nara/characters.gjc: it isn't a character file")

    TestOffice("nara").write(at: "osaka/held/nara")
    expect_refusal("{all} -o used", "{inner}: its documents are also among those of tokyo")
    expect_refusal("tokyo osaka -o used", "used: it already exists")
    expect_refusal(
      "tokyo osaka -o out",
      "documents/osaka/.partial-tree-of-x: the path or the operation is invalid",
    )
  })
}
