// A later merge carries over each held folder that it isn't asked to release, so nothing is lost.
import system
import server/scenarios { CommandResult, remove_file, run_command, write_file }
import ../characters { Name }
import ../framing
import ../main { with_tool }
import ../samples { Drawing }
import ../testing/fixtures { letter, tsuchi, with_earlier_merge, yoshi }
import ../testing/machine {
  edit_characters, entry_text, expect_summary, files_below, held_in, set_in, shown,
}
import ../testing/merge_model { expect_merge }
import ../testing/office_writer { TestOffice }
import ../testing/random_offices { BranchName, SampleOffice }

test "a later merge carries over a held document" with scenarios {
  with_earlier_merge(() => {
    expect_summary("merged", "again", 1, """
      merged-22580a23422f: 2 characters
      merged-22580a23422f: 2 characters, 0 renumbered; 1 document rewritten, 0 held back
      held/osaka: 1 document carried over
        held back letter.gjd: no shape is known for 100001
      """)
    expect run_command("show again/held/osaka/documents/letter.gjd")
      == CommandResult { stdout: "document osaka\n口座 1006\n\{100000}\{100001} 花子\n" }
  })
}

test "carried characters keep their bytes, even ones that build wouldn't write" with scenarios {
  with_earlier_merge(() => {
    // The name's length takes two bytes, where one would do.
    file = framing.wrap(:characters, concat([[0x85, 0], "osaka", [0, 0]]))
    write_file("merged/held/osaka/characters.gjc", file)
    expect expect_merge(["merged"], "again") == ["again/held/osaka"]
  })
}

test "a held folder with no documents left is dropped, and a stray file is passed over"
    with scenarios {
  with_earlier_merge(() => {
    remove_file("merged/held/osaka/documents/letter.gjd")
    write_file("merged/held/.DS_Store", "")
    expect_summary("merged", "again", 0, """
      merged-22580a23422f: 2 characters
      merged-22580a23422f: 2 characters, 0 renumbered; 1 document rewritten, 0 held back
      """)
    expect files_below("again/held").is_empty()
  })
}

// ## The names of carried folders

test "a carried folder gives way to one that this merge holds back" with scenarios {
  with_earlier_merge(() => {
    TestOffice("osaka", [yoshi, tsuchi], [("letter.gjd", "口座 1017\n\{100002}川 次郎")]).write()
    expect_summary("merged osaka", "again", 1, """
      merged-ef235bf24bff: 3 characters
      merged-22580a23422f: 2 characters, 0 renumbered; 1 document rewritten, 0 held back
      osaka: 2 characters, 2 renumbered; 0 documents rewritten, 1 held back
        held back letter.gjd: no shape is known for 100002
      held/osaka-2: 1 document carried over
        held back letter.gjd: no shape is known for 100001
      """)
  })
}

test "carried folders take free names by the command line, and then by their own names' bytes"
    with scenarios {
  with_tool(() => {
    TestOffice("tokyo").write()
    TestOffice("osaka-3", [], [letter]).write(at: "kobe")
    TestOffice("osaka").write(at: "tokyo/held/0")
    new_names: List<(Text, Text)> = [
      ("tokyo/held/Z", "osaka"),
      ("tokyo/held/a", "osaka-2"),
      ("tokyo/held/{system.decode_file_name([0x8D])}", "osaka-4"),
      ("tokyo/held/大阪", "osaka-5"),
      ("kobe/held/a", "osaka-2-2"),
      ("kobe/held/b", "osaka-6"),
      ("kobe/held/c", "tokyo"),
      ("tokyo/held/Z/held/a", "osaka-7"),
    ]
    for (folder, new_name) in new_names {
      office = new_name.cut_last('-').0
      TestOffice(office, [], [("a", new_name)]).write(at: folder)
    }

    expect run_command("merge tokyo kobe -o out").exit_code == 1
    expect held_in("out").size == new_names.size + 1
    for (_, new_name) in new_names {
      expect shown("out/held/{new_name}/documents/a") == "{new_name}\n"
    }
  })
}

// ## Chains of merges

data Round {
  branch: SampleOffice,
  name: BranchName,
  is_merged_alone_first: Bool,  // which may give the branch held folders too
  redrawn: Drawing?,            // is added to each of the head's held folders that lacks its code
  released: u8?,                // picks one of those, to name on the command line
}

test "no document is lost or doubled in a chain of merges" (first: SampleOffice, rounds: [Round; 3])
    with scenarios {
  with_tool(() => {
    first.named("tokyo", tag: "tokyo").write()
    var head = "tokyo", count = first.papers.size
    for number, round in rounds {
      var branch = "branch-{number}"
      round.branch.named(Name(round.name.text), tag: branch, prefix: "{number}-").write(at: branch)
      count += round.branch.papers.size
      if round.is_merged_alone_first {
        _ = expect_merge([branch], "{branch}-alone")
        branch.add("-alone")
      }

      held = held_in(head)
      if round.redrawn is some(drawing) {
        (code, shape) = (drawing.code.code, samples.shape(drawing.shape.picture))
        for folder in held.filter(folder => not set_in(folder).characters.has(code)) {
          edit_characters(folder, text => text + entry_text(code, shape))
        }
      }

      var folders: List<Text> = [head, branch]
      may_be_shared = round.name.may_be_shared or round.is_merged_alone_first
      releasable =
        held.filter(folder => may_be_shared or set_in(folder).name != set_in(branch).name)
      if round.released is some(pick) and not releasable.is_empty() {
        folders.push(releasable[pick % releasable.size])
      }

      head = "merged-{number}"
      _ = expect_merge(folders, head)
      expect files_below(head).count(path => path.contains("documents/")) == count
    }
  })
}
