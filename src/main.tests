// Runs the real main on a simulated machine, and tests `build` and `show` there. The tests of
// `merge` and `review` are in rules/, and their helpers are in testing/.
import server/scenarios {
  CommandResult, check_all_or_nothing, read_file, read_file_bytes, run_command, write_file,
}
import ./testing/fixtures { with_offices }
import ./testing/machine { refused, set_in, shown }
import ./testing/merge_model { expect_merge }

pub fn with_tool(scene: fn()) { scenarios.run(main, autostart: false, scene: scene) }

// Returns the file that `build` makes of this text.
pub fn built(source: Str) -> List<u8> { file_from(source) }

const characters_source = "characters osaka\nrange E000-E0FF\n\ncode E000 たか\n#.\n.#\n"
const document_source = "document osaka\n\{E000}橋 太郎\n\n口座 1234\n"

test "show prints what build was given" with scenarios {
  source = each(characters_source, document_source)
  with_tool(() => {
    write_file("in.txt", source)
    expect run_command("build in.txt -o out") == CommandResult {}
    expect run_command("show out") == CommandResult { stdout: source }
  })
}

test "a document's text may have CRLF, tabs and codes in lowercase" with scenarios {
  with_tool(() => {
    write_file("letter.txt", "document osaka\r\n\{e000}橋 \{7B}旧}\r\n\r\n口座\t1234")
    expect run_command("build letter.txt -o letter.gjd") == CommandResult {}
    expect run_command("show letter.gjd")
      == CommandResult { stdout: "document osaka\n\{E000}橋 \{007B}旧}\n\n口座\{0009}1234\n" }
  })
}

test "build saves nothing from a source with a mistake" with scenarios {
  with_tool(() => {
    write_file("in.txt", "characters osaka\ncode E000\n#")
    expect run_command("build in.txt -o out")
      == refused("in.txt: line 2: the code E000 isn't in any range")
    expect read_file_bytes("out") is none
  })
}

test "build refuses a comment on a `code` line" with scenarios {
  with_tool(() => {
    top = "characters osaka\nrange E000-E0FF\n\n// for 高橋様\n"
    write_file("osaka.txt", "{top}code E000 たか // 高橋様 check\n.##.\n####\n.##.\n#..#\n")
    expect run_command("build osaka.txt -o osaka.gjc")
      == refused("osaka.txt: line 5: a `code` line can't have `//`: a comment needs its own line")
    expect read_file_bytes("osaka.gjc") is none
  })
}

test "a file that has a comment among its readings is still shown and merged" with scenarios {
  with_offices(() => {
    var set = set_in("osaka")
    set.add_readings('\u{E000}', ["//", "高橋様", "a//b"])
    write_file("osaka/characters.gjc", character_file.encode(set))
    expect shown("osaka/characters.gjc").contains("\ncode E000 よし // 高橋様 a//b\n")

    _ = expect_merge(["tokyo", "osaka"], "out")
    expect shown("out/characters.gjc").contains("\ncode E001 よし // 高橋様 a//b\n")
  })
}

test "build doesn't replace its source" with scenarios {
  with_tool(() => {
    write_file("in.txt", characters_source)
    expect run_command("build in.txt -o ./in.txt") == refused("the output would replace its source")
    expect read_file("in.txt") == characters_source
  })
}

test "whatever fails, build leaves the old file or the new one" with scenarios {
  with_tool(() => {
    write_file("in.txt", characters_source)
    write_file("out", "old")
    check_all_or_nothing("build in.txt -o out")
  })
}

test "show says why it can't read a file" with scenarios {
  with_tool(() => {
    write_file("text", characters_source)
    write_file("short", built(document_source)[..20])
    expect run_command("show missing") == refused("missing: no such file or folder")
    expect run_command("show text") == refused("text: it's neither a character file nor a document")
    expect run_command("show short") == refused("short: it's damaged: its checksum is wrong")
  })
}
