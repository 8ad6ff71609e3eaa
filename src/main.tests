// These tests run the real main on a simulated machine.
import server/scenarios {
  CommandResult, check_all_or_nothing, check_concurrent, main_host, read_file, read_file_bytes,
  run_command, write_file,
}

const characters_source = "characters osaka\nrange E000-E0FF\n\ncode E000 たか\n#.\n.#\n"
const document_source = "document osaka\n\{E000}橋 太郎\n\n口座 1234\n"

fn with_tool(scene: fn()) { scenarios.run(main, autostart: false, scene: scene) }

fn refused(message: Str) -> CommandResult {
  CommandResult { exit_code: 2, stderr: "gaiji: {message}\n" }
}

test "show prints what build was given" with scenarios {
  source = each(characters_source, document_source)
  with_tool(() => {
    write_file("in.txt", source)
    expect run_command("build in.txt -o out") == CommandResult {}
    expect run_command("show out") == CommandResult { stdout: source }
  })
}

test "build saves nothing from a source with a mistake" with scenarios {
  with_tool(() => {
    write_file("in.txt", "characters osaka\ncode E000\n#")
    expect run_command("build in.txt -o out")
      == refused("in.txt: line 2: the code E000 isn't in any range")
    expect read_file_bytes("out") is none
  })
}

test "build doesn't replace its source" with scenarios {
  with_tool(() => {
    write_file("in.txt", characters_source)
    expect run_command("build in.txt -o ./in.txt") == refused("the output would replace its source")
    expect read_file("in.txt") == characters_source
  })
}

test "whatever fails, build leaves the old file or the new one" with scenarios {
  with_tool(() => {
    write_file("in.txt", characters_source)
    write_file("out", "old")
    check_all_or_nothing("build in.txt -o out")
  })
}

test "show says why it can't read a file" with scenarios {
  with_tool(() => {
    write_file("text", characters_source)
    write_file("short", file_from(document_source)[..20])
    expect run_command("show missing") == refused("missing: no such file or folder")
    expect run_command("show text") == refused("text: it's neither a character file nor a document")
    expect run_command("show short") == refused("short: it's damaged: its checksum is wrong")
  })
}

// ## Merging

const tokyo = "characters tokyo\nrange E000-E003\ncode E000 たか\n##\n##"
const osaka = "characters osaka\nrange E000-E0FF\ncode E000 よし\n#.\n..\ncode E001 こう\n##\n##"
const nothing_to_review = "\n0 pairs of similar shapes to review\n"

// Each office has one document that can be rewritten, and one that uses a code with no shape.
fn with_offices(scene: fn()) {
  with_tool(() => {
    write_file("tokyo/characters.gjc", file_from(tokyo))
    write_file("tokyo/documents/a", file_from("document tokyo\n\{E000}橋"))
    write_file("tokyo/documents/b", file_from("document tokyo\n\{E001}藤"))
    write_file("osaka/characters.gjc", file_from(osaka))
    write_file("osaka/documents/2026/a", file_from("document osaka\n\{E000}田\n\{E001}橋"))
    write_file("osaka/documents/b", file_from("document osaka\n\{E000}田\n\{E002}辺"))
    scene()
  })
}

// Returns what `show` prints below its heading.
fn shown(path: Str) -> Text { run_command("show {path}").stdout.cut('\n').1 else "nothing" }

fn files_below(folder: Str) -> List<Text> {
  paths = main_host().edit_disk(disk => disk.files.keys())
  paths.filter_map(path => Text(try path.strip_prefix("{folder}/"))).sorted()
}

test "a merge rewrites what it can, and holds back the rest unchanged" with scenarios {
  with_offices(() => {
    summary = """
      merged-89fb4f9e5f3f: 2 characters
      tokyo: 1 character, 0 renumbered; 1 document rewritten, 1 held back
        held back b: no shape is known for E001
      osaka: 2 characters, 2 renumbered; 1 document rewritten, 1 held back
        held back b: no shape is known for E002

      """
    expect run_command("merge tokyo osaka -o out")
      == CommandResult { exit_code: 1, stdout: summary + nothing_to_review }
    expect files_below("out") == [
      "characters.gjc", "codes.tsv", "documents/a", "documents/osaka/2026/a",
      "held/osaka/characters.gjc", "held/osaka/documents/b",
      "held/tokyo/characters.gjc", "held/tokyo/documents/b", "report.txt",
    ]
    expect read_file("out/report.txt") == summary
    expect read_file("out/codes.tsv")
      == "office\told\tnew\ntokyo\tE000\tE000\nosaka\tE000\tE001\nosaka\tE001\tE000\n"
    expect shown("out/characters.gjc")
      == "range E000-E003\n\ncode E000 たか こう\n##\n##\n\ncode E001 よし\n#.\n..\n"
    expect shown("out/documents/a") == "\{E000}橋\n"
    expect shown("out/documents/osaka/2026/a") == "\{E001}田\n\{E000}橋\n"
    expect read_file_bytes("out/held/osaka/documents/b") == read_file_bytes("osaka/documents/b")
    expect read_file_bytes("out/held/osaka/characters.gjc") == file_from(osaka)
  })
}

test "a held document is merged later, once its shape is drawn" with scenarios {
  with_offices(() => {
    _ = run_command("merge tokyo osaka -o first")
    write_file("first/held/osaka/characters.gjc", file_from(osaka + "\ncode E002\n.#\n.."))
    expect run_command("merge first first/held/osaka -o second").exit_code == 0
    expect shown("second/documents/osaka/2026/a") == "\{E001}田\n\{E000}橋\n"
    expect shown("second/documents/osaka/b") == "\{E001}田\n\{E002}辺\n"
  })
}

test "the head office's unknown code never takes the shape that a merge gave it" with scenarios {
  with_offices(() => {
    _ = run_command("merge tokyo osaka -o first")
    write_file("first/documents/b", file_from("document tokyo\n\{E001}藤"))
    expect run_command("merge first -o second").stdout.ends_with(
      "1 held back\n  held back b: it was written with the characters of tokyo\n"
        + nothing_to_review
    )
    expect read_file_bytes("second/documents/b") is none
  })
}

test "a file that's damaged, or isn't a document, is held back" with scenarios {
  with_offices(() => {
    write_file("osaka/documents/b", file_from("document osaka\n\{E000}田")[..15])
    write_file("osaka/documents/c\n", "")
    expect run_command("merge tokyo osaka -o out").stdout.ends_with(
      """
        1 document rewritten, 2 held back
          held back b: it's damaged: its checksum is wrong
          held back c\u{FFFD}: it isn't a document

        """
        + nothing_to_review
    )
    expect read_file("out/held/osaka/documents/c\n") == ""
  })
}

// Expects a merge to be refused, and to leave every file as it was.
fn expect_refusal(arguments: Str, message: Str) {
  before = main_host().edit_disk(disk => copy disk.files)
  expect run_command("merge {arguments}") == refused(message)
  expect main_host().edit_disk(disk => copy disk.files) == before
}

test "a merge that's refused changes nothing" with scenarios {
  with_offices(() => {
    expect_refusal("tokyo kobe -o out", "kobe/characters.gjc: no such file or folder")
    expect_refusal("tokyo osaka osaka -o out", "two offices are named osaka")
    expect_refusal("tokyo osaka -o osaka/out", "osaka/out: it's inside the folder of osaka")

    write_file("used/file", "")
    expect_refusal("tokyo osaka -o used", "used: it already exists")

    write_file("kobe/characters.gjc", file_from("characters kobe"))
    expect_refusal("tokyo kobe -o out", "kobe/documents: no such file or folder")
    expect_refusal(
      "kobe osaka -o out",
      "the branches have 2 new shapes, but the head office's ranges have 0 free codes",
    )

    write_file("tokyo/documents/osaka/2026/a", file_from("document tokyo"))
    expect_refusal("tokyo osaka -o out", "two documents would be saved as documents/osaka/2026/a")

    write_file("osaka/characters.gjc", file_from(osaka)[..30])
    expect_refusal(
      "tokyo osaka -o out",
      "osaka/characters.gjc: it's damaged: its checksum is wrong",
    )
  })
}

test "whatever fails, the merged folder is whole or missing" with scenarios {
  with_offices(() => check_all_or_nothing("merge tokyo osaka -o out"))
}

test "two merges into one folder don't mix" with scenarios {
  with_offices(() => {
    check_concurrent("merge tokyo osaka -o out", "merge osaka tokyo -o out", busy: ["busy"])
  })
}

// ## Reviewing

test "a merge prints the new similar pairs, and review prints them all" with scenarios {
  with_offices(() => {
    write_file("tokyo/characters.gjc", file_from(tokyo + "\ncode E003\n##\n#."))
    merged = run_command("merge tokyo osaka -o out --within 50").stdout
    expect merged.contains("\n1 pair of similar shapes to review\n")
    expect merged.ends_with("""
      2 dots differ
        left:  E003, tokyo's E003
        right: E001 よし, osaka's E000
        ##  #.  +L
        #.  ..  L.

      """)
    expect run_command("review out/characters.gjc --within 50").stdout.starts_with("2 pairs")
    expect run_command("review out/characters.gjc").stdout.starts_with("1 pair")
    expect run_command("review out/characters.gjc --within 101").exit_code == 2
    expect run_command("review out/documents/a")
      == refused("out/documents/a: it isn't a character file")
  })
}
