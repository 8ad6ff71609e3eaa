// These tests run the real main on a simulated machine.
import server/scenarios {
  CommandResult, check_all_or_nothing, read_file, read_file_bytes, run_command, write_file,
}

const characters_source = "characters osaka\nrange E000-E0FF\n\ncode E000 たか\n#.\n.#\n"
const document_source = "document osaka\n\{E000}橋 太郎\n\n口座 1234\n"

fn with_tool(scene: fn()) { scenarios.run(main, autostart: false, scene: scene) }

fn refused(message: Str) -> CommandResult {
  CommandResult { exit_code: 2, stderr: "gaiji: {message}\n" }
}

test "show prints what build was given" with scenarios {
  source = each(characters_source, document_source)
  with_tool(() => {
    write_file("in.txt", source)
    expect run_command("build in.txt -o out") == CommandResult {}
    expect run_command("show out") == CommandResult { stdout: source }
  })
}

test "build saves nothing from a source with a mistake" with scenarios {
  with_tool(() => {
    write_file("in.txt", "characters osaka\ncode E000\n#")
    expect run_command("build in.txt -o out")
      == refused("in.txt: line 2: the code E000 isn't in any range")
    expect read_file_bytes("out") is none
  })
}

test "build doesn't replace its source" with scenarios {
  with_tool(() => {
    write_file("in.txt", characters_source)
    expect run_command("build in.txt -o ./in.txt") == refused("the output would replace its source")
    expect read_file("in.txt") == characters_source
  })
}

test "whatever fails, build leaves the old file or the new one" with scenarios {
  with_tool(() => {
    write_file("in.txt", characters_source)
    write_file("out", "old")
    check_all_or_nothing("build in.txt -o out")
  })
}

test "show says why it can't read a file" with scenarios {
  with_tool(() => {
    write_file("text", characters_source)
    write_file("short", file_from(document_source)[..20])
    expect run_command("show missing") == refused("missing: no such file or folder")
    expect run_command("show text") == refused("text: it's neither a character file nor a document")
    expect run_command("show short") == refused("short: it's damaged: its checksum is wrong")
  })
}
