// Looks at the simulated machine that the tests run the program on, and runs commands there.
import sim
import server/scenarios {
  CommandResult, main_host, read_file, read_file_bytes, run_command, write_file,
}
import ../character_file
import ../characters { CharacterSet }
import ../codes { Code }
import ../shapes { Shape }

// ## Files

pub fn bytes_at(path: Str) -> List<u8> { read_file_bytes(path) else panic("{path} is missing") }

pub fn all_files() -> Map<Text, List<u8>> { main_host().edit_disk(disk => copy disk.files) }

pub fn files_below(folder: Str) -> List<Text> {
  paths = main_host().edit_disk(disk => disk.files.keys())
  paths.filter_map(path => Text(try path.strip_prefix("{folder}/"))).sorted()
}

pub fn contents_below(folder: Str) -> List<(Text, List<u8>)> {
  files_below(folder).map(path => (path, bytes_at("{folder}/{path}")))
}

// Returns the path of each folder in an office's held/.
pub fn held_in(office: Str) -> List<Text> {
  Set.of(files_below("{office}/held").map(path => "{office}/held/{path.cut('/').0}"))
    .keys()
    .sorted()
}

pub fn set_in(folder: Str) -> CharacterSet {
  character_file.decode(bytes_at("{folder}/characters.gjc"))
}

// ## Commands

// Returns what `show` prints below its heading.
pub fn shown(path: Str) -> Text { run_command("show {path}").stdout.cut('\n').1 else "nothing" }

// Changes a folder's characters as README.md advises, by `show`, an edit and `build`.
pub fn edit_characters(folder: Str, change: fn(Str) -> Text) {
  write_file("edited.txt", change(run_command("show {folder}/characters.gjc").stdout))
  expect run_command("build edited.txt -o {folder}/characters.gjc") == CommandResult {}
}

pub fn entry_text(code: Code, shape: Shape) -> Text {
  "\ncode {codes.hex(code)}\n{shape.rows().join("\n")}\n"
}

pub const nothing_to_review = "\n0 pairs of similar shapes to review\n"

// Expects a merge to print and save this summary, and to have no pairs to review.
pub fn expect_summary(folders: Str, out: Str, exit_code: u8, summary: Str) {
  expect run_command("merge {folders} -o {out}")
    == CommandResult { exit_code, stdout: "{summary}\n{nothing_to_review}" }
  expect read_file("{out}/report.txt") == "{summary}\n"
}

pub fn refused(message: Str) -> CommandResult {
  CommandResult { exit_code: 2, stderr: "gaiji: {message}\n" }
}

// Expects a merge to be refused, and to leave every file as it was.
pub fn expect_refusal(arguments: Str, message: Str) {
  before = all_files()
  expect run_command("merge {arguments}") == refused(message)
  expect all_files() == before
}

// Runs a merge into a new folder once for each of its file operations, and calls `interfere` just
// before that one. `prepare` comes before each run, and `check` gets its folder and what it
// printed.
pub fn interfere_at_each_file_operation(
  folders: Str,
  prepare: fn(),
  interfere: concurrent fn(),
  check: fn(Str, CommandResult),
) {
  var operation = 0
  loop {
    operation += 1
    out = "out-{operation}"
    prepare()
    (printed, interfered) = sim.pause_at_file_operation(
      operation,
      1m,
      () => run_command("merge {folders} -o {out}"),
      _ => interfere(),
    )

    check(out, printed)
    if interfered is none { break }
  }
}
