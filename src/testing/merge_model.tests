// A slow model of a merge that has no decisions. It works out from the offices' folders what the
// new folder has to have.
import system
import server/scenarios { run_command }
import ../characters { CharacterSet }
import ../codes
import ../documents
import ../samples
import ./machine { all_files, bytes_at, files_below, held_in, set_in, shown }

// Runs a merge, and expects each of the folders' documents, held or not, to be in exactly one
// place, where it looks as it did or is held back unchanged. Returns the new held folders.
pub fn expect_merge(folders: [Text], out: Str) -> List<Text> {
  before = all_files()
  printed = run_command("merge {folders.join(" ")} -o {out}")
  expect printed.stderr == ""

  var model = MergeModel { out, summary: printed.stdout, merged: set_in(out) }
  for index, label in labels_in(folders) {
    model.expect_office(folders[index], label, is_head: index == 0)
  }

  for folder in folders.flat_map(office => held_in(office)) {
    if not folders.has(folder) { model.expect_carried(folder) }
  }

  expect files_below(out) == model.files.sorted()
  expect printed.exit_code == if model.held_folders.is_empty() { 0 } else { 1 }
  expect_code_table(folders, out)
  expect_no_change_outside(out, before)
  model.held_folders
}

// A merge that has run, and what has been accounted for so far in its folder.
type MergeModel {
  out: Text,
  summary: Text,
  merged: CharacterSet,
  files: List<Text> = ["characters.gjc", "codes.tsv", "report.txt"],
  held_folders: List<Text> = [],
}

fn MergeModel.expect_office(edit self, folder: Str, label: Str, is_head: Bool) {
  set = set_in(folder)
  var rewritten_count = 0, held_count = 0
  for name in files_below("{folder}/documents") {
    original = "{folder}/documents/{name}"
    if looks_of("{folder}/documents", name, set) is some(looks) {
      new_name = @expect_rewritten(if is_head { "documents" } else { "documents/{label}" }, looks)
      if is_head {
        expect new_name == name and shown("{@out}/documents/{name}") == shown(original)
      }

      rewritten_count += 1
    } else {
      @expect_copy("held/{label}/documents/{name}", original)
      expect @summary.contains("\n{held_line_start(name)}")
      held_count += 1
    }
  }

  @expect_counts(label, rewritten_count, held_count)
  if held_count > 0 {
    expect set_in("{@out}/held/{label}") == set
    @files.push("held/{label}/characters.gjc")
    @held_folders.push("{@out}/held/{label}")
  }
}

// Expects just one document in `place` to have these looks, and returns its path there.
fn MergeModel.expect_rewritten(edit self, place: Str, looks: List<Text>) -> Text {
  folder = "{@out}/{place}"
  saved = files_below(folder).filter(name => looks_of(folder, name, @merged) == looks)
  expect saved.size == 1
  @files.push("{place}/{saved[0]}")
  saved[0]
}

fn MergeModel.expect_copy(edit self, path: Str, original: Str) {
  expect bytes_at("{@out}/{path}") == bytes_at(original)
  @files.push(path)
}

fn MergeModel.expect_counts(self, label: Str, rewritten_count: Int, held_count: Int) {
  found = @summary.lines().first_where(line => line.starts_with("{label}: ") and line.contains(";"))
  expect found?.cut(';').1
    == " {rewritten_count.with_noun("document", "documents")} rewritten, {held_count} held back"
}

// Expects a held folder to be copied under the first free name, unless it has no documents.
fn MergeModel.expect_carried(edit self, folder: Str) {
  names = files_below("{folder}/documents")
  if names.is_empty() { return }

  set = set_in(folder)
  place = "held/{first_choice(set.name, name => not @held_folders.has("{@out}/held/{name}"))}"
  @held_folders.push("{@out}/{place}")
  for name in files_below(folder) { @expect_copy("{place}/{name}", "{folder}/{name}") }

  heading = "\n{place}: {names.size.with_noun("document", "documents")} carried over\n"
  expect @summary.contains(heading)
  lines = (@summary.cut_text(heading).1 else "").lines()
  for at, name in names {
    expect lines[at].starts_with(held_line_start(name))
    expect lines[at].ends_with(": it's ready to be released")
      == (looks_of("{folder}/documents", name, set) is not none)
  }
}

fn expect_no_change_outside(out: Str, before: Map<Text, List<u8>>) {
  var after = all_files()
  after.retain((path, _) => not path.starts_with("{out}/"))
  expect after == before
}

// Expects codes.tsv to give each of the offices' codes one that has the same shape.
fn expect_code_table(folders: [Text], out: Str) {
  merged = set_in(out)
  rows = bytes_at("{out}/codes.tsv").utf8_lossy().lines().map(line => Text(line))
  var count = 1
  for index, label in labels_in(folders) {
    for code, character in set_in(folders[index]).characters {
      (old_part, new_code) = (rows[count].cut_last('\t').0, rows[count].cut_last('\t').1 else "")
      expect old_part == "{label}\t{codes.hex(code)}"
      expect codes.code_from_hex(new_code) is some(found)
        and merged.shape_of(found) == character.shape
      count += 1
    }
  }

  expect rows.size == count
}

// ## What a reader sees

// What a reader with these characters sees of a document: its path below `folder`, and then its
// records, with a picture for each private code. It's none if that can't be shown with them.
pub fn looks_of(folder: Str, path: Str, set: CharacterSet) -> List<Text>? {
  document = documents.decode(bytes_at("{folder}/{path}")) catch _ { return none }
  if document.set_name != set.name { return none }

  var texts = List<Text>()
  for name in path.split('/') {
    bytes = system.raw_name_bytes(name)
    texts.push(if bytes.utf8() is some(text) { try samples.drawn(text, set) } else { "{name}" })
  }

  for record in document.records { texts.push(try samples.drawn(record, set)) }
  texts
}

// How the summary begins a held document's line.
fn held_line_start(path: Str) -> Text {
  names = path.split('/').map(name => {
    bytes = system.raw_name_bytes(name)
    text = bytes.utf8() else return "{system.unquoted_line(name)}"
    text.char_list().map(c => if Int(c) < 0xE000 { "{c}" } else { "\{{codes.hex(c)}}" }).join("")
  })

  "  held back {names.join("/")}: "
}

// ## What offices go by

// What each office goes by in a merge of these folders.
fn labels_in(folders: [Text]) -> List<Text> {
  names = folders.map(folder => Text(set_in(folder).name))
  var labels = List<Text>()
  for at, name in names {
    others = names + labels
    is_first = names.find(name) == at
    labels.push(if is_first { name } else { first_choice(name, choice => not others.has(choice)) })
  }

  labels
}

// Returns the first of NAME, NAME-2, NAME-3 and so on that's free.
fn first_choice(name: Str, is_free: fn(Str) -> Bool) -> Text {
  choices = List.filled_by(99, at => if at == 0 { "{name}" } else { "{name}-{at + 1}" })
  choices.filter(choice => is_free(choice))[0]
}
