import cli
import io
import system
import ./character_file
import ./character_text
import ./codes { Code }
import ./decision_files
import ./decisions { LabeledSet, OfficeSets }
import ./document_text
import ./documents
import ./framing
import ./merging
import ./mistakes { Mistake }
import ./new_folder
import ./office_folder
import ./offices
import ./redrawing
import ./refusal { Refusal }
import ./review
import ./saving
import ./shapes { Shape }
import ./similarity { Percent }

const default_within: Percent = 20
const exit_held_back: u8 = 1
const exit_refused: u8 = 2
const exit_output_lost: u8 = 3

// Merges offices' custom Japanese characters, and rewrites their documents to match.
type Command =
  | build(source: cli.File, Build)  // make a character file or a document from its text
  | show(file: cli.File)  // print a character file or a document as text
  | merge(head: cli.File, branches: List<cli.File>, Merge)  // merge offices' folders into a new one
  | review(file: cli.File, Review)  // print a character file's similar shapes side by side

data Build {
  out: cli.File,  // the file to write
}

data Merge {
  out: cli.File,                     // the folder to create
  within: Percent = default_within,  // how much of two similar shapes' ink may differ
  decisions: List<cli.File>,         // a reviewer's `same`, `different` and `keep` lines
}

data Review {
  within: Percent = default_within,  // how much of two similar shapes' ink may differ
  decisions: List<cli.File>,         // a reviewer's `same`, `different` and `keep` lines
}

Command is cli.Cli
Build is cli.Cli { out as "-o --out FILE" }

Merge is cli.Cli {
  out as "-o --out FOLDER", within as "--within PERCENT", decisions as "--decisions FILE"
}

Review is cli.Cli {
  within as "--within PERCENT", decisions as "--decisions FILE"
}

fn build(source: Path, out: Path) {
  if io.is_same_file(source, out) {
    fail Refusal { message: "the output would replace its source" }
  }

  io.save(out, file_from(io.read_text(source)))
}

fn file_from(text: Str) -> List<u8> {
  claim if succeeds and not document_text.is_document(text) {
    result == character_file.encode(character_text.parse(text))
  }

  // Rule 8: each code gets the bitmap that the text draws for it.
  claim if succeeds and character_file.decode(result) returns set {
    every code: Code {
      every shape: Shape {
        if character_text.draws(text, code, shape) { set.shape_of(code) == shape }
      }
    }
  }

  if document_text.is_document(text) {
    documents.encode(document_text.parse(text))
  } else {
    character_file.encode(character_text.parse(text))
  }
}

fn text_from(file: [u8]) -> Text {
  // Rule 8: the text draws every bitmap.
  claim if character_file.decode(file) returns set {
    succeeds and character_text.ends_line(result) and every code, character in set.characters {
      character_text.draws(result, code, character.shape)
    }
  }

  if framing.Kind.document.is_kind_of(file) {
    document_text.print(documents.decode(file))
  } else if framing.Kind.characters.is_kind_of(file) {
    character_text.print(character_file.decode(file))
  } else {
    fail framing.Damage.not_ours
  }
}

// Rule 8: showing a character file, adding to its text and building that changes no bitmap.
// - That the edited text builds at all is only tested.
pub proof fn adding_preserves_bitmaps(file: [u8], added: Str, edited: Str) {
  require character_text.has_no_dots_first(added.bytes.line_list())

  claim if character_file.decode(file) returns original
      and text_from(file) returns shown
      and edited.bytes == shown.bytes + added.bytes
      and file_from(edited) returns built
      and character_file.decode(built) returns rebuilt {
    every code, character in original.characters { rebuilt.shape_of(code) == character.shape }
  }

  if character_file.decode(file) returns _ and text_from(file) returns shown {
    character_text.joining_preserves_bitmaps(shown, added)
  }
}

// The first folder is the head office's. The offices' own decisions come before those in
// `given_files`.
fn merge(folders: [Path], given_files: [Path], out: Path, within: Percent) -> u8 {
  // Rule 9: it exits with 0 only if the new folder holds nothing back.
  claim if succeeds and result == 0 { new_folder.saved_nothing_held() }

  // The order of these steps decides which refusal comes first.
  all = offices.open_all(folders)
  decided = decision_files.read(offices.own_decision_files(all) + given_files, offices.sets_of(all))
  redrawn = redrawing.redraw_all(all, decided)
  head = all[0].folder.set
  merged = merging.merge(head, redrawn[1..].map(branch => branch.set)) catch no_room {
    fail Refusal { message: "{no_room}" }
  }

  offices.check_repeats(all)
  offices.check_outside(all, out)
  report = saving.save_merged(out, redrawn, decided, merged)
  {
    // The summary goes out first, since a large review takes a while.
    io.with_stdout(add => add(report.summary(merged.set) + "\n"))

    // The head office's characters come first, and it has already chosen to keep those apart.
    first_new = head.characters.size
    io.with_stdout(
      add => review.print(merged.set, first_new, within, decided, report.outcomes, add)
    )
  } catch e {
    return io.report(exit_output_lost, "gaiji: the merge was saved, but its output was lost: {e}")
  }

  if report.holds_nothing() { 0 } else { exit_held_back }
}

fn paths_of(files: [cli.File]) -> List<Path> { files.map(file => file.path()) }

fn run(command: Command) -> u8 {
  match command {
    :build(source, options) => {
      build(source.path(), options.out.path()) catch Mistake(mistake) {
        fail refusal.about(source.text(), "{mistake}")
      }
    }
    :show(file) => {
      contents = io.read(file.path())
      text = text_from(contents) catch e { fail refusal.about(file.text(), "{e}") }
      io.with_stdout(add => add(text))
    }
    :merge(head, branches, options) => {
      folders = [head.path()] + paths_of(branches)
      return merge(folders, paths_of(options.decisions), options.out.path(), options.within)
    }
    :review(file, options) => {
      set = office_folder.read_characters(file.path())
      sets = OfficeSets { all: [LabeledSet { label: set.name, set }], purpose: :review }
      decided = decision_files.read(paths_of(options.decisions), sets)
      io.with_stdout(add => review.print(set, 0, options.within, decided, [], add))
    }
  }

  0
}

fn main() -> u8 {
  command = cli.read<Command>("gaiji") catch e { return cli.report(e) }
  run(command) catch e {
    message = match e {
      Refusal(refused) => refused.message
      io.Error(failure) => failure.unquoted()
    }

    io.report(exit_refused, "gaiji: {system.unquoted_line(message)}")
  }
}
