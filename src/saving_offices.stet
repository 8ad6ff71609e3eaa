// Saves each office's documents in the new folder, rewritten or held back, and its replaced
// characters.
import error
import file_trees { TreeWriter }
import io
import system
import ./character_file
import ./codes { Code }
import ./documents
import ./holding
import ./layout
import ./merging { Merged }
import ./new_folder { add, saved_nothing_held }
import ./office_folder { list_files }
import ./redrawing { RedrawnOffice }
import ./refusal { Refusal }
import ./replacing
import ./reports { Outcome }
import ./rewriting { Renumbering }

pub fn add_offices(
  edit tree: TreeWriter,
  offices: [RedrawnOffice],
  merged: Merged,
) -> List<Outcome> {
  proved require every redrawn in offices { merging.includes(merged, redrawn.set) }

  claim if succeeds and result.all(outcome => outcome.held.is_empty()) { saved_nothing_held() }

  var outcomes = List<Outcome>()
  for index, redrawn in offices {
    invariant if outcomes.all(outcome => outcome.held.is_empty()) { saved_nothing_held() }

    destination = if index == 0 {
      Text(layout.documents_name)
    } else {
      layout.branch_documents(redrawn.office.label)
    }

    outcomes.push(add_documents(edit tree, redrawn, merged, destination))
  }

  outcomes
}

// The documents that are held back go in a folder with their office's characters, so that it can be
// merged as a branch once the missing shapes have been drawn.
pub fn add_documents(
  edit tree: TreeWriter,
  redrawn: RedrawnOffice,
  merged: Merged,
  destination: Str,
) -> Outcome {
  proved require merging.includes(merged, redrawn.set)

  // Rule 5: each file that's listed is saved once.
  // Rule 1: its name looks as its own did. If it's held back, that's the very same name.
  claim before open_documents(opened) { identical(opened, redrawn) }
  claim if succeeds {
    last list_files returned names and add_document.calls.size == names.size
  }

  claim before add_document(_, path, _) {
    last list_files returned names
      and names.get(add_document.calls.size) is some(name)
      and last io.Folder.read(_, name) returned file
      and if documents.decode(file) returns original
          and holding.can_rewrite(redrawn.original(), system.raw_name_bytes(name), original) {
            last Renumbering.rewrite_file returned (new_name, _)
              and path == "{destination}/{new_name}"
              and rewriting.path_reads_same(
                redrawn.set,
                system.raw_name_bytes(name),
                merged.set,
                system.raw_name_bytes(new_name),
              )
          } else {
            path == "held/{redrawn.office.label}/documents/{name}"
          }
  }

  claim if succeeds and result.held.is_empty() and destination.starts_with("documents") {
    saved_nothing_held()
  }

  // Rule 1: each replaced character is saved, and is handed to the report.
  claim if succeeds {
    last add_replaced(_, whose) returned _ and identical(whose, redrawn)
  }

  claim if succeeds { lists_replaced(redrawn, result.replaced) }

  label = redrawn.office.label
  renumbering = Renumbering.new(redrawn.set, merged)
  var outcome = Outcome { office: redrawn.office, new_codes: renumbering.new_codes }
  outcome.replaced = add_replaced(edit tree, redrawn)
  folder = open_documents(redrawn)
  for name in list_files(folder) {
    invariant if outcome.held.is_empty() and destination.starts_with("documents") {
      saved_nothing_held()
    }

    file = folder.read(name)
    (new_name, rewritten) = renumbering.rewrite_file(name, file) catch hold {
      add_document(edit tree, layout.held_document(label, name), file)
      outcome.held.push((name, hold))
      continue
    }

    add_document(edit tree, "{destination}/{new_name}", rewritten)
    outcome.rewritten += 1
    rewriting.count_uses(edit outcome.replaced, name, file)
  }

  if not outcome.held.is_empty() {
    add(edit tree, layout.held_characters(label), character_file.encode(redrawn.original()))
  }

  outcome
}

// Saves an office's replaced characters, and returns their codes, each with no uses yet.
fn add_replaced(edit tree: TreeWriter, redrawn: RedrawnOffice) -> Map<Code, Int> {
  claim if succeeds { lists_replaced(redrawn, result) }
  claim if succeeds and not result.is_empty() {
    last add(_, path, saved) returned _
      and path == "replaced/{redrawn.office.label}.gjc"
      and saved == character_file.encode(replacing.replaced(redrawn.original(), redrawn.set))
  }

  claim saved_nothing_held()

  replaced = replacing.replaced(redrawn.original(), redrawn.set)
  if not replaced.characters.is_empty() {
    add(
      edit tree,
      layout.replaced_characters(redrawn.office.label),
      character_file.encode(replaced),
    )
  }

  Map.of(replaced.characters.keys(), code => (code, 0))
}

spec fn lists_replaced(redrawn: RedrawnOffice, uses: Map<Code, Int>) -> Bool {
  every code: Code {
    uses.has(code) == replacing.is_replaced(redrawn.original(), redrawn.set, code)
  }
}

// The claims tell from this call whose documents are being read.
pub fn open_documents(redrawn: RedrawnOffice) -> io.Folder {
  redrawn.office.folder.open_documents()
}

pub fn add_document(edit tree: TreeWriter, name: Str, contents: [u8]) {
  add(edit tree, name, contents) catch error.Error { code: "exists", .. } {
    fail Refusal { message: "two documents would be saved as {name}" }
  }
}
