// Saves each office's documents in the new folder, rewritten or held back, and its replaced
// characters.
import error
import file_trees { TreeWriter }
import io
import system
import ./character_file
import ./codes { Code }
import ./documents
import ./holding
import ./layout
import ./merging { Merged }
import ./new_folder { add, saved_nothing_held }
import ./office_folder { list_files }
import ./offices { Office }
import ./refusal { Refusal }
import ./replacing
import ./report { Outcome }
import ./rewriting { Renumbering }

pub fn add_offices(edit tree: TreeWriter, offices: [Office], merged: Merged) -> List<Outcome> {
  proved require every office in offices { merging.includes(merged, office.redrawn) }

  claim if succeeds and result.all(outcome => outcome.held.is_empty()) { saved_nothing_held() }

  var outcomes = List<Outcome>()
  for index, office in offices {
    invariant if outcomes.all(outcome => outcome.held.is_empty()) { saved_nothing_held() }

    destination = if index == 0 {
      Text(layout.documents_name)
    } else {
      layout.branch_documents(office.label)
    }

    outcomes.push(add_documents(edit tree, office, merged, destination))
  }

  outcomes
}

// The documents that are held back go in a folder with their office's characters, so that it can be
// merged as a branch once the missing shapes have been drawn.
pub fn add_documents(
  edit tree: TreeWriter,
  office: Office,
  merged: Merged,
  destination: Str,
) -> Outcome {
  proved require merging.includes(merged, office.redrawn)

  // Each file that's listed is saved once, under a name that looks as its own did. If it's held
  // back, that's the very same name.
  claim before open_documents(opened) { identical(opened, office) }
  claim if succeeds {
    last list_files returned names and add_document.calls.size == names.size
  }

  claim before add_document(_, path, _) {
    last list_files returned names
      and names.get(add_document.calls.size) is some(name)
      and last io.Folder.read(_, name) returned file
      and if documents.decode(file) returns original
          and holding.can_rewrite(office.folder.set, system.raw_name_bytes(name), original) {
            last Renumbering.rewrite_file returned (new_name, _)
              and path == "{destination}/{new_name}"
              and rewriting.path_reads_same(
                office.redrawn,
                system.raw_name_bytes(name),
                merged.set,
                system.raw_name_bytes(new_name),
              )
          } else {
            path == "held/{office.label}/documents/{name}"
          }
  }

  claim if succeeds and result.held.is_empty() and destination.starts_with("documents") {
    saved_nothing_held()
  }

  // Each replaced character is saved, and is handed to the report.
  claim if succeeds {
    last add_replaced(_, whose) returned _ and identical(whose, office)
  }

  claim if succeeds { lists_replaced(office, result.replaced) }

  renumbering = Renumbering.new(office.redrawn, merged)
  var outcome = Outcome { office: office.label, new_codes: renumbering.new_codes }
  outcome.replaced = add_replaced(edit tree, office)
  folder = open_documents(office)
  for name in list_files(folder) {
    invariant if outcome.held.is_empty() and destination.starts_with("documents") {
      saved_nothing_held()
    }

    file = folder.read(name)
    (new_name, rewritten) = renumbering.rewrite_file(name, file) catch hold {
      add_document(edit tree, layout.held_document(office.label, name), file)
      outcome.held.push((name, hold))
      continue
    }

    add_document(edit tree, "{destination}/{new_name}", rewritten)
    outcome.rewritten += 1
    rewriting.count_uses(edit outcome.replaced, name, file)
  }

  if not outcome.held.is_empty() {
    add(edit tree, layout.held_characters(office.label), character_file.encode(office.folder.set))
  }

  outcome
}

// Saves an office's replaced characters, and returns their codes, each with no uses yet.
fn add_replaced(edit tree: TreeWriter, office: Office) -> Map<Code, Int> {
  claim if succeeds { lists_replaced(office, result) }
  claim if succeeds and not result.is_empty() {
    last add(_, path, saved) returned _
      and path == "replaced/{office.label}.gjc"
      and saved == character_file.encode(replacing.replaced(office.folder.set, office.redrawn))
  }

  claim saved_nothing_held()

  replaced = replacing.replaced(office.folder.set, office.redrawn)
  if not replaced.characters.is_empty() {
    add(edit tree, layout.replaced_characters(office.label), character_file.encode(replaced))
  }

  Map.of(replaced.characters.keys(), code => (code, 0))
}

spec fn lists_replaced(office: Office, uses: Map<Code, Int>) -> Bool {
  every code: Code {
    uses.has(code) == replacing.is_replaced(office.folder.set, office.redrawn, code)
  }
}

// The claims tell from this call whose documents are being read.
pub fn open_documents(office: Office) -> io.Folder { office.folder.open_documents() }

pub fn add_document(edit tree: TreeWriter, name: Str, contents: [u8]) {
  add(edit tree, name, contents) catch error.Error { code: "exists", .. } {
    fail Refusal { message: "two documents would be saved as {name}" }
  }
}
