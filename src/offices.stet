// Reads the offices' folders, and saves the folder that a merge makes of them.
import error
import file_trees { TreeWriter }
import io
import system
import ./carrying { add_held, carry_over, open_held }
import ./character_file
import ./characters { CharacterSet }
import ./codes { Code }
import ./decision_files
import ./decision_text
import ./decisions { Decisions, Subject }
import ./documents
import ./holding
import ./layout
import ./merging { Merged }
import ./new_folder { add, saved_nothing_held }
import ./office_folder { OfficeFolder, list_files }
import ./refusal { Refusal }
import ./replacing { KeptShapes }
import ./report { Carried, Outcome }
import ./rewriting { Renumbering }

pub type Office {
  label: Text,  // what it goes by in the new folder, since offices may share their set's name
  pub readonly folder: OfficeFolder,
  pub readonly redrawn: CharacterSet,  // as it's merged, with the shapes that decisions keep
}
  claim replacing.has_same_codes(@folder.set, @redrawn)

// The first folder is the head office's, which is never redrawn. The offices' own decisions come
// before those in `given_files`.
pub fn open_all(folders: [Path], given_files: [Path]) -> (List<Office>, Decisions) {
  claim if succeeds { follow_decisions(result.0, result.1) }
  claim if succeeds { follow_keeps(result.0, result.1) }
  claim if succeeds { result.0.all_distinct(office => office.label) }

  opened = folders.map(folder => office_folder.open(folder))
  sets = opened.map(folder => folder.set)
  labels = labels_for(sets)
  paths = own_decision_files(folders) + given_files
  decided = decision_files.read(paths, Subject { sets, labels, head: sets[0] })
  kept = KeptShapes.new(decided, sets)
  var offices = List<Office>()
  for at, set in sets {
    invariant offices.size == at and (at == 0 or follow_decisions(offices, decided))
    invariant every index, office in offices {
      identical(office.folder.set, sets[index])
        and office.label == labels[index]
        and decisions.has_kept_shapes(decided.list, sets, office.redrawn)
    }

    redrawn = if at == 0 { copy set } else { kept.redraw(set) }
    offices.push(Office { folder: opened[at], label: labels[at], redrawn })
  }

  proof keeps_are_followed(offices, decided, sets)
  (offices, decided)
}

fn own_decision_files(folders: [Path]) -> List<Path> {
  var paths = List<Path>()
  for folder in folders {
    path = layout.decisions_in(folder)
    if io.exists(path) { paths.push(path) }
  }

  paths
}

// The first office with a name goes by it. The others get numbers, and never another office's name.
fn labels_for(sets: [CharacterSet]) -> List<Text> {
  claim result.size == sets.size and result.all_distinct(label => label)

  var labels = List<Text>(), taken = Set.of(sets.map(set => Text(set.name)))
  for set in sets {
    label = if labels.has(set.name) { free_name(set.name, taken) } else { Text(set.name) }
    taken.add(label)
    labels.push(label)
  }

  labels
}

// Whether the head office is as it was, and only `same` decisions have changed a branch's shapes.
spec fn follow_decisions(offices: [Office], decided: Decisions) -> Bool {
  offices.size > 0
    and identical(offices[0].redrawn, offices[0].folder.set)
    and every office in offices {
      replacing.follows(decided.list, office.folder.set, office.redrawn)
    }
}

// If any office has a `keep`'s shape, every office's characters in that group are merged with it.
spec fn follow_keeps(offices: [Office], decided: Decisions) -> Bool {
  every source in offices {
    every _, kept in source.folder.set.characters {
      every office in offices {
        every code, character in office.folder.set.characters {
          if decisions.is_kept_for(decided.list, kept.shape, character.shape) {
            office.redrawn.shape_of(code) == kept.shape
          }
        }
      }
    }
  }
}

proof fn keeps_are_followed(offices: [Office], decided: Decisions, sets: [CharacterSet]) {
  require offices.size == sets.size, follow_decisions(offices, decided)
  require every index, office in offices {
    identical(office.folder.set, sets[index])
      and decisions.has_kept_shapes(decided.list, sets, office.redrawn)
  }

  claim follow_keeps(offices, decided)

  prove every source in offices {
    every _, kept in source.folder.set.characters { decisions.is_drawn(sets, kept.shape) }
  }

  decisions.joining_shares_keeps(decided)
}

// Shapes that were decided different never get one code, in one office or in two.
pub proof fn different_shapes_stay_apart(decided: Decisions, a: Office, b: Office, merged: Merged) {
  require merging.includes(merged, a.redrawn),
    replacing.follows(decided.list, a.folder.set, a.redrawn)
  require merging.includes(merged, b.redrawn),
    replacing.follows(decided.list, b.folder.set, b.redrawn)

  claim if Renumbering.new(a.redrawn, merged) returns first
      and Renumbering.new(b.redrawn, merged) returns second {
    every left_code, left in a.folder.set.characters {
      every right_code, right in b.folder.set.characters {
        if decided.calls_different(left.shape, right.shape) {
          first.new_codes.get(left_code) != second.new_codes.get(right_code)
        }
      }
    }
  }
}

// Saves a new folder, which is laid out as an office's is, so it can head a later merge. The first
// office is the head office.
pub fn save_merged(
  out: Path,
  offices: [Office],
  decided: Decisions,
  merged: Merged,
) -> (List<Outcome>, List<Carried>) {
  proved require every office in offices { merging.includes(merged, office.redrawn) }
  proved require follow_decisions(offices, decided)
    and merging.keeps_head(offices[0].folder.set, merged.set)

  // This follows each document from its office's file to the bytes that are saved. Drawn with the
  // merged characters, they look as that file does with its office's redrawn ones. Or else they're
  // the same bytes.
  claim before add_document(_, _, saved) {
    last open_documents(office) returned _
      and last io.Folder.read(_, name) returned file
      and if documents.decode(file) returns original
          and holding.can_rewrite(office.folder.set, system.raw_name_bytes(name), original) {
            documents.decode(saved) returns rewritten
              and rewriting.shows_same(office.redrawn, original, merged.set, rewritten)
              and if identical(office, offices[0]) { rewritten.records == original.records }
          } else {
            saved == file
          }
  }

  claim if succeeds {
    any add(_, name, saved) returned _ {
      name == "characters.gjc" and saved == character_file.encode(merged.set)
    }
  }

  // Each office has one turn.
  claim if succeeds { add_documents.calls.size == offices.size }
  claim before add_documents(_, office, _, destination) {
    offices.get(add_documents.calls.size) is some(next)
      and identical(office, next)
      and destination
        == if add_documents.calls.size == 0 { "documents" } else { "documents/{office.label}" }
  }

  // So does each held folder that's found.
  claim if succeeds {
    last open_held returned found and carry_over.calls.size == found.size
  }

  claim before carry_over(_, folder, _) {
    last open_held returned found
      and found.get(carry_over.calls.size) is some(next)
      and identical(folder, next)
  }

  // After the last document is read, every office's characters are found to be as they first were.
  claim before io.Folder.read(_, _) { OfficeFolder.check_unchanged never called }
  claim if succeeds {
    last open_held returned found
      and (every office in offices { was_unchanged(office.folder) })
      and every folder in found { was_unchanged(folder) }
  }

  claim if succeeds and report.holds_nothing(result.0, result.1) { saved_nothing_held() }

  check_names(offices)
  check_destination(out, offices)
  held_folders = open_held(folders_of(offices))
  office_folder.check_overlap(folders_of(offices) + held_folders.map(folder => folder.path))

  var outcomes = List<Outcome>(), carried = List<Carried>()
  no_limits = system.TreeOptions {
    max_total_bytes: Size.largest(),
    max_entries: Size.largest(),
    max_name_bytes: Size.largest(),
    max_depth: Size.largest(),
    allow_control_chars: true,
  }

  file_trees.save_tree_with(out, no_limits, tree => {
    add(edit tree, layout.characters_name, character_file.encode(merged.set))
    tree.add_folder(layout.documents_name)
    outcomes = add_offices(edit tree, offices, merged)
    carried = add_held(edit tree, held_folders, outcomes)
    add(edit tree, layout.code_table_name, report.code_table(outcomes))
    add(edit tree, layout.report_name, report.summary(merged.set, outcomes, carried))
    if not decided.list.is_empty() {
      add(edit tree, layout.decisions_name, decision_text.print(decided.list))
    }

    for office in offices { office.folder.check_unchanged() }
    for folder in held_folders { folder.check_unchanged() }
  }) catch error.Error(e) {
    fail Refusal { message: e.operator_message() }
  }

  (outcomes, carried)
}

spec fn was_unchanged(folder: OfficeFolder) -> Bool {
  any OfficeFolder.check_unchanged(checked) returned _ { identical(checked, folder) }
}

// A document's only tie to its office's characters is their name. A merged name may be shared,
// since every office that takes up those characters has it.
fn check_names(offices: [Office]) {
  var names = Set<Text>()
  for office in offices {
    if names.has(office.folder.set.name) and not merging.is_merged_name(office.folder.set.name) {
      fail Refusal { message: "two offices are named {office.folder.set.name}" }
    }

    names.add(office.folder.set.name)
  }
}

fn check_destination(out: Path, offices: [Office]) {
  for office in offices {
    if io.is_within(out, office.folder.path) {
      fail refusal.about("{out}", "it's inside the folder of {office.label}")
    }
  }
}

fn add_offices(edit tree: TreeWriter, offices: [Office], merged: Merged) -> List<Outcome> {
  proved require every office in offices { merging.includes(merged, office.redrawn) }

  claim if succeeds and result.all(outcome => outcome.held.is_empty()) { saved_nothing_held() }

  var outcomes = List<Outcome>()
  for index, office in offices {
    invariant if outcomes.all(outcome => outcome.held.is_empty()) { saved_nothing_held() }

    destination = if index == 0 {
      Text(layout.documents_name)
    } else {
      layout.branch_documents(office.label)
    }

    outcomes.push(add_documents(edit tree, office, merged, destination))
  }

  outcomes
}

// The documents that are held back go in a folder with their office's characters, so that it can be
// merged as a branch once the missing shapes have been drawn.
fn add_documents(
  edit tree: TreeWriter,
  office: Office,
  merged: Merged,
  destination: Str,
) -> Outcome {
  proved require merging.includes(merged, office.redrawn)

  // Each file that's listed is saved once, under a name that looks as its own did. If it's held
  // back, that's the very same name.
  claim before open_documents(opened) { identical(opened, office) }
  claim if succeeds {
    last list_files returned names and add_document.calls.size == names.size
  }

  claim before add_document(_, path, _) {
    last list_files returned names
      and names.get(add_document.calls.size) is some(name)
      and last io.Folder.read(_, name) returned file
      and if documents.decode(file) returns original
          and holding.can_rewrite(office.folder.set, system.raw_name_bytes(name), original) {
            last Renumbering.rewrite_file returned (new_name, _)
              and path == "{destination}/{new_name}"
              and rewriting.path_reads_same(
                office.redrawn,
                system.raw_name_bytes(name),
                merged.set,
                system.raw_name_bytes(new_name),
              )
          } else {
            path == "held/{office.label}/documents/{name}"
          }
  }

  claim if succeeds and result.held.is_empty() and destination.starts_with("documents") {
    saved_nothing_held()
  }

  // Each replaced character is saved, and is handed to the report.
  claim if succeeds {
    last add_replaced(_, whose) returned _ and identical(whose, office)
  }

  claim if succeeds { lists_replaced(office, result.replaced) }

  renumbering = Renumbering.new(office.redrawn, merged)
  var outcome = Outcome { office: office.label, new_codes: renumbering.new_codes }
  outcome.replaced = add_replaced(edit tree, office)
  folder = open_documents(office)
  for name in list_files(folder) {
    invariant if outcome.held.is_empty() and destination.starts_with("documents") {
      saved_nothing_held()
    }

    file = folder.read(name)
    (new_name, rewritten) = renumbering.rewrite_file(name, file) catch hold {
      add_document(edit tree, layout.held_document(office.label, name), file)
      outcome.held.push((name, hold))
      continue
    }

    add_document(edit tree, "{destination}/{new_name}", rewritten)
    outcome.rewritten += 1
    rewriting.count_uses(edit outcome.replaced, name, file)
  }

  if not outcome.held.is_empty() {
    add(edit tree, layout.held_characters(office.label), character_file.encode(office.folder.set))
  }

  outcome
}

// Saves an office's replaced characters, and returns their codes, each with no uses yet.
fn add_replaced(edit tree: TreeWriter, office: Office) -> Map<Code, Int> {
  claim if succeeds { lists_replaced(office, result) }
  claim if succeeds and not result.is_empty() {
    last add(_, path, saved) returned _
      and path == "replaced/{office.label}.gjc"
      and saved == character_file.encode(replacing.replaced(office.folder.set, office.redrawn))
  }

  claim saved_nothing_held()

  replaced = replacing.replaced(office.folder.set, office.redrawn)
  if not replaced.characters.is_empty() {
    add(edit tree, layout.replaced_characters(office.label), character_file.encode(replaced))
  }

  Map.of(replaced.characters.keys(), code => (code, 0))
}

spec fn lists_replaced(office: Office, uses: Map<Code, Int>) -> Bool {
  every code: Code {
    uses.has(code) == replacing.is_replaced(office.folder.set, office.redrawn, code)
  }
}

fn folders_of(offices: [Office]) -> List<Path> { offices.map(office => office.folder.path) }

// Returns the first of NAME, NAME-2, NAME-3 and so on that isn't taken.
pub fn free_name(office: Str, taken: Set<Text>) -> Text {
  claim not taken.has(result)

  var name = Text(office), number = 1
  while taken.has(name) {
    number += 1
    name = "{office}-{number}"
  }

  name
}

// The claims tell from this call whose documents are being read.
fn open_documents(office: Office) -> io.Folder { office.folder.open_documents() }

fn add_document(edit tree: TreeWriter, name: Str, contents: [u8]) {
  add(edit tree, name, contents) catch error.Error { code: "exists", .. } {
    fail Refusal { message: "two documents would be saved as {name}" }
  }
}
