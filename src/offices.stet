// Reads the offices' folders, and saves the folder that a merge makes of them.
import error
import file_trees { TreeWriter }
import io
import system
import ./character_file
import ./characters { CharacterSet }
import ./merging { Merged }
import ./refusal { Refusal }
import ./report { Outcome }
import ./rewriting { Renumbering }

const characters_name = "characters.gjc"

pub type Office { folder: Path, pub readonly set: CharacterSet }

pub fn open(folder: Path) -> Office {
  Office { folder, set: read_characters("{folder}/{characters_name}") }
}

pub fn read_characters(path: Path) -> CharacterSet {
  file = io.read(path)
  character_file.decode(file) catch e { fail refusal.about("{path}", "{e}") }
}

// Saves a new folder, which is laid out as an office's is, so it can head a later merge. The first
// office is the head office.
pub fn save_merged(out: Path, offices: [Office], merged: Merged) -> List<Outcome> {
  proved require every office in offices { merging.includes(merged, office.set) }

  check_names(offices)
  check_destination(out, offices)

  var outcomes = List<Outcome>()
  no_limits = system.TreeOptions {
    max_total_bytes: Size.largest(),
    max_entries: Size.largest(),
    allow_control_chars: true,
  }

  file_trees.save_tree_with(out, no_limits, tree => {
    add(edit tree, characters_name, character_file.encode(merged.set))
    tree.add_folder("documents")
    for index, office in offices {
      destination = if index == 0 { "documents" } else { "documents/{office.set.name}" }
      outcomes.push(add_documents(edit tree, office, merged, destination))
    }

    add(edit tree, "codes.tsv", report.code_table(outcomes))
    add(edit tree, "report.txt", report.summary(merged.set, outcomes))
  }) catch error.Error(e) {
    fail Refusal { message: e.operator_message() }
  }

  outcomes
}

// A document's only tie to its office's characters is their name.
fn check_names(offices: [Office]) {
  var names = Set<Text>()
  for office in offices {
    if names.has(office.set.name) {
      fail Refusal { message: "two offices are named {office.set.name}" }
    }

    names.add(office.set.name)
  }
}

fn check_destination(out: Path, offices: [Office]) {
  for office in offices {
    if io.is_within(out, office.folder) {
      fail refusal.about("{out}", "it's inside the folder of {office.set.name}")
    }
  }
}

// The documents that are held back go in a folder with their office's characters, so that it can be
// merged as a branch once the missing shapes have been drawn.
fn add_documents(
  edit tree: TreeWriter,
  office: Office,
  merged: Merged,
  destination: Str,
) -> Outcome {
  proved require merging.includes(merged, office.set)

  renumbering = Renumbering.new(office.set, merged)
  var outcome = Outcome { office: office.set.name, new_codes: renumbering.new_codes }
  held_folder = "held/{office.set.name}"
  each_document(office, (name, file) => {
    rewritten = renumbering.rewrite_file(file) catch hold {
      add(edit tree, "{held_folder}/documents/{name}", file)
      outcome.held.push((name, hold))
      return
    }

    add(edit tree, "{destination}/{name}", rewritten)
    outcome.rewritten += 1
  })

  if not outcome.held.is_empty() {
    add(edit tree, "{held_folder}/{characters_name}", character_file.encode(office.set))
  }

  outcome
}

fn each_document<E>(office: Office, visit: fn(Str, [u8]) fails E) {
  folder = io.Folder.open_to_read("{office.folder}/documents")
  for entry in folder.walk("", _ => true) {
    match entry.stat.kind {
      :folder => {}
      :file => visit(entry.name, folder.read(entry.name))
      else => fail folder.error(entry.name, :not_file)
    }
  }
}

fn add(edit tree: TreeWriter, name: Str, contents: [u8]) {
  tree.add_file(name, fill: write => write(contents)) catch error.Error { code: "exists", .. } {
    fail Refusal { message: "two documents would be saved as {name}" }
  }
}
