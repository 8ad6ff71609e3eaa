// Carries the folders that earlier merges held back over into the new one, unchanged.
import file_trees { TreeWriter }
import io
import system
import ./holding
import ./layout
import ./new_folder { add }
import ./office_folder { OfficeFolder, list_files, stat_of }
import ./offices { free_name }
import ./reports { Carried, Outcome }

// Opens each folder in the offices' held/ that isn't one of those offices. A held folder is read as
// an office, so any that it holds itself are opened too, after the others.
pub fn open_held(offices: [Path]) -> List<OfficeFolder> {
  var folders = copy offices
  var seen = folders.map(folder => stat_of(folder)), at = 0
  while at < folders.size {
    held = layout.held_in(folders[at])
    names = io.list_names(held) catch io.Error { reason: :missing | :not_folder, .. } { [] }
    for name in names.sorted_by(name => system.raw_name_bytes(name)) {
      folder: Path = "{held}/{name}"

      // The command line may name a link that leads out of held/. It's followed only to recognize
      // it.
      stat = stat_of(folder.any_links())
      if stat.kind is :folder and not seen.any(other => other.is_same_file(stat)) {
        folders.push(folder)
        seen.push(stat)
      }
    }

    at += 1
  }

  folders[offices.size..].map(folder => office_folder.open(folder))
}

// This merge's own held folders, which `outcomes` tell of, have already taken their names. Two
// offices' folders never become one, since their codes may mean different shapes.
pub fn add_held(
  edit tree: TreeWriter,
  held_folders: [OfficeFolder],
  outcomes: [Outcome],
) -> List<Carried> {
  claim if succeeds and result.is_empty() { add never called }

  var taken = Set<Text>(), carried = List<Carried>()
  for outcome in outcomes {
    if not outcome.held.is_empty() { taken.add(outcome.office.label) }
  }

  for held in held_folders {
    folder = carry_over(edit tree, held, free_name(held.set.name, taken)) else continue
    taken.add(folder.name)
    carried.push(folder)
  }

  carried
}

// Copies a folder that an earlier merge held back, unless it has no documents left.
pub fn carry_over(edit tree: TreeWriter, held: OfficeFolder, new_name: Str) -> Carried? {
  // Rule 5: each file that's listed is saved once, unchanged and under its own name, and then the
  // characters.
  claim before OfficeFolder.open_documents(opened) { identical(opened, held) }
  claim if succeeds {
    last list_files returned names
      and add.calls.size == if names.is_empty() { 0 } else { names.size + 1 }
  }

  claim before add(_, path, saved) {
    last list_files returned names
      and if names.get(add.calls.size) is some(name) {
        last io.Folder.read(_, name) returned file
          and saved == file
          and path == "held/{new_name}/documents/{name}"
      } else {
        saved == held.file and path == "held/{new_name}/characters.gjc"
      }
  }

  claim if succeeds and result is none { add never called }

  folder = held.open_documents()
  names = list_files(folder)
  if names.is_empty() { return none }

  var carried = Carried { name: new_name }
  for name in names {
    file = folder.read(name)
    add(edit tree, layout.held_document(new_name, name), file)
    carried.held.push((name, holding.reason_for(held.set, name, file)))
  }

  add(edit tree, layout.held_characters(new_name), held.file)
  carried
}
