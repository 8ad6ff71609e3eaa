// Opens the offices that a merge is given.
import io
import ./characters { CharacterSet }
import ./decision_files
import ./decisions { Decisions, Subject }
import ./layout
import ./merging { Merged }
import ./office_folder { OfficeFolder }
import ./refusal { Refusal }
import ./replacing { KeptShapes }
import ./rewriting { Renumbering }

pub type Office {
  // what it goes by in the new folder, since offices may share their set's name
  pub readonly label: Text,
  pub readonly folder: OfficeFolder,
  pub readonly redrawn: CharacterSet,  // as it's merged, with the shapes that decisions keep
}
  claim replacing.has_same_codes(@folder.set, @redrawn)

// The first folder is the head office's, which is never redrawn. The offices' own decisions come
// before those in `given_files`.
pub fn open_all(folders: [Path], given_files: [Path]) -> (List<Office>, Decisions) {
  claim if succeeds {
    head_is_not_redrawn(result.0) and are_redrawn_only_by_same(result.0, result.1)
  }

  claim if succeeds { every_keep_takes_effect(result.0, result.1) }
  claim if succeeds { result.0.all_distinct(office => office.label) }

  opened = folders.map(folder => office_folder.open(folder))
  sets = opened.map(folder => folder.set)
  labels = labels_for(sets)
  paths = own_decision_files(folders) + given_files
  decided = decision_files.read(paths, Subject { sets, labels, head: sets[0] })
  kept = KeptShapes.new(decided, sets)
  var offices = List<Office>()
  for at, set in sets {
    invariant offices.size == at and (at == 0 or head_is_not_redrawn(offices))
    invariant are_redrawn_only_by_same(offices, decided)
    invariant every index, office in offices {
      identical(office.folder.set, sets[index])
        and office.label == labels[index]
        and decisions.has_nothing_overruled(decided.list, sets, office.redrawn)
    }

    redrawn = if at == 0 { copy set } else { kept.redraw(set) }
    offices.push(Office { folder: opened[at], label: labels[at], redrawn })
  }

  proof nothing_overruled_is_enough(offices, decided, sets)
  (offices, decided)
}

fn own_decision_files(folders: [Path]) -> List<Path> {
  var paths = List<Path>()
  for folder in folders {
    path = layout.decisions_in(folder)
    if io.exists(path) { paths.push(path) }
  }

  paths
}

// The first office with a name goes by it. The others get numbers, and never another office's name.
fn labels_for(sets: [CharacterSet]) -> List<Text> {
  claim result.size == sets.size and result.all_distinct(label => label)

  var labels = List<Text>(), taken = Set.of(sets.map(set => Text(set.name)))
  for set in sets {
    label = if labels.has(set.name) { free_name(set.name, taken) } else { Text(set.name) }
    taken.add(label)
    labels.push(label)
  }

  labels
}

pub spec fn head_is_not_redrawn(offices: [Office]) -> Bool {
  offices.size > 0 and identical(offices[0].redrawn, offices[0].folder.set)
}

pub spec fn are_redrawn_only_by_same(offices: [Office], decided: Decisions) -> Bool {
  every office in offices {
    replacing.changes_only_by_same(decided.list, office.folder.set, office.redrawn)
  }
}

// If any office has a `keep`'s shape, every office's characters in that group are merged with it.
spec fn every_keep_takes_effect(offices: [Office], decided: Decisions) -> Bool {
  every source in offices {
    every _, kept in source.folder.set.characters {
      every office in offices {
        every code, character in office.folder.set.characters {
          if decisions.is_chosen_for(decided.list, kept.shape, character.shape) {
            office.redrawn.shape_of(code) == kept.shape
          }
        }
      }
    }
  }
}

proof fn nothing_overruled_is_enough(offices: [Office], decided: Decisions, sets: [CharacterSet]) {
  require offices.size == sets.size, are_redrawn_only_by_same(offices, decided)
  require every index, office in offices {
    identical(office.folder.set, sets[index])
      and decisions.has_nothing_overruled(decided.list, sets, office.redrawn)
  }

  claim every_keep_takes_effect(offices, decided)

  prove every source in offices {
    every _, kept in source.folder.set.characters { decisions.is_drawn(sets, kept.shape) }
  }

  decisions.choice_covers_whole_group(decided)
}

// Shapes that were decided different never get one code, in one office or in two.
pub proof fn different_shapes_stay_apart(decided: Decisions, a: Office, b: Office, merged: Merged) {
  require merging.includes(merged, a.redrawn),
    replacing.changes_only_by_same(decided.list, a.folder.set, a.redrawn)
  require merging.includes(merged, b.redrawn),
    replacing.changes_only_by_same(decided.list, b.folder.set, b.redrawn)

  claim if Renumbering.new(a.redrawn, merged) returns first
      and Renumbering.new(b.redrawn, merged) returns second {
    every left_code, left in a.folder.set.characters {
      every right_code, right in b.folder.set.characters {
        if decided.calls_different(left.shape, right.shape) {
          first.new_codes.get(left_code) != second.new_codes.get(right_code)
        }
      }
    }
  }
}

// A document's only tie to its office's characters is their name. A merged name may be shared,
// since every office that takes up those characters has it.
pub fn check_names(offices: [Office]) {
  var names = Set<Text>()
  for office in offices {
    if names.has(office.folder.set.name) and not merging.is_merged_name(office.folder.set.name) {
      fail Refusal { message: "two offices are named {office.folder.set.name}" }
    }

    names.add(office.folder.set.name)
  }
}

// Returns the first of NAME, NAME-2, NAME-3 and so on that isn't taken.
pub fn free_name(office: Str, taken: Set<Text>) -> Text {
  claim not taken.has(result)

  var name = Text(office), number = 1
  while taken.has(name) {
    number += 1
    name = "{office}-{number}"
  }

  name
}
