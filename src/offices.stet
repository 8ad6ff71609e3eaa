// The offices on a merge's command line, and what each one goes by.
import io
import ./decisions { LabeledSet, OfficeSets }
import ./layout
import ./merging
import ./office_folder { OfficeFolder }
import ./refusal { Refusal }

// An office goes by its label in the new folder, and in all that's printed. That's the name of its
// characters, with a number if an earlier office has the same name.
pub type Office { pub readonly label: Text, pub readonly folder: OfficeFolder }

// The first path is the head office's.
pub fn open_all(paths: [Path]) -> List<Office> {
  claim if succeeds {
    result.size == paths.size and result.all_distinct(office => office.label)
  }

  with_labels(paths.map(path => office_folder.open(path)))
}

// Numbers every repeat of a name, even one that `check_repeats` goes on to refuse. A number never
// makes another office's name.
fn with_labels(take folders: List<OfficeFolder>) -> List<Office> {
  claim result.size == folders.size and result.all_distinct(office => office.label)

  var offices = List<Office>(), taken = Set.of(folders.map(folder => Text(folder.set.name)))
  for folder in take folders {
    invariant every office in offices { taken.has(office.label) }

    name = folder.set.name
    is_repeat = offices.any(office => office.label == name)
    label = if is_repeat { free_name(name, taken) } else { Text(name) }
    taken.add(label)
    offices.push(Office { label, folder })
  }

  offices
}

// A document's only tie to its office's characters is their name, so only a merged name may be
// repeated: every office that takes up those characters has it. `open_all` can't refuse the others,
// since wrong decisions and a lack of free codes are reported first.
pub fn check_repeats(offices: [Office]) {
  for office in offices {
    name = office.folder.set.name
    if office.label != name and not merging.is_merged_name(name) {
      fail Refusal { message: "two offices are named {name}" }
    }
  }
}

// Returns the first of NAME, NAME-2, NAME-3 and so on that isn't taken.
pub fn free_name(office: Str, taken: Set<Text>) -> Text {
  claim not taken.has(result)

  var name = Text(office), number = 1
  while taken.has(name) {
    number += 1
    name = "{office}-{number}"
  }

  name
}

pub fn check_outside(offices: [Office], out: Path) {
  for office in offices {
    if io.is_within(out, office.folder.path) {
      fail refusal.about("{out}", "it's inside the folder of {office.label}")
    }
  }
}

pub fn sets_of(offices: [Office]) -> OfficeSets {
  var all = List<LabeledSet>()
  for office in offices {
    all.push(LabeledSet { label: office.label, set: office.folder.set })
  }

  OfficeSets { all, purpose: :merge }
}

// Returns the decisions.txt of each office that has one.
pub fn own_decision_files(offices: [Office]) -> List<Path> {
  var paths = List<Path>()
  for office in offices {
    path = layout.decisions_in(office.folder.path)
    if io.exists(path) { paths.push(path) }
  }

  paths
}
