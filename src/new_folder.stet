// Every file of a merge's new folder is saved through `add`, so claims about that call cover them
// all.
import file_trees { TreeWriter }

pub fn add(edit tree: TreeWriter, name: Str, contents: [u8]) {
  tree.add_file(name, fill: write => write(contents))
}

// ## What the claims mean

pub spec fn saved_nothing_held() -> Bool {
  every add(_, path, _) returned _ { not path.starts_with("held/") }
}
