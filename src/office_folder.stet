// Reads a folder that's laid out as an office's is, whether it's merged or carried over.
import io
import ./character_file
import ./characters { CharacterSet }
import ./layout
import ./refusal

pub type OfficeFolder {
  pub readonly path: Path,
  pub readonly file: List<u8>,     // its characters.gjc, as it was first read
  pub readonly set: CharacterSet,  // the characters in that file
}

pub fn open(path: Path) -> OfficeFolder {
  claim if succeeds {
    last io.read(read_path, _) returned file
      and read_path == layout.characters_in(path)
      and result.file == file
      and identical(result.set, character_file.decode(file))
  }

  characters_path = layout.characters_in(path)
  file = io.read(characters_path)
  set = decode_characters(characters_path, file)
  OfficeFolder { path, file, set }
}

pub fn read_characters(path: Path) -> CharacterSet {
  claim if succeeds {
    last io.read(path, _) returned file and identical(result, character_file.decode(file))
  }

  decode_characters(path, io.read(path))
}

fn decode_characters(path: Path, file: [u8]) -> CharacterSet {
  character_file.decode(file) catch e { fail refusal.about("{path}", "{e}") }
}

// If the characters have changed, the documents that were read may be meant for the new ones.
pub fn OfficeFolder.check_unchanged(self) {
  claim if succeeds {
    any io.read(path, _) returned file { path == layout.characters_in(@path) and file == @file }
  }

  path = layout.characters_in(@path)
  if io.read(path) != @file { fail refusal.about("{path}", "it changed during the merge") }
}

pub fn OfficeFolder.open_documents(self) -> io.Folder {
  io.Folder.open_to_read(layout.documents_in(@path))
}

pub fn list_files(documents: io.Folder) -> List<Text> {
  var names = List<Text>()
  for entry in documents.walk("", _ => true) {
    match entry.stat.kind {
      :folder => {}
      :file => names.push(entry.name)
      else => fail documents.error(entry.name, :not_file)
    }
  }

  names
}

pub fn stat_of(path: Path) -> io.Stat { io.stat(path) else fail io.error(path, :missing) }

// A document that's in two of these folders would be saved twice, and read with another office's
// shapes.
pub fn check_overlap(folders: [Path]) {
  places = folders.map(folder => DocumentsPlace.of(folder))
  for at, place in places {
    for other_at, other in places {
      // One folder is given twice, by whatever path. The later one is at fault.
      if other_at < at and place.is_same_as(other) { fail place.overlap_with(other) }

      // One lies among another's documents. The inner one is at fault, wherever it's given.
      if place.is_inside(other) { fail place.overlap_with(other) }
    }
  }
}

// Where a folder's documents really are.
type DocumentsPlace { folder: Path, stat: io.Stat, real_path: Text }

fn DocumentsPlace.of(folder: Path) -> DocumentsPlace {
  path = layout.documents_in(folder)
  DocumentsPlace { folder, stat: stat_of(path), real_path: "{io.real_path(path)}/" }
}

fn DocumentsPlace.is_same_as(self, other: DocumentsPlace) -> Bool { @stat.is_same_file(other.stat) }

fn DocumentsPlace.is_inside(self, other: DocumentsPlace) -> Bool {
  @real_path.size > other.real_path.size and @real_path.starts_with(other.real_path)
}

fn DocumentsPlace.overlap_with(self, other: DocumentsPlace) -> refusal.Refusal {
  refusal.about("{@folder}", "its documents are also among those of {other.folder}")
}
