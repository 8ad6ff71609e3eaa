// The one way in which a test writes an office's folder.
import server/scenarios { main_host, write_file }
import ../character_file
import ../character_text
import ../characters { CharacterSet }
import ../main { built }

// `files` has the path and the bytes of each file among its documents.
pub data TestOffice { set: CharacterSet, files: List<(Text, List<u8>)> }

// A document's path, and its records as `build` reads them.
pub type Paper = (Str, Str)

// Each of `drawn` is a character's readings and rows. They take the range's codes, in order.
pub fn TestOffice.new(
  name: Str,
  drawn: [Str] = [],
  papers: [Paper] = [],
  range: Str = "100000-100027",
) -> TestOffice {
  first = range.cut('-').0.parse_digits(16) else panic("a range starts with a code")
  var source = "characters {name}\nrange {range}\n"
  for index, character in drawn { source.add("code {(first + index).hex(4)} {character}\n") }
  TestOffice {
    set: character_text.parse(source),
    files: papers.map(((path, records)) => (Text(path), built("document {name}\n{records}"))),
  }
}

// The folder has the office's name, unless `at` gives another. Any other files there stay.
pub fn TestOffice.write(self, at: Str? = none) {
  folder = at else @set.name[..]
  write_file("{folder}/characters.gjc", character_file.encode(@set))
  main_host().edit_disk(disk => disk.folders["{folder}/documents"] = true)
  for (path, file) in @files { write_file("{folder}/documents/{path}", file) }
}
