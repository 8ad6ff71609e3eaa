// Offices and decisions for the tests to draw at random.
import system
import ../characters { Name }
import ../decisions { Decision }
import ../documents { Document }
import ../samples { Drawing, SampleCode, SampleDecision }
import ./office_writer { TestOffice }

pub type PaperKind = own | own_in_subfolder | another_offices | damaged

// A file's or a folder's name. With a stray byte it isn't UTF-8, so what looks like a code isn't
// one.
pub data SampleName { used: SampleCode?, has_stray_byte: Bool }

fn SampleName.spelling(self) -> Text {
  var name = copy "{@used?.code else '橋'}".bytes
  if @has_stray_byte { name.push(0x8D) }
  system.decode_file_name(name)
}

// A document's codes. None stands for a standard character.
pub data SamplePaper {
  kind: PaperKind,
  used: [SampleCode?; 2],
  subfolder: SampleName,
  name: SampleName,
}

pub type Papers = List<SamplePaper> where it.size <= 4

pub type Drawings = List<Drawing> where it.size <= 6

pub data SampleOffice { drawings: Drawings, papers: Papers }

pub const office_names: List<Name> = ["tokyo", "osaka", "札幌"]

// Each document's first record is `tag` and its number, so that it can be told from all the others.
// Offices have the same file names, unless they have different prefixes.
pub fn SampleOffice.named(self, name: Name, tag: Str, prefix: Str = "") -> TestOffice {
  another = office_names[((office_names.find(name) else 0) + 1) % 3]
  var office = TestOffice { set: samples.set_of(name, @drawings), files: [] }
  for number, paper in @papers {
    subfolder = if paper.kind is :own_in_subfolder { "{paper.subfolder.spelling()}/" } else { "" }
    writer = if paper.kind is :another_offices { another } else { name }
    line = paper.used.map(used => "{used?.code else '橋'}").join("")
    var file = documents.encode(Document { set_name: writer, records: ["{tag} {number}", line] })
    if paper.kind is :damaged { file[file.size - 5] ^= 1 }
    office.files.push(("{subfolder}{prefix}{number}{paper.name.spelling()}", file))
  }

  office
}

// Gives the offices `office_names`, in order.
pub fn named_offices(drawn: [SampleOffice]) -> List<TestOffice> {
  List.filled_by(drawn.size, at => drawn[at].named(office_names[at], tag: office_names[at]))
}

// A numbered name is also one that a carried folder, or an office that shares a name, may go by.
pub table BranchName | text: Str               | may_be_shared: Bool {
  plain              | "osaka"                 | false
  numbered           | "osaka-2"               | false
  merged             | "merged-0123456789ab"   | true
  merged_second      | "merged-0123456789ab-2" | false
  merged_third       | "merged-0123456789ab-3" | false
  merged_other       | "merged-cdef01234567"   | true
}

pub type SampleDecisions = List<SampleDecision> where it.size <= 9

pub type FewDecisions = List<SampleDecision> where it.size <= 3

pub fn decisions_text(list: [Decision]) -> Text { list.map(one => samples.line_of(one)).join("") }
