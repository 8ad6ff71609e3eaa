// A slow model of a merge by decisions: it comes out as if the branches had drawn the kept shapes.
import system
import server/scenarios { read_file, read_file_bytes, remove_file, run_command, write_file }
import ../character_file
import ../characters { CharacterSet }
import ../codes { Code }
import ../decisions { Decision }
import ../documents
import ../main { with_tool }
import ../marks { Mark }
import ../samples { Drawing, SampleDecision, SampleShape }
import ./machine { bytes_at, files_below, held_in, set_in }
import ./merge_model { looks_of }
import ./office_writer { TestOffice }
import ./random_offices { SampleOffice, decisions_text, named_offices, office_names }

// Merges by the decisions, and then redraws the offices by hand and merges with none. The wishes
// that would refuse the merge are left out.
pub fn expect_as_if_redrawn(drawn: [SampleOffice], wishes: [SampleDecision], cuts: [u8; 3]) {
  with_tool(() => {
    for office in named_offices(drawn) { office.write() }
    list = without_refused(samples.decided(wishes), office_names.map(name => set_in(name)))
    spread_over_files(list, cuts)
    command = "merge {office_names.join(" ")} --within 100"
    decided = run_command("{command} -o decided --decisions seen.txt")
    expect (read_file("decided/decisions.txt") is none) == list.is_empty()

    var replaced_lines = Map<Text, Text>()
    for index, name in office_names {
      remove_file("{name}/decisions.txt")
      redrawn = samples.set_of(name, redrawn_by_hand(drawn[index], drawn, list))
      replaced_lines[name] = expect_replaced("decided", set_in(name), redrawn)
      if held_in("decided").has("decided/held/{name}") {
        expect set_in("decided/held/{name}") == set_in(name)
      }

      TestOffice { set: redrawn, files: [] }.write()
    }

    by_hand = run_command("{command} -o by-hand")
    expect decided.exit_code == by_hand.exit_code
    expect_same_files("decided", "by-hand")

    summary = summary_with("by-hand", replaced_lines)
    expect read_file("decided/report.txt") == summary and decided.stdout.starts_with(summary)
    expect undecided_in(decided.stdout) == undecided_in(by_hand.stdout)
      .filter(((left, right)) => not samples.is_settled(list, left, right))
  })
}

fn without_refused(wishes: [Decision], sets: [CharacterSet]) -> List<Decision> {
  var list = List<Decision>()
  for wish in wishes {
    longer = list + [wish]
    if not samples.refuses_merge(longer, sets) { list = longer }
  }

  list
}

// Each office's decisions.txt gets the next part of the list, and seen.txt gets the rest.
fn spread_over_files(list: [Decision], cuts: [u8; 3]) {
  var start = 0
  for index, name in office_names {
    end = start + cuts[index] % (list.size - start + 1)
    write_file("{name}/decisions.txt", decisions_text(list[start..end]))
    start = end
  }

  write_file("seen.txt", decisions_text(list[start..]))
}

// The folders may differ only in what tells of the decisions, and in held folders' own bitmaps.
fn expect_same_files(decided: Str, by_hand: Str) {
  expect files_below(by_hand) == files_below(decided)
    .filter(path => path != "decisions.txt" and not path.starts_with("replaced/"))
  for path in files_below(by_hand) {
    if path == "report.txt" or path.ends_with("/characters.gjc") { continue }
    expect bytes_at("{decided}/{path}") == bytes_at("{by_hand}/{path}")
  }
}

// Returns a merge's summary, with each office's `replaced by` lines added below its own.
fn summary_with(out: Str, replaced_lines: Map<Text, Text>) -> Text {
  bytes_at("{out}/report.txt")
    .utf8_lossy()
    .lines()
    .map(line => "{line}\n{replaced_lines.get(line.cut(':').0) else ""}")
    .join("")
}

// The office's drawings, with the shape that each one's group keeps among all the offices'.
fn redrawn_by_hand(office: SampleOffice, all: [SampleOffice], list: [Decision]) -> List<Drawing> {
  in_order = all.flat_map(other => samples.marks_in(samples.set_of("any", other.drawings)))
  chosen = samples.kept_marks(list).filter(mark => in_order.has(mark))
  office.drawings.map(drawing => {
    group = samples.group(list, samples.mark(drawing.shape))
    kept = (chosen + in_order).first_where(mark => group.has(mark)) else return drawing
    Drawing { ..drawing, shape: SampleShape.all.filter(shape => samples.mark(shape) == kept)[0] }
  })
}

// Expects `out` to have the office's replaced characters, and returns their lines in the summary.
fn expect_replaced(out: Str, set: CharacterSet, redrawn: CharacterSet) -> Text {
  entries =
    set.characters.entry_list().filter(entry => entry.value != redrawn.characters[entry.key])
  saved = read_file_bytes("{out}/replaced/{set.name}.gjc")
  if entries.is_empty() {
    expect saved is none
  } else {
    expect saved == character_file.encode(CharacterSet.of(set.name, set.ranges, entries))
  }

  code_table = bytes_at("{out}/codes.tsv").utf8_lossy()
  var lines = ""
  for entry in entries {
    code = codes.hex(entry.key)
    new_code = code_table.lines().filter_map(row => row.strip_prefix("{set.name}\t{code}\t"))[0]
    count = uses_in(set.name, entry.key)
    lines.add("  {code} replaced by {new_code}: {count} use{if count == 1 { "" } else { "s" }}\n")
  }

  lines
}

// How often a code occurs in the records and paths of the documents that an office can show.
fn uses_in(office: Str, code: Code) -> Int {
  folder = "{office}/documents"
  files_below(folder)
    .filter(path => looks_of(folder, path, set_in(office)) is not none)
    .sum(path => {
      names = path.split('/').filter_map(name => system.raw_name_bytes(name).into_text())
      (names + documents.decode(bytes_at("{folder}/{path}")).records).sum(
        text => text.count("{code}")
      )
    })
}

fn undecided_in(printed: Str) -> List<(Mark, Mark)> {
  printed.lines()
    .filter_map(line => line.strip_prefix("  undecided "))
    .map(pair => (Mark(pair[..12]), Mark(pair[13..])))
}
