// A merged folder is whole or missing, whatever fails or changes while it's made.
import server/scenarios { check_all_or_nothing, check_concurrent, run_command, write_file }
import ../main { with_tool }
import ../testing/fixtures { kichi, with_earlier_merge, with_offices, with_reviewed_offices, yoshi }
import ../testing/machine {
  bytes_at, contents_below, files_below, interfere_at_each_file_operation, refused,
}
import ../testing/office_writer { TestOffice }

// ## Failures, and other merges

test "whatever fails, the merged folder is whole or missing" with scenarios {
  with_offices(() => check_all_or_nothing("merge tokyo osaka -o out"))
}

test "whatever fails, a merged folder has all that it carries over, or is missing" with scenarios {
  with_earlier_merge(() => check_all_or_nothing("merge merged -o again"))
}

test "whatever fails, a merged folder has its decisions and replaced shapes, or is missing"
    with scenarios {
  with_reviewed_offices(() => check_all_or_nothing("merge tokyo kobe -o out --decisions seen.txt"))
}

test "two merges into one folder don't mix" with scenarios {
  with_offices(() => {
    check_concurrent("merge tokyo osaka -o out", "merge osaka tokyo -o out", busy: ["busy"])
  })
}

// ## Offices that change during a merge

fn write_version(folder: Str, character: Str) {
  name = folder.cut_last('/').1 else folder
  TestOffice(name, [character], [("a", "\{100000}{character.cut('\n').0}")]).write(at: folder)
}

// The last folder is carried over. A fresh copy has another bitmap, or just another reading.
test "whenever an office is replaced, the merge has all the old one or all the new, or is refused"
    with scenarios {
  set_time_limit(120s)
  folders: List<Text> = ["tokyo", "osaka", "osaka/held/kobe"]
  changed = folders[each(0..3)]
  fresh = each(kichi, yoshi.replace("よし", "きち"))
  with_tool(() => {
    write_version(changed, fresh)
    for folder in folders.filter(folder => folder != changed) { write_version(folder, yoshi) }
    after = run_command("merge tokyo osaka -o after")
    write_version(changed, yoshi)
    before = run_command("merge tokyo osaka -o before")

    var refusals = 0
    interfere_at_each_file_operation(
      "tokyo osaka",
      prepare: () => write_version(changed, yoshi),
      interfere: () => write_version(changed, fresh),
      check: (out, printed) => {
        if printed.exit_code == 2 {
          expect printed == refused("{changed}/characters.gjc: it changed during the merge")
          expect files_below(out).is_empty() and files_below(".partial-tree-of-{out}").is_empty()
          refusals += 1
        } else if refusals == 0 {
          expect printed == after and contents_below(out) == contents_below("after")
        } else {
          expect printed == before and contents_below(out) == contents_below("before")
        }
      },
    )
  })
}

test "characters that are saved again with the same bytes don't refuse a merge" with scenarios {
  with_offices(() => {
    expected = run_command("merge tokyo osaka -o still")
    same_bytes = bytes_at("osaka/characters.gjc")
    interfere_at_each_file_operation(
      "tokyo osaka",
      prepare: () => {},
      interfere: () => write_file("osaka/characters.gjc", same_bytes),
      check: (_, printed) => { expect printed == expected },
    )
  })
}
