// Only a merged name may be shared. Offices that share one go by NAME, NAME-2 and so on, and each
// one's documents are read with its own characters.
import server/scenarios { CommandResult, run_command, write_file }
import ../characters { Name }
import ../main { built, with_tool }
import ../testing/fixtures {
  kichi, kichi_mark, letter, saki, shared_account, shared_name, shared_note, taka, tsuchi,
  with_copies, with_offices, yoshi, yoshi_mark,
}
import ../testing/machine {
  bytes_at, edit_characters, expect_refusal, expect_summary, files_below, refused, set_in, shown,
}
import ../testing/merge_model { expect_merge }
import ../testing/office_writer { Paper, TestOffice }
import ../testing/random_offices { BranchName, SampleOffice }

test "just a name of `merged-` and 12 lowercase hex digits may be shared" with scenarios {
  name = each(
    "merged-",
    "merged-0123456789a",
    "merged-0123456789abc",
    "merged-0123456789AB",
    "merged-0123456789ag",
    "merged-0123456789ab-2",
    "Merged-0123456789ab",
    "0123456789ab",
  )
  with_tool(() => {
    for folder in ["kobe", "nara"] { TestOffice(name).write(at: folder) }
    expect_refusal("kobe nara -o out", "two offices are named {name}")
  })
}

test "a refusal tells apart the offices that share a name" with scenarios {
  with_copies(() => {
    expect_refusal("merged kobe -o kobe/out", "kobe/out: it's inside the folder of {shared_name}-2")

    TestOffice(shared_name, [tsuchi, yoshi, kichi]).write(at: "kobe")
    write_file("seen.txt", "same {yoshi_mark} {kichi_mark}\nkeep {kichi_mark}")
    expect_refusal(
      "merged kobe -o out --decisions seen.txt",
      "seen.txt: line 2: keeping {kichi_mark}, {shared_name}-2's 100002, would change the head office's 100001",
    )
  })
}

test "offices that took up the merged characters are merged, and borrow no shape" with scenarios {
  with_copies(() => {
    expect_summary("merged kobe nara", "again", 1, """
      merged-c698580e754a: 3 characters
      {shared_name}: 2 characters, 0 renumbered; 1 document rewritten, 1 held back
        held back note.gjd: no shape is known for 100002
      {shared_name}-2: 2 characters, 0 renumbered; 1 document rewritten, 1 held back
        held back note.gjd: no shape is known for 100002
      {shared_name}-3: 3 characters, 0 renumbered; 1 document rewritten, 0 held back
      """)
    expect run_command("merge merged kobe nara -o wide --within 100").stdout
      .contains("\n  right: 100002 さき, {shared_name}-3's 100002\n")
  })
}

test "an office's number may be that of an earlier merge's folder, which it then shares"
    with scenarios {
  with_tool(() => {
    earlier: Paper = ("{shared_name}-2/order.gjd", "口座 1002\n\{100000}井")
    for (folder, paper) in [
      ("merged", earlier),
      ("nara", ("letter.gjd", "口座 1020\n\{100001}田")),
      ("kobe", ("order.gjd", "口座 1004\n\{100001}川")),
    ] {
      TestOffice(shared_name, [tsuchi, yoshi], [paper]).write(at: folder)
    }

    expect_summary("merged nara", "again", 0, """
      {shared_name}: 2 characters
      {shared_name}: 2 characters, 0 renumbered; 1 document rewritten, 0 held back
      {shared_name}-2: 2 characters, 0 renumbered; 1 document rewritten, 0 held back
      """)
    expect files_below("again/documents/{shared_name}-2") == ["letter.gjd", "order.gjd"]
    expect_refusal(
      "again kobe -o last",
      "two documents would be saved as documents/{shared_name}-2/order.gjd",
    )
  })
}

test "offices that drew on copies of one merged file are merged, at once or each alone first"
    with scenarios {
  with_offices(() => {
    _ = run_command("merge tokyo osaka -o first")
    name = set_in("first").name
    for (office, rows) in [("kobe", ".#"), ("nara", "#.")] {
      write_file("{office}/characters.gjc", bytes_at("first/characters.gjc"))
      edit_characters(office, text => "{text}code E002\n{rows}")
      write_file("{office}/documents/a", built("document {name}\n\{E002}辺"))
      expect expect_merge([office], "{office}-alone").is_empty()
    }

    suffix = each("", "-alone")
    expect expect_merge(["first", "kobe{suffix}", "nara{suffix}"], "second")
      == ["second/held/osaka", "second/held/tokyo"]
  })
}

test "held folders that have the head's name are released, each by its own characters"
    with scenarios {
  with_tool(() => {
    (first, second) = ("merged/held/{shared_name}", "merged/held/{shared_name}-2")
    TestOffice(shared_name, [tsuchi, yoshi], [shared_account]).write(at: "merged")
    TestOffice(shared_name, [tsuchi, yoshi, taka], [shared_note]).write(at: first)
    TestOffice(
      shared_name,
      [tsuchi, yoshi, kichi, saki],
      [("letter.gjd", "口座 1005\n\{100002}田 \{100003}")],
    ).write(at: second)
    write_file("merged/decisions.txt", "same {yoshi_mark} {kichi_mark}\n")
    expect_summary("merged {first} {second}", "again", 0, """
      merged-27bbfa2b2b44: 4 characters
      {shared_name}: 2 characters, 0 renumbered; 1 document rewritten, 0 held back
      {shared_name}-2: 3 characters, 0 renumbered; 1 document rewritten, 0 held back
      {shared_name}-3: 4 characters, 1 renumbered; 1 document rewritten, 0 held back
        100002 replaced by 100001: 1 use
      """)
    expect run_command("show again/documents/{shared_name}-3/letter.gjd") == CommandResult {
      stdout: "document merged-27bbfa2b2b44\n口座 1005\n\{100001}田 \{100003}\n",
    }

    expect files_below("again/replaced") == ["{shared_name}-3.gjc"]
    expect run_command("show again/replaced/{shared_name}-3.gjc").stdout
      == "characters {shared_name}\nrange 100000-100027\n\ncode 100002 {kichi}\n"
  })
}

test "a merged office's own document is released, though the merge kept its name" with scenarios {
  with_offices(() => {
    _ = run_command("merge tokyo osaka -o first")
    name = set_in("first").name
    write_file("first/documents/new", built("document {name}\n\{E002}辺"))
    held = expect_merge(["first"], "second")
    expect held == ["second/held/{name}", "second/held/osaka", "second/held/tokyo"]

    edit_characters(held[0], text => text + "code E002\n.#\n..")
    expect expect_merge(["second", held[0]], "third") == ["third/held/osaka", "third/held/tokyo"]
    expect shown("third/documents/{name}-2/new") == "\{E002}辺\n"
  })
}

// An office that has no name here has the merged one, so that most merges have several of those.
test "whatever the offices are named, each document is saved once, and keeps its shapes" (
  drawn: [(BranchName?, SampleOffice); 4],
) with scenarios {
  with_tool(() => {
    var folders = List<Text>(), names = List<BranchName>()
    for number, (chosen, office) in drawn {
      name = chosen else BranchName.merged
      folders.push("office-{number}")
      names.push(name)
      office.named(Name(name.text), tag: folders[number]).write(at: folders[number])
    }

    repeated =
      names.filter(name => not name.may_be_shared and names.count(other => other == name) > 1)
    if repeated.is_empty() {
      _ = expect_merge(folders, "first")
      _ = expect_merge(["first"], "second")
    } else {
      printed = run_command("merge {folders.join(" ")} -o first")
      expect repeated.any(name => printed == refused("two offices are named {name.text}"))
      expect files_below("first").is_empty()
    }
  })
}
