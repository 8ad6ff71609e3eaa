// A `keep` chooses the shape that its group comes out with, or else the merge is refused.
import server/scenarios { run_command, write_file }
import ../samples { SampleDecision, SampleShape }
import ../testing/decisions_model { expect_as_if_redrawn }
import ../testing/fixtures {
  absent_mark, daka_mark, kou, kou_mark, saki, taka, taka_mark, tsuchi, with_three_drawings,
  yoshi_mark,
}
import ../testing/machine { expect_refusal, expect_summary, files_below, refused, set_in, shown }
import ../testing/office_writer { TestOffice }
import ../testing/random_offices { SampleDecisions, SampleOffice }

const kept_summary = """
  merged-8280bac73fd2: 3 characters
  tokyo: 1 character, 0 renumbered; 1 document rewritten, 0 held back
  osaka: 2 characters, 2 renumbered; 1 document rewritten, 0 held back
    100000 replaced by 100001: 3 uses
  kobe: 2 characters, 0 renumbered; 1 document rewritten, 0 held back
  """

test "a group keeps a later branch's shape, and a later merge remembers the `keep`" with scenarios {
  with_three_drawings(() => {
    write_file(
      "seen.txt",
      "same {kou_mark} {taka_mark}\nsame {daka_mark} {kou_mark}\nkeep {taka_mark}\n",
    )
    expect_summary("tokyo osaka kobe --decisions seen.txt", "merged", 0, kept_summary)
    expect shown("merged/characters.gjc")
      == "range 100000-10000F\n\ncode 100000 {saki}\n\ncode 100001 こう {taka}\n\ncode 100002 {tsuchi}\n"
    expect shown("merged/documents/osaka/\u{100001}田.gjd")
      == "口座 1004\n\{100001}田 \{100002}\{100001}\n"
    expect files_below("merged/replaced") == ["osaka.gjc"]
    expect shown("merged/replaced/osaka.gjc") == "range 100000-100027\n\ncode 100000 {kou}\n"

    write_file(
      "more.txt",
      "// second thoughts\nkeep {absent_mark}\nsame {absent_mark} {daka_mark}\n",
    )
    expect_refusal(
      "merged nara -o again --decisions more.txt",
      "more.txt: line 3: {taka_mark} and {absent_mark} can't both be kept, since `same` decisions join them",
    )
  })
}

test "a `keep` may come before the decisions that make its group" with scenarios {
  with_three_drawings(() => {
    write_file("tokyo/decisions.txt", "  keep   {taka_mark}\n")
    write_file(
      "seen.txt",
      """
        same {kou_mark} {absent_mark}
        same {daka_mark} {taka_mark}
        keep {taka_mark}
        same {absent_mark} {daka_mark}
        """,
    )
    expect_summary("tokyo osaka kobe nara --decisions seen.txt", "merged", 0, """
      {kept_summary}
      nara: 1 character, 1 renumbered; 1 document rewritten, 0 held back
        100000 replaced by 100001: 1 use
      """)
  })
}

// Random decisions seldom make a group in which a `keep` matters, so this starts with one.
test "a merge that keeps any one new shape comes out as if every branch had drawn it" (
  drawn: [SampleOffice; 3],
  wishes: SampleDecisions,
  cuts: [u8; 3],
  choice: u8,
) with scenarios {
  own = samples.marks_in(samples.set_of("tokyo", drawn[0].drawings))
  new = SampleShape.all.filter(shape => not own.has(samples.mark(shape)))
  joining = new.map(shape => SampleDecision.same(shape, none))
  keep = SampleDecision.keep(new.get(choice % (new.size + 1)))
  expect_as_if_redrawn(drawn, joining + [keep] + wishes, cuts)
}

// ## When it has no effect, or is refused

test "a `keep` has no effect until an office has its shape" with scenarios {
  with_three_drawings(() => {
    write_file(
      "seen.txt",
      "same {kou_mark} {taka_mark}\nsame {daka_mark} {taka_mark}\nkeep {taka_mark}\n",
    )
    expect_summary("tokyo osaka nara --decisions seen.txt", "merged", 0, """
      merged-11c7f75c8e1b: 3 characters
      tokyo: 1 character, 0 renumbered; 1 document rewritten, 0 held back
      osaka: 2 characters, 2 renumbered; 1 document rewritten, 0 held back
      nara: 1 character, 1 renumbered; 1 document rewritten, 0 held back
        100000 replaced by 100001: 1 use
      """)
    expect run_command("merge merged -o again").exit_code == 0
    expect set_in("again") == set_in("merged")

    // By now osaka's drawing is the head office's.
    expect_refusal(
      "merged kobe -o last",
      "merged/decisions.txt: line 3: keeping {taka_mark}, kobe's 100001, would change the head office's 100001",
    )
  })
}

test "a `keep` of a held folder's shape counts only when that's released" with scenarios {
  with_three_drawings(() => {
    TestOffice("kobe", [taka], [("a", "\{100000}")]).write(at: "osaka/held/kobe")
    write_file("osaka/decisions.txt", "same {kou_mark} {taka_mark}\nkeep {taka_mark}")
    expect run_command("merge osaka -o first").exit_code == 1
    expect set_in("first").characters == set_in("osaka").characters
    expect_refusal(
      "osaka osaka/held/kobe -o second",
      "osaka/decisions.txt: line 2: keeping {taka_mark}, kobe's 100000, would change the head office's 100000",
    )
  })
}

test "a `keep` may name the head office's shape, but never replaces it" with scenarios {
  with_three_drawings(() => {
    joining = "same {kou_mark} {absent_mark}\nsame {absent_mark} {taka_mark}\n"
    write_file("seen.txt", "keep {taka_mark}\n{joining}keep {kou_mark}")
    expect_refusal(
      "osaka kobe -o out --decisions seen.txt",
      "seen.txt: line 3: keeping {taka_mark}, kobe's 100001, would change the head office's 100000",
    )

    write_file("seen.txt", "keep {taka_mark}\n{joining}")
    expect run_command("merge kobe osaka -o out --decisions seen.txt").exit_code == 0
    expect files_below("out/replaced") == ["osaka.gjc"]
  })
}

test "two `keep`s in one group are refused, though no office has their shapes" with scenarios {
  with_three_drawings(() => {
    write_file("seen.txt", "keep {yoshi_mark}\nsame {yoshi_mark} {absent_mark}\nkeep {absent_mark}")
    message = "seen.txt: line 3: {yoshi_mark} and {absent_mark} can't both be kept, since `same` decisions join them"
    expect_refusal("tokyo osaka -o merged --decisions seen.txt", message)
    expect run_command("review tokyo/characters.gjc --decisions seen.txt") == refused(message)
  })
}
