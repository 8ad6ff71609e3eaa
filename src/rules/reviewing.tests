// A review prints the similar pairs that no decision has settled.
import server/scenarios { CommandResult, run_command, write_file }
import ../main { with_tool }
import ../samples
import ../testing/fixtures {
  daka, daka_mark, kichi, kichi_mark, kou, kou_mark, taka, taka_mark, twin, with_offices, yoshi,
  yoshi_mark,
}
import ../testing/machine { edit_characters, refused }
import ../testing/office_writer { TestOffice }

test "a merge prints the new similar pairs, and review prints them all" with scenarios {
  with_offices(() => {
    edit_characters("tokyo", text => text + "code E003\n##\n#.")
    merged = run_command("merge tokyo osaka -o out --within 50").stdout
    expect merged.contains("\n1 pair of similar shapes to review\n")
    expect merged.ends_with("""
      2 dots differ
        left:  E003, tokyo's E003
        right: E001 よし, osaka's E000
        undecided ed26e75c2f72 3b6e25bbd672
        ##  #.  +L
        #.  ..  L.

      """)
    expect run_command("review out/characters.gjc --within 50").stdout.starts_with("2 pairs")
    expect run_command("review out/characters.gjc").stdout.starts_with("1 pair")
    expect run_command("review out/characters.gjc --within 101").exit_code == 2
    expect run_command("review out/documents/a")
      == refused("out/documents/a: it isn't a character file")
  })
}

test "bitmaps of different sizes are stretched and slid to be compared" with scenarios {
  with_tool(() => {
    TestOffice("kobe", ["ぼう\n.#\n.#", "\n.##.\n.##.\n.##.\n.###"]).write()
    stdout = """
      1 pair of similar shapes to review
      The third picture lays one over the other: + is ink in both, and L or R in just one.

      1 dot differs, stretched to 4x4, with the right one slid by a dot
        left:  100000 ぼう
        right: 100001
        undecided 80fd1ce9bc50 12d54a80d599
        .#  .##.  ..++.
        .#  .##.  ..++.
            .##.  ..++.
            .###  ..++R

      """
    expect run_command("review kobe/characters.gjc --within 6") == CommandResult { stdout }
  })
}

test "a review leaves out the pairs that are decided" with scenarios {
  with_tool(() => {
    TestOffice("tokyo", [taka, kou, daka, yoshi, kichi]).write()
    write_file("tokyo/decisions.txt", "same {yoshi_mark} {kichi_mark}")
    write_file(
      "seen.txt",
      """
        // first pass
          same  {taka_mark} {kou_mark}

        different {daka_mark} {kou_mark}
          undecided {yoshi_mark} {kichi_mark}

        """,
    )
    stdout = """
      1 pair of similar shapes to review
      The third picture lays one over the other: + is ink in both, and L or R in just one.

      1 dot differs
        left:  100003 よし
        right: 100004 きち
        undecided {yoshi_mark} {kichi_mark}
        .#..  .#..  .+..
        .#..  ##..  R+..
        .#..  .#..  .+..
        ####  ####  ++++

      """
    expect run_command("review tokyo/characters.gjc --decisions seen.txt")
      == CommandResult { stdout }
  })
}

test "a `keep` settles no pair in a review, and two in one group refuse it" with scenarios {
  with_tool(() => {
    TestOffice("osaka", [kou, taka]).write()
    command = "review osaka/characters.gjc --decisions seen.txt"
    keeps = "keep {taka_mark}\nkeep {kou_mark}\n"
    write_file("seen.txt", keeps)
    stdout = """
      1 pair of similar shapes to review
      The third picture lays one over the other: + is ink in both, and L or R in just one.

      1 dot differs
        left:  100000 こう
        right: 100001 たか
        undecided {kou_mark} {taka_mark}
        .##.  .##.  .++.
        ####  ####  ++++
        .##.  .##.  .++.
        #.##  #..#  +.L+

      """
    expect run_command(command) == CommandResult { stdout }

    write_file("seen.txt", "{keeps}\nsame {kou_mark} {taka_mark}\nkeep {taka_mark}\n")
    expect run_command(command) == refused(
      "seen.txt: line 4: {taka_mark} and {kou_mark} can't both be kept, since `same` decisions join them"
    )
  })
}

test "two bitmaps with one mark are reviewed, and a decision on that mark is refused"
    with scenarios {
  with_tool(() => {
    mark = samples.twins_mark
    TestOffice("tokyo", [twin(0), twin(1)]).write()
    command = "review tokyo/characters.gjc --within 100 --decisions seen.txt"
    write_file("seen.txt", "same {taka_mark} {kou_mark}")
    expect run_command(command).stdout.contains("\n  undecided {mark} {mark}\n")

    write_file("seen.txt", "  undecided {mark} {mark}\n")
    expect run_command(command).stdout.contains("\n  undecided {mark} {mark}\n")

    write_file("seen.txt", "same {taka_mark} {kou_mark}\nsame {mark} {mark}")
    expect run_command(command) == refused(
      "seen.txt: line 2: {mark} fits two different bitmaps, tokyo's 100000 and tokyo's 100001"
    )
  })
}
