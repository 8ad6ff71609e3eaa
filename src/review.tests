import ./character_text
import ./decisions { OfficeSets }

fn reviewed(entries: Str, within: Percent) -> Text {
  var output = List<u8>()
  set = character_text.parse("characters o\nrange E000-E0FF\n{entries}")
  print(
    set,
    0,
    within,
    OfficeSets { all: [], purpose: :review }.accept([]),
    [],
    piece => output.extend(piece),
  )
  output.utf8_lossy()
}

test "shapes that aren't alike aren't printed" {
  expect reviewed("code E000\n###\ncode E001\n#..", 20) == "0 pairs of similar shapes to review\n"
}

test "a pair is printed with the dots that differ" {
  expect reviewed("code E005 つち ど\n.#.\n###\n##.\ncode E001\n.##\n###\n.#.", 20) == """
    1 pair of similar shapes to review
    {legend}

    2 dots differ
      left:  E005 つち ど
      right: E001
      undecided cb3a12b4c197 ecb0933f408d
      .#.  .##  .+R
      ###  ###  +++
      ##.  .#.  L+.

    """
}

test "a pair of different sizes is printed as it was drawn, and overlaid as it was compared" {
  expect reviewed("code E000\n#.\ncode E001\n.##.\n.###", 20).ends_with("""
    1 dot differs, stretched to 4x2, with the right one slid by a dot
      left:  E000
      right: E001
      undecided 82fee51e0260 889b4868ff49
      #.  .##.  .++..
          .###  .++R.

    """)
}
