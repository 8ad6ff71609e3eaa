// The characters and the offices that the tests share.
import server/scenarios { write_file }
import ../main { with_tool }
import ../samples
import ./office_writer { Paper, TestOffice }

// ## Characters, as their readings and rows

// kou, daka and solid_taka are similar to taka, and kichi is similar to yoshi.
pub const taka = "たか\n.##.\n####\n.##.\n#..#"
pub const kou = "こう\n.##.\n####\n.##.\n#.##"
pub const daka = "だか\n.###\n####\n.##.\n#..#"
pub const solid_taka = "たか\n.##.\n####\n.##.\n####"
pub const yoshi = "よし\n.#..\n.#..\n.#..\n####"
pub const kichi = "きち\n.#..\n##..\n.#..\n####"

pub const tsuchi = "つち\n...#\n..#.\n.#..\n#..."
pub const saki = "さき\n....\n#..#\n....\n#..#"

// The two twins are different bitmaps that have one mark.
pub fn twin(at: Size) -> Text { "\n" + samples.twins[at].replace("/", "\n") }

// ## Their marks

pub const taka_mark = "8bbe81d54ce0"
pub const kou_mark = "99e4c71f6f15"
pub const daka_mark = "0b0b6d169f9c"
pub const solid_mark = "d47d76bef624"
pub const yoshi_mark = "574f40c39e4d"
pub const kichi_mark = "709026cc17bf"

pub const absent_mark = "0123456789ab"  // No office has this one.

// ## Offices

// Each office has one document that can be rewritten, and one that uses a code with no shape.
pub fn with_offices(scene: fn()) {
  with_tool(() => {
    TestOffice("tokyo", ["たか\n##\n##"], [("a", "\{E000}橋"), ("b", "\{E001}藤")], "E000-E003")
      .write()
    papers: [Paper; 2] = [("2026/a", "\{E000}田\n\{E001}橋"), ("b", "\{E000}田\n\{E002}辺")]
    TestOffice("osaka", ["よし\n#.\n..", "こう\n##\n##"], papers, "E000-E0FF").write()
    scene()
  })
}

pub const letter: Paper = ("letter.gjd", "口座 1006\n\{100000}\{100001} 花子")

// The folder `merged` holds back osaka's letter, whose second code has no shape.
pub fn with_earlier_merge(scene: fn()) {
  with_tool(() => {
    account = "口座 1017\n\{100000}橋 太郎"
    TestOffice("merged-22580a23422f", [taka, yoshi], [("account.gjd", account)]).write(at: "merged")
    TestOffice("osaka", [yoshi], [letter]).write(at: "merged/held/osaka")
    scene()
  })
}

// This is what a merge calls a set that has tsuchi and yoshi.
pub const shared_name = "merged-cd5c1057728b"
pub const shared_account: Paper = ("account.gjd", "口座 1002\n\{100000}井")
pub const shared_note: Paper = ("note.gjd", "口座 1020\n\{100002}橋")

// kobe and nara have taken up the characters of `merged`, and nara has drawn one more.
pub fn with_copies(scene: fn()) {
  with_tool(() => {
    TestOffice(shared_name, [tsuchi, yoshi], [shared_account, shared_note]).write(at: "merged")
    TestOffice(
      shared_name,
      [tsuchi, yoshi],
      [("order.gjd", "口座 1020\n\{100001}田"), ("note.gjd", "口座 1011\n\{100002}川")],
    ).write(at: "kobe")
    TestOffice(shared_name, [tsuchi, yoshi, saki], [("order.gjd", "口座 1006\n山\{100002}")])
      .write(at: "nara")
    scene()
  })
}

// seen.txt joins a shape of osaka's, and one of kobe's, to the head office's.
pub fn with_reviewed_offices(scene: fn()) {
  with_tool(() => {
    TestOffice("tokyo", [taka], [("account.gjd", "口座 1005\n\{100000}橋 太郎")]).write()
    TestOffice(
      "osaka",
      [yoshi, kou],
      [
        ("\u{100001}田.gjd", "口座 1002\n\{100001}田 \{100000}\{100001}"),
        ("letter.gjd", "口座 1040\n\{100001}\{100003} 花子"),
      ],
    ).write()
    TestOffice("kobe", [solid_taka], [("order.gjd", "口座 1006\n\{100000}井 一郎")]).write()
    write_file("seen.txt", "same {kou_mark} {taka_mark}\nsame {kou_mark} {solid_mark}\n")
    scene()
  })
}

// Each branch has its own drawing of one character, which the head office doesn't have.
pub fn with_three_drawings(scene: fn()) {
  with_tool(() => {
    TestOffice("tokyo", [saki], [("account.gjd", "口座 1012\n山\{100000}")], "100000-10000F")
      .write()
    paper = "口座 1004\n\{100000}田 \{100001}\{100000}"
    TestOffice("osaka", [kou, tsuchi], [("\u{100000}田.gjd", paper)]).write()
    TestOffice("kobe", [saki, taka], [("order.gjd", "口座 1001\n\{100001}\{100000}")]).write()
    TestOffice("nara", [daka], [("letter.gjd", "口座 1012\n\{100000}木")]).write()
    scene()
  })
}
