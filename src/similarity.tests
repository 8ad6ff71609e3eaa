import random
import ./samples { shape }

fn differences(pictures: [Str], within: Percent) -> List<(Int, Int, Int)> {
  find(pictures.map(picture => shape(picture)), 0, within)
    .map(pair => (Int(pair.left), Int(pair.right), pair.differing))
}

test "a pair is similar up to the limit exactly" {
  expect differences(["###/###", "###/#.."], 20) == [(0, 1, 2)]
  expect differences(["###/###", "###/#.."], 19) == []
}

test "a shape may have slid by one dot, and no more" {
  expect differences(["#../...", ".../.#.", "..#/..."], 0) == [(0, 1, 0), (1, 2, 0)]
}

test "ink that slides off the grid still counts" {
  expect differences(["#..", "##."], 100) == [(0, 1, 1)]
}

test "a smaller shape is stretched" {
  expect differences(["#./.#", "##../##../..##/..##"], 0) == [(0, 1, 0)]
}

type Sketch { width: SketchSide, height: SketchSide, seed: u64 }
type SketchSide = Int where it is 1 | 2 | 9

fn random_shape(width: Side, height: Side, seed: u64) -> Shape {
  var rng = random.new(seed)
  rows = List.filled_by(
    height,
    _ => List.filled_by(width, _ => if rng.below(3) == 0 { "#" } else { "." }).join(""),
  )
  shape(rows.join("/"))
}

fn inked_dots(drawn: Shape, width: Int, height: Int) -> List<(Int, Int)> {
  rows = drawn.rows()
  var dots = List<(Int, Int)>()
  for y in 0..height {
    for x in 0..width {
      row = rows[(y * 10 + 5) * rows.size / (height * 10)]
      if row[(x * 10 + 5) * row.size / (width * 10)] == '#' { dots.push((x, y)) }
    }
  }

  dots
}

test "matches a plain model" (sketches: [Sketch; 6], skipped: u8, within: Percent) {
  all = sketches.map(sketch => random_shape(sketch.width, sketch.height, sketch.seed))
  expect_to_match_model(all, Int(skipped) % 7, within)
}

test "matches a plain model at every width, wherever its rows fall among the words" {
  for width in 1..=255 {
    all = [(width, 2), (width, 3), (max(width - 1, 1), 3), (1, 4)]
    expect_to_match_model(all.map(((w, h)) => random_shape(w, h, u64(w * h))), 0, 100)
  }
}

fn expect_to_match_model(all: [Shape], first_new: Size, within: Percent) {
  var expected = List<(Int, Int, Int)>()
  for right in first_new..all.size {
    for left in 0..right {
      width = max(all[left].width, all[right].width)
      height = max(all[left].height, all[right].height)
      (a, b) = (inked_dots(all[left], width, height), inked_dots(all[right], width, height))
      overlaps = List.filled_by(9, i => b.count(((x, y)) => a.has((x + i % 3 - 1, y + i / 3 - 1))))
      differing = a.size + b.size - 2 * (overlaps.max() else panic("there are nine"))
      if differing * 100 <= within * (a.size + b.size) { expected.push((differing, left, right)) }
    }
  }

  expect find(all, first_new, within).map(pair => (pair.differing, Int(pair.left), Int(pair.right)))
    == expected.sorted()
}
