// Finds shapes that look alike, for a person to review. Nothing here affects what's merged.
//
// Two shapes are laid over each other on a grid that's large enough for both, stretching a smaller
// one to fill it. The right one may slide by a dot in any direction, since two people seldom center
// a character alike. They're similar if few of their inked dots are in just one of them.
import parallel
import ./shapes { Shape, Side }

pub type Percent = Int where 0 <= it <= 100

pub data Grid { width: Side, height: Side }
pub data Slide { x: Int = 0, y: Int = 0 }

// Among slides that fit equally well, the first is chosen.
const slides: List<Slide> = [
  Slide {},
  Slide { x: -1 },
  Slide { x: 1 },
  Slide { y: -1 },
  Slide { y: 1 },
  Slide { x: -1, y: -1 },
  Slide { x: 1, y: -1 },
  Slide { x: -1, y: 1 },
  Slide { x: 1, y: 1 },
]

// `left` and `right` are positions in the list of shapes. `ink` counts the inked dots of both.
pub data Pair { left: Size, right: Size, grid: Grid, slide: Slide, differing: Int, ink: Int }

// Returns the pairs whose differing dots are at most `within` percent of their ink, with those that
// differ in the fewest dots first. Pairs that lie wholly before `first_new` are left out.
pub fn find(all: [Shape], first_new: Size, within: Percent) -> List<Pair> {
  sizes = all.map(shape => Grid { width: shape.width, height: shape.height })
  heights = Set.of(sizes.map(size => size.height))

  // Stretching is slow, so each grid has one turn, which compares all the pairs that meet on it.
  var pairs = List<Pair>()
  for width in Set.of(sizes.map(size => size.width)) {
    for height in heights {
      grid = Grid { width, height }
      meeting = grid.meeting(sizes)
      if meeting.all(at => at < first_new) { continue }

      stencils = parallel.map(meeting, at => (at, Stencil.new(all[at], grid)))
      found = parallel.map(stencils, ((right, stencil)) => {
        if right < first_new { return List<Pair>() }
        earlier = stencils[..meeting.partition_point(left => left < right)]
        pairs_with(stencil, right, earlier, sizes, grid, within)
      })

      for more in found { pairs.extend(more) }
    }
  }

  pairs.sorted_by(pair => (pair.differing, pair.left, pair.right))
}

// The grid on which shapes of these two sizes meet.
fn common_grid(a: Grid, b: Grid) -> Grid {
  Grid { width: max(a.width, b.width), height: max(a.height, b.height) }
}

// Returns the positions, in order, of the sizes that meet some size on this grid.
fn Grid.meeting(self, sizes: [Grid]) -> List<Size> {
  // No pair is left out of the review.
  claim every at, size in sizes {
    if any other in sizes { common_grid(size, other) == self } { result.has(at) }
  }

  has_wide = sizes.any(size => size.width == @width and size.height <= @height)
  has_tall = sizes.any(size => size.height == @height and size.width <= @width)
  has_whole = sizes.has(self)
  var found = List<Size>()
  for at, size in sizes {
    if size.width > @width or size.height > @height { continue }
    if has_whole or has_tall and size.width == @width or has_wide and size.height == @height {
      found.push(at)
    }
  }

  found
}

fn pairs_with(
  right_stencil: Stencil,
  right: Size,
  earlier: [(Size, Stencil)],
  sizes: [Grid],
  grid: Grid,
  within: Percent,
) -> List<Pair> {
  slid = slides.map(slide => right_stencil.slid(grid, slide))
  var pairs = List<Pair>()
  for (left, stencil) in earlier {
    if common_grid(sizes[left], sizes[right]) != grid { continue }

    ink = stencil.ink + slid[0].ink
    allowed = ink * within / 100
    if (stencil.ink - slid[0].ink).abs() > allowed { continue }

    var best = 0, differing = allowed + 1
    for at, other in slid {
      count = stencil.count_differing(other)
      if count < differing {
        best = at
        differing = count
      }
    }

    if differing <= allowed {
      pairs.push(Pair { left, right, grid, slide: slides[best], differing, ink })
    }
  }

  pairs
}

// Whether a shape that's stretched over the grid has ink at a dot, which may be outside the grid.
pub fn Grid.has_ink(self, shape: Shape, x: Int, y: Int) -> Bool {
  0 <= x < @width
    and 0 <= y < @height
    and shape.has_ink(nearest(x, @width, shape.width), nearest(y, @height, shape.height))
}

// Returns which of `count` dots lies under the center of the dot `at` of `stretched_count`.
fn nearest(at: Int, stretched_count: Side, count: Side) -> Int {
  (2 * at + 1) * count / (2 * stretched_count)
}

// A shape on a grid with a margin of one dot, so that no slide loses ink. It's packed into words so
// that 64 dots are compared at once.
type Stencil { words: List<u64>, ink: Int }

fn Stencil.new(shape: Shape, grid: Grid) -> Stencil {
  columns = List.filled_by(grid.width, x => nearest(x, grid.width, shape.width))
  var words = List.filled((grid.stride() * (grid.height + 2)).ceil_div(64), u64(0))
  for y in 0..grid.height {
    row = nearest(y, grid.height, shape.height)
    for x, column in columns {
      at = (y + 1) * grid.stride() + x + 1
      dot: u64 = if shape.has_ink(column, row) { 1 } else { 0 }
      words[at / 64] |= dot << (at % 64)
    }
  }

  Stencil { ink: words.sum(word => word.count_ones()), words }
}

// The number of dots in a stencil's row.
fn Grid.stride(self) -> Size { @width + 2 }

// The rows lie end to end, so a slide moves every dot along by the same distance.
fn Stencil.slid(self, grid: Grid, slide: Slide) -> Stencil {
  distance = slide.y * grid.stride() + slide.x
  Stencil { words: List.filled_by(@words.size, at => @word_from(at * 64 - distance)), ink: @ink }
}

// Returns the 64 dots from `start` on. Those outside the stencil are blank.
fn Stencil.word_from(self, start: Int) -> u64 {
  (at, skipped) = (start.floor_div(64), start.floor_mod(64))
  (low, high) = (@words.get(at) else 0, @words.get(at + 1) else 0)
  if skipped == 0 { low } else { (low >> skipped) | (high <<% (64 - skipped)) }
}

fn Stencil.count_differing(self, other: Stencil) -> Int {
  require @words.size == other.words.size

  var count = 0
  for at, word in @words { count += (word ^ other.words[at]).count_ones() }
  count
}
