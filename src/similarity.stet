// Finds shapes that look alike, for a person to review. Nothing here affects what's merged.
//
// Two shapes are laid over each other on a grid that's large enough for both, stretching a smaller
// one to fill it. The right one may slide by a dot in any direction, since two people seldom center
// a character alike. They're similar if few of their inked dots are in just one of them.
import parallel
import ./shapes { Shape, Side }

pub type Percent = Int where 0 <= it <= 100

pub data Grid { width: Side, height: Side }
pub data Slide { x: Int = 0, y: Int = 0 }

// Among slides that fit equally well, the first is chosen.
const slides: List<Slide> = [
  Slide {},
  Slide { x: -1 },
  Slide { x: 1 },
  Slide { y: -1 },
  Slide { y: 1 },
  Slide { x: -1, y: -1 },
  Slide { x: 1, y: -1 },
  Slide { x: -1, y: 1 },
  Slide { x: 1, y: 1 },
]

// `left` and `right` are positions in the list of shapes. `ink` counts the inked dots of both.
pub data Pair { left: Size, right: Size, grid: Grid, slide: Slide, differing: Int, ink: Int }

// Returns the pairs whose differing dots are at most `within` percent of their ink, with those that
// differ in the fewest dots first. Pairs that lie wholly before `first_new` are left out.
pub fn find(all: [Shape], first_new: Size, within: Percent) -> List<Pair> {
  var by_grid = Map<Grid, List<Size>>()
  for at, shape in all {
    by_grid.get_or_insert(Grid { width: shape.width, height: shape.height }, []).push(at)
  }

  var pairs = List<Pair>()
  for left_grid, lefts in by_grid {
    for right_grid, rights in by_grid {
      grid = Grid {
        width: max(left_grid.width, right_grid.width),
        height: max(left_grid.height, right_grid.height),
      }

      stencils = lefts.map(left => (left, Stencil.new(all[left], grid, Slide {})))
      found = parallel.map(rights.filter(right => right >= first_new), right => {
        earlier = stencils[..lefts.partition_point(left => left < right)]
        pairs_with(all[right], right, earlier, grid, within)
      })

      for more in found { pairs.extend(more) }
    }
  }

  pairs.sorted_by(pair => (pair.differing, pair.left, pair.right))
}

fn pairs_with(
  shape: Shape,
  right: Size,
  earlier: [(Size, Stencil)],
  grid: Grid,
  within: Percent,
) -> List<Pair> {
  slid = slides.map(slide => Stencil.new(shape, grid, slide))
  var pairs = List<Pair>()
  for (left, stencil) in earlier {
    ink = stencil.ink + slid[0].ink
    allowed = ink * within / 100
    if (stencil.ink - slid[0].ink).abs() > allowed { continue }

    var best = 0, differing = allowed + 1
    for at, other in slid {
      count = stencil.count_differing(other)
      if count < differing {
        best = at
        differing = count
      }
    }

    if differing <= allowed {
      pairs.push(Pair { left, right, grid, slide: slides[best], differing, ink })
    }
  }

  pairs
}

// Whether a shape that's stretched over the grid has ink at a dot, which may be outside the grid.
pub fn Grid.has_ink(self, shape: Shape, x: Int, y: Int) -> Bool {
  0 <= x < @width
    and 0 <= y < @height
    and shape.has_ink(nearest(x, @width, shape.width), nearest(y, @height, shape.height))
}

// Returns which of `count` dots lies under the center of the dot `at` of `stretched_count`.
fn nearest(at: Int, stretched_count: Side, count: Side) -> Int {
  (2 * at + 1) * count / (2 * stretched_count)
}

// A shape on a grid with a margin of one dot, so that no slide loses ink. It's packed into words so
// that 64 dots are compared at once.
type Stencil { words: List<u64>, ink: Int }

fn Stencil.new(shape: Shape, grid: Grid, slide: Slide) -> Stencil {
  stride = grid.width + 2
  var words = List.filled((stride * (grid.height + 2)).ceil_div(64), u64(0))
  for y in 0..grid.height {
    for x in 0..grid.width {
      at = (y + 1 + slide.y) * stride + x + 1 + slide.x
      if grid.has_ink(shape, x, y) { words[at / 64] |= 1 << (at % 64) }
    }
  }

  Stencil { ink: words.sum(word => word.count_ones()), words }
}

fn Stencil.count_differing(self, other: Stencil) -> Int {
  require @words.size == other.words.size

  var count = 0
  for at, word in @words { count += (word ^ other.words[at]).count_ones() }
  count
}
