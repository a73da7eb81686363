// What's kept of a square when there's no room for its posts, for the lines that pass above it.
import ./grid { Elevation, Grid, Point, Side, tile_at }
import ./square { Square, southwest_post }

const max_listed_voids = 16

// Both ends are included.
data Span { low: i32, high: i32 }

fn Span.has(self, n: Int) -> Bool { @low <= n <= @high }

fn Span.including(self, n: Int) -> Span {
  Span { low: min(@low, i32(n)), high: max(@high, i32(n)) }
}

// A few voids are listed, as indexes into their square's posts. Others just have a box around them.
type Voids = listed(List<u32>) | boxed(columns: Span, rows: Span)

spec fn lists(voids: [u32], index: Int) -> Bool {
  any void in voids { void == index }
}

fn Voids.may_have(self, index: Int, side: Side) -> Bool {
  match self {
    :listed(voids) => voids.any(void => void == index)
    :boxed(columns, rows) => columns.has(index % (side + 1)) and rows.has(index / (side + 1))
  }
}

pub type Outline { pub readonly peak: Elevation, voids: Voids }

pub fn Outline.is_complete(self) -> Bool { @voids is :listed(voids) and voids.is_empty() }

// Whether it says just where the voids are.
pub fn Outline.is_exact(self) -> Bool { @voids is :listed(_) }

pub spec fn Outline.is_of(self, square: Square) -> Bool {
  opaque
  @peak == square.peak
    and @is_exact() == (square.void_count() <= max_listed_voids)
    and every index, post in square.posts {
      if @voids.may_have(index, square.side) {
        post is none or not @is_exact()
      } else {
        post is not none
      }
    }
}

pub fn Outline.of(square: Square) -> Outline {
  claim result.is_of(square), result.peak == square.peak

  var voids = List<u32>()
  for index, post in square.posts {
    invariant voids.size == square.posts[..index].count(each => each is none)
    invariant every void in voids { void < index and square.posts[void] is none }
    invariant every earlier in 0..index {
      square.posts[earlier] is not none or lists(voids, earlier)
    }

    if post is none { voids.push(u32(index)) }
  }

  if voids.size <= max_listed_voids { return Outline { peak: square.peak, voids: :listed(voids) } }

  var columns = Span { low: i32(square.side), high: 0 }, rows = columns
  for done, void in voids {
    invariant every each in voids[..done] {
      columns.has(Int(each) % (square.side + 1)) and rows.has(Int(each) / (square.side + 1))
    }

    columns = columns.including(Int(void) % (square.side + 1))
    rows = rows.including(Int(void) / (square.side + 1))
  }

  Outline { peak: square.peak, voids: :boxed(columns, rows) }
}

// Whether a corner of the point's cell could be a void. The point is taken to be in this square.
pub fn Outline.may_have_void_at(self, point: Point, grid: Grid) -> Bool {
  south = southwest_post(tile_at(point.x, grid.spacing), tile_at(point.y, grid.spacing), grid.side)
  north = south + grid.side + 1
  @voids.may_have(south, grid.side)
    or @voids.may_have(south + 1, grid.side)
    or @voids.may_have(north, grid.side)
    or @voids.may_have(north + 1, grid.side)
}

// An outline never takes a void for open ground, and an exact one never takes ground for a void.
pub proof fn outline_is_true(outline: Outline, square: Square, grid: Grid, point: Point) {
  require square.fits(grid), outline.is_of(square)
  claim if outline.may_have_void_at(point, grid) {
    square.ground_at(point) is none or not outline.is_exact()
  } else {
    square.ground_at(point) is some(ground) and ground <= outline.peak
  }
}
