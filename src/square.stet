// A square of elevation data, and the shape of the ground between its posts.
import ./grid {
  Elevation, Grid, Key, Point, Position, Side, Spacing, centimeter, is_between, tile_at,
}

// The ground in a cell is a bilinear blend of its corners, so a slope has no steps to cast shadows.
pub data Cell {
  west: Int,   // the position of its west edge
  south: Int,  // and of its south edge
  width: Spacing,
  southwest: Elevation,
  southeast: Elevation,
  northwest: Elevation,
  northeast: Elevation,
}

pub fn Cell.holds(self, point: Point) -> Bool {
  0 <= i128(point.x) - @west < @width and 0 <= i128(point.y) - @south < @width
}

pub fn Cell.ground_at(self, point: Point) -> Int {
  proved require @holds(point)
  require @holds(point)  // Callers prove the line above. This one lets the body go without guards.
  claim never panics
  claim -100_000 <= result <= @highest_corner()

  east = point.x - @west
  north = point.y - @south
  area = i128(@width) * @width
  proof inside_is_no_higher(self, 0, east, @width, 0, north, @width)
  proof quotient_between(-100_000, @blend(east, north), @highest_corner(), area)
  Int(@blend(east, north).floor_div(area))
}

type Offset = Int where 0 <= it <= 100_000 * centimeter

// Returns the ground's elevation, times the cell's area.
fn Cell.blend(self, east: Offset, north: Offset) -> i128 {
  south_edge = Int(@southwest) * (@width - east) + Int(@southeast) * east
  north_edge = Int(@northwest) * (@width - east) + Int(@northeast) * east
  i128(south_edge) * (@width - north) + i128(north_edge) * north
}

pub fn Cell.highest_corner(self) -> Elevation {
  max(max(@southwest, @southeast), max(@northwest, @northeast))
}

// Returns the highest ground in the box that has these two points of the cell as opposite corners.
pub fn Cell.highest_between(self, a: Point, b: Point) -> Int {
  proved require @holds(a), @holds(b)

  max(
    max(@ground_at(a), @ground_at(Point { x: b.x, y: a.y })),
    max(@ground_at(Point { x: a.x, y: b.y }), @ground_at(b)),
  )
}

pub proof fn box_covers(cell: Cell, a: Point, inside: Point, b: Point) {
  require cell.holds(a), cell.holds(b)
  require is_between(a.x, inside.x, b.x), is_between(a.y, inside.y, b.y)
  claim cell.ground_at(inside) <= cell.highest_between(a, b)

  area = i128(cell.width) * cell.width
  (x0, x, x1) = (a.x - cell.west, inside.x - cell.west, b.x - cell.west)
  (y0, y, y1) = (a.y - cell.south, inside.y - cell.south, b.y - cell.south)
  inside_is_no_higher(cell, x0, x, x1, y0, y, y1)
  quotient_keeps_order(cell.blend(x, y), cell.blend(x0, y0), area)
  quotient_keeps_order(cell.blend(x, y), cell.blend(x1, y0), area)
  quotient_keeps_order(cell.blend(x, y), cell.blend(x0, y1), area)
  quotient_keeps_order(cell.blend(x, y), cell.blend(x1, y1), area)
}

// The ground is straight along any line that runs north or east, so a box is highest at a corner.
proof fn inside_is_no_higher(
  cell: Cell,
  x0: Offset,
  x: Offset,
  x1: Offset,
  y0: Offset,
  y: Offset,
  y1: Offset,
) {
  require is_between(x0, x, x1), is_between(y0, y, y1)
  claim cell.blend(x, y)
    <= max(max(cell.blend(x0, y0), cell.blend(x1, y0)), max(cell.blend(x0, y1), cell.blend(x1, y1)))

  // The point is no higher than the box's south or north edge, and each edge is highest at an end.
  straight_north(cell, x, y0, y, y1)
  straight_east(cell, x0, x, x1, y0)
  straight_east(cell, x0, x, x1, y1)  // the other edge
}

proof fn straight_east(cell: Cell, x0: Offset, x: Offset, x1: Offset, y: Offset) {
  require is_between(x0, x, x1)
  claim cell.blend(x, y) <= max(cell.blend(x0, y), cell.blend(x1, y))

  slope =
    (cell.southeast - cell.southwest) * (cell.width - y) + (cell.northeast - cell.northwest) * y
  line_is_highest_at_an_end(slope, x0, x, x1)
}

proof fn straight_north(cell: Cell, x: Offset, y0: Offset, y: Offset, y1: Offset) {
  require is_between(y0, y, y1)
  claim cell.blend(x, y) <= max(cell.blend(x, y0), cell.blend(x, y1))

  slope =
    (cell.northwest - cell.southwest) * (cell.width - x) + (cell.northeast - cell.southeast) * x
  line_is_highest_at_an_end(slope, y0, y, y1)
}

proof fn line_is_highest_at_an_end(slope: Int, one_end: Int, at: Int, other_end: Int) {
  require is_between(one_end, at, other_end)
  claim slope * at <= max(slope * one_end, slope * other_end)
}

proof fn quotient_keeps_order(a: i128, b: i128, divisor: i128) {
  require divisor > 0
  claim if a <= b { a.floor_div(divisor) <= b.floor_div(divisor) }
}

proof fn quotient_between(low: Int, n: i128, high: Int, divisor: i128) {
  require divisor > 0, low * divisor <= n <= high * divisor
  claim low <= n.floor_div(divisor) <= high
}

// A square has a post at each corner of each of its cells, so it repeats its neighbors' edges.
pub type Square {
  pub readonly spacing: Spacing,
  pub readonly side: Side,
  pub readonly posts: List<Elevation?>,  // row by row from the southwest, with none for a void
  pub readonly peak: Elevation,
  pub readonly is_complete: Bool,
}
  claim @posts.size == (@side + 1) * (@side + 1)
  claim every post in @posts {
    if post is some(elevation) { elevation <= @peak }
  }
  claim if @is_complete {
    every post in @posts { post is not none }
  }

pub spec fn Square.fits(self, grid: Grid) -> Bool {
  @spacing == grid.spacing and @side == grid.side
}

// Posts are counted from the square's southwest corner.
pub spec fn Square.post(self, column: Int, row: Int) -> Elevation? {
  try @posts.get(row * (@side + 1) + column)
}

pub spec fn Square.void_count(self) -> Int { @posts.count(post => post is none) }

pub spec fn Square.has_elevation(self) -> Bool {
  opaque
  any post in @posts { post is not none }
}

pub fn Square.is_all_voids(self) -> Bool {
  claim result == not @has_elevation()

  @posts.all(post => post is none)
}

// Returns none unless the rows have the grid's shape.
pub fn Square.of(grid: Grid, rows: [List<Elevation?>]) -> Square? {
  claim (result is not none)
    == (rows.size == grid.side + 1 and every row in rows { row.size == grid.side + 1 })
  claim if result is some(square) {
    square.fits(grid) and every north, row in rows {
      every east, post in row { square.post(east, north) == post }
    }
  }

  // It's only incomplete if it has a void. Its peak is one of its posts, or the lowest there can
  // be.
  claim if result is some(square) {
    (square.is_complete or square.posts.has(none))
      and (square.peak == -100_000 or square.posts.has(square.peak))
  }

  if rows.size != grid.side + 1 or rows.any(row => row.size != rows.size) { return none }

  var posts = List<Elevation?>(), peak: Elevation = -100_000, is_complete = true
  posts.reserve(rows.size * rows.size)
  for rows_done, row in rows {
    invariant posts.size == rows_done * rows.size

    for post in row {
      posts.push(post)
      if post is some(elevation) { peak = max(peak, elevation) } else { is_complete = false }
    }
  }

  Square { spacing: grid.spacing, side: grid.side, posts, peak, is_complete }
}

// Takes a cell's column and row on the map, and returns an index into its square's posts.
pub inline fn southwest_post(column: Int, row: Int, side: Side) -> Int {
  row.floor_mod(side) * (side + 1) + column.floor_mod(side)
}

// Returns none if one of the cell's corners is a void. The point is taken to be in this square.
pub inline fn Square.cell_at(self, point: Point) -> Cell? {
  claim never panics
  claim if result is some(cell) { cell.highest_corner() <= @peak and cell.holds(point) }
  claim if @is_complete { result is not none }

  (column, row) = (tile_at(point.x, @spacing), tile_at(point.y, @spacing))
  south = southwest_post(column, row, @side)
  north = south + @side + 1
  Cell {
    west: column * @spacing,
    south: row * @spacing,
    width: @spacing,
    southwest: try @posts[south],
    southeast: try @posts[south + 1],
    northwest: try @posts[north],
    northeast: try @posts[north + 1],
  }
}

pub fn Square.ground_at(self, point: Point) -> Int? {
  claim never panics
  claim if result is some(ground) { -100_000 <= ground <= @peak }
  claim if @is_complete { result is not none }
  claim @has_elevation() or result is none

  (try @cell_at(point)).ground_at(point)
}

// The claims on light take `ground_at` as given, so the next two say what it is, without its
// helpers. First, the ground at a point comes from the four posts that stand around it. They're
// those of the cell in this column and row of the square, which is at `key` on the map.
pub proof fn ground_is_from_the_posts_around(
  grid: Grid,
  square: Square,
  key: Key,
  column: Int,
  row: Int,
  point: Point,
) {
  spec west = (key.column * grid.side + column) * grid.spacing
  spec east = (key.column * grid.side + column + 1) * grid.spacing
  spec south = (key.row * grid.side + row) * grid.spacing
  spec north = (key.row * grid.side + row + 1) * grid.spacing

  require square.fits(grid), grid.has(key), 0 <= column < grid.side, 0 <= row < grid.side
  require west <= point.x < east, south <= point.y < north

  claim if square.cell_at(point) is some(cell) {
    square.ground_at(point) == cell.ground_at(point)
      and (cell.west, cell.west + cell.width) == (west, east)
      and (cell.south, cell.south + cell.width) == (south, north)
      and square.post(column, row) == cell.southwest
      and square.post(column + 1, row) == cell.southeast
      and square.post(column, row + 1) == cell.northwest
      and square.post(column + 1, row + 1) == cell.northeast
  } else {
    square.ground_at(point) is none
      and (square.post(column, row) is none
        or square.post(column + 1, row) is none
        or square.post(column, row + 1) is none
        or square.post(column + 1, row + 1) is none)
  }

  finds_its_tile(point.x, grid.spacing, grid.side, key.column, column)
  finds_its_tile(point.y, grid.spacing, grid.side, key.row, row)  // The same goes for rows.
}

// Second, each post counts in proportion to the area that's opposite it, and the ground is rounded
// down to a centimeter, below sea level too.
pub proof fn ground_blends_its_posts(cell: Cell, point: Point) {
  spec west = point.x - cell.west
  spec east = cell.west + cell.width - point.x
  spec south = point.y - cell.south
  spec north = cell.south + cell.width - point.y
  spec total = cell.southwest * east * north
    + cell.southeast * west * north
    + cell.northwest * east * south
    + cell.northeast * west * south

  require cell.holds(point)

  claim cell.ground_at(point) == total.floor_div(cell.width * cell.width)
}

// A line's positions are rounded, so they have to be fine enough that it doesn't matter. Otherwise
// a line that's clear of a cliff could be moved into it, or one that's in it could be moved out.
pub proof fn rounding_hardly_moves_the_ground(cell: Cell, point: Point, neighbor: Point) {
  require cell.holds(point), cell.holds(neighbor)
  require -1 <= neighbor.x - point.x <= 1, -1 <= neighbor.y - point.y <= 1
  claim -1 <= cell.ground_at(neighbor) - cell.ground_at(point) <= 1

  (x0, y0) = (point.x - cell.west, point.y - cell.south)
  (x1, y1) = (neighbor.x - cell.west, neighbor.y - cell.south)
  steps_east(cell, x0, x1, y0)
  steps_north(cell, x1, y0, y1)
  quotients_are_close(cell.blend(x1, y1), cell.blend(x0, y0), i128(cell.width) * cell.width)
}

// No two posts differ by more than 1,000,000 cm, which limits the slope in each direction.
proof fn steps_east(cell: Cell, x0: Offset, x1: Offset, y: Offset) {
  require -1 <= x1 - x0 <= 1, y <= cell.width
  claim -1_000_000 * cell.width <= cell.blend(x1, y) - cell.blend(x0, y) <= 1_000_000 * cell.width

  slope =
    (cell.southeast - cell.southwest) * (cell.width - y) + (cell.northeast - cell.northwest) * y
  prove -1_000_000 * cell.width <= slope <= 1_000_000 * cell.width  // This saves a long search.
}

proof fn steps_north(cell: Cell, x: Offset, y0: Offset, y1: Offset) {
  require -1 <= y1 - y0 <= 1, x <= cell.width
  claim -1_000_000 * cell.width <= cell.blend(x, y1) - cell.blend(x, y0) <= 1_000_000 * cell.width

  slope =
    (cell.northwest - cell.southwest) * (cell.width - x) + (cell.northeast - cell.southeast) * x
  prove -1_000_000 * cell.width <= slope <= 1_000_000 * cell.width
}

proof fn quotients_are_close(a: i128, b: i128, divisor: i128) {
  require divisor > 0, -divisor <= a - b <= divisor
  claim -1 <= a.floor_div(divisor) - b.floor_div(divisor) <= 1
}

proof fn finds_its_tile(position: Position, spacing: Spacing, side: Side, square: Int, cell: Int) {
  require 0 <= square < 10_000, 0 <= cell < side
  require (square * side + cell) * spacing <= position < (square * side + cell + 1) * spacing
  claim tile_at(position, spacing) == square * side + cell
  claim tile_at(position, spacing).floor_mod(side) == cell
}
