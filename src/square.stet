// A square of elevation data, and the shape of the ground between its posts.
import ./grid { Elevation, Grid, Point, Side, Spacing, is_between, start_of_tile, tile_at }

// Posts stand on whole centimeters, so a map's cells can differ in size by one.
pub type CellLength = Int where 10 <= it <= 100_000

// The ground in a cell is a bilinear blend of its corners, so a slope has no steps to cast shadows.
pub data Cell {
  origin: Point,      // its southwest corner
  width: CellLength,  // from west to east
  depth: CellLength,  // from south to north
  southwest: Elevation,
  southeast: Elevation,
  northwest: Elevation,
  northeast: Elevation,
}

pub spec fn Cell.holds(self, point: Point) -> Bool {
  0 <= point.x - @origin.x < @width and 0 <= point.y - @origin.y < @depth
}

pub fn Cell.ground_at(self, point: Point) -> Int {
  proved require @holds(point)
  claim result <= @highest_corner()

  east = point.x - @origin.x
  north = point.y - @origin.y
  proof inside_is_no_higher(self, 0, east, @width, 0, north, @depth)
  proof quotient_at_most(@blend(east, north), @highest_corner(), @width * @depth)
  @blend(east, north).floor_div(@width * @depth)
}

type Offset = Int where 0 <= it <= 100_000

// Returns the ground's elevation, times the cell's area.
fn Cell.blend(self, east: Offset, north: Offset) -> Int {
  south_edge = Int(@southwest) * (@width - east) + Int(@southeast) * east
  north_edge = Int(@northwest) * (@width - east) + Int(@northeast) * east
  south_edge * (@depth - north) + north_edge * north
}

pub fn Cell.highest_corner(self) -> Elevation {
  max(max(@southwest, @southeast), max(@northwest, @northeast))
}

// Returns the highest ground in the box that has these two points of the cell as opposite corners.
pub fn Cell.highest_between(self, a: Point, b: Point) -> Int {
  proved require @holds(a), @holds(b)

  max(
    max(@ground_at(a), @ground_at(Point { x: b.x, y: a.y })),
    max(@ground_at(Point { x: a.x, y: b.y }), @ground_at(b)),
  )
}

pub proof fn box_covers(cell: Cell, a: Point, inside: Point, b: Point) {
  require cell.holds(a), cell.holds(b)
  require is_between(a.x, inside.x, b.x), is_between(a.y, inside.y, b.y)
  claim cell.ground_at(inside) <= cell.highest_between(a, b)

  area = cell.width * cell.depth
  (x0, x, x1) = (a.x - cell.origin.x, inside.x - cell.origin.x, b.x - cell.origin.x)
  (y0, y, y1) = (a.y - cell.origin.y, inside.y - cell.origin.y, b.y - cell.origin.y)
  inside_is_no_higher(cell, x0, x, x1, y0, y, y1)
  quotient_keeps_order(cell.blend(x, y), cell.blend(x0, y0), area)
  quotient_keeps_order(cell.blend(x, y), cell.blend(x1, y0), area)
  quotient_keeps_order(cell.blend(x, y), cell.blend(x0, y1), area)
  quotient_keeps_order(cell.blend(x, y), cell.blend(x1, y1), area)
}

// The ground is straight along any line that runs north or east, so a box is highest at a corner.
proof fn inside_is_no_higher(
  cell: Cell,
  x0: Offset,
  x: Offset,
  x1: Offset,
  y0: Offset,
  y: Offset,
  y1: Offset,
) {
  require is_between(x0, x, x1), is_between(y0, y, y1)
  claim cell.blend(x, y)
    <= max(max(cell.blend(x0, y0), cell.blend(x1, y0)), max(cell.blend(x0, y1), cell.blend(x1, y1)))

  // The point is no higher than the box's south or north edge, and each edge is highest at an end.
  straight_north(cell, x, y0, y, y1)
  straight_east(cell, x0, x, x1, y0)
  straight_east(cell, x0, x, x1, y1)  // the other edge
}

proof fn straight_east(cell: Cell, x0: Offset, x: Offset, x1: Offset, y: Offset) {
  require is_between(x0, x, x1)
  claim cell.blend(x, y) <= max(cell.blend(x0, y), cell.blend(x1, y))

  slope =
    (cell.southeast - cell.southwest) * (cell.depth - y) + (cell.northeast - cell.northwest) * y
  line_is_highest_at_an_end(slope, x0, x, x1)
}

proof fn straight_north(cell: Cell, x: Offset, y0: Offset, y: Offset, y1: Offset) {
  require is_between(y0, y, y1)
  claim cell.blend(x, y) <= max(cell.blend(x, y0), cell.blend(x, y1))

  slope =
    (cell.northwest - cell.southwest) * (cell.width - x) + (cell.northeast - cell.southeast) * x
  line_is_highest_at_an_end(slope, y0, y, y1)
}

proof fn line_is_highest_at_an_end(slope: Int, one_end: Int, at: Int, other_end: Int) {
  require is_between(one_end, at, other_end)
  claim slope * at <= max(slope * one_end, slope * other_end)
}

proof fn quotient_keeps_order(a: Int, b: Int, divisor: Int) {
  require divisor > 0
  claim if a <= b { a.floor_div(divisor) <= b.floor_div(divisor) }
}

proof fn quotient_at_most(n: Int, limit: Int, divisor: Int) {
  require divisor > 0, n <= limit * divisor
  claim n.floor_div(divisor) <= limit
}

// A square has a post at each corner of each of its cells, so it repeats its neighbors' edges.
pub type Square {
  pub readonly spacing: Spacing,
  side: Side,
  posts: List<Elevation?>,  // row by row from the southwest, with none for a void
  pub readonly peak: Elevation,
  pub readonly is_complete: Bool,
}
  claim @posts.size == (@side + 1) * (@side + 1)
  claim every post in @posts {
    if post is some(elevation) { elevation <= @peak }
  }
  claim if @is_complete {
    every post in @posts { post is not none }
  }

// Returns none unless the rows have the grid's shape.
pub fn Square.of(grid: Grid, rows: [List<Elevation?>]) -> Square? {
  if rows.size != grid.side + 1 or rows.any(row => row.size != rows.size) { return none }

  var posts = List<Elevation?>(), peak: Elevation = -100_000, is_complete = true
  posts.reserve(rows.size * rows.size)
  for rows_done, row in rows {
    invariant posts.size == rows_done * rows.size

    for post in row {
      posts.push(post)
      if post is some(elevation) { peak = max(peak, elevation) } else { is_complete = false }
    }
  }

  Square { spacing: grid.spacing, side: grid.side, posts, peak, is_complete }
}

// Returns none if one of the cell's corners is a void. The point is taken to be in this square.
pub inline fn Square.cell_at(self, point: Point) -> Cell? {
  claim if result is some(cell) { cell.highest_corner() <= @peak and cell.holds(point) }
  claim if @is_complete { result is not none }

  (column, row) = (tile_at(point.x, @spacing), tile_at(point.y, @spacing))
  origin = Point { x: start_of_tile(column, @spacing), y: start_of_tile(row, @spacing) }
  south = row.floor_mod(@side) * (@side + 1) + column.floor_mod(@side)
  north = south + @side + 1
  Cell {
    origin,
    width: start_of_tile(column + 1, @spacing) - origin.x,
    depth: start_of_tile(row + 1, @spacing) - origin.y,
    southwest: try @posts[south],
    southeast: try @posts[south + 1],
    northwest: try @posts[north],
    northeast: try @posts[north + 1],
  }
}

pub fn Square.ground_at(self, point: Point) -> Int? {
  claim if result is some(ground) { ground <= @peak }
  claim if @is_complete { result is not none }

  (try @cell_at(point)).ground_at(point)
}
