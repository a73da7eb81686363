// The layout of a planner's map. Elevations are given at posts, which stand in a regular grid. Four
// neighboring posts enclose a cell, and a block of cells makes a square.
//
// Elevations and heights are whole centimeters, and every other length is whole nanometers. A cliff
// can rise 10 km between posts that are 10 cm apart, so a position needs a much finer unit.

pub const centimeter = 10_000_000  // in nanometers

pub type Elevation = i32 where -100_000 <= it <= 900_000
pub type Spacing = Int where 10 * centimeter <= it <= 100_000 * centimeter
pub type TileWidth = Int where centimeter <= it <= 256 * 100_000 * centimeter
pub type Side = Int where 1 <= it <= 256
pub type SquareCount = Int where 1 <= it <= 10_000
pub type Reach = Int where 0 <= it <= 10_000  // in squares

pub data Grid {
  spacing: Spacing,  // between neighboring posts
  side: Side,        // the number of cells along each side of a square
  columns: SquareCount,
  rows: SquareCount,
  highest: Elevation,  // The planner promises that no ground, on or off the map, is above this.
}

// Measured east or north from the map's southwest corner.
pub type Position = Int where -(1 << 62) <= it <= 1 << 62

pub data Point { x: Position, y: Position }

// A square's position, counted from the same corner.
pub data Key { column: Int, row: Int }

// Cells and squares are both tiles, which are counted from 0 at the map's west or south edge.
pub fn tile_at(position: Position, width: TileWidth) -> Int {
  claim result * width <= position < (result + 1) * width

  position.floor_div(width)
}

pub fn Grid.square_width(self) -> TileWidth { @spacing * @side }

// A point on the line between two squares belongs to the one on its east or north.
pub fn Grid.key_at(self, point: Point) -> Key {
  claim @spans(result.column, point.x) and @spans(result.row, point.y)

  Key { column: tile_at(point.x, @square_width()), row: tile_at(point.y, @square_width()) }
}

// The position is between the first and last posts of this column or row of squares.
pub spec fn Grid.spans(self, square: Int, position: Int) -> Bool {
  square * @side * @spacing <= position < (square + 1) * @side * @spacing
}

pub fn Grid.has(self, key: Key) -> Bool { 0 <= key.column < @columns and 0 <= key.row < @rows }

// Whether a square is in the block around the one that holds `center`. With no reach, they all are.
pub fn Grid.is_in_reach(self, key: Key, center: Point, reach: Reach?) -> Bool {
  spec columns_apart = (key.column - @key_at(center).column).abs()
  spec rows_apart = (key.row - @key_at(center).row).abs()
  claim result == if reach is some(most) { columns_apart <= most and rows_apart <= most }

  limit = reach else return true
  home = @key_at(center)
  home.column - limit <= key.column <= home.column + limit
    and home.row - limit <= key.row <= home.row + limit
}

pub spec fn is_between(one_end: Int, n: Int, other_end: Int) -> Bool {
  one_end <= n <= other_end or other_end <= n <= one_end
}

pub proof fn keys_keep_order(grid: Grid, a: Point, inside: Point, b: Point) {
  require is_between(a.x, inside.x, b.x), is_between(a.y, inside.y, b.y)
  claim is_between(grid.key_at(a).column, grid.key_at(inside).column, grid.key_at(b).column)
  claim is_between(grid.key_at(a).row, grid.key_at(inside).row, grid.key_at(b).row)

  // Columns keep the order of their positions.
  tiles_keep_order(a.x, inside.x, b.x, grid.square_width())
  tiles_keep_order(a.y, inside.y, b.y, grid.square_width())  // The same goes for rows.
}

proof fn tiles_keep_order(a: Position, inside: Position, b: Position, width: TileWidth) {
  require is_between(a, inside, b)
  claim is_between(tile_at(a, width), tile_at(inside, width), tile_at(b, width))
}

test "a map includes its west and south edges, and not the other two" {
  grid = Grid { spacing: 1000 * centimeter, side: 4, columns: 3, rows: 2, highest: 0 }
  width = 4000 * centimeter
  expect grid.key_at(Point { x: width - 1, y: width }) == Key { column: 0, row: 1 }
  for (x, y) in [(0, 0), (3 * width - 1, 2 * width - 1)] {
    expect grid.has(grid.key_at(Point { x, y }))
  }

  for (x, y) in [(-1, 0), (0, -1), (3 * width, 0), (0, 2 * width)] {
    expect not grid.has(grid.key_at(Point { x, y }))
  }
}

test "a reach is a block of squares around the one that holds its center" {
  grid = Grid { spacing: 1000 * centimeter, side: 1, columns: 9, rows: 9, highest: 0 }
  center = Point { x: 3000 * centimeter, y: 6000 * centimeter - 1 }
  key = Key { column: each(0..9), row: each(0..9) }
  expect grid.is_in_reach(key, center, 0) == (key == Key { column: 3, row: 5 })
  expect grid.is_in_reach(key, center, 2) == (key.column is 1..=5 and key.row is 3..=7)
  expect grid.is_in_reach(key, center, none)
}
