// The layout of a planner's map. Elevations are given at posts, which stand in a regular grid. Four
// neighboring posts enclose a cell, and a block of cells makes a square.
//
// Every length inside the server is a whole number of centimeters.

pub type Elevation = i32 where -100_000 <= it <= 900_000
pub type Spacing = Int where 10 <= it <= 100_000
pub type Side = Int where 1 <= it <= 256
pub type SquareCount = Int where 1 <= it <= 10_000

pub data Grid {
  spacing: Spacing,  // between neighboring posts
  side: Side,        // the number of cells along each side of a square
  columns: SquareCount,
  rows: SquareCount,
  highest: Elevation,  // The planner promises that no ground, on or off the map, is above this.
}

// Measured east and north from the map's southwest corner.
pub data Point { x: Int, y: Int }

// A square's position, counted from the same corner.
pub data Key { column: Int, row: Int }

pub fn Grid.square_width(self) -> Int { @spacing * @side }

// A point on the line between two squares belongs to the one on its east or north.
pub fn Grid.key_at(self, point: Point) -> Key {
  Key { column: point.x.floor_div(@square_width()), row: point.y.floor_div(@square_width()) }
}

pub fn Grid.has(self, key: Key) -> Bool { 0 <= key.column < @columns and 0 <= key.row < @rows }

pub spec fn is_between(one_end: Int, n: Int, other_end: Int) -> Bool {
  one_end <= n <= other_end or other_end <= n <= one_end
}

pub proof fn keys_keep_order(grid: Grid, a: Point, inside: Point, b: Point) {
  require is_between(a.x, inside.x, b.x), is_between(a.y, inside.y, b.y)
  claim is_between(grid.key_at(a).column, grid.key_at(inside).column, grid.key_at(b).column)
  claim is_between(grid.key_at(a).row, grid.key_at(inside).row, grid.key_at(b).row)

  quotients_stay_between(a.x, inside.x, b.x, grid.square_width())
  quotients_stay_between(a.y, inside.y, b.y, grid.square_width())
}

proof fn quotients_stay_between(a: Int, inside: Int, b: Int, divisor: Int) {
  require divisor > 0, is_between(a, inside, b)
  claim is_between(a.floor_div(divisor), inside.floor_div(divisor), b.floor_div(divisor))
}

test "a map includes its west and south edges, and not the other two" {
  grid = Grid { spacing: 1000, side: 4, columns: 3, rows: 2, highest: 0 }
  expect grid.key_at(Point { x: 3999, y: 4000 }) == Key { column: 0, row: 1 }
  for (x, y) in [(0, 0), (11_999, 7999)] { expect grid.has(grid.key_at(Point { x, y })) }
  for (x, y) in [(-1, 0), (0, -1), (12_000, 0), (0, 8000)] {
    expect not grid.has(grid.key_at(Point { x, y }))
  }
}
