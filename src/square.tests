const layout = Grid { spacing: 100 * centimeter, side: 2, columns: 9, rows: 9, highest: 5000 }

fn at(x: Int, y: Int) -> Point { Point { x: x * centimeter, y: y * centimeter } }

fn square_of(rows: [List<Elevation?>]) -> Square { Square.of(layout, rows) else panic("bad shape") }

test "rows run from south to north, and the ground slopes evenly between posts" {
  square = square_of([[0, 100, 200], [1000, 1100, 1200], [2000, 2100, 2200]])
  expect square.peak == 2200
  for (x, y) in [(0, 0), (100, 0), (0, 100), (37, 151), (199, 199)] {
    expect square.ground_at(at(x, y)) == x + 10 * y
    expect square.ground_at(at(x + 600, y + 200)) == x + 10 * y
  }
}

test "one high post lifts the middle of a cell by a quarter" {
  square = square_of([[0, 0, 0], [0, 400, 0], [0, 0, 0]])
  expect square.ground_at(at(100, 100)) == 400
  expect square.ground_at(at(each(50, 150), each(50, 150))) == 100
}

test "each post has its full height at its own place" {
  // Posts 16, 17 and 18 are at 2,048, 2,176 and 2,304 mm, and post 1 is at 128.
  millimeter = centimeter / 10
  fine = Grid { ..layout, spacing: 128 * millimeter }
  square = Square.of(fine, [[0, 0, 0], [0, 1280, 0], [0, 0, 0]]) else panic("bad shape")
  for (x, ground) in [(2048, 0), (2175, 1270), (2176, 1280), (2177, 1270), (2303, 10)] {
    expect square.ground_at(Point { x: x * millimeter, y: 128 * millimeter }) == ground
    expect square.ground_at(Point { x: 128 * millimeter, y: x * millimeter }) == ground
  }
}

test "a void hides just the cells that touch it" {
  square = square_of([[none, 7, 7], [7, 7, 7], [7, 7, 7]])
  expect not square.is_complete
  expect square.ground_at(at(99, 99)) is none
  expect square.ground_at(at(100, 99)) == 7
}

test "a square must have the grid's shape" {
  expect Square.of(layout, []) is none
  expect Square.of(layout, [[0, 0], [0, 0]]) is none
  expect Square.of(layout, [[0, 0, 0], [0, 0], [0, 0, 0, 0]]) is none
}
