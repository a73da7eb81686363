import ./grid { centimeter }

const layout = Grid { spacing: 100 * centimeter, side: 2, columns: 9, rows: 9, highest: 5000 }

fn square_of(rows: [List<Elevation?>]) -> Square { Square.of(layout, rows) else panic("bad shape") }

test "rows run from south to north, and the ground slopes evenly between posts" {
  square = square_of([[0, 100, 200], [1000, 1100, 1200], [2000, 2100, 2200]])
  expect square.peak == 2200
  for (x, y) in [(0, 0), (100, 0), (0, 100), (37, 151), (199, 199)] {
    expect square.ground_at(Point { x, y }) == x + 10 * y
    expect square.ground_at(Point { x: x + 600, y: y + 200 }) == x + 10 * y
  }
}

test "one high post lifts the middle of a cell by a quarter" {
  square = square_of([[0, 0, 0], [0, 400, 0], [0, 0, 0]])
  expect square.ground_at(Point { x: 100, y: 100 }) == 400
  expect square.ground_at(Point { x: each(50, 150), y: each(50, 150) }) == 100
}

test "each post has its full height at the nearest centimeter to its place" {
  // Posts 16, 17 and 18 are at 204.8, 217.6 and 230.4 cm, and 0, 1 and 2 at 0, 12.8 and 25.6.
  fine = Grid { ..layout, spacing: 128 * centimeter / 10 }
  square = Square.of(fine, [[0, 0, 0], [0, 1560, 0], [0, 0, 0]]) else panic("bad shape")
  for (x, ground) in [(205, 0), (217, 1440), (218, 1560), (219, 1430), (229, 130)] {
    expect square.ground_at(Point { x, y: 13 }) == ground
    expect square.ground_at(Point { x: 13, y: x }) == ground
  }
}

test "a void hides just the cells that touch it" {
  square = square_of([[none, 7, 7], [7, 7, 7], [7, 7, 7]])
  expect not square.is_complete
  expect square.ground_at(Point { x: 99, y: 99 }) is none
  expect square.ground_at(Point { x: 100, y: 99 }) == 7
}

test "a square must have the grid's shape" {
  expect Square.of(layout, []) is none
  expect Square.of(layout, [[0, 0], [0, 0]]) is none
  expect Square.of(layout, [[0, 0, 0], [0, 0], [0, 0, 0, 0]]) is none
}
