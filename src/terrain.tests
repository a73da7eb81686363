import ./grid { Elevation, centimeter }

const layout = Grid { spacing: 100 * centimeter, side: 1, columns: 9, rows: 9, highest: 500 }
const home = Key { column: 0, row: 0 }
const inside_home = Point { x: 50 * centimeter, y: 50 * centimeter }

fn flat(elevation: Elevation) -> Square? {
  Square.of(layout, [[elevation, elevation], [elevation, elevation]])
}

test "a square is requested once, and its ground is known when it arrives" {
  var terrain = Terrain.new(layout, 2)
  expect terrain.request(home, Clock.monotonic())
  expect not terrain.request(home, Clock.monotonic())
  expect terrain.must_fetch(home) and terrain.ground_at(inside_home) is none

  terrain.answer(home, flat(500))
  expect not terrain.must_fetch(home) and terrain.ground_at(inside_home) == 500
}

test "missing squares, and those off the map, aren't fetched" {
  var terrain = Terrain.new(layout, 2)
  _ = terrain.request(home, Clock.monotonic())
  terrain.answer(home, none)
  expect not terrain.must_fetch(home) and terrain.ground_at(inside_home) is none
  expect not terrain.must_fetch(Key { column: each(-1, 9), row: 0 })
}

test "an answer has to be owed, and no higher than was promised" {
  var terrain = Terrain.new(layout, 2)
  expect terrain.answer(home, flat(0)) fails :not_requested
  _ = terrain.request(home, Clock.monotonic())
  expect terrain.answer(home, flat(501)) fails :too_high
}

test "the oldest answer is forgotten when there's no more room" {
  var terrain = Terrain.new(layout, 2)
  keys = List.filled_by(3, column => Key { column, row: 0 })
  for key in keys {
    _ = terrain.request(key, Clock.monotonic())
    terrain.answer(key, flat(0))
  }

  expect keys.map(key => terrain.must_fetch(key)) == [true, false, false]
  expect terrain.request(home, Clock.monotonic())
}
