import ./grid { Elevation, centimeter }
import ./outline { Outline }

const layout = Grid { spacing: 100 * centimeter, side: 1, columns: 9, rows: 9, highest: 500 }
const home = Key { column: 0, row: 0 }
const inside_home = Point { x: 50 * centimeter, y: 50 * centimeter }

fn flat(elevation: Elevation) -> Square? {
  Square.of(layout, [[elevation, elevation], [elevation, elevation]])
}

test "a square is requested once, and its ground is known when it arrives" {
  var terrain = Terrain.new(layout, 2)
  expect terrain.request(home, Clock.monotonic())
  expect not terrain.request(home, Clock.monotonic())
  expect terrain.must_fetch(home) and terrain.ground_at(inside_home) is none

  terrain.answer(home, flat(500))
  expect not terrain.must_fetch(home) and terrain.ground_at(inside_home) == 500
}

test "missing squares, and those off the map, aren't fetched" {
  var terrain = Terrain.new(layout, 2)
  _ = terrain.request(home, Clock.monotonic())
  terrain.answer(home, none)
  expect not terrain.must_fetch(home) and terrain.ground_at(inside_home) is none
  expect not terrain.must_fetch(Key { column: each(-1, 9), row: 0 })
}

test "an answer has to be owed, and no higher than was promised" {
  var terrain = Terrain.new(layout, 2)
  expect terrain.answer(home, flat(0)) fails :not_requested
  _ = terrain.request(home, Clock.monotonic())
  expect terrain.answer(home, flat(501)) fails :too_high
}

test "the oldest square is cut down to its outline when there's no more room" {
  var terrain = Terrain.new(layout, 2)
  keys = List.filled_by(3, column => Key { column, row: 0 })
  for key in keys {
    _ = terrain.request(key, Clock.monotonic())
    terrain.answer(key, flat(0))
  }

  expect keys.map(key => terrain.must_fetch(key)) == [true, false, false]
  expect terrain.request(home, Clock.monotonic())
}

fn Terrain.hear(edit self, key: Key, answer: Square?) {
  expect @request(key, Clock.monotonic())
  @answer(key, answer)
}

fn Terrain.outline(self, key: Key) -> Outline {
  :outlined(outline) = @memory.entries[key].answer else panic("it isn't outlined")
  outline
}

test "an outlined square keeps its highest post, and the places of up to 16 voids" {
  voids = each(0, 1, 16, 17, 24)
  wider = Grid { ..layout, side: 4 }
  posts = List.filled_by(25, n => if n < voids { none } else { some(Elevation(n)) })
  sent = Square.of(wider, posts.chunks(5).map(row => copy row))
  var terrain = Terrain.new(wider, 1)
  terrain.hear(home, sent)
  terrain.hear(Key { column: 1, row: 0 }, sent)
  expect terrain.ground_at(inside_home) is none and terrain.outline(home).peak == 24
  expect terrain.outline(home).is_exact() == (voids <= 16)
  expect terrain.outline(home).may_have_void_at(inside_home, wider) == (voids > 0)
}

test "a square that's all voids takes no room, and isn't fetched again" {
  var terrain = Terrain.new(layout, 1)
  sea = Key { column: 1, row: 0 }
  terrain.hear(home, flat(0))
  terrain.hear(sea, Square.of(layout, [[none, none], [none, none]]))
  expect not terrain.must_fetch(home)

  terrain.hear(Key { column: 2, row: 0 }, flat(0))
  expect not terrain.must_fetch(sea)
}

test "65,536 different answers are remembered, however often one of them is sent again" {
  var terrain = Terrain.new(Grid { ..layout, columns: 256, rows: 257 }, 1)
  keys = List.filled_by(65_537, n => Key { column: n % 256, row: n / 256 })
  terrain.hear(keys[0], none)
  for key in keys[1..65_536] { terrain.hear(key, flat(0)) }
  for key in keys[1..100] { terrain.hear(key, flat(0)) }
  expect not terrain.must_fetch(keys[0])
  expect keys[100..65_536].all(key => terrain.outline(key).peak == 0)

  terrain.hear(keys[65_536], none)
  expect terrain.must_fetch(keys[0]) and terrain.memory.entries.size == 65_536
}
