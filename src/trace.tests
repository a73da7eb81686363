import random
import ./grid { Elevation, centimeter }
import ./ray { Coordinate, Direction, SpotElevation }

// Four squares by four, each 1 m wide, with nine posts along each side of the map.
const layout = Grid { spacing: 50 * centimeter, side: 2, columns: 4, rows: 4, highest: 100 }

data World {
  posts: List<Elevation?> = List.filled(81, some(Elevation(0))),
  missing: List<Key> = [],
}

fn World.post(self, column: Int, row: Int) -> Elevation? { @posts[row * 9 + column] }

fn World.square(self, key: Key) -> Square? {
  if @missing.has(key) { return none }
  rows = List.filled_by(3, y => List.filled_by(3, x => @post(key.column * 2 + x, key.row * 2 + y)))
  Square.of(layout, rows)
}

fn World.with_wall(take self, column: Int, elevation: Elevation) -> World {
  for row in 0..9 { @posts[row * 9 + column] = elevation }
  self
}

// Traces one step at a time, keeping only the latest square. Returns the squares that it asked for.
fn World.light(self, line: Ray) -> (Light, List<Key>) {
  var known = Terrain.new(layout, 1), tracing = Trace.new(line), fetched = List<Key>()
  loop {
    var steps_left: Size = 1
    match tracing.advance(known, edit steps_left) {
      :ended(light) => return (light, fetched)
      :paused => {}
      :needs(key) => {
        _ = known.request(key, Clock.monotonic())
        known.answer(key, @square(key))
        fetched.push(key)
      }
    }
  }
}

fn eastward(altitude: F64) -> Ray {
  Ray {
    x: 50 * centimeter,
    y: 50 * centimeter,
    elevation: 10,
    toward: Direction.of(90.0, altitude),
  }
}

fn first_row(columns: Size) -> List<Key> {
  List.filled_by(columns, column => Key { column, row: 0 })
}

test "a wall shades a spot until the sun is over it" {
  world = World {}.with_wall(3, 60)  // Its top is 1 m away and 50 cm up, which is 26.6 degrees.
  expect world.light(eastward(26.0)) == (:dark, first_row(2))
  expect world.light(eastward(27.0)) == (:lit, first_row(3))
}

test "a missing square only matters while the line is below the highest ground" {
  world = World { missing: [Key { column: 2, row: 0 }] }
  expect world.light(eastward(30.0)) == (:unknown, first_row(3))
  expect world.light(eastward(32.0)) == (:lit, first_row(2))
}

test "known ground beyond a missing square still casts a shadow" {
  world = World { missing: [Key { column: 1, row: 0 }] }.with_wall(7, 100)
  expect world.light(eastward(10.0)) == (:dark, first_row(4))
}

test "a line that leaves its reach too low is unknown, whatever is beyond" {
  world = each(World {}, World {}.with_wall(5, 100))
  expect world.light(Ray { ..eastward(30.0), reach: 0 }) == (:unknown, first_row(1))
  expect world.light(Ray { ..eastward(30.0), reach: 1 }) == (:unknown, first_row(2))
  expect world.light(Ray { ..eastward(32.0), reach: 1 }) == (:lit, first_row(2))
}

test "ground in the last square of a line's reach casts a shadow" {
  expect World {}.with_wall(5, 100).light(Ray { ..eastward(10.0), reach: 2 })
    == (:dark, first_row(3))
}

test "a line that leaves the map too low is unknown" {
  expect World {}.light(eastward(10.0)) == (:unknown, first_row(4))
}

test "a line that leaves the map above all ground is unknown if it descends" {
  line = Ray {
    x: 52 * centimeter,
    y: 334 * centimeter,
    elevation: 115,
    toward: Direction.of(163.0, -1.0),
  }

  expect World {}.light(line) == (:unknown, [])
}

test "the sun is blocked straight down, and never straight up" {
  expect World {}.light(eastward(-90.0)).0 == :dark
  expect World {}.light(eastward(90.0)).0 == :lit
}

test "a diagonal ridge that's one post thick doesn't leak light between its posts" {
  var world = World {}
  for at in 0..9 { world.posts[at * 9 + at] = 100 }
  line = Ray {
    x: 200 * centimeter,
    y: 50 * centimeter,
    elevation: 10,
    toward: Direction.of(315.0, 10.0),
  }

  expect world.light(line).0 == :dark
}

// The rest is a plain model, in floats, that calls nothing of the code's.

// By now, each generated line is off the map, and one that descends is below the highest ground.
const model_length = 1300

fn World.model_ground(self, x: F64, y: F64) -> F64? {
  column = try (x / 50.0).floor().to_int(0, 7)
  row = try (y / 50.0).floor().to_int(0, 7)
  if @missing.has(Key { column: column / 2, row: row / 2 }) { return none }

  var ground = 0.0
  for (east, north) in [(0, 0), (0, 1), (1, 0), (1, 1)] {
    across = 1.0 - (x / 50.0 - F64(column + east)).abs()
    up = 1.0 - (y / 50.0 - F64(row + north)).abs()
    ground += across * up * F64(try @post(column + east, row + north))
  }

  ground
}

// Follows a line that's shifted by a given error, and returns whether it's blocked, and whether
// it's in doubt, at each centimeter.
fn World.model_line(self, sighting: Sighting, error: (F64, F64, F64)) -> List<(Bool, Bool)> {
  (azimuth, altitude) = (F64(sighting.azimuth).to_radians(), F64(sighting.altitude).to_radians())
  List.filled_by(model_length, step => {
    x = F64(sighting.x) + F64(step) * altitude.cos() * azimuth.sin() + error.0
    y = F64(sighting.y) + F64(step) * altitude.cos() * azimuth.cos() + error.1
    elevation = F64(sighting.elevation) + F64(step) * altitude.sin() + error.2
    if @model_ground(x, y) is some(ground) {
      (ground > elevation, false)
    } else {
      (false, elevation < 100.0)
    }
  })
}

data Sighting { x: Int, y: Int, elevation: Int, azimuth: Int, altitude: Int }

fn World.random(edit rng: random.Rng) -> World {
  World {
    posts: List.filled_by(81, _ => if rng.below(60) == 0 {
      none
    } else {
      some(Elevation(rng.below(101)))
    }),
    missing: List.filled_by(rng.below(4), _ => Key { column: rng.below(4), row: rng.below(4) }),
  }
}

test "a trace agrees with a plain model, which looks at each centimeter" (seed: u64) {
  var rng = random.new(seed)
  world = World.random(edit rng)
  sighting = Sighting {
    x: rng.below(400),
    y: rng.below(400),
    elevation: 30 + rng.below(90),
    azimuth: rng.below(360),
    altitude: rng.below(60) - 10,
  }

  line = Ray {
    x: Coordinate(sighting.x * centimeter),
    y: Coordinate(sighting.y * centimeter),
    elevation: SpotElevation(sighting.elevation),
    toward: Direction.of(F64(sighting.azimuth), F64(sighting.altitude)),
  }

  // The answer has to be right for some point in a small box around each point of the line.
  var shifted = List<List<(Bool, Bool)>>()
  for x in [-0.6, 0.6] {
    for y in [-0.6, 0.6] {
      for z in [-2.0, 2.0] { shifted.push(world.model_line(sighting, (x, y, z))) }
    }
  }

  var is_surely_blocked = false, is_surely_in_doubt = false
  for step in 0..model_length {
    if shifted.all(points => points[step].0) { is_surely_blocked = true }
    if shifted.all(points => points[step].1) { is_surely_in_doubt = true }
  }

  match world.light(line).0 {
    :lit => expect not is_surely_blocked and not is_surely_in_doubt
    :dark => expect shifted.any(points => points.any(point => point.0))
    :unknown => expect not is_surely_blocked and shifted.any(points => points.any(point => point.1))
  }
}
