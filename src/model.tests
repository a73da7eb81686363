// A plain model of the light on a landscape, which other tests compare the server with. It works in
// meters on a true sphere, and calls none of the server's code.
import random
import ./grid { Key, Side, SquareCount }
import ./planner { Ground }

// A cone with a slope of one in two, inside a ring of hills. Heights are above the ground around.
pub data Mountain { x: F64, y: F64, height: F64, ring_radius: F64, ring_height: F64 }

fn Mountain.height_at(self, x: F64, y: F64) -> F64 {
  distance = (x - @x).hypot(y - @y)
  max(max(@height - distance / 2.0, @ring_height - (distance - @ring_radius).abs() / 2.0), 0.0)
}

// A planner's whole map. Its posts are worked out from the seed, so it can be any size.
pub data Landscape {
  seed: u64,
  spacing: F64,
  side: Side,
  columns: SquareCount,
  rows: SquareCount,
  highest: F64,
  floor: F64,  // the lowest that a post can be
  roughness: F64,  // how far above that, apart from a mountain. No slope is much steeper than 1.
  gap_rate: F64,  // the share of squares that are missing. As many again are never answered.
  void_rate: F64,  // the share of posts that are voids
  coast: Int? = none,  // From this column of posts eastward, they all are.
  mountain: Mountain? = none,
  in_reach: Set<Key>? = none,  // If it's given, the other squares are as if they were off the map.
}

// Returns a number from 0 to 1 that depends only on its arguments.
pub fn noise(seed: u64, x: Int, y: Int) -> F64 {
  var bits = seed +% u64.wrap(x * 1_000_003 + y)
  for _ in 0..2 { bits = (bits ^ (bits >> 29)) *% 0xbf58_476d_1ce4_e5b9 }
  F64(bits >> 40) / 16_777_216.0
}

pub fn between(edit rng: random.Rng, low: F64, high: F64) -> F64 {
  low + (high - low) * rng.float()
}

pub Landscape is Ground {
  fn post(self, column: Int, row: Int) -> F64? {
    if noise(~@seed, column, row) < @void_rate { return none }
    if @coast is some(first) and column >= first { return none }
    lift =
      @mountain.map(peak => peak.height_at(F64(column) * @spacing, F64(row) * @spacing)) else 0.0
    @floor + @roughness * noise(@seed, column, row) + lift
  }
}

// What the planner does when it's asked for a square.
pub type Fate = sent | missing | ignored

pub fn Landscape.fate(self, key: Key) -> Fate {
  luck = noise(@seed ^ 0x5555_5555, key.column, key.row)
  if luck < @gap_rate { :missing } else if luck < 2.0 * @gap_rate { :ignored } else { :sent }
}

fn whole(n: F64) -> Int { n.floor().to_int() else panic("that's not a finite number") }

fn Landscape.square_at(self, x: F64, y: F64) -> Key? {
  key = Key {
    column: whole(x / @spacing).floor_div(@side),
    row: whole(y / @spacing).floor_div(@side),
  }

  if @in_reach is some(squares) and not squares.has(key) { return none }
  if 0 <= key.column < @columns and 0 <= key.row < @rows { key } else { none }
}

// What's left of the landscape for a spot that has this reach.
pub fn Landscape.around(self, x: F64, y: F64, reach: Int) -> Landscape {
  home = @square_at(x, y) else panic("a spot is on the map")
  var squares = Set<Key>()
  for column in 0..@columns {
    for row in 0..@rows {
      if max((column - home.column).abs(), (row - home.row).abs()) <= reach {
        squares.add(Key { column, row })
      }
    }
  }

  Landscape { ..self, in_reach: squares }
}

// Returns none off the map, in a square that isn't sent, or beside a void.
fn Landscape.ground_at(self, x: F64, y: F64) -> F64? {
  if @fate(try @square_at(x, y)) is not :sent { return none }
  var ground = 0.0
  for (east, north) in [(0, 0), (0, 1), (1, 0), (1, 1)] {
    (column, row) = (whole(x / @spacing) + east, whole(y / @spacing) + north)
    weight = (1.0 - (x / @spacing - F64(column)).abs()) * (1.0 - (y / @spacing - F64(row)).abs())
    ground += weight * (try @post(column, row))
  }

  ground
}

pub const earth_radius = 7_320_000.0

// Distances along a line are measured on the map.
data Line { x: F64, y: F64, elevation: F64, east: F64, north: F64, altitude: F64 }

// This is the law of sines, in the triangle with the Earth's center.
fn Line.elevation_at(self, distance: F64) -> F64 {
  (earth_radius + @elevation) * @altitude.cos() / (@altitude + distance / earth_radius).cos()
    - earth_radius
}

// The server rounds elevations to centimeters and takes the Earth's curve as a parabola, and this
// model skips a little at the edge of each cell. So the server's line is allowed to be 3 cm to one
// side of the model's, and this far above or below it, which is 15 cm and 0.005 degrees.
const sideways = 0.03

fn leeway(distance: F64) -> F64 { 0.15 + distance * (0.005).to_radians() }

// Returns the distance at which a line next reaches a row or a column of posts.
fn next_crossing(origin: F64, speed: F64, distance: F64, spacing: F64) -> F64 {
  if speed.abs() < 1e-9 { return F64.infinity() }
  cell = ((origin + speed * (distance + 1e-3)) / spacing).floor()
  ((if speed > 0.0 { cell + 1.0 } else { cell }) * spacing - origin) / speed
}

// Returns the least value between two distances, of something that's close to a parabola there.
pub fn least(from: F64, to: F64, value: fn(F64) -> F64) -> F64 {
  (first, middle, last) = (value(from), value((from + to) / 2.0), value(to))
  bend = first - 2.0 * middle + last
  if bend <= 0.0 { return min(first, last) }
  value(from + (to - from) * (0.5 + (first - last) / (4.0 * bend)).clamp(0.0, 1.0))
}

pub type Light = lit | dark | unknown

pub data Sight {
  lights: List<Light> = [],  // It has more than one if rounding could change the answer.
  // The squares that could block the line, with the lowest that it may be over each. A square that
  // holds the spot is here too, as if the line were below any ground.
  squares: Map<Key, F64> = Map(),
}

pub fn keep_lowest(edit squares: Map<Key, F64>, key: Key, elevation: F64) {
  squares[key] = min(squares.get(key) else elevation, elevation)
}

// Follows a line a cell at a time, until it's surely blocked or is rising above all ground.
fn Landscape.follow(self, line: Line, edit sight: Sight) {
  var may_be_in_doubt = false, must_be_in_doubt = false, distance = 0.0
  while line.altitude + distance / earth_radius < 0.0
      or line.elevation_at(distance) < @highest + leeway(distance) {
    end = min(
      next_crossing(line.x, line.east, distance, @spacing),
      next_crossing(line.y, line.north, distance, @spacing),
    )

    (from, to, margin) = (distance + 4e-4, end - 4e-4, leeway(end))
    (x, y) = (line.x + line.east * (from + to) / 2.0, line.y + line.north * (from + to) / 2.0)
    headroom = least(from, to, at => line.elevation_at(at)) - @highest
    if headroom < margin and @square_at(x, y) is some(key) {
      keep_lowest(edit sight.squares, key, @highest + headroom - margin)
    }

    if @ground_at(x, y) is none {
      if headroom < margin { may_be_in_doubt = true }
      if headroom < -margin { must_be_in_doubt = true }
    } else {
      clearance = least(from, to, at => {
        ground = @ground_at(line.x + line.east * at, line.y + line.north * at)
        ground.map(known => line.elevation_at(at) - known) else F64.infinity()
      })

      if clearance < margin { sight.lights.push_unique(:dark) }
      if clearance < -margin { return }
    }

    distance = end
  }

  if may_be_in_doubt { sight.lights.push_unique(:unknown) }
  if not must_be_in_doubt { sight.lights.push_unique(:lit) }
}

// Looks toward the sun from a spot that's `height` above the ground. The angles are in degrees.
pub fn Landscape.look(self, x: F64, y: F64, height: F64, azimuth: F64, altitude: F64) -> Sight {
  var sight = Sight {}
  for near_x in [x - sideways, x + sideways] {
    for near_y in [y - sideways, y + sideways] {
      if @square_at(near_x, near_y) is some(home) { sight.squares[home] = -F64.infinity() }
      ground = @ground_at(near_x, near_y) else {
        sight.lights.push_unique(:unknown)
        continue
      }

      line = Line {
        x: near_x,
        y: near_y,
        elevation: ground + height,
        east: azimuth.to_radians().sin(),
        north: azimuth.to_radians().cos(),
        altitude: altitude.to_radians(),
      }

      @follow(line, edit sight)
    }
  }

  sight
}
