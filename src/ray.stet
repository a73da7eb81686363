// A straight line from a spot toward the sun, over a round Earth. Only `Direction.of` uses floats,
// so each nanometer along a line has one exact position and elevation.
import ./grid { Elevation, Grid, Key, Point, Reach, TileWidth, centimeter, is_between, tile_at }

// This is 15% more than the real radius, which is how surveyors allow for light bending in air.
const earth_radius = 732_000_000 * centimeter

// Even a line that points straight down is far out in space by this distance.
pub const max_distance = 1_500_000_000 * centimeter

const unit = 1 << 30

pub type Distance = Int where 0 <= it <= max_distance
pub type Coordinate = Int where 0 <= it < centimeter << 38
pub type SpotElevation = Int where -100_000 <= it <= 1_000_000
type Component = i32 where -unit <= it <= unit

// A vector whose length is `unit`.
pub data Direction { east: Component, north: Component, up: Component }

// Both angles are in degrees. The azimuth runs clockwise from north.
pub fn Direction.of(azimuth: F64, altitude: F64) -> Direction {
  level = altitude.to_radians().cos()
  Direction {
    east: component(level * azimuth.to_radians().sin()),
    north: component(level * azimuth.to_radians().cos()),
    up: component(altitude.to_radians().sin()),
  }
}

fn component(fraction: F64) -> Component {
  Component((fraction * F64(unit)).round().to_int() else panic("an angle is a finite number"))
}

pub data Ray {
  x: Coordinate,
  y: Coordinate,
  elevation: SpotElevation,
  toward: Direction,
  reach: Reach? = none,  // The line goes on beyond this, but all ground there counts as missing.
}

pub fn Ray.reaches(self, key: Key, grid: Grid) -> Bool {
  grid.is_in_reach(key, Point { x: @x, y: @y }, @reach)
}

pub spec fn Ray.is_in_reach_at(self, distance: Distance, grid: Grid) -> Bool {
  opaque
  @reaches(grid.key_at(@point_at(distance)), grid)
}

fn travel(speed: Component, distance: Distance) -> Int {
  Int((i128(speed) * distance).floor_div(unit))
}

pub fn Ray.point_at(self, distance: Distance) -> Point {
  Point { x: @x + travel(@toward.east, distance), y: @y + travel(@toward.north, distance) }
}

// The claims on light take `point_at` and `elevation_at` as given, so these two say what they are,
// without their helpers. A position is the exact one, rounded down to a nanometer.
pub proof fn runs_straight(ray: Ray, distance: Distance) {
  claim 0 <= ray.toward.east * distance - (ray.point_at(distance).x - ray.x) * unit < unit
  claim 0 <= ray.toward.north * distance - (ray.point_at(distance).y - ray.y) * unit < unit
}

// Surveyors' formula for how far a line has risen is distance * sin(altitude) + distance^2 / 2R. An
// elevation is never above that, and is less than 2 cm below it.
pub proof fn rises_as_surveyors_say(ray: Ray, distance: Distance) {
  spec radius = 732_000_000 * centimeter
  spec scale = 2 * radius * unit
  spec exact = 2 * radius * ray.toward.up * distance + unit * distance * distance
  spec rise = ray.elevation_at(distance) - ray.elevation
  claim rise * centimeter * scale <= exact < (rise + 2) * centimeter * scale
}

// Nothing is missed by stopping at `max_distance`, where a line is rising and above any ground.
pub proof fn ends_in_space(ray: Ray) {
  claim every ground: Elevation { ray.elevation_at(max_distance) > ground }
  claim ray.elevation_at(max_distance) >= ray.elevation_at(max_distance - 1)
}

// A line never turns back, so a box that holds two of its points holds all those between them.
pub proof fn stays_between(ray: Ray, from: Distance, distance: Distance, to: Distance) {
  require from <= distance <= to
  claim is_between(ray.point_at(from).x, ray.point_at(distance).x, ray.point_at(to).x)
  claim is_between(ray.point_at(from).y, ray.point_at(distance).y, ray.point_at(to).y)
}

// The distance at which the line is closest to sea level. It's negative for a line that rises from
// the start.
fn Ray.nadir(self) -> Int { -travel(@toward.up, earth_radius) }

// The Earth curves away below the line, so its elevation is a parabola around the nadir.
pub fn Ray.elevation_at(self, distance: Distance) -> Int {
  scaled_rise = i128(distance) * (distance - 2 * @nadir())
  @elevation + Int(scaled_rise.floor_div(2 * earth_radius * centimeter))
}

// Returns the distance at which the line is lowest, between two others.
pub fn Ray.low_point(self, from: Distance, to: Distance) -> Distance {
  require from <= to
  claim from <= result <= to
  claim every distance in from..=to { @elevation_at(result) <= @elevation_at(distance) }

  nearest = @nadir().clamp(from, to)
  prove every distance in from..=to { @elevation_at(nearest) <= @elevation_at(distance) } by {
    parabola_rises(@nadir(), nearest, distance)
  }

  nearest
}

pub fn Ray.lowest(self, from: Distance, to: Distance) -> Int {
  require from <= to

  @elevation_at(@low_point(from, to))
}

proof fn parabola_rises(nadir: Int, near: Int, far: Int) {
  require nadir <= near <= far or far <= near <= nadir or near == far
  claim near * (near - 2 * nadir) <= far * (far - 2 * nadir)
}

// Divides the ground into tiles of the given width, and returns the last distance at which the line
// is still over the tile that it's over at `from`.
pub inline fn Ray.end_of_tile(self, from: Distance, width: TileWidth) -> Distance {
  claim result >= from
  claim every distance in from..=result {
    tile_at(@point_at(distance).x, width) == tile_at(@point_at(from).x, width)
      and tile_at(@point_at(distance).y, width) == tile_at(@point_at(from).y, width)
  }

  min(end_of_strip(@x, @toward.east, from, width), end_of_strip(@y, @toward.north, from, width))
}

inline fn end_of_strip(
  origin: Coordinate,
  speed: Component,
  from: Distance,
  width: TileWidth,
) -> Distance {
  claim result >= from
  claim every distance in from..=result {
    tile_at(origin + travel(speed, distance), width) == tile_at(origin + travel(speed, from), width)
  }

  strip = tile_at(origin + travel(speed, from), width)
  last = if speed > 0 {
    (i128((strip + 1) * width - origin) * unit - 1) / speed
  } else if speed < 0 {
    (i128(origin - strip * width) * unit) / -Int(speed)
  } else {
    max_distance
  }

  Distance(min(last, max_distance))
}
