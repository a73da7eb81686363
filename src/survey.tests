// Checks answers against where a planner's own data puts the ground. All lengths here are in
// meters, as the planner sends them, so nothing depends on the server's units or rounding.
import random
import ./grid { Key, Side, SquareCount }
import ./messages { ConditionRequest, MapRequest }
import ./model { between }
import ./planner { Ground, Outcome, Planner, question }

// Posts are numbered across the whole map.
type Shape =
  | level
  | cliff_to_the_east(post: Int)
  | cliff_to_the_north(post: Int)
  | cliff_to_the_southwest(diagonal: Int)
  | wall_along_column(post: Int, is_void: Bool)
  | wall_along_row(post: Int, is_void: Bool)
  | rough
  | crags(seed: u64)

data Survey {
  spacing: F64,
  side: Side,
  columns: SquareCount,
  rows: SquareCount,
  highest: F64 = 30.0,
  ground: Shape = :level,
  missing: List<Key> = [],
}

Survey is Ground {
  fn post(self, east: Int, north: Int) -> F64? {
    match @ground {
      :cliff_to_the_east(post) if east >= post => @highest
      :cliff_to_the_north(post) if north >= post => @highest
      :cliff_to_the_southwest(diagonal) if east + north <= diagonal => @highest
      :wall_along_column(post, is_void) if east == post => if is_void { none } else { @highest }
      :wall_along_row(post, is_void) if north == post => if is_void { none } else { @highest }
      :rough => {
        noise = (east * east + 7 * north * north + 3 * east * north) % 101
        if noise == 0 { none } else { @highest * F64(noise) / 101.0 }
      }
      :crags(seed) => (100.0 * @highest * model.noise(seed, east, north)).floor() / 100.0
      else => 0.0
    }
  }
}

const off_the_map = Outcome { refusal: "conditions[0] is off the map" }

// Asks when a spot is lit. The sun is at these altitudes, every ten minutes from 06:00.
fn Survey.ask(self, x: F64, y: F64, azimuth: F64, altitudes: [F64], height: F64 = 1.0) -> Outcome {
  layout = MapRequest {
    spacing: @spacing,
    side: @side,
    columns: @columns,
    rows: @rows,
    highest: @highest,
  }

  var planner = Planner(layout, self, 64)
  planner.missing = @missing
  planner.send_sun(altitudes.map(altitude => (azimuth, altitude)), step: 10)
  planner.outcome_of(question("q", [ConditionRequest { x, y, height, want: :lit }]))
}

fn only(column: Int, row: Int) -> List<Key> { [Key { column, row }] }

const rising = [10.0, 40.0, 70.0, 85.0]

// Its cliff is at x = 2011.68, and it ends at x = 2743.2.
const in_feet = Survey {
  spacing: 0.9144,
  side: 100,
  columns: 30,
  rows: 1,
  ground: :cliff_to_the_east(2200),
}

// Its cliff is at y = 49779, and it ends at y = 53097.6.
const reprojected = Survey {
  spacing: 6.6372,
  side: 100,
  columns: 80,
  rows: 80,
  ground: :cliff_to_the_north(7500),
}

test "a spot at the foot of a cliff is in shade, with posts 3 feet apart" {
  expect in_feet.ask(2006.0, 40.0, 90.0, rising)
    == Outcome { requests: only(21, 0), windows: "06:30-06:30" }
}

test "a spot on top of a cliff is lit, 50 km from the map's corner" {
  expect reprojected.ask(300.0, 49785.0, 0.0, rising)
    == Outcome { requests: only(0, 75), windows: "06:00-06:30" }
}

test "a cliff is as far away as its posts put it" {
  // Its top is 16.17 degrees up.
  fine = Survey { spacing: 0.125, side: 200, columns: 5, rows: 1, ground: :cliff_to_the_east(800) }
  outcome = fine.ask(0.0, 10.0, 90.0, [15.5, 15.9, 16.1, 16.3])
  expect outcome.windows == "06:30-06:30" and outcome.unknown == ""
}

test "a spot on missing ground is unknown, with posts 3 feet apart" {
  expect Survey { ..in_feet, ground: :level, missing: only(21, 0) }.ask(2005.0, 40.0, 90.0, rising)
    == Outcome { requests: only(21, 0), unknown: "06:00-06:30" }
}

test "a map reaches as far east as its posts" {
  expect in_feet.ask(2740.0, 40.0, 90.0, rising)
    == Outcome { requests: only(29, 0), windows: "06:00-06:30" }
  expect in_feet.ask(2743.25, 40.0, 90.0, rising) == off_the_map
}

test "a map reaches no further north than its posts" {
  expect reprojected.ask(300.0, 53100.0, 0.0, rising) == off_the_map
}

test "the widest map ends at its last post" {
  // That's at x = 70004937.984.
  wide = Survey { spacing: 27.3456789, side: 256, columns: 10_000, rows: 1, highest: 0.0 }
  expect wide.ask(70004937.9, 40.0, 90.0, rising)
    == Outcome { requests: only(9999, 0), windows: "06:00-06:30" }
  expect wide.ask(70004938.05, 40.0, 90.0, rising) == off_the_map
}

test "a spot that's given on a square's edge is in that square, however far out it is" {
  wide = Survey { spacing: 999.99, side: 3, columns: 10_000, rows: 1, highest: 0.0 }
  for column in 9900..10_000 {
    expect wide.ask(F64(column * 299_997) / 100.0, 0.0, 0.0, [90.0]).requests == only(column, 0)
  }
}

test "a spot on a cliff's face is lit when the sun is in front of it, and dark when it's behind" {
  // The cliff is 90 m high and faces northeast, and the spot is two thirds of the way up it.
  falls = Survey {
    spacing: 0.5,
    side: 100,
    columns: 10,
    rows: 10,
    highest: 90.0,
    ground: :cliff_to_the_southwest(800),
  }

  for azimuth in [340.0, 45.0, 89.0, 91.0, 110.0] {
    expect falls.ask(200.1, 200.1, azimuth, rising).windows == "06:00-06:30"
  }

  expect falls.ask(200.1, 200.1, 225.0, rising) == Outcome { requests: only(4, 4) }
}

// The rest draws maps of every spacing and size, and works out the answers from post n standing at
// n times the spacing.

// Small spacings are as likely as large ones, and have 2, 3, 4 or 15 decimal places.
fn Survey.random(edit rng: random.Rng) -> Survey {
  scale = (10.0).powi([2, 3, 4, 15][rng.below(4)])
  Survey {
    spacing: ((10.0).pow(between(edit rng, -1.0, 3.0)) * scale).round() / scale,
    side: if rng.below(8) == 0 { 256 } else { 1 + rng.below(40) },
    columns: 10_000 - rng.below(9900),
    rows: 10_000 - rng.below(9900),
  }
}

fn Survey.position(self, post: Int) -> F64 { F64(post) * @spacing }

// Returns the square that holds a spot, if it's on the map.
fn Survey.square_at(self, x: F64, y: F64) -> Key? {
  Key {
    column: try (x / @position(@side)).floor().to_int(0, @columns - 1),
    row: try (y / @position(@side)).floor().to_int(0, @rows - 1),
  }
}

// The spacing is rounded to a nanometer, so the furthest post may be out by 1.3 mm.
const leeway = 0.0015

test "on any map, squares meet and the map ends where the posts are" (seed: u64) {
  var rng = random.new(seed)
  survey = Survey.random(edit rng)
  for column in [0, rng.below(survey.columns), survey.columns] {
    for row in [0, rng.below(survey.rows), survey.rows] {
      for (east, north) in [(-1.0, -1.0), (-1.0, 1.0), (1.0, -1.0), (1.0, 1.0)] {
        x = survey.position(column * survey.side) + east * leeway
        y = survey.position(row * survey.side) + north * leeway
        if survey.square_at(x, y) is some(key) {
          expect Survey { ..survey, missing: [key] }.ask(x, y, 0.0, [90.0])
            == Outcome { requests: [key], unknown: "06:00-06:00" }
        } else {
          expect survey.ask(x, y, 0.0, [90.0]) == off_the_map
        }
      }
    }
  }
}

// Returns how far the Earth has curved away at this distance.
fn drop(distance: F64) -> F64 { distance * distance / (2.0 * 7_320_000.0) }

// Returns the altitude of something that's this far from a spot, and this far above it.
fn altitude_of(distance: F64, rise: F64) -> F64 {
  (rise - drop(distance)).atan2(distance).to_degrees()
}

test "on any map, a thin wall or a void is as far away as its posts put it" (seed: u64) {
  var rng = random.new(seed)
  level = Survey.random(edit rng)
  for (azimuth, east, north) in [(0.0, 0, 1), (90.0, 1, 0), (180.0, 0, -1), (270.0, -1, 0)] {
    // The spot is somewhere among the last posts of the map, and the wall is up to 22 further on.
    post = min(level.columns, level.rows) * level.side - 30 - rng.below(40)
    at = level.position(post) + between(edit rng, 0.0, level.spacing)
    wall = post + (east + north) * (3 + rng.below(20))

    // A line's elevation is rounded to a centimeter.
    for (is_void, posts_short) in [(false, 0), (true, 1)] {
      distance = (level.position(wall - (east + north) * posts_short) - at).abs()
      below = altitude_of(distance + leeway, 28.97)
      above = altitude_of(distance - leeway, 29.03)
      ground: Shape = if east == 0 {
        :wall_along_row(wall, is_void)
      } else {
        :wall_along_column(wall, is_void)
      }

      outcome = Survey { ..level, ground }.ask(at, at, azimuth, [below, above])
      expect outcome.windows == "06:10-06:10"
      expect outcome.unknown == if is_void { "06:00-06:00" } else { "" }
    }
  }
}

// Returns none off the map, in a missing square, or beside a void.
fn Survey.ground_at(self, x: F64, y: F64) -> F64? {
  if @missing.has(try @square_at(x, y)) { return none }
  (column, row) = (try (x / @spacing).floor().to_int(), try (y / @spacing).floor().to_int())
  var ground = 0.0
  for (east, north) in [(0, 0), (0, 1), (1, 0), (1, 1)] {
    across = 1.0 - (x / @spacing - F64(column + east)).abs()
    up = 1.0 - (y / @spacing - F64(row + north)).abs()
    ground += across * up * (try @post(column + east, row + north))
  }

  ground
}

fn corners(x: F64, y: F64, reach: F64) -> List<(F64, F64)> {
  [(x - reach, y - reach), (x - reach, y + reach), (x + reach, y - reach), (x + reach, y + reach)]
}

test "on any map, a line in any direction meets the ground that the data has there" (seed: u64) {
  var rng = random.new(seed)
  level = Survey.random(edit rng)

  // The spot is near a corner of four squares, and one of them may be missing. No slope along a row
  // or a column is steeper than 1.
  (column, row) = (level.columns - rng.below(50), level.rows - rng.below(50))
  x = level.position(column * level.side) - between(edit rng, 0.2, 3.0) * level.spacing
  y = level.position(row * level.side) - between(edit rng, 0.2, 3.0) * level.spacing
  missing = only(column - rng.below(3), row - rng.below(3))
  survey = Survey { ..level, highest: level.spacing, ground: :rough, missing }
  (azimuth, altitude) = (between(edit rng, 0.0, 360.0), between(edit rng, 5.0, 40.0))
  outcome = survey.ask(x, y, azimuth, [altitude])

  grounds = corners(x, y, leeway).filter_map(((east, north)) => survey.ground_at(east, north))
  if grounds.is_empty() { expect outcome.unknown == "06:00-06:00" }
  if grounds.size < 4 { return }

  // The answer has to be right for some point in a small box around each point of the line.
  stride = survey.spacing / 200.0
  reach = leeway + stride
  margin = 0.1 + 3.0 * reach
  var must_be_blocked = false, may_be_blocked = false
  var must_be_in_doubt = false, may_be_in_doubt = false
  var distance = 0.0, elevation = grounds[0] + 1.0
  while elevation < survey.highest + margin {
    ahead = corners(
      x + distance * azimuth.to_radians().sin(),
      y + distance * azimuth.to_radians().cos(),
      reach,
    ).filter_map(((east, north)) => survey.ground_at(east, north))

    if ahead.count(ground => ground > elevation + margin) == 4 { must_be_blocked = true }
    if ahead.any(ground => ground > elevation - margin) { may_be_blocked = true }
    if ahead.is_empty() and elevation < survey.highest - margin { must_be_in_doubt = true }
    if ahead.size < 4 { may_be_in_doubt = true }

    distance += stride
    elevation = grounds[0] + 1.0 + distance * altitude.to_radians().tan() + drop(distance)
  }

  if outcome.windows != "" {
    expect not must_be_blocked and not must_be_in_doubt
  } else if outcome.unknown != "" {
    expect may_be_in_doubt and not must_be_blocked
  } else {
    expect outcome.refusal == "" and may_be_blocked
  }
}

// Returns how far a line is above the ground where it's closest, and how far it's above `highest`
// where it leaves the map. The line isn't rounded, and nothing between its points is skipped.
fn Survey.clearances(self, x: F64, y: F64, height: F64, azimuth: F64, altitude: F64) -> (F64, F64) {
  east = altitude.to_radians().cos() * azimuth.to_radians().sin()
  north = altitude.to_radians().cos() * azimuth.to_radians().cos()
  up = altitude.to_radians().sin()
  eye = height + (@ground_at(x, y) else panic("the spot is on the map"))

  var crossings: List<F64> = [0.0]
  for post in 0..=@columns * @side { crossings.push((@position(post) - x) / east) }
  for post in 0..=@rows * @side { crossings.push((@position(post) - y) / north) }
  crossings = crossings.filter(distance => distance >= 0.0).sorted_by(distance => distance)

  var closest = F64.infinity(), reached = 0.0
  for end in crossings {
    if end - reached < 1e-7 { continue }
    middle = (reached + end) / 2.0
    if @square_at(x + east * middle, y + north * middle) is none { break }
    closest = min(closest, model.least(reached + 1e-8, end - 1e-8, at => {
      ground = @ground_at(x + east * at, y + north * at) else panic("the cell is on the map")
      eye + up * at + drop(at) - ground
    }))

    reached = end
  }

  (closest, eye + up * reached + drop(reached) - @highest)
}

// Each power of ten is as likely as any other.
fn size_between(edit rng: random.Rng, low: F64, high: F64) -> F64 {
  low * (high / low).pow(rng.float())
}

fn rounded(meters: F64, places: Int) -> F64 {
  (meters * (10.0).powi(places)).round() / (10.0).powi(places)
}

test "on ground of any steepness, a spot is dark just when its exact line goes underground" (
  seed: u64,
) {
  var rng = random.new(seed)
  survey = Survey {
    spacing: rounded(size_between(edit rng, 0.1, 1000.0), [2, 9][rng.below(2)]),
    side: 1 + rng.below(3),
    columns: 1 + rng.below(3),
    rows: 1 + rng.below(3),
    highest: rounded(size_between(edit rng, 1.0, 9000.0), 2),
    ground: :crags(seed),
  }

  for _ in 0..50 {
    x = rounded(between(edit rng, 1e-5, survey.position(survey.columns * survey.side) - 1e-5), 6)
    y = rounded(between(edit rng, 1e-5, survey.position(survey.rows * survey.side) - 1e-5), 6)
    height = rounded(size_between(edit rng, 0.1, 10.0), 2)
    (azimuth, altitude) = (between(edit rng, 0.0, 360.0), between(edit rng, 0.0, 89.0))
    outcome = survey.ask(x, y, azimuth, [altitude], height)

    // Elevations are rounded to centimeters. That's all that's allowed for, at any slope.
    (over_ground, over_highest) = survey.clearances(x, y, height, azimuth, altitude)
    if outcome.windows != "" {
      expect over_ground > -0.04 and over_highest > -0.04
    } else if outcome.unknown != "" {
      expect over_ground > -0.04 and over_highest < 0.04
    } else {
      expect outcome.refusal == "" and over_ground < 0.04
    }
  }
}
