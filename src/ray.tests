const meter = 100 * centimeter

fn at(x: Int, y: Int) -> Point { Point { x: x * centimeter, y: y * centimeter } }

fn from_sea_level(azimuth: F64, altitude: F64) -> Ray {
  Ray { x: 500 * meter, y: 500 * meter, elevation: 0, toward: Direction.of(azimuth, altitude) }
}

test "the azimuth runs clockwise from north" {
  expect from_sea_level(0.0, 0.0).point_at(meter) == at(50_000, 50_100)
  expect from_sea_level(90.0, 0.0).point_at(meter) == at(50_100, 50_000)
  expect from_sea_level(180.0, 0.0).point_at(meter) == at(50_000, 49_900)
  expect from_sea_level(270.0, 60.0).point_at(meter) == at(49_950, 50_000)
}

test "a line rises with the altitude" {
  expect from_sea_level(0.0, 30.0).elevation_at(10 * meter) == 500
  expect from_sea_level(0.0, -30.0).elevation_at(10 * meter) == -500
  expect from_sea_level(0.0, 90.0).elevation_at(10 * meter) == 1000
  expect from_sea_level(0.0, 90.0).point_at(10 * meter) == at(50_000, 50_000)
}

// Surveyors' tables give 0.068 m, times the square of the distance in kilometers.
test "a level line is 6.8 m above the sea after 10 km" {
  expect from_sea_level(0.0, 0.0).elevation_at(10_000 * meter) == 683
}

// Navigators' tables give a dip of 1.76 minutes of arc, times the root of the height in meters.
test "from 1,000 m up, the sea's horizon is about 0.93 degrees below level" {
  for (altitude, clears_the_sea) in [(-0.9, true), (-0.96, false)] {
    ray = Ray { ..from_sea_level(0.0, altitude), elevation: 100_000 }
    expect (ray.lowest(0, max_distance) > 0) == clears_the_sea
  }
}

fn tile_of(point: Point, width: TileWidth) -> (Int, Int) {
  (tile_at(point.x, width), tile_at(point.y, width))
}

test "a tile ends just before the next begins" (ray: Ray, from: Distance, width: TileWidth) {
  end = ray.end_of_tile(from, width)
  tile = tile_of(ray.point_at(from), width)
  expect end >= from
  expect tile_of(ray.point_at(end), width) == tile
  expect end == max_distance or tile_of(ray.point_at(end + 1), width) != tile
}
