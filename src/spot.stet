// Finds the light at one spot, when the sun is in one direction.
import ./atlas { Atlas }
import ./grid { Grid, Key, Point, Reach }
import ./light { Light, crosses_gap, hits_ground, light_along }
import ./ray { Coordinate, Direction, Ray, SpotElevation, max_distance }
import ./terrain { Terrain, ground_is_the_planners }
import ./trace { Trace, could_block, is_over }

// Elevations are rounded to centimeters, so a line that began right on the ground could dip into
// it.
pub type Height = Int where 10 <= it <= 100_000

// Its lines only use the squares that are within `reach` of its own.
pub data Spot { x: Coordinate, y: Coordinate, height: Height, reach: Reach? = none }

pub fn Spot.point(self) -> Point { Point { x: @x, y: @y } }

// The square's column and row each differ from those of the spot's own by at most its reach.
pub spec fn Spot.reaches(self, key: Key, grid: Grid) -> Bool {
  opaque
  home = grid.key_at(Point { x: @x, y: @y })
  if @reach is some(most) {
    (key.column - home.column).abs() <= most and (key.row - home.row).abs() <= most
  }
}

pub spec fn Spot.begins(self, line: Ray) -> Bool {
  (line.x, line.y, line.reach) == (@x, @y, @reach)
}

// Returns none if the data has no ground under the spot.
pub spec fn line_from(spot: Spot, toward: Direction, atlas: Atlas) -> Ray? {
  ground = try atlas.ground_at(Point { x: spot.x, y: spot.y })
  Ray {
    x: spot.x,
    y: spot.y,
    elevation: SpotElevation(ground + spot.height),
    toward,
    reach: spot.reach,
  }
}

pub spec fn light_at(spot: Spot, toward: Direction, atlas: Atlas) -> Light {
  opaque
  if line_from(spot, toward, atlas) is some(line) { light_along(line, atlas) } else { :unknown }
}

pub spec fn is_right_light(light: Light, spot: Spot, toward: Direction, atlas: Atlas) -> Bool {
  light == light_at(spot, toward, atlas) or (light is :unknown and not atlas.is_prompt)
}

// The square holds the spot, or could block its line below the ceiling.
pub spec fn matters_to_spot(
  key: Key,
  ceiling: Int,
  spot: Spot,
  toward: Direction,
  atlas: Atlas,
) -> Bool {
  opaque
  atlas.grid.key_at(Point { x: spot.x, y: spot.y }) == key
    or (line_from(spot, toward, atlas) is some(line) and could_block(key, ceiling, line, atlas))
}

// A reach can leave a spot unknown, but it never makes one lit or dark that wouldn't be without it.
pub proof fn reach_only_hides(spot: Spot, toward: Direction, atlas: Atlas) {
  claim light_at(spot, toward, atlas) is :unknown
    or light_at(spot, toward, atlas) == light_at(Spot { ..spot, reach: none }, toward, atlas)

  line = line_from(spot, toward, atlas) else return
  unlimited = Ray { ..line, reach: none }
  prove every distance in 0..=max_distance {
    if hits_ground(line, atlas, distance) {
      hits_ground(unlimited, atlas, distance)
    } else {
      crosses_gap(line, atlas, distance)
        or not (hits_ground(unlimited, atlas, distance) or crosses_gap(unlimited, atlas, distance))
    }
  }
}

// A reach that takes in the whole map changes neither the light, nor which squares matter to it.
pub proof fn whole_map_is_no_limit(
  spot: Spot,
  toward: Direction,
  atlas: Atlas,
  key: Key,
  ceiling: Int,
) {
  spec unlimited = Spot { ..spot, reach: none }

  require every each: Key {
    if atlas.grid.has(each) { spot.reaches(each, atlas.grid) }
  }

  claim light_at(spot, toward, atlas) == light_at(unlimited, toward, atlas)
  claim matters_to_spot(key, ceiling, spot, toward, atlas)
    == matters_to_spot(key, ceiling, unlimited, toward, atlas)

  line = line_from(spot, toward, atlas) else return
  endless = Ray { ..line, reach: none }
  prove every distance in 0..=max_distance {
    hits_ground(line, atlas, distance) == hits_ground(endless, atlas, distance)
      and crosses_gap(line, atlas, distance) == crosses_gap(endless, atlas, distance)
      and is_over(line, atlas.grid, key, distance) == is_over(endless, atlas.grid, key, distance)
  }

  prove could_block(key, ceiling, line, atlas) == could_block(key, ceiling, endless, atlas)
}

// The light at a spot is the same whatever the squares beyond its reach hold.
pub proof fn far_squares_change_nothing(spot: Spot, toward: Direction, atlas: Atlas, other: Atlas) {
  require other.grid == atlas.grid
  require every key: Key {
    if spot.reaches(key, atlas.grid) { other.squares.get(key) == atlas.squares.get(key) }
  }

  claim light_at(spot, toward, other) == light_at(spot, toward, atlas)

  prove spot.reaches(atlas.grid.key_at(spot.point()), atlas.grid)

  line = line_from(spot, toward, atlas) else return
  prove every distance in 0..=max_distance {
    hits_ground(line, other, distance) == hits_ground(line, atlas, distance)
      and crosses_gap(line, other, distance) == crosses_gap(line, atlas, distance)
  }
}

pub spec fn is_true_line(begun: Trace, spot: Spot, toward: Direction, atlas: Atlas) -> Bool {
  line_from(spot, toward, atlas) == begun.ray and begun.is_true_to(atlas)
}

// Starts the line from a spot, or goes on with it.
pub fn follow_line(
  edit tracing: Trace?,
  spot: Spot,
  toward: Direction,
  terrain: Terrain,
  edit steps_left: Size,
) -> trace.Progress {
  proved require if tracing is some(begun) { spot.begins(begun.ray) }
  claim if tracing is some(begun) { spot.begins(begun.ray) }
  claim if result is :paused { steps_left == 0 }
  claim if result is :needs(key) { terrain.must_fetch(key) and spot.reaches(key, terrain.grid) }
  claim every atlas: Atlas {
    if terrain.agrees_with(atlas)
        and if old tracing is some(begun) { is_true_line(begun, spot, toward, atlas) } {
      if tracing is some(begun) { is_true_line(begun, spot, toward, atlas) }
        and if result is :ended(light) { is_right_light(light, spot, toward, atlas) }
        and if result is :needs(key) {
          matters_to_spot(key, terrain.request_ceiling(key, atlas), spot, toward, atlas)
        }
    }
  }

  if edit tracing is some(begun) { return begun.advance(terrain, edit steps_left) }
  if steps_left == 0 { return :paused }
  steps_left -= 1

  prove every atlas: Atlas {
    if terrain.agrees_with(atlas)
        and ((atlas.is_prompt and not terrain.must_fetch(terrain.grid.key_at(spot.point())))
          or terrain.ground_at(spot.point()) is not none) {
      terrain.ground_at(spot.point()) == atlas.ground_at(spot.point())
    }
  } by {
    ground_is_the_planners(terrain, atlas, spot.point())
  }

  ground = terrain.ground_at(spot.point()) else {
    home = terrain.grid.key_at(spot.point())
    return if terrain.must_fetch(home) { :needs(home) } else { :ended(:unknown) }
  }

  elevation = SpotElevation(ground + spot.height)
  var begun = Trace.new(Ray { x: spot.x, y: spot.y, elevation, toward, reach: spot.reach })
  progress = begun.advance(terrain, edit steps_left)
  tracing = begun
  progress
}
