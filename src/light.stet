// What the light at a spot really is, given all of the planner's data. Nothing here runs. It's what
// the server's answers are proved against, so it doesn't mention turns, requests or memory.
import ./atlas { Atlas }
import ./grid { Point }
import ./ray { Distance, Ray, max_distance }

pub type Light = lit | dark | unknown

pub spec fn hits_ground(ray: Ray, atlas: Atlas, distance: Distance) -> Bool {
  opaque
  ray.is_in_reach_at(distance, atlas.grid)
    and atlas.ground_at(ray.point_at(distance)) is some(ground)
    and ground > ray.elevation_at(distance)
}

// The data has no ground here, or none in reach, and the line is low enough that there could be
// some in its way.
pub spec fn crosses_gap(ray: Ray, atlas: Atlas, distance: Distance) -> Bool {
  opaque
  (not ray.is_in_reach_at(distance, atlas.grid) or atlas.ground_at(ray.point_at(distance)) is none)
    and ray.elevation_at(distance) < atlas.grid.highest
}

pub spec fn light_along(ray: Ray, atlas: Atlas) -> Light {
  opaque
  if any distance in 0..=max_distance { hits_ground(ray, atlas, distance) } { return :dark }
  if any distance in 0..=max_distance { crosses_gap(ray, atlas, distance) } { return :unknown }
  :lit
}

// An answer is the true light, except that a late square may leave it unknown.
pub spec fn is_right(light: Light, ray: Ray, atlas: Atlas) -> Bool {
  light == light_along(ray, atlas) or (light is :unknown and not atlas.is_prompt)
}

// Whatever the missing ground really is, it couldn't make a sunny spot dark, or a dark one sunny.
pub proof fn missing_ground_changes_nothing(ray: Ray, atlas: Atlas, fuller: Atlas, light: Light) {
  require fuller.grid.highest == atlas.grid.highest, ray.reach is none or fuller.grid == atlas.grid
  require every point: Point {
    if atlas.ground_at(point) is some(ground) { fuller.ground_at(point) == ground }
  }

  require is_right(light, ray, atlas), light is not :unknown
  claim light_along(ray, fuller) == light

  prove every distance in 0..=max_distance {
    if hits_ground(ray, atlas, distance) {
      hits_ground(ray, fuller, distance)
    } else {
      crosses_gap(ray, atlas, distance)
        or not (hits_ground(ray, fuller, distance) or crosses_gap(ray, fuller, distance))
    }
  }
}
