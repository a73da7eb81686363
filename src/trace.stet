// Decides whether the sun reaches a spot, by following a line toward it across the terrain.
import ./atlas { Atlas }
import ./grid { Elevation, Grid, Key, keys_keep_order, tile_at }
import ./light { Light, crosses_gap, hits_ground, is_right }
import ./outline { Outline }
import ./ray { Distance, Ray, max_distance, stays_between }
import ./square { Cell, Square, box_covers }
import ./terrain {
  Terrain, outline_is_the_planners, ground_is_the_planners, only_needs_what_it_may_request,
}

// The ground is known to be above the line at this distance.
pub spec fn is_blocked(ray: Ray, terrain: Terrain, distance: Distance) -> Bool {
  ray.is_in_reach_at(distance, terrain.grid)
    and terrain.ground_at(ray.point_at(distance)) is some(ground)
    and ground > ray.elevation_at(distance)
}

pub spec fn is_unseen(ray: Ray, terrain: Terrain, distance: Distance) -> Bool {
  opaque
  not ray.is_in_reach_at(distance, terrain.grid)
    or terrain.ground_at(ray.point_at(distance)) is none
}

pub spec fn is_over(ray: Ray, grid: Grid, key: Key, distance: Distance) -> Bool {
  opaque
  grid.key_at(ray.point_at(distance)) == key
}

// At this distance, a line that's no lower than this is clear of any ground that it can't see.
pub spec fn clear_elevation_along(ray: Ray, terrain: Terrain, distance: Distance) -> Elevation {
  opaque

  claim result <= terrain.grid.highest

  if not ray.is_in_reach_at(distance, terrain.grid) { return terrain.grid.highest }
  terrain.clear_elevation_at(ray.point_at(distance))
}

// The ground isn't known at this distance, and the line is low enough that it could be in the way.
pub spec fn is_in_doubt(ray: Ray, terrain: Terrain, distance: Distance) -> Bool {
  is_unseen(ray, terrain, distance)
    and ray.elevation_at(distance) < clear_elevation_along(ray, terrain, distance)
}

pub spec fn is_needed(ray: Ray, terrain: Terrain, key: Key, distance: Distance) -> Bool {
  terrain.must_fetch(key)
    and ray.reaches(key, terrain.grid)
    and is_over(ray, terrain.grid, key, distance)
    and is_in_doubt(ray, terrain, distance)
    and ray.elevation_at(distance) < terrain.needs_posts_below(key)
}

// A line that has been followed up to `next`, and isn't blocked before there. It can pause and go
// on later, without the squares that it has already crossed.
pub type Trace {
  pub readonly ray: Ray,
  pub readonly next: Distance = 0,
  pub readonly has_doubt: Bool = false,
}

// What the trace remembers of the ground behind it is true of the planner's data.
pub spec fn Trace.is_true_to(self, atlas: Atlas) -> Bool {
  opaque
  if not @has_doubt {
    return every distance in 0..@next {
      not hits_ground(@ray, atlas, distance) and not crosses_gap(@ray, atlas, distance)
    }
  }

  not atlas.is_prompt
    or (every distance in 0..@next { not hits_ground(@ray, atlas, distance) }
      and any distance in 0..@next { crosses_gap(@ray, atlas, distance) })
}

// The line passes over this square of the map within its reach, below `highest` and the ceiling.
// Nothing blocks it before it gets there, unless that's in a square that was late.
pub spec fn could_block(key: Key, ceiling: Int, ray: Ray, atlas: Atlas) -> Bool {
  opaque
  atlas.grid.has(key)
    and ray.reaches(key, atlas.grid)
    and any low in 0..=max_distance {
      is_over(ray, atlas.grid, key, low)
        and ray.elevation_at(low) < min(ceiling, atlas.grid.highest)
    }
    and any entry in 0..=max_distance {
      is_over(ray, atlas.grid, key, entry)
        and if atlas.is_prompt {
          every distance in 0..entry { not hits_ground(ray, atlas, distance) }
        }
    }
}

pub fn Trace.new(ray: Ray) -> Trace {
  claim result.ray == ray and result.next == 0 and not result.has_doubt
  claim every atlas: Atlas { result.is_true_to(atlas) }

  Trace { ray }
}

pub type Progress = ended(Light) | needs(Key) | paused

// Follows the line until it has an answer, reaches a square that has to be fetched, or has used up
// its steps. Doubt doesn't end a trace, since ground that's further on may still block the line.
pub fn Trace.advance(edit self, terrain: Terrain, edit steps_left: Size) -> Progress {
  require starts_on_map(@ray, terrain.grid)
  claim @ray == old @ray and @next >= old @next

  // However many turns a line takes, and whatever arrives or is forgotten between them, it ends
  // with the light that all of the planner's data gives.
  claim every atlas: Atlas {
    if terrain.agrees_with(atlas) and (old self).is_true_to(atlas) {
      @is_true_to(atlas)
        and if result is :ended(light) { is_right(light, @ray, atlas) }
        and if result is :needs(key) {
          could_block(key, terrain.request_ceiling(key, atlas), @ray, atlas)
        }
    }
  }

  // The rest are about this turn, and the ground that's known now.
  // Sunny means that the whole line is above known ground, or above any ground that there could be.
  claim if result is :ended(:lit) {
    not old @has_doubt and every distance in (old @next)..=max_distance {
      not is_blocked(@ray, terrain, distance) and not is_in_doubt(@ray, terrain, distance)
    }
  }

  claim if result is :ended(:dark) {
    any distance in (old @next)..=max_distance { is_blocked(@ray, terrain, distance) }
  }

  claim if result is :ended(:unknown) {
    every distance in (old @next)..=max_distance { not is_blocked(@ray, terrain, distance) }
      and (old @has_doubt
        or any distance in (old @next)..=max_distance { is_in_doubt(@ray, terrain, distance) })
  }

  claim if result is :needs(key) {
    is_over(@ray, terrain.grid, key, @next)
      and any distance in @next..=max_distance { is_needed(@ray, terrain, key, distance) }
  }

  // It only pauses when its steps are used up, and each of them takes it further.
  claim if result is :paused { steps_left == 0 and @next >= old @next + old steps_left }

  // A trace that stops early skips nothing, and forgets no doubt.
  claim every distance in (old @next)..@next { not is_blocked(@ray, terrain, distance) }
  claim @has_doubt
    == (old @has_doubt
      or any distance in (old @next)..@next { is_in_doubt(@ray, terrain, distance) })

  while steps_left > 0 {
    // Each stretch keeps the trace true, so it doesn't matter where a turn ends.
    invariant every atlas: Atlas {
      if terrain.agrees_with(atlas) and (old self).is_true_to(atlas) { @is_true_to(atlas) }
    }

    steps_left -= 1
    stretch = look_ahead(@ray, terrain, @next)
    prove every atlas: Atlas {
      if terrain.agrees_with(atlas) and @is_true_to(atlas) {
        leads_to_the_truth(stretch, self, terrain, atlas)
      }
    } by {
      stretch_is_true(stretch, self, terrain, atlas)
    }

    (end, has_doubt) = match stretch {
      :clear(end) => (end, @has_doubt)
      :doubtful(end, _) => (end, true)
      :blocked(_) => return :ended(:dark)
      :needs(key, _) => return :needs(key)
    }

    if end == max_distance {
      return :ended(if has_doubt { :unknown } else { :lit })
    }

    @next = end + 1
    @has_doubt = has_doubt
  }

  :paused
}

pub fn starts_on_map(ray: Ray, grid: Grid) -> Bool { grid.has(grid.key_at(ray.point_at(0))) }

// What's known of the next stretch of a line. A stretch that's clear or doubtful isn't blocked.
type Stretch =
  | clear(end: Distance)
  | doubtful(end: Distance, at: Distance)
  | blocked(at: Distance)
  | needs(key: Key, at: Distance)

spec fn describes(stretch: Stretch, ray: Ray, terrain: Terrain, from: Distance) -> Bool {
  match stretch {
    :clear(end) => from <= end and every distance in from..=end {
      not is_blocked(ray, terrain, distance) and not is_in_doubt(ray, terrain, distance)
    }
    :doubtful(end, at) => from <= at <= end
      and is_in_doubt(ray, terrain, at)
      and every distance in from..=end { not is_blocked(ray, terrain, distance) }
    :blocked(at) => from <= at and is_blocked(ray, terrain, at)
    :needs(key, at) =>
      from <= at and is_needed(ray, terrain, key, at) and is_over(ray, terrain.grid, key, from)
  }
}

// A line only passes over unknown ground if there's nothing more to ask the planner about it.
spec fn skips_no_request(stretch: Stretch, ray: Ray, terrain: Terrain, from: Distance) -> Bool {
  if stretch is :doubtful(end, _) {
    every distance in from..=end { not is_pending(ray, terrain, distance) }
  }
}

// After this stretch, the trace has the right answer, needs the right square or is still true.
spec fn leads_to_the_truth(
  stretch: Stretch,
  before: Trace,
  terrain: Terrain,
  atlas: Atlas,
) -> Bool {
  (end, has_doubt) = match stretch {
    :clear(end) => (end, before.has_doubt)
    :doubtful(end, _) => (end, true)
    :blocked(_) => return is_right(:dark, before.ray, atlas)
    :needs(key, _) =>
      return could_block(key, terrain.request_ceiling(key, atlas), before.ray, atlas)
  }

  if end == max_distance {
    return is_right(if has_doubt { :unknown } else { :lit }, before.ray, atlas)
  }

  Trace { ray: before.ray, next: end + 1, has_doubt }.is_true_to(atlas)
}

proof fn stretch_is_true(stretch: Stretch, before: Trace, terrain: Terrain, atlas: Atlas) {
  require describes(stretch, before.ray, terrain, before.next),
    skips_no_request(stretch, before.ray, terrain, before.next)
  require terrain.agrees_with(atlas), before.is_true_to(atlas)
  claim leads_to_the_truth(stretch, before, terrain, atlas)

  ray = before.ray
  match stretch {
    :clear(end) => {
      prove every distance in before.next..=end {
        not hits_ground(ray, atlas, distance) and not crosses_gap(ray, atlas, distance)
      } by {
        sees_truly(ray, terrain, atlas, distance)
      }
    }
    :doubtful(end, at) => {
      sees_truly(ray, terrain, atlas, at)
      prove every distance in before.next..=end {
        if atlas.is_prompt { not hits_ground(ray, atlas, distance) }
      } by {
        sees_truly(ray, terrain, atlas, distance)
      }
    }
    :blocked(at) => sees_truly(ray, terrain, atlas, at)
    :needs(key, _) => only_needs_what_it_may_request(terrain, atlas, key)
  }
}

// The line is over a square in its reach that the planner has yet to send, and may find ground
// there.
spec fn is_pending(ray: Ray, terrain: Terrain, distance: Distance) -> Bool {
  opaque
  ray.is_in_reach_at(distance, terrain.grid)
    and terrain.must_fetch(terrain.grid.key_at(ray.point_at(distance)))
    and not terrain.remembers_void_at(ray.point_at(distance))
}

proof fn sees_truly(ray: Ray, terrain: Terrain, atlas: Atlas, distance: Distance) {
  require terrain.agrees_with(atlas)
  claim atlas.grid == terrain.grid
  claim if is_blocked(ray, terrain, distance) { hits_ground(ray, atlas, distance) }
  claim if not is_blocked(ray, terrain, distance) and not is_in_doubt(ray, terrain, distance) {
    not hits_ground(ray, atlas, distance) and not crosses_gap(ray, atlas, distance)
  }

  claim if atlas.is_prompt and not is_pending(ray, terrain, distance) {
    hits_ground(ray, atlas, distance) == is_blocked(ray, terrain, distance)
      and crosses_gap(ray, atlas, distance) == is_in_doubt(ray, terrain, distance)
  }

  ground_is_the_planners(terrain, atlas, ray.point_at(distance))

  // A line that's above an outlined square's peak is above its ground.
  outline_is_the_planners(terrain, atlas, ray.point_at(distance))
}

// Settles as long a stretch as it can: all the rest of the line, a square, a cell or part of one.
fn look_ahead(ray: Ray, terrain: Terrain, from: Distance) -> Stretch {
  proved require starts_on_map(ray, terrain.grid)
  claim describes(result, ray, terrain, from), skips_no_request(result, ray, terrain, from)

  if ray.lowest(from, max_distance) >= terrain.grid.highest { return :clear(max_distance) }

  key = terrain.grid.key_at(ray.point_at(from))
  if not terrain.grid.has(key) or not ray.reaches(key, terrain.grid) {
    proof never_returns(ray, terrain.grid, from)
    return look_over_gap(ray, terrain, from, max_distance)
  }

  end = ray.end_of_tile(from, terrain.grid.square_width())
  proof stays_over_square(ray, terrain.grid, key, from, end)
  proof sees_only_its_square(ray, terrain, key, from, end)
  match terrain.answer_for(key) {
    some(:held(held)) => look_over_square(ray, terrain, held, from, end)
    some(:outlined(outline)) => look_over_outline(ray, terrain, key, outline, from, end)
    some(:missing) => look_over_gap(ray, terrain, from, end)
    none => fetch_if_doubtful(look_over_gap(ray, terrain, from, end), key, terrain)
  }
}

// The square's posts would settle a doubt, so they're needed unless they're already late.
fn fetch_if_doubtful(stretch: Stretch, key: Key, terrain: Terrain) -> Stretch {
  if stretch is :doubtful(_, at) and terrain.must_fetch(key) { :needs(key, at) } else { stretch }
}

fn look_over_gap(ray: Ray, terrain: Terrain, from: Distance, end: Distance) -> Stretch {
  proved require from <= end
  proved require every distance in from..=end { is_unseen(ray, terrain, distance) }
  proved require every distance in from..=end {
    clear_elevation_along(ray, terrain, distance) == terrain.grid.highest
  }

  claim describes(result, ray, terrain, from)
  claim result is :clear(_) or (result is :doubtful(last, at) and last == end and from <= at <= end)

  at = ray.low_point(from, end)
  if ray.elevation_at(at) >= terrain.grid.highest { :clear(end) } else { :doubtful(end, at) }
}

// A line only needs an outlined square's posts if it's below the peak, or can't tell whether it's
// over a void.
fn look_over_outline(
  ray: Ray,
  terrain: Terrain,
  key: Key,
  outline: Outline,
  from: Distance,
  end: Distance,
) -> Stretch {
  proved require from <= end, ray.reaches(key, terrain.grid)
  proved require terrain.answer_for(key) == some(:outlined(outline))
  proved require every distance in from..=end { is_over(ray, terrain.grid, key, distance) }
  claim describes(result, ray, terrain, from), skips_no_request(result, ray, terrain, from)

  prove every distance in from..=end {
    may_be_void = outline.may_have_void_at(ray.point_at(distance), terrain.grid)
    clear = if may_be_void { terrain.grid.highest } else { outline.peak }
    is_unseen(ray, terrain, distance)
      and clear_elevation_along(ray, terrain, distance) == clear
      and is_pending(ray, terrain, distance)
        == (terrain.must_fetch(key) and not (may_be_void and outline.is_exact()))
  } by {
    prove is_over(ray, terrain.grid, key, distance)
  }

  low = ray.low_point(from, end)
  if ray.elevation_at(low) < outline.peak {
    return fetch_if_doubtful(:doubtful(end, low), key, terrain)
  }

  if outline.is_complete() { return :clear(end) }

  cell_end = min(ray.end_of_tile(from, terrain.grid.spacing), end)
  is_open = not outline.may_have_void_at(ray.point_at(from), terrain.grid)
  prove every distance in from..=cell_end {
    outline.may_have_void_at(ray.point_at(distance), terrain.grid) != is_open
  }

  if is_open { return :clear(cell_end) }
  stretch = look_over_gap(ray, terrain, from, cell_end)
  if outline.is_exact() { stretch } else { fetch_if_doubtful(stretch, key, terrain) }
}

fn look_over_square(
  ray: Ray,
  terrain: Terrain,
  held: Square,
  from: Distance,
  end: Distance,
) -> Stretch {
  proved require from <= end
  proved require every distance in from..=end { ray.is_in_reach_at(distance, terrain.grid) }
  proved require every distance in from..=end {
    terrain.ground_at(ray.point_at(distance)) == held.ground_at(ray.point_at(distance))
  }

  proved require every distance in from..=end {
    clear_elevation_along(ray, terrain, distance) == terrain.grid.highest
  }

  claim describes(result, ray, terrain, from)
  claim if result is :doubtful(last, _) { last <= end }

  if held.is_complete and ray.lowest(from, end) >= held.peak {
    prove every distance in from..=end { not is_unseen(ray, terrain, distance) }

    return :clear(end)
  }

  cell_end = min(ray.end_of_tile(from, held.spacing), end)
  found = held.cell_at(ray.point_at(from))
  prove every distance in from..=cell_end { held.cell_at(ray.point_at(distance)) == found }
  cell = found else return look_over_gap(ray, terrain, from, cell_end)
  look_over_cell(ray, terrain, cell, from, cell_end)
}

// Halves the stretch until it's wholly above the ground, or ends below it.
fn look_over_cell(
  ray: Ray,
  terrain: Terrain,
  cell: Cell,
  from: Distance,
  cell_end: Distance,
) -> Stretch {
  proved require from <= cell_end
  proved require every distance in from..=cell_end { ray.is_in_reach_at(distance, terrain.grid) }
  proved require every distance in from..=cell_end {
    cell.holds(ray.point_at(distance))
      and terrain.ground_at(ray.point_at(distance)) == cell.ground_at(ray.point_at(distance))
  }

  claim describes(result, ray, terrain, from), result is not :doubtful(_, _)

  if ray.lowest(from, cell_end) >= cell.highest_corner() { return :clear(cell_end) }

  start = ray.point_at(from)
  var end = cell_end
  loop {
    decreases end - from

    finish = ray.point_at(end)
    if cell.ground_at(finish) > ray.elevation_at(end) { return :blocked(end) }
    if ray.lowest(from, end) >= cell.highest_between(start, finish) {
      prove every distance in from..=end {
        cell.ground_at(ray.point_at(distance)) <= cell.highest_between(start, finish)
      } by {
        stays_between(ray, from, distance, end)
        box_covers(cell, start, ray.point_at(distance), finish)
      }

      return :clear(end)
    }

    // A stretch that's a single point is always settled above.
    prove end > from
    end = from + (end - from) / 2
  }
}

// The rest is what the proof of `look_ahead` needs to know about where a line goes.

spec fn is_out_of_bounds(ray: Ray, grid: Grid, distance: Distance) -> Bool {
  not grid.has(grid.key_at(ray.point_at(distance))) or not ray.is_in_reach_at(distance, grid)
}

proof fn never_returns(ray: Ray, grid: Grid, outside: Distance) {
  require starts_on_map(ray, grid), is_out_of_bounds(ray, grid, outside)
  claim every later in outside..=max_distance { is_out_of_bounds(ray, grid, later) } by {
    keys_keep_order(grid, ray.point_at(0), ray.point_at(outside), ray.point_at(later))
  }
}

proof fn stays_over_square(ray: Ray, grid: Grid, key: Key, from: Distance, end: Distance) {
  require key == grid.key_at(ray.point_at(from)), end == ray.end_of_tile(from, grid.square_width())
  claim every distance in from..=end { is_over(ray, grid, key, distance) } by {
    // The line stays in the square's column.
    prove tile_at(ray.point_at(distance).x, grid.square_width()) == key.column

    // The same goes for rows.
    prove tile_at(ray.point_at(distance).y, grid.square_width()) == key.row
  }
}

// While a line is over one square in its reach, what it sees depends on that square's answer alone.
proof fn sees_only_its_square(ray: Ray, terrain: Terrain, key: Key, from: Distance, end: Distance) {
  require ray.reaches(key, terrain.grid)
  require every distance in from..=end { is_over(ray, terrain.grid, key, distance) }
  claim every distance in from..=end { ray.is_in_reach_at(distance, terrain.grid) }
  claim every distance in from..=end {
    if terrain.square(key) is none { is_unseen(ray, terrain, distance) }
  }

  claim every distance in from..=end {
    if terrain.answer_for(key) is not some(:outlined(_)) {
      is_pending(ray, terrain, distance) == terrain.must_fetch(key)
        and clear_elevation_along(ray, terrain, distance) == terrain.grid.highest
    }
  }
}
