// What one planner has said about its ground, and which squares it still owes.
import ./atlas { Atlas }
import ./grid { Elevation, Grid, Key, Point }
import ./memory { Answer, Capacity, Memory }
import ./outline { outline_is_true }
import ./square { Square }

pub type Terrain {
  pub readonly grid: Grid,
  pub readonly memory: Memory,
  awaited: Map<Key, MonotonicTime> = Map(),  // each request's deadline
  overdue: Set<Key> = Set(),                 // These count as missing, but they're still owed.
  has_been_late: ProofOnly<Bool> = proof_only(false),
}
  claim @overdue.is_empty() or @has_been_late
  // So a request can only be late once.
  claim every key in @overdue { not @awaited.has(key) }
  claim every _, entry in @memory.entries {
    if entry.answer is :held(held) { held.peak <= @grid.highest and held.fits(@grid) }
      and if entry.answer is :outlined(outline) { outline.peak <= @grid.highest }
  }
  claim every said in @memory.heard {
    if said.1 is some(sent) { sent.fits(@grid) }
  }

// All that the planner has done so far is what it would do if this were its atlas.
pub spec fn Terrain.agrees_with(self, atlas: Atlas) -> Bool {
  opaque
  atlas.grid == @grid
    and not (atlas.is_prompt and @has_been_late)
    and every said in @memory.heard { atlas.squares.get(said.0) == said.1 }
}

pub spec fn Terrain.answered_squares(self) -> SpecSet<Key> { @memory.heard_squares }

// The planner has answered for this square, and for no more than 65,536 different ones.
pub spec fn Terrain.must_remember(self, key: Key) -> Bool {
  @answered_squares().has(key) and @answered_squares().size() <= 65_536
}

// A line may only request this square if it crosses it below this elevation. It's what other
// modules' claims take as their `ceiling`.
pub spec fn Terrain.request_ceiling(self, key: Key, atlas: Atlas) -> Int {
  if @must_remember(key) { atlas.may_request_again_below(key) } else { atlas.grid.highest }
}

pub fn Terrain.new(grid: Grid, capacity: Capacity) -> Terrain {
  claim result.answered_squares().is_empty()
  claim every atlas: Atlas { result.agrees_with(atlas) == (atlas.grid == grid) }

  Terrain { grid, memory: Memory.new(capacity) }
}

pub fn Terrain.answer_for(self, key: Key) -> read Answer? {
  if @grid.has(key) { @memory.answer_for(key) } else { none }
}

pub fn Terrain.square(self, key: Key) -> read Square? {
  claim if result is some(held) { held.peak <= @grid.highest and held.fits(@grid) }

  if @answer_for(key) is some(:held(held)) { held } else { none }
}

// Returns none where the ground is missing, or hasn't been fetched.
pub fn Terrain.ground_at(self, point: Point) -> Int? {
  (try @square(@grid.key_at(point))).ground_at(point)
}

// A line that's no lower than this has no use for the posts of a square that the server lacks.
pub spec fn Terrain.needs_posts_below(self, key: Key) -> Elevation {
  claim result <= @grid.highest

  if @answer_for(key) is some(:outlined(outline)) and outline.is_exact() {
    outline.peak
  } else {
    @grid.highest
  }
}

// A line that's no lower than this is clear of whatever ground the server can't see at this point.
pub spec fn Terrain.clear_elevation_at(self, point: Point) -> Elevation {
  claim result <= @grid.highest

  some(:outlined(outline)) = @answer_for(@grid.key_at(point)) else return @grid.highest
  if outline.may_have_void_at(point, @grid) { @grid.highest } else { outline.peak }
}

pub spec fn Terrain.remembers_void_at(self, point: Point) -> Bool {
  opaque
  @answer_for(@grid.key_at(point)) is some(:outlined(outline))
    and outline.is_exact()
    and outline.may_have_void_at(point, @grid)
}

// Whether a line that needs this square's ground has to wait for the planner.
pub fn Terrain.must_fetch(self, key: Key) -> Bool {
  @grid.has(key)
    and @memory.answer_for(key) is (none | some(:outlined(_)))
    and not @overdue.has(key)
}

// Known ground is the planner's. Other ground is yet to be fetched, is late, or isn't in its atlas.
pub proof fn ground_is_the_planners(terrain: Terrain, atlas: Atlas, point: Point) {
  require terrain.agrees_with(atlas)
  claim atlas.grid == terrain.grid
  claim if terrain.ground_at(point) is some(ground) { atlas.ground_at(point) == ground }
  claim if atlas.is_prompt and not terrain.must_fetch(terrain.grid.key_at(point)) {
    terrain.ground_at(point) == atlas.ground_at(point)
  }
}

// A line is only taken to be clear below `highest` where the planner has ground that's no higher,
// and the planner has no ground at a remembered void.
pub proof fn outline_is_the_planners(terrain: Terrain, atlas: Atlas, point: Point) {
  require terrain.agrees_with(atlas)
  claim if terrain.remembers_void_at(point) { atlas.ground_at(point) is none }
  claim if terrain.clear_elevation_at(point) < terrain.grid.highest {
    atlas.ground_at(point) is some(ground) and ground <= terrain.clear_elevation_at(point)
  }

  key = terrain.grid.key_at(point)
  if terrain.answer_for(key) is some(:outlined(outline)) and atlas.squares.get(key) is some(sent) {
    outline_is_true(outline, sent, terrain.grid, point)
  }
}

// Up to the limit, a square that was answered is only fetched again if it has ground. No line needs
// a square's posts unless it's low enough to request them.
pub proof fn only_needs_what_it_may_request(terrain: Terrain, atlas: Atlas, key: Key) {
  require terrain.agrees_with(atlas), terrain.must_fetch(key)
  claim if terrain.must_remember(key) { atlas.has_elevation_in(key) }
  claim terrain.needs_posts_below(key) <= terrain.request_ceiling(key, atlas)
}

pub fn Terrain.is_awaited(self, key: Key) -> Bool { @awaited.has(key) }

pub fn Terrain.is_owed(self, key: Key) -> Bool { @awaited.has(key) or @overdue.has(key) }

pub fn Terrain.owed_count(self) -> Int { @awaited.size + @overdue.size }

// Returns true if the caller should send a request, and false if it shares an earlier one.
pub fn Terrain.request(edit self, key: Key, deadline: MonotonicTime) -> Bool {
  claim every atlas: Atlas { @agrees_with(atlas) == (old self).agrees_with(atlas) }
  claim result == not (old self).is_owed(key)
  claim every other: Key {
    @is_owed(other) == (other == key or (old self).is_owed(other))
  }

  if @is_owed(key) { return false }
  @awaited[key] = deadline
  true
}

pub fn Terrain.next_deadline(self) -> MonotonicTime? { @awaited.values().min() }

pub spec fn Terrain.is_late_at(self, now: MonotonicTime) -> Bool {
  any _, deadline in @awaited { deadline <= now }
}

pub spec fn Terrain.is_due(self, key: Key, now: MonotonicTime) -> Bool {
  @awaited.get(key) is some(deadline) and deadline <= now
}

pub spec fn Terrain.is_overdue(self, key: Key) -> Bool { @overdue.has(key) }

// Stops waiting for the squares that are late, and returns them. They aren't requested again, and
// may still arrive.
pub fn Terrain.expire(edit self, now: MonotonicTime) -> List<Key> {
  claim every key: Key {
    result.count(each => each == key) == if (old self).is_due(key, now) { 1 } else { 0 }
  }

  claim every key: Key {
    @is_overdue(key) == ((old self).is_overdue(key) or result.has(key))
  }

  claim every key: Key { @is_owed(key) == (old self).is_owed(key) }
  claim every atlas: Atlas {
    @agrees_with(atlas)
      == ((old self).agrees_with(atlas) and not (atlas.is_prompt and (old self).is_late_at(now)))
  }

  @has_been_late = proof_only(@has_been_late or @is_late_at(now))
  late = @awaited.keys().filter(key => @awaited[key] <= now)
  for done, key in late {
    invariant every other: Key {
      @overdue.has(other) == ((old @overdue).has(other) or late[..done].has(other))
        and @awaited.has(other) == ((old @awaited).has(other) and not late[..done].has(other))
    }

    @awaited.swap_remove(key)
    @overdue.add(key)
  }

  late
}

pub type BadAnswer = not_requested | too_high

// Takes the planner's answer to a request, which is none if it doesn't have that square.
pub fn Terrain.answer(edit self, key: Key, take answer: Square?) fails BadAnswer {
  require if answer is some(held) { held.spacing == @grid.spacing and held.side == @grid.side }
  claim if succeeds {
    every atlas: Atlas {
      @agrees_with(atlas) == ((old self).agrees_with(atlas) and atlas.squares.get(key) == answer)
    }
  }

  claim if succeeds {
    every other: Key {
      @is_owed(other) == (other != key and (old self).is_owed(other))
    }
  }

  claim if succeeds { not @must_fetch(key) }
  claim if succeeds {
    @answered_squares() == (old self).answered_squares().with_key(key)
  }

  claim if fails { identical(self, old self) }

  if not @is_owed(key) { fail :not_requested }
  if answer is some(held) and held.peak > @grid.highest { fail :too_high }
  @awaited.swap_remove(key)
  @overdue.swap_remove(key)
  @memory.remember(key, answer)
}
