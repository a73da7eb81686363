// What one planner has said about its ground, and which squares it still owes.
import ./atlas { Atlas }
import ./grid { Elevation, Grid, Key, Point }
import ./outline { Outline, outline_is_true }
import ./square { Square }

const max_posts = 8 << 20
const max_squares = 1 << 16

pub type Capacity = Int where it >= 1

// Returns how many of this grid's squares a connection holds the posts of.
pub fn capacity_for(grid: Grid) -> Capacity {
  min(max_posts / ((grid.side + 1) * (grid.side + 1)), max_squares)
}

// A square that's all voids counts as missing. One that has been cut down to its outline has no
// posts, but a line can still pass above it.
pub type Answer = missing | held(Square) | outlined(Outline)

spec fn Answer.comes_from(self, sent: Square?, grid: Grid) -> Bool {
  match self {
    :missing => if sent is some(held) { not held.has_elevation() }
    :held(held) => sent == held and held.has_elevation()
    :outlined(outline) =>
      sent is some(held) and held.has_elevation() and held.fits(grid) and outline.is_of(held)
  }
}

pub type Terrain {
  pub readonly grid: Grid,
  pub readonly capacity: Capacity,
  pub readonly answer_count: Size = 0,  // A square counts each time that it's sent.
  arrivals: Deque<Key> = Deque(),  // the keys of `answers`, oldest first
  holding: Deque<Key> = Deque(),  // of each held square, oldest first, and perhaps some forgotten
  answers: Map<Key, Answer> = Map(),
  answers_before: Map<Key, Size> = Map(),    // what `answer_count` was when each of those last came
  awaited: Map<Key, MonotonicTime> = Map(),  // each request's deadline
  overdue: Set<Key> = Set(),                 // These count as missing, but they're still owed.

  // Only proofs remember these.
  heard: ProofOnly<List<(Key, Square?)>> = proof_only([]),  // every answer, even a forgotten one
  answered: ProofOnly<SpecSet<Key>> = proof_only(SpecSet<Key>()),  // the squares in `heard`
  has_been_late: ProofOnly<Bool> = proof_only(false),
}
  claim every entry in @heard { @answered.has(entry.0) }
  claim every key, answer in @answers {
    any entry in @heard { entry.0 == key and answer.comes_from(entry.1, @grid) }
  }
  claim if @answered.size() <= max_squares {
    @arrivals.size <= @answered.size() and every key: Key {
      if @answered.has(key) { @answers.has(key) }
    }
  }
  claim @overdue.is_empty() or @has_been_late
  // So a request can only be late once.
  claim every key in @overdue { not @awaited.has(key) }
  claim every _, answer in @answers {
    if answer is :held(held) { held.peak <= @grid.highest and held.fits(@grid) }
      and if answer is :outlined(outline) { outline.peak <= @grid.highest }
  }

// All that the planner has done so far is what it would do if this were its atlas.
pub spec fn Terrain.agrees_with(self, atlas: Atlas) -> Bool {
  opaque
  atlas.grid == @grid
    and not (atlas.is_prompt and @has_been_late)
    and every entry in @heard { atlas.squares.get(entry.0) == entry.1 }
}

pub spec fn Terrain.answered_squares(self) -> SpecSet<Key> { @answered }

// The planner has answered for this square, and for no more than 65,536 different ones.
pub spec fn Terrain.must_remember(self, key: Key) -> Bool {
  @answered.has(key) and @answered.size() <= 65_536
}

// A line may only request this square if it crosses it below this elevation. It's what other
// modules' claims take as their `ceiling`.
pub spec fn Terrain.request_ceiling(self, key: Key, atlas: Atlas) -> Int {
  if @must_remember(key) { atlas.may_request_again_below(key) } else { atlas.grid.highest }
}

pub fn Terrain.new(grid: Grid, capacity: Capacity) -> Terrain {
  claim result.answered_squares().is_empty()
  claim every atlas: Atlas { result.agrees_with(atlas) == (atlas.grid == grid) }

  Terrain { grid, capacity }
}

pub fn Terrain.answer_for(self, key: Key) -> read Answer? {
  if @grid.has(key) { @answers.get(key) } else { none }
}

pub fn Terrain.square(self, key: Key) -> read Square? {
  claim if result is some(held) { held.peak <= @grid.highest and held.fits(@grid) }

  if @answer_for(key) is some(:held(held)) { held } else { none }
}

// Returns none where the ground is missing, or hasn't been fetched.
pub fn Terrain.ground_at(self, point: Point) -> Int? {
  (try @square(@grid.key_at(point))).ground_at(point)
}

// A line that's no lower than this has no use for the posts of a square that the server lacks.
pub spec fn Terrain.needs_posts_below(self, key: Key) -> Elevation {
  claim result <= @grid.highest

  if @answer_for(key) is some(:outlined(outline)) and outline.is_exact() {
    outline.peak
  } else {
    @grid.highest
  }
}

// A line that's no lower than this is clear of whatever ground the server can't see at this point.
pub spec fn Terrain.clear_elevation_at(self, point: Point) -> Elevation {
  claim result <= @grid.highest

  some(:outlined(outline)) = @answer_for(@grid.key_at(point)) else return @grid.highest
  if outline.may_have_void_at(point, @grid) { @grid.highest } else { outline.peak }
}

pub spec fn Terrain.remembers_void_at(self, point: Point) -> Bool {
  opaque
  @answer_for(@grid.key_at(point)) is some(:outlined(outline))
    and outline.is_exact()
    and outline.may_have_void_at(point, @grid)
}

// Whether a line that needs this square's ground has to wait for the planner.
pub fn Terrain.must_fetch(self, key: Key) -> Bool {
  @grid.has(key) and @answers.get(key) is (none | some(:outlined(_))) and not @overdue.has(key)
}

// Known ground is the planner's. Other ground is yet to be fetched, is late, or isn't in its atlas.
pub proof fn ground_is_the_planners(terrain: Terrain, atlas: Atlas, point: Point) {
  require terrain.agrees_with(atlas)
  claim atlas.grid == terrain.grid
  claim if terrain.ground_at(point) is some(ground) { atlas.ground_at(point) == ground }
  claim if atlas.is_prompt and not terrain.must_fetch(terrain.grid.key_at(point)) {
    terrain.ground_at(point) == atlas.ground_at(point)
  }
}

// A line is only taken to be clear below `highest` where the planner has ground that's no higher,
// and the planner has no ground at a remembered void.
pub proof fn outline_is_the_planners(terrain: Terrain, atlas: Atlas, point: Point) {
  require terrain.agrees_with(atlas)
  claim if terrain.remembers_void_at(point) { atlas.ground_at(point) is none }
  claim if terrain.clear_elevation_at(point) < terrain.grid.highest {
    atlas.ground_at(point) is some(ground) and ground <= terrain.clear_elevation_at(point)
  }

  key = terrain.grid.key_at(point)
  if terrain.answer_for(key) is some(:outlined(outline)) and atlas.squares.get(key) is some(sent) {
    outline_is_true(outline, sent, terrain.grid, point)
  }
}

// Up to the limit, a square that was answered is only fetched again if it has ground. No line needs
// a square's posts unless it's low enough to request them.
pub proof fn only_needs_what_it_may_request(terrain: Terrain, atlas: Atlas, key: Key) {
  require terrain.agrees_with(atlas), terrain.must_fetch(key)
  claim if terrain.must_remember(key) { atlas.has_elevation_in(key) }
  claim terrain.needs_posts_below(key) <= terrain.request_ceiling(key, atlas)
}

// `count` is an earlier value of `answer_count`.
pub fn Terrain.was_answered_since(self, key: Key, count: Size) -> Bool {
  @answers_before.get(key) is some(latest) and latest >= count
}

pub fn Terrain.is_awaited(self, key: Key) -> Bool { @awaited.has(key) }

pub fn Terrain.is_owed(self, key: Key) -> Bool { @awaited.has(key) or @overdue.has(key) }

pub fn Terrain.owed_count(self) -> Int { @awaited.size + @overdue.size }

// Returns true if the caller should send a request, and false if it shares an earlier one.
pub fn Terrain.request(edit self, key: Key, deadline: MonotonicTime) -> Bool {
  claim every atlas: Atlas { @agrees_with(atlas) == (old self).agrees_with(atlas) }
  claim result == not (old self).is_owed(key)
  claim every other: Key {
    @is_owed(other) == (other == key or (old self).is_owed(other))
  }

  if @is_owed(key) { return false }
  @awaited[key] = deadline
  true
}

pub fn Terrain.next_deadline(self) -> MonotonicTime? { @awaited.values().min() }

pub spec fn Terrain.is_late_at(self, now: MonotonicTime) -> Bool {
  any _, deadline in @awaited { deadline <= now }
}

pub spec fn Terrain.is_due(self, key: Key, now: MonotonicTime) -> Bool {
  @awaited.get(key) is some(deadline) and deadline <= now
}

pub spec fn Terrain.is_overdue(self, key: Key) -> Bool { @overdue.has(key) }

// Stops waiting for the squares that are late, and returns them. They aren't requested again, and
// may still arrive.
pub fn Terrain.expire(edit self, now: MonotonicTime) -> List<Key> {
  claim every key: Key {
    result.count(each => each == key) == if (old self).is_due(key, now) { 1 } else { 0 }
  }

  claim every key: Key {
    @is_overdue(key) == ((old self).is_overdue(key) or result.has(key))
  }

  claim every key: Key { @is_owed(key) == (old self).is_owed(key) }
  claim every atlas: Atlas {
    @agrees_with(atlas)
      == ((old self).agrees_with(atlas) and not (atlas.is_prompt and (old self).is_late_at(now)))
  }

  @has_been_late = proof_only(@has_been_late or @is_late_at(now))
  late = @awaited.keys().filter(key => @awaited[key] <= now)
  for done, key in late {
    invariant every other: Key {
      @overdue.has(other) == ((old @overdue).has(other) or late[..done].has(other))
        and @awaited.has(other) == ((old @awaited).has(other) and not late[..done].has(other))
    }

    @awaited.swap_remove(key)
    @overdue.add(key)
  }

  late
}

pub type BadAnswer = not_requested | too_high

// Takes the planner's answer to a request, which is none if it doesn't have that square.
pub fn Terrain.answer(edit self, key: Key, take answer: Square?) fails BadAnswer {
  require if answer is some(held) { held.spacing == @grid.spacing and held.side == @grid.side }
  claim if succeeds {
    every atlas: Atlas {
      @agrees_with(atlas) == ((old self).agrees_with(atlas) and atlas.squares.get(key) == answer)
    }
  }

  claim if succeeds {
    every other: Key {
      @is_owed(other) == (other != key and (old self).is_owed(other))
    }
  }

  claim if succeeds { not @must_fetch(key) }
  claim if succeeds { @answered == (old @answered).with_key(key) }
  claim if fails { identical(self, old self) }

  if not @is_owed(key) { fail :not_requested }
  if answer is some(held) and held.peak > @grid.highest { fail :too_high }
  @awaited.swap_remove(key)
  @overdue.swap_remove(key)

  // Past the limit, the square that was first answered longest ago is forgotten altogether.
  if not @answers.has(key) {
    if @arrivals.size >= max_squares and @arrivals.pop_front() is some(oldest) {
      @answers.swap_remove(oldest)
      @answers_before.swap_remove(oldest)
    }

    @arrivals.push_back(key)
  }

  @answers_before[key] = @answer_count
  @answer_count += 1
  @heard = proof_only(@heard + [(key, answer)])
  @answered = proof_only(@answered.with_key(key))
  kept: Answer = match take answer {
    some(sent) => if sent.is_all_voids() { :missing } else { :held(sent) }
    none => :missing
  }

  // The oldest posts make room, and are fetched again if another line needs them.
  if kept is :held(_) {
    if @holding.size >= @capacity
        and @holding.pop_front() is some(oldest)
        and @answers.get(oldest) is some(:held(held)) {
      @answers[oldest] = :outlined(Outline.of(held))
    }

    @holding.push_back(key)
  }

  @answers[key] = kept
}
