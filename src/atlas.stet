// All that a planner would say about its ground, if it were asked for every square. The server
// never holds one. Claims use it to say what the right answer is, whatever has been fetched or
// forgotten.
import ./grid { Grid, Key, Point }
import ./square { Square }

pub type Atlas {
  pub readonly grid: Grid,
  pub readonly squares: Map<Key, Square>,  // The others are missing.
  pub readonly is_prompt: Bool,            // The planner answers each request in time.
}
  claim every _, held in @squares { held.peak <= @grid.highest }

// The square isn't missing, and isn't all voids.
pub spec fn Atlas.has_elevation_in(self, key: Key) -> Bool {
  @squares.get(key) is some(held) and held.has_elevation()
}

// A line may only request a square again if it crosses it below this elevation. That's the square's
// own highest post, unless it has more than 16 voids.
pub spec fn Atlas.may_request_again_below(self, key: Key) -> Int {
  if @squares.get(key) is some(held) and held.void_count() <= 16 {
    held.peak
  } else {
    @grid.highest
  }
}

// Returns none off the map, in a missing square, or beside a void.
pub spec fn Atlas.ground_at(self, point: Point) -> Int? {
  opaque

  claim if result is some(ground) { -100_000 <= ground <= @grid.highest }

  key = @grid.key_at(point)
  if @grid.has(key) and @squares.get(key) is some(held) { held.ground_at(point) } else { none }
}
