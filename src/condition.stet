// Checks one condition at one minute, a spot at a time. A single spot is a group of one.
import ./atlas { Atlas }
import ./grid { Grid, Key }
import ./light { Light }
import ./quota { Quota, Tally, Wish }
import ./ray { Direction }
import ./spot { Spot, follow_line, is_right_light, is_true_line, light_at, matters_to_spot }
import ./terrain { Terrain }
import ./trace { Trace }
import ./windows { Verdict }

pub data Condition { spots: List<Spot>, quota: Quota }

pub fn Condition.single(spot: Spot, wish: Wish) -> Condition {
  Condition { spots: [spot], quota: Quota { wish, least: 1, most: 1 } }
}

spec fn Condition.true_lights(self, toward: Direction, atlas: Atlas) -> [Light] {
  @spots.map(spot => light_at(spot, toward, atlas))
}

// What all of the planner's data says of the condition when the sun is in this direction.
pub spec fn Condition.true_verdict(self, toward: Direction, atlas: Atlas) -> Verdict {
  opaque
  @quota.verdict_on(@true_lights(toward, atlas), @spots.size)
}

// A single spot is met by the light that it wants, and fails by the other.
pub proof fn one_spot_decides_alone(spot: Spot, wish: Wish, toward: Direction, atlas: Atlas) {
  claim Condition.single(spot, wish).true_verdict(toward, atlas)
    == match (light_at(spot, toward, atlas), wish) {
      (:lit, :lit) | (:dark, :dark) => Verdict.met
      (:lit, :dark) | (:dark, :lit) => Verdict.unmet
      (:unknown, _) => Verdict.unknown
    }
}

// A verdict is the true one, except that a late square may leave it unknown.
pub spec fn is_right_verdict(verdict: Verdict, truth: Verdict, atlas: Atlas) -> Bool {
  verdict == truth or (verdict is :unknown and not atlas.is_prompt)
}

// The square matters to one of the spots. Those before that one don't make the condition sure to be
// met or to fail, unless a late square hid that.
pub spec fn matters_to_condition(
  key: Key,
  ceiling: Int,
  condition: Condition,
  toward: Direction,
  atlas: Atlas,
) -> Bool {
  opaque
  any i, spot in condition.spots {
    matters_to_spot(key, ceiling, spot, toward, atlas)
      and if atlas.is_prompt {
        condition.quota.verdict_on(condition.true_lights(toward, atlas)[..i], condition.spots.size)
          is :unknown
      }
  }
}

// How far a condition's check has got. It's new again once that has ended.
pub type Check {
  pub readonly tally: Tally = Tally {},  // for the spots that are done
  tracing: Trace? = none,                // for the next spot
}

pub fn Check.new() -> Check {
  claim result.is_new()

  Check {}
}

pub spec fn Check.is_new(self) -> Bool { @tally == Tally {} and @tracing is none }

// A line is only followed while the condition isn't sure to be met, or to fail.
pub spec fn Check.fits(self, condition: Condition) -> Bool {
  @tally.tried <= condition.spots.size
    and if @tracing is some(begun) {
      @tally.tried < condition.spots.size
        and condition.spots[@tally.tried].begins(begun.ray)
        and condition.quota.verdict_between(@tally.granted, condition.spots.size - @tally.denied)
          is :unknown
    }
}

// The square is within the reach of the spot that the check has got to.
pub spec fn Check.reaches(self, key: Key, condition: Condition, grid: Grid) -> Bool {
  condition.spots.get(@tally.tried) is some(spot) and spot.reaches(key, grid)
}

// The tally counts the true light at the spots that are done, except any that a late square hid.
spec fn is_right_tally(
  tally: Tally,
  condition: Condition,
  toward: Direction,
  atlas: Atlas,
) -> Bool {
  lights = condition.true_lights(toward, atlas).first_items(tally.tried)
  (granted, denied) = (condition.quota.granted(lights), condition.quota.denied(lights))
  tally.granted <= granted
    and tally.denied <= denied
    and if atlas.is_prompt { tally.granted == granted and tally.denied == denied }
}

// The tally is right, and so is the line that's being followed.
pub spec fn Check.is_true_to(self, condition: Condition, toward: Direction, atlas: Atlas) -> Bool {
  @fits(condition)
    and is_right_tally(@tally, condition, toward, atlas)
    and if @tracing is some(begun) {
      is_true_line(begun, condition.spots[@tally.tried], toward, atlas)
    }
}

pub type Progress = ended(Verdict) | needs(Key) | paused | deferred

// The spots are tried in order. Once the condition is sure to be met or to fail, no terrain is
// fetched for the rest. The check is deferred if it gets to the spot whose number is `batch_end`,
// counted from this condition's first.
pub fn Check.advance(
  edit self,
  condition: Condition,
  toward: Direction,
  batch_end: Int,
  terrain: Terrain,
  edit steps_left: Size,
) -> Progress {
  proved require @fits(condition)
  claim @fits(condition)
  claim if result is :ended(_) { @is_new() }
  claim if result is :paused { steps_left == 0 }
  claim if result is :needs(key) {
    terrain.must_fetch(key) and @reaches(key, condition, terrain.grid)
  }

  claim every atlas: Atlas {
    if terrain.agrees_with(atlas) and (old self).is_true_to(condition, toward, atlas) {
      @is_true_to(condition, toward, atlas)
        and if result is :ended(verdict) {
          is_right_verdict(verdict, condition.true_verdict(toward, atlas), atlas)
        }
        and if result is :needs(key) {
          matters_to_condition(key, terrain.request_ceiling(key, atlas), condition, toward, atlas)
        }
    }
  }

  loop {
    decreases condition.spots.size - @tally.tried

    if @tally.verdict(condition.quota, condition.spots.size) is some(verdict) {
      // A group that allows every count follows no line, but it still has to use up the turn.
      if @tally.tried == 0 {
        if steps_left == 0 { return :paused }
        steps_left -= 1
      }

      @tally = Tally {}
      return :ended(verdict)
    }

    if @tally.tried >= batch_end { return :deferred }
    spot = condition.spots[@tally.tried]
    match follow_line(edit @tracing, spot, toward, terrain, edit steps_left) {
      :ended(light) => {
        @tally.add(light, condition.quota.wish)
        @tracing = none
      }
      :needs(key) => return :needs(key)
      :paused => return :paused
    }
  }
}
