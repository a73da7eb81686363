// Tries a question's conditions in order, at one minute.
import ./atlas { Atlas }
import ./condition { Check, Condition, Progress, is_right_verdict, matters_to_condition }
import ./grid { Grid, Key }
import ./ray { Direction }
import ./terrain { Terrain }
import ./windows { Verdict }

// What all of the planner's data says of the conditions when the sun is in this direction.
pub spec fn true_verdict_on_all(
  conditions: [Condition],
  toward: Direction,
  atlas: Atlas,
) -> Verdict {
  opaque
  if any each in conditions { each.true_verdict(toward, atlas) is :unmet } { return :unmet }
  if every each in conditions { each.true_verdict(toward, atlas) is :met } {
    :met
  } else {
    :unknown
  }
}

// The square matters to a condition. No earlier one fails, unless a late square hid that.
pub spec fn matters_to_trial(
  key: Key,
  ceiling: Int,
  conditions: [Condition],
  toward: Direction,
  atlas: Atlas,
) -> Bool {
  opaque
  any i, condition in conditions {
    matters_to_condition(key, ceiling, condition, toward, atlas)
      and if atlas.is_prompt {
        every j in 0..i { conditions[j].true_verdict(toward, atlas) is not :unmet }
      }
  }
}

pub type Trial {
  passed: Size = 0,            // the number of conditions that are done, none of which has failed
  spots_passed: Size = 0,      // the number of spots that those have
  has_unknown: Bool = false,   // whether one of them is unknown
  check: Check = Check.new(),  // for the next condition
}

pub spec fn Trial.fits(self, conditions: [Condition]) -> Bool {
  opaque
  @passed <= conditions.size and if conditions.get(@passed) is some(next) { @check.fits(next) }
}

// Each verdict so far is right, and so is the check that's under way.
pub spec fn Trial.is_true_to(
  self,
  conditions: [Condition],
  toward: Direction,
  atlas: Atlas,
) -> Bool {
  opaque
  @passed <= conditions.size
    and if @has_unknown {
      not atlas.is_prompt
        or (every i in 0..@passed { conditions[i].true_verdict(toward, atlas) is not :unmet }
          and any i in 0..@passed { conditions[i].true_verdict(toward, atlas) is :unknown })
    } else {
      every i in 0..@passed { conditions[i].true_verdict(toward, atlas) is :met }
    }
    and if conditions.get(@passed) is some(next) { @check.is_true_to(next, toward, atlas) }
}

// The square is within the reach of the spot that the trial has got to.
pub spec fn Trial.reaches(self, key: Key, conditions: [Condition], grid: Grid) -> Bool {
  opaque
  conditions.get(@passed) is some(next) and @check.reaches(key, next, grid)
}

pub fn Trial.new() -> Trial {
  claim every conditions: [Condition] { result.fits(conditions) }
  claim every conditions: [Condition], toward: Direction, atlas: Atlas {
    result.is_true_to(conditions, toward, atlas)
  }

  Trial {}
}

// Returns the spot that it has got to, numbered through all of the conditions.
pub fn Trial.spot_number(self) -> Size { @spots_passed + @check.tally.tried }

// No terrain is fetched for the conditions after one that fails. The trial is deferred if it gets
// to the spot whose number is `batch_end`.
pub fn Trial.advance(
  edit self,
  conditions: [Condition],
  toward: Direction,
  batch_end: Size,
  terrain: Terrain,
  edit steps_left: Size,
) -> Progress {
  proved require @fits(conditions)
  claim @fits(conditions)
  claim if result is :paused { steps_left == 0 }
  claim if result is :needs(key) {
    terrain.must_fetch(key) and @reaches(key, conditions, terrain.grid)
  }

  claim every atlas: Atlas {
    if terrain.agrees_with(atlas) and (old self).is_true_to(conditions, toward, atlas) {
      @is_true_to(conditions, toward, atlas)
        and if result is :ended(verdict) {
          is_right_verdict(verdict, true_verdict_on_all(conditions, toward, atlas), atlas)
        }
        and if result is :needs(key) {
          matters_to_trial(key, terrain.request_ceiling(key, atlas), conditions, toward, atlas)
        }
    }
  }

  while conditions.get(@passed) is some(next) {
    decreases conditions.size - @passed
    invariant every atlas: Atlas {
      if terrain.agrees_with(atlas) and (old self).is_true_to(conditions, toward, atlas) {
        @is_true_to(conditions, toward, atlas)
      }
    }

    progress = @check.advance(next, toward, batch_end - @spots_passed, terrain, edit steps_left)
    if progress is not :ended(:met | :unknown) { return progress }
    if progress is :ended(:unknown) { @has_unknown = true }
    @passed += 1
    @spots_passed += next.spots.size
  }

  :ended(if @has_unknown { :unknown } else { :met })
}
