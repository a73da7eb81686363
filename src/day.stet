// Searches one day for the minutes that meet a question's goal.
import ./atlas { Atlas }
import ./condition { Check, Condition, is_right_outcome }
import ./grid { Grid, Key }
import ./sky { Patch, Place, is_inside }
import ./sun { Sample, SunTable }
import ./terrain { Terrain }
import ./windows { Mark, Verdict, Window, are_apart, find_runs, holds, judge }

// What a minute has to meet: the sun is in this patch of sky, and every condition holds.
pub data Goal { patch: Patch, conditions: List<Condition> }

// The windows that meet the goal, and those that might if no terrain were missing.
pub data Findings { windows: List<Window>, unknown: List<Window> }

// What all of the planner's data says of a minute when the sun is at this place.
pub spec fn true_verdict(goal: Goal, sun: Place, atlas: Atlas) -> Verdict {
  opaque
  if not is_inside(sun, goal.patch) { return :unmet }
  if any each in goal.conditions { each.true_outcome(sun.toward, atlas) is :unmet } {
    return :unmet
  }

  if every each in goal.conditions { each.true_outcome(sun.toward, atlas) is :met } {
    :met
  } else {
    :unknown
  }
}

spec fn is_right_verdict(verdict: Verdict, goal: Goal, sun: Place, atlas: Atlas) -> Bool {
  verdict == true_verdict(goal, sun, atlas) or (verdict is :unknown and not atlas.is_prompt)
}

// What the planner is told of a minute.
pub spec fn Findings.verdict_on(self, minute: Int) -> Verdict {
  if any window in @windows { holds(window, minute) } { return :met }
  if any window in @unknown { holds(window, minute) } { :unknown } else { :unmet }
}

// Each sampled minute has its true verdict, except that a late square may leave it unknown.
pub spec fn Findings.are_right(self, goal: Goal, samples: [Sample], atlas: Atlas) -> Bool {
  opaque
  every sample in samples {
    is_right_verdict(@verdict_on(sample.minute), goal, sample.sun, atlas)
  }
}

// No window reaches before the first of these samples, or after the last.
pub spec fn Findings.end_on(self, samples: [Sample]) -> Bool {
  opaque
  every window in @windows + @unknown {
    samples.any(sample => sample.minute == window.first)
      and samples.any(sample => sample.minute == window.last)
  }
}

// No window of either kind holds a sample with the sun outside the patch, whatever the terrain.
pub spec fn Findings.keep_to(self, patch: Patch, samples: [Sample]) -> Bool {
  opaque
  every sample in samples {
    is_inside(sample.sun, patch) or @verdict_on(sample.minute) is :unmet
  }
}

// A condition wants the square at one of these samples, when the sun is in the patch. No earlier
// condition fails then, unless a late square hid that.
pub spec fn is_wanted(key: Key, ceiling: Int, goal: Goal, samples: [Sample], atlas: Atlas) -> Bool {
  opaque
  any sample in samples {
    is_inside(sample.sun, goal.patch) and any i, condition in goal.conditions {
      condition.wants(key, ceiling, sample.sun.toward, atlas)
        and if atlas.is_prompt {
          every j in 0..i {
            goal.conditions[j].true_outcome(sample.sun.toward, atlas) is not :unmet
          }
        }
    }
  }
}

pub type DaySearch {
  pub readonly goal: Goal,
  pub readonly positions: SunTable,
  verdicts: List<Verdict> = [],  // for the samples that are done
  outcomes: List<Verdict> = [],  // for the conditions that are done, at the next sample
  check: Check = Check.new(),    // for the next condition
}
  claim @verdicts.size <= @positions.samples.size
  claim @outcomes.size <= @goal.conditions.size
  claim every i, verdict in @verdicts {
    verdict is :unmet or is_inside(@positions.samples[i].sun, @goal.patch)
  }
  // A minute is only begun if the sun is in the patch.
  claim (@outcomes.is_empty() and @check.is_new())
    or (@positions.samples.get(@verdicts.size) is some(sample)
      and is_inside(sample.sun, @goal.patch))
  // A condition is only checked while none before it has failed.
  claim @check.is_new()
    or (@goal.conditions.get(@outcomes.size) is some(condition)
      and @check.fits(condition)
      and not @outcomes.has(:unmet))

// Each verdict and outcome so far is right, and so is the check that's under way.
pub spec fn DaySearch.is_true_to(self, atlas: Atlas) -> Bool {
  opaque
  samples = @positions.samples
  every i, verdict in @verdicts { is_right_verdict(verdict, @goal, samples[i].sun, atlas) }
    and if samples.get(@verdicts.size) is some(sample) {
      every i, outcome in @outcomes {
        is_right_outcome(outcome, @goal.conditions[i], sample.sun.toward, atlas)
      }
        and if @goal.conditions.get(@outcomes.size) is some(condition) {
          @check.is_true_to(condition, sample.sun.toward, atlas)
        }
    }
}

// The square is within the reach of the spot that the search has got to.
pub spec fn DaySearch.reaches(self, key: Key, grid: Grid) -> Bool {
  opaque
  @goal.conditions.get(@outcomes.size) is some(condition) and @check.reaches(key, condition, grid)
}

// The spots have to be on the map.
pub fn DaySearch.new(goal: Goal, take positions: SunTable) -> DaySearch {
  claim result.goal == goal and result.positions == positions
  claim every atlas: Atlas { result.is_true_to(atlas) }

  DaySearch { goal, positions }
}

pub type Progress = ended(Findings) | needs(Key) | paused

// The sun's place is checked first, and then a minute's conditions in order. No terrain is fetched
// for those after one that fails.
pub fn DaySearch.advance(edit self, terrain: Terrain, edit steps_left: Size) -> Progress {
  claim @goal == old @goal and @positions == old @positions
  claim if result is :ended(findings) {
    never_overlap(findings)
      and findings.end_on(@positions.samples)
      and findings.keep_to(@goal.patch, @positions.samples)
  }

  claim if result is :paused { steps_left == 0 }
  claim if result is :needs(key) { terrain.must_fetch(key) and @reaches(key, terrain.grid) }
  claim every atlas: Atlas {
    if terrain.agrees_with(atlas) and (old self).is_true_to(atlas) {
      @is_true_to(atlas)
        and if result is :ended(findings) { findings.are_right(@goal, @positions.samples, atlas) }
        and if result is :needs(key) {
          is_wanted(key, terrain.request_ceiling(key, atlas), @goal, @positions.samples, atlas)
        }
    }
  }

  while @positions.samples.get(@verdicts.size) is some(sample) {
    decreases (@positions.samples.size - @verdicts.size, @goal.conditions.size - @outcomes.size)
    invariant every atlas: Atlas {
      if terrain.agrees_with(atlas) and (old self).is_true_to(atlas) { @is_true_to(atlas) }
    }

    if @outcomes.is_empty() and not @goal.patch.has(sample.sun) {
      @verdicts.push(:unmet)
      continue
    }

    if judge(@outcomes, @goal.conditions.size) is some(verdict) {
      prove every atlas: Atlas {
        if @is_true_to(atlas) { is_right_verdict(verdict, @goal, sample.sun, atlas) }
      }

      @verdicts.push(verdict)
      @outcomes.clear()
      continue
    }

    condition = @goal.conditions[@outcomes.size]
    match @check.advance(condition, sample.sun.toward, terrain, edit steps_left) {
      :ended(outcome) => @outcomes.push(outcome)
      :needs(key) => return :needs(key)
      :paused => return :paused
    }
  }

  :ended(findings_of(@positions, @verdicts))
}

// No minute of the day, sampled or not, is in two windows of either kind.
pub spec fn never_overlap(findings: Findings) -> Bool {
  are_apart(findings.windows) and are_apart(findings.unknown) and every met in findings.windows {
    every unknown in findings.unknown { met.last < unknown.first or unknown.last < met.first }
  }
}

fn findings_of(positions: SunTable, verdicts: [Verdict]) -> Findings {
  proved require verdicts.size == positions.samples.size
  claim never_overlap(result), result.end_on(positions.samples)
  claim every i, sample in positions.samples {
    (verdicts[i] is :met) == any window in result.windows { holds(window, sample.minute) }
  }

  claim every i, sample in positions.samples {
    (verdicts[i] is :unknown) == any window in result.unknown { holds(window, sample.minute) }
  }

  marks = List.filled_by(verdicts.size, i => Mark {
    minute: positions.samples[i].minute,
    verdict: verdicts[i],
  })

  Findings { windows: find_runs(marks, :met), unknown: find_runs(marks, :unknown) }
}
